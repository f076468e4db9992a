// What the feet do: tickles, footprints and falls. rules/bird.tests has how the bird gets about.
import ../anatomy { center_of }
import ../vector { at }

test "a step tickles for as long as it takes, and twice as much on the tail and the ears" {
  cases: List<(Spot, Int)> = [
    (:flank, 100), (:face, 100), (:tail, 200), (:near_ear, 200), (:far_ear, 200),
  ]
  for (spot, itch) in cases {
    var game = day_with([])
    perch(edit game, center_of(spot))
    _ = hold(edit game, Controls { steer: at(0, 1) }, 100)
    expect itches_of(game) == [(spot, itch)]
  }
}

test "a landing tickles as much as 320 ms of steps, and a hop not at all" {
  var game = day_with([])
  _ = game.advance(Controls { hop: true }, 20)
  expect itches_of(game).is_empty()
  expect hold(edit game, Controls {}, 1000) == [:bird(:landed)]
  expect itches_of(game) == [(:back, 320)]
}

test "footprints follow the bird, about a bird's stride apart" {
  var game = day_with([])
  _ = hold(edit game, Controls { steer: at(0, 1) }, 1000)
  _ = hold(edit game, Controls {}, 1000)
  expect game.footprints.size == 6
  for i, print in game.footprints {
    expect print.point.distance_to(at(-120.0, -450.0 + 18.9 * F64(i))) < 3.0
  }
}

test "a hop isn't counted as a fall, and a swoop to the earth is" {
  var game = day_with([])
  _ = game.advance(Controls { hop: true }, 20)
  expect game.falls == 0
  _ = hold(edit game, Controls { steer: at(0, 1) }, 3000)
  expect game.falls == 1 and game.launches == 0
}
