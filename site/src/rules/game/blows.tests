// Whom a blow launches, and where to. rules/temper.tests has the buffalo's aim and timing.
import ../anatomy { center_of }
import ../vector { at }

// The bird's own spot has then begun to itch.
fn itching_at(spot: Spot) -> Game {
  var game = day_with([])
  perch(edit game, center_of(spot))
  game.temper.tickle(spot, 5000)
  game
}

// Whether a bird that sits on a patch is thrown by the buffalo's answer to an itch.
fn is_thrown(seat: Spot, itchy: Spot) -> Bool {
  var game = day_with([])
  perch(edit game, center_of(seat))
  game.temper.tickle(itchy, 5000)
  hold(edit game, Controls {}, 3400).has(:launched)
}

test is_thrown {
  :tail, :flank     => true
  :flank, :flank    => true
  :rump, :flank     => false
  :face, :flank     => false
  :back, :back      => true
  :withers, :back   => false
  :tail, :back      => false
  :face, :neck      => true
  :near_ear, :neck  => true
  :far_ear, :neck   => true
  :shoulder, :neck  => false
  :tail, :neck      => false
  :far_ear, :belly  => true
  :tail, :hind_legs => true
}

test "each move throws a bird that doesn't steer to a useful place" {
  journeys: List<(Spot, Spot)> = [
    (:rump, :face), (:haunch, :face), (:flank, :face), (:ribs, :withers), (:withers, :withers),
    (:shoulder, :rump), (:neck, :rump), (:face, :rump), (:near_ear, :rump), (:far_ear, :rump),
    (:belly, :belly),
  ]
  for (from, to) in journeys {
    var game = itching_at(from)
    events = hold(edit game, Controls {}, 5600)
    expect events.has(:launched) and game.falls == 0
    expect (from, game.bird.patch()?.spot()) == (from, some(to))
  }
}

test "a bird that leaves the spot during the wind-up is missed" {
  var game = itching_at(:flank)
  aim = Aim { move: :tail_swipe, spot: :flank }
  expect hold(edit game, Controls {}, 1200) == [:wound_up(aim)]
  expect hold(edit game, Controls { steer: at(0, -1) }, 1300) == [:struck(aim)]
}

test "a bird that grips rides out a roll on the same patch, and comes up muddy" {
  var game = itching_at(:withers), highest = 0.0, lowest = -999.0
  game.temper.tickle(:belly, 9000)
  patch = game.bird.patch()
  for _ in 0..350 {
    _ = game.advance(Controls { grip: true, steer: at(1, 0) }, 20)
    highest = min(highest, game.bird_position().y)
    lowest = max(lowest, game.bird_position().y)
  }

  expect game.bird.patch() == patch and game.launches == 0
  expect lowest - highest > 300.0 and game.bird.is_muddy()
}

test "the buffalo walks at 62 units a second, and stands still while it wallows" {
  var game = day_with([])
  _ = hold(edit game, Controls {}, 2000)
  expect (game.walked - 124.0).abs() < 0.01
  game.temper.tickle(:belly, 5000)
  _ = hold(edit game, Controls { grip: true }, 2000)
  walked = game.walked
  _ = hold(edit game, Controls { grip: true }, 3000)
  expect game.walked == walked
}
