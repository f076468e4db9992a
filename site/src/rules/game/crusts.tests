// Mud on the hide: cracking a crust, and the wet mud that a roll leaves to set.
import ../anatomy { center_of }
import ../moves { Move }
import ../scatter { scatter }
import ../vector { at }

const wallowed: List<Spot> = [:back, :belly, :hind_legs, :forelegs]

fn pace(edit game: Game) {
  for i in 0..200 {
    if game.temper.mood is :winding_up(_) { return }
    _ = game.advance(Controls { steer: at(if i % 10 < 5 { 1.0 } else { -1.0 }, 0.0) }, 20)
  }

  panic("the buffalo wasn't provoked")
}

test "a blow cracks just the spot that it's aimed at, as it lands, though the bird has left" {
  var game = day_with([])
  game.mud = Mud([:rump, :haunch])
  expect strike(edit game, :tail) == [:struck(Aim { move: :tail_swipe, spot: :tail })]
  expect spots_that_are(:crusted, game) == [:rump, :haunch] and game.score() == 0

  // The tuft has to be off the haunch again, or the bird would step onto it.
  expect game.pose.patch_at(game.pose.place(center_of(:haunch)))?.part == :tail_tuft
  _ = hold(edit game, Controls {}, 1000)
  perch(edit game, center_of(:haunch))
  pace(edit game)
  aim = Aim { move: :tail_swipe, spot: :haunch }
  var events = List<Event>()
  while game.temper.mood.threat() == aim {
    expect spots_that_are(:crusted, game) == [:rump, :haunch] and game.score() == 0
    events += game.advance(Controls { steer: at(1, 0) }, 20)
  }

  expect events == [:struck(aim), :cracked(:haunch, 50)] and game.bird.patch()?.spot() == :flank
  expect spots_that_are(:crusted, game) == [:rump] and game.score() == 50
}

test "a swipe, a shrug and a toss each crack, and a blow at a bare spot earns nothing" {
  var game = day_with([])
  game.mud = Mud([:flank, :withers, :shoulder])
  for i, spot in [Spot.flank, :withers, :shoulder] {
    expect strike(edit game, spot)[1..] == [:cracked(spot, 50)]
    expect strike(edit game, spot).size == 1 and game.score() == 50 * (i + 1)
  }
}

test "the blow that cracks a spot can launch the bird through its ticks, for double" {
  var game = day_with([(-290.0, -300.0, :small)])
  game.mud = Mud([:rump, :haunch])
  perch(edit game, center_of(:haunch))
  pace(edit game)
  aim = Aim { move: :tail_swipe, spot: :haunch }
  expect hold(edit game, Controls {}, 1240) == List.filled(5, Event.knocked)
  expect hold(edit game, Controls {}, 160)
    == [:knocked, :struck(aim), :cracked(:haunch, 50), :launched, :collected(0)]
  expect game.ticks.all[0].fate == :snatched and game.score() == 70
}

test "a spot's second crack earns nothing, and the last tick ends the day with the legs crusted" {
  var game = after_a_roll(:back)
  picked = scatter(26, 1).all[..25].map(tick => Tick { ..tick, fate: :pecked })
  game.ticks = Ticks([Tick { patch: center_of(:back), kind: :small }] + picked)
  expect strike(edit game, :flank).has(:cracked(:flank, 50))
  grip_until(edit game, 30_000)
  expect strike(edit game, :back).has(:cracked(:back, 50))
  strike_at(edit game, :roll, :belly, 40_000)
  grip_until(edit game, 60_000)
  expect strike(edit game, :back).has(:cracked(:back, 0))

  grip_until(edit game, 80_240)
  _ = hold(edit game, Controls {}, 1000)
  expect game.is_over() and game.elapsed == 80_500
  expect (game.ticks.points, game.mud.points(), game.bonus(), game.score()) == (380, 100, 100, 580)
  expect spots_that_are(:crusted, game) == [:belly, :hind_legs, :forelegs]
}

test "a crack in the last tick's instant counts, and no mud changes after that" {
  for (last_tick, score) in [(20_000, 30 + 50 + 700), (19_980, 30 + 710)] {
    var game = after_a_roll(:belly)
    game.ticks = Ticks(game.ticks.all[..1])
    time_blow(edit game, :tail_swipe, :flank, 20_000)
    grip_until(edit game, last_tick - 1300)
    _ = hold(edit game, Controls {}, 30_000)
    expect game.elapsed == last_tick and game.score() == score
    expect spots_that_are(:wet, game) == wallowed
  }
}

test "a roll wets four spots, which a shrug leaves wet, and which set 20 seconds later" {
  var game = after_a_roll(:belly)
  expect spots_that_are(:wet, game) == wallowed and spots_that_are(:crusted, game) == [:flank]
  mud = game.mud
  strike_at(edit game, :shrug, :back, 20_000)
  grip_until(edit game, 29_980)
  _ = game.advance(Controls { grip: true }, 19)
  expect game.mud == mud and game.score() == 0
  _ = game.advance(Controls { grip: true }, 1)
  expect spots_that_are(:crusted, game) == [Spot.flank] + wallowed
}

test "a roll for a crusted back softens it, and earns nothing" {
  var game = after_a_roll(:belly)
  strike_at(edit game, :shrug, :back, 20_000)
  strike_at(edit game, :roll, :back, 35_000)
  expect spots_that_are(:wet, game) == wallowed and game.score() == 0
}

test "another roll softens a crust for nothing, a lost tug starts afresh, and the latest roll counts" {
  var game = after_a_roll(:belly)
  grip_until(edit game, 29_000)
  _ = hold(edit game, Controls {}, 1500)
  strike_at(edit game, :roll, :forelegs, 40_000)
  expect spots_that_are(:wet, game) == wallowed and game.score() == 0
  expect hold(edit game, Controls {}, 1280).is_empty()
  expect hold(edit game, Controls {}, 20) == [:collected(0)] and game.score() == 30

  // This forgets the itch of those two tugs, which would bring the next roll too soon.
  game.temper = Temper(:dozy)
  strike_at(edit game, :roll, :belly, 55_000)
  for time in [60_000, 74_980] {
    grip_until(edit game, time)
    expect spots_that_are(:wet, game) == wallowed
  }

  grip_until(edit game, 75_000)
  expect spots_that_are(:crusted, game) == [Spot.flank] + wallowed
}

test "a tug in wet mud counts if it's over by the instant that the mud sets" {
  for (start, score) in [(28_000, 30), (28_700, 30), (28_720, 0), (29_000, 0)] {
    var game = after_a_roll(:belly)
    grip_until(edit game, start)
    _ = hold(edit game, Controls {}, 30_000 - start)
    expect (start, game.score()) == (start, score) and game.tug is none

    // That's long enough to have finished a lost tug, but the bird only raps.
    _ = hold(edit game, Controls {}, 600)
    itch = min(30_000 - start, 1300) + if score == 0 { 600 } else { 0 }
    expect game.score() == score and itches_of(game) == [(:belly, itch)]
  }
}

test "a blow in the instant that mud sets finds a crust, and the tug is lost all the same" {
  (move, spot, coat, score) = each(
    (moves.Move.shrug, Spot.back, mud.Coat.bare, 50),
    (moves.Move.roll, Spot.belly, mud.Coat.wet, 0),
  )
  var game = after_a_roll(:back)
  time_blow(edit game, move, spot, 30_000)
  grip_until(edit game, 29_500)
  _ = hold(edit game, Controls {}, 480)
  expect game.tug == Tug { tick: 0, elapsed: 480 }
  expect game.advance(Controls {}, 20).has(:struck(Aim { move, spot }))
  expect game.mud.coat(:back) == coat and game.score() == score and game.tug is none
}
