// When the bird raps, how that's counted, and how the buffalo answers.
import ../anatomy { center_of }
import ../moves { Move }
import ../vector { at }

// This is on the flank, a few units from the ribs.
const edge_of_flank = Patch { part: :body, point: at(-58, -305) }

// The buffalo is calm, rested and free of itches, and the bird stands on the first patch. There's a
// small tick at each of these offsets from it, and one far away.
fn standing_by(buffalo: Buffalo, crusts: [Spot], stand: Patch, offsets: [Vector]) -> Game {
  var game = Game(buffalo, day_with([]).ticks, Mud(crusts))
  grip_until(edit game, 2000)
  perch(edit game, stand)
  bird = game.bird.patch() else panic("the bird isn't clinging")
  near = offsets.map(offset => Tick {
    patch: Patch { ..bird, point: bird.point + offset },
    kind: :small,
  })

  game.ticks = Ticks(near + game.ticks.all)
  game
}

fn by_a_lump(buffalo: Buffalo, spot: Spot) -> Game {
  standing_by(buffalo, [spot], center_of(spot), [at(15, 0)])
}

// Touches nothing, and returns the next wind-up, with how many milliseconds it took to come.
fn next_wind_up(edit game: Game) -> (Int, moves.Move, Spot) {
  for time in 10..10_000 by 10 {
    for event in game.advance(Controls {}, 10) {
      if event is :wound_up(aim) { return (time, aim.move, aim.spot) }
    }
  }

  panic("no wind-up came")
}

// The bird grips until the buffalo has struck at this spot, and has only just become calm.
fn sit_out_blow(edit game: Game, spot: Spot) {
  _ = strike(edit game, spot)
  while game.temper.mood != :calm { _ = game.advance(Controls { grip: true }, 20) }
}

test "a bird that's left alone by a lump raps, which only tickles" {
  var game = by_a_lump(:dozy, :ribs)
  (ticks, mud) = (game.ticks, game.mud)
  _ = hold(edit game, Controls {}, 900)
  expect game.rap == Rap { tick: 0, spot: :ribs, elapsed: 900 } and game.tug is none
  expect itches_of(game) == [(:ribs, 900)] and game.temper.mood == :calm
  expect game.ticks == ticks and game.mud == mud and game.score() == 0
}

test "a lump is rapped at from within 34 units, and no further" {
  (distance, itch) = each((33.0, 900), (35.0, 0), (40.0, 0))
  var game = standing_by(:dozy, [:ribs], center_of(:ribs), [at(distance, 0.0)])
  _ = hold(edit game, Controls {}, 900)
  expect game.temper.itch(:ribs) == itch and (game.rap is none) == (itch == 0)
}

test "of two lumps in reach it raps at the nearer, and tickles that one's spot" {
  var game = standing_by(:dozy, [:flank, :ribs], edge_of_flank, [at(-25, 0), at(20, 0)])
  _ = hold(edit game, Controls {}, 500)
  expect game.bird.patch()?.spot() == :flank and game.rap?.tick == 1
  expect itches_of(game) == [(:ribs, 500)]
}

test "a bird that grips by a lump doesn't rap" {
  var game = by_a_lump(:dozy, :ribs)
  expect hold(edit game, Controls { grip: true }, 5000).is_empty()
  expect game.rap is none and itches_of(game).is_empty()
}

test "a bird that scrambles past a lump tickles only with its steps" {
  var game = by_a_lump(:dozy, :ribs)
  expect hold(edit game, Controls { steer: at(1, 0) }, 600).is_empty()
  expect game.rap is none and itches_of(game) == [(:ribs, 600)]
}

test "a rap knocks as it begins, and then four times a second, however the time is sliced" {
  ms = each(1, 7, 16, 20)
  var game = by_a_lump(:dozy, :ribs), knocks = List<Int>()
  for time in 0..900 by ms {
    if game.advance(Controls {}, ms).has(:knocked) { knocks.push(time) }
  }

  expect knocks == [0, 250, 500, 750].map(time => time - time % ms)
}

test "a step, a grip or a hop breaks a rap, and the count starts again" {
  controls = each(Controls { steer: at(1, 0) }, Controls { grip: true }, Controls { hop: true })
  var game = by_a_lump(:dozy, :ribs)
  _ = hold(edit game, Controls {}, 400)
  _ = game.advance(controls, 20)
  expect game.rap is none

  // A bird that has hopped grabs the hide again, before it's out of reach.
  if controls.hop { _ = game.advance(Controls { grip: true }, 20) }
  _ = game.advance(Controls {}, 20)
  expect game.rap?.elapsed == 20
}

// In play, it's the buffalo's movement that brings another lump nearer to a bird that stands still.
test "the count goes on at another lump of the same spot, and starts again at another spot" {
  (offset, rap) = each(
    (at(-10, 0), Rap { tick: 0, spot: :flank, elapsed: 420 }),
    (at(15, 0), Rap { tick: 0, spot: :ribs, elapsed: 20 }),
  )
  var game = standing_by(:dozy, [:flank, :ribs], edge_of_flank, [at(-90, 0), at(-25, 0)])
  _ = hold(edit game, Controls {}, 400)
  expect game.rap == Rap { tick: 1, spot: :flank, elapsed: 400 }
  game.ticks = standing_by(:dozy, [], edge_of_flank, [offset, at(-25, 0)]).ticks
  _ = game.advance(Controls {}, 20)
  expect game.rap == rap
}

test "after a grip, the second starts again, though the itch stays" {
  var game = by_a_lump(:dozy, :haunch)
  _ = hold(edit game, Controls {}, 600)
  _ = hold(edit game, Controls { grip: true }, 200)
  _ = hold(edit game, Controls {}, 600)
  expect game.temper.mood == :calm and itches_of(game) == [(:haunch, 1200)]
  expect next_wind_up(edit game) == (400, :tail_swipe, :haunch)
}

test "the second is counted during a move, which goes on as it is" {
  var game = by_a_lump(:dozy, :ribs)
  game.temper.tickle(:tail, 5000)
  expect next_wind_up(edit game) == (10, :tail_swipe, :tail)
  expect hold(edit game, Controls {}, 1660).has(:struck(Aim { move: :tail_swipe, spot: :tail }))
  expect game.rap?.elapsed == 1670 and spots_that_are(:crusted, game) == [:ribs]
  expect next_wind_up(edit game) == (700 + 1800, :shrug, :ribs)
}

test "a second of rapping brings a blow, which cracks the crust and launches the bird" {
  var game = by_a_lump(:dozy, :ribs)
  expect next_wind_up(edit game) == (1000, :shrug, :ribs)
  _ = hold(edit game, Controls {}, 1600)
  expect game.score() == 0 and game.rap?.elapsed == 2600
  expect game.advance(Controls {}, 20)
    == [:struck(Aim { move: :shrug, spot: :ribs }), :cracked(:ribs, 50), :launched]
  expect game.score() == 50
}

test "a bird that raps from the next spot tugs first, isn't launched, and gets the freed tick" {
  var game = standing_by(:dozy, [:ribs], edge_of_flank, [at(15, 0), at(-32, 0)])
  expect hold(edit game, Controls {}, 260) == [:collected(1)] and game.rap is none
  expect next_wind_up(edit game) == (1000, :shrug, :ribs)
  expect itches_of(game) == [(:flank, 260), (:ribs, 1000)]
  expect hold(edit game, Controls {}, 3000).has(:collected(0))
  expect game.launches == 0 and game.score() == 70
}

test "a rap is answered after a second, unless the buffalo's patience runs out sooner" {
  (buffalo, time) = each((Buffalo.dozy, 1000), (Buffalo.thistle, 1000), (Buffalo.thunder, 900))
  var game = by_a_lump(buffalo, :rump)
  expect next_wind_up(edit game) == (time, :tail_swipe, :rump)
}

test "a rap isn't answered until the buffalo has had its rest" {
  var game = by_a_lump(:dozy, :shoulder)
  sit_out_blow(edit game, :tail)
  expect next_wind_up(edit game) == (1800, :head_toss, :shoulder)
}

test "a rap that ends before the buffalo has had its rest isn't answered" {
  var game = by_a_lump(:dozy, :shoulder)
  sit_out_blow(edit game, :tail)
  _ = hold(edit game, Controls {}, 1700)
  expect hold(edit game, Controls { grip: true }, 5000).is_empty()
}

test "a tug that's lost as the belly sets turns into a rap, which brings a roll" {
  var game = after_a_roll(:belly)
  grip_until(edit game, 29_500)
  _ = hold(edit game, Controls {}, 500)
  expect game.tug is none and game.rap is none
  expect next_wind_up(edit game) == (1000, :roll, :belly)
  _ = hold(edit game, Controls {}, 2280)
  expect game.mud.coat(:belly) == :crusted
  expect game.advance(Controls {}, 20).has(:struck(Aim { move: :roll, spot: :belly }))
  expect game.elapsed == 33_300 and game.mud.coat(:belly) == :wet and game.score() == 0
}

test "a rap on the back brings a shrug, or a roll if a shrug there was the last move" {
  (last, move) = each((Spot.tail, moves.Move.shrug), (Spot.back, moves.Move.roll))
  var game = after_a_roll(:back)
  sit_out_blow(edit game, last)
  grip_until(edit game, 30_000)
  expect next_wind_up(edit game) == (1000, move, :back)
}

// The flank comes before the ribs, and so would win a tie if the rap didn't.
test "a rapped spot has to catch up with a worse itch, and never draws a blow to that one" {
  (itch, time) = each((999, 1000), (1000, 1000), (1500, 1500), (1899, 1900))
  var game = by_a_lump(:dozy, :ribs)
  game.temper.tickle(:flank, itch)
  expect next_wind_up(edit game) == (time, :shrug, :ribs)
}

test "a worse itch that's past bearing is answered before a long rap" {
  var game = by_a_lump(:dozy, :ribs)
  sit_out_blow(edit game, :tail)
  game.temper.tickle(:flank, 1900)
  expect next_wind_up(edit game) == (1800, :tail_swipe, :flank)
}
