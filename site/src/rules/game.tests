// The day as a whole, and the helpers that the tests in game/ share.
import ./anatomy { center_of }
import ./moves { Move, Spot }
import ./mud { Coat }
import ./route { waypoint }
import ./scatter { scatter }
import ./ticks { Kind }
import ./vector { at, polar }

// A day with one tick far from the bird, so that it doesn't end early, and these others on the
// body.
fn day_with(others: [(F64, F64, Kind)]) -> Game {
  near = others.map(((x, y, kind)) => Tick { patch: Patch { part: :body, point: at(x, y) }, kind })
  Game(:thistle, Ticks(near + [Tick { patch: center_of(:forelegs), kind: :small }]), Mud([]))
}

fn hold(edit game: Game, controls: Controls, ms: Int) -> List<Event> {
  var events = List<Event>()
  for _ in 0..ms / 20 { events += game.advance(controls, 20) }
  events
}

fn grip_until(edit game: Game, time: Int) {
  _ = hold(edit game, Controls { grip: true }, time - game.elapsed)
  expect game.elapsed == time
}

// Walks the bird there while time stands still, so that the buffalo doesn't notice.
fn perch(edit game: Game, goal: Patch) {
  for _ in 0..1000 {
    patch = game.bird.patch() else break
    if game.pose.place(goal).distance_to(game.bird_position()) <= 5.0 {
      expect patch.spot() == goal.spot()
      return
    }

    way = waypoint(game.pose, patch, goal) - game.bird_position()
    _ = game.bird.advance(game.pose, Controls { steer: way.limited_to(1.0) }, 20)
  }

  panic("the bird didn't get there")
}

// The bird grips until the buffalo has struck at this spot. It returns what came with the blow.
fn strike(edit game: Game, spot: Spot) -> List<Event> {
  game.temper.tickle(spot, 5000)
  for _ in 0..500 {
    events = game.advance(Controls { grip: true }, 20)
    if events.any(event => event is :struck(aim) and aim.spot == spot) { return events }
  }

  panic("no blow came")
}

// Tickles a spot at just the moment that brings the blow at this time.
fn time_blow(edit game: Game, move: Move, spot: Spot, time: Int) {
  grip_until(edit game, time - move.swing - move.extra_wind_up - game.temper.buffalo.wind_up - 20)
  game.temper.tickle(spot, 5000)
}

fn strike_at(edit game: Game, move: Move, spot: Spot, time: Int) {
  time_blow(edit game, move, spot, time)
  grip_until(edit game, time - 20)
  expect game.advance(Controls { grip: true }, 20).has(:struck(Aim { move, spot }))
}

// A roll has landed at 10 seconds, and the bird grips by a fat tick. That's on Old Dozy, who can
// bear a whole tug.
fn after_a_roll(spot: Spot) -> Game {
  ticks = [
    Tick { patch: center_of(spot), kind: :fat },
    Tick { patch: center_of(:face), kind: :fat },
  ]
  var game = Game(:dozy, Ticks(ticks), Mud([:flank]))
  perch(edit game, center_of(spot))
  strike_at(edit game, :roll, :belly, 10_000)
  game
}

fn itches_of(game: Game) -> List<(Spot, Int)> {
  Spot.all.map(spot => (spot, game.temper.itch(spot))).filter(itch => itch.1 != 0)
}

fn spots_that_are(coat: Coat, game: Game) -> List<Spot> {
  Spot.all.filter(spot => game.mud.coat(spot) == coat)
}

test "a bird that sits still is left in peace until sunset" {
  var game = day_with([])
  expect hold(edit game, Controls {}, 89_980).is_empty() and not game.is_over()
  expect game.seconds_left() == 1
  _ = hold(edit game, Controls {}, 20)
  expect game.is_over() and game.score() == 0
}

test "the last tick ends the day, with ten points for each second that's left" {
  var game = Game(
    :dozy,
    Ticks([Tick { patch: Patch { part: :body, point: at(-120, -440) }, kind: :small }]),
    Mud([]),
  )
  _ = hold(edit game, Controls { grip: true }, 5000)
  _ = hold(edit game, Controls {}, 5000)
  expect game.is_over() and game.elapsed == 5260 and game.score() == 10 + 850
}

data Whim { direction: u8, is_steering: Bool, hop: Bool, grip: Bool, slices: u8 }

test "whatever is pressed, the bird stays in the picture and each tick is reported once" (
  seed: u8,
  whims: List<Whim>,
) {
  var game = Game(:thunder, scatter(54, seed), Mud([])), reported = Set<Size>()
  for whim in whims {
    steer = if whim.is_steering { polar(F64(whim.direction), 1.0) } else { none }
    for i in 0..Int(whim.slices) % 64 {
      for event in game.advance(Controls { steer, hop: whim.hop and i == 0, grip: whim.grip }, 20) {
        if event is :collected(tick) {
          expect not reported.has(tick)
          reported.add(tick)
        }
      }

      position = game.bird_position()
      expect -700.0 < position.x < 900.0 and -1300.0 < position.y < 200.0
    }
  }

  expect reported.size == game.ticks.tally().collected
}

// Heads straight for the nearest tick, and never hops or steers in the air.
fn plodding_controls(game: Game) -> Controls {
  if game.tug is not none or game.bird.patch() is none { return Controls {} }
  bird = game.bird_position()
  biting = game.ticks.all.filter(tick => tick.is_biting())
  tick = biting.min_by(tick => game.pose.place(tick.patch).distance_to(bird))
    else return Controls {}
  way = game.pose.place(tick.patch) - bird
  Controls { steer: if way.length() > 5.0 { way.limited_to(1.0) } else { none } }
}

test "a player who only scrambles meets every move, and gets most of the ticks" {
  for buffalo in Buffalo.all {
    var game = Game(buffalo, scatter(buffalo.tick_count, 1), Mud([])), moves = Set<Move>()
    while not game.is_over() {
      for event in game.advance(plodding_controls(game), 20) {
        if event is :struck(aim) { moves.add(aim.move) }
      }
    }

    expect moves.size == 4 and game.ticks.tally().collected > buffalo.tick_count * 2 / 3
  }
}
