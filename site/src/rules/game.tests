import ./anatomy { center_of }
import ./moves { Move, Spot }
import ./mud { Coat }
import ./route { waypoint }
import ./scatter { scatter }
import ./ticks { Kind }
import ./vector { at, polar }

// A day with one tick far from the bird, so that it doesn't end early, and these others on the
// body.
fn day_with(others: [(F64, F64, Kind)]) -> Game {
  near = others.map(((x, y, kind)) => Tick { patch: Patch { part: :body, point: at(x, y) }, kind })
  Game(:thistle, Ticks(near + [Tick { patch: center_of(:forelegs), kind: :small }]), Mud([]))
}

fn hold(edit game: Game, controls: Controls, ms: Int) -> List<Event> {
  var events = List<Event>()
  for _ in 0..ms / 20 { events += game.advance(controls, 20) }
  events
}

// Walks the bird there while time stands still, so that the buffalo doesn't notice.
fn perch(edit game: Game, goal: Patch) {
  for _ in 0..1000 {
    patch = game.bird.patch() else break
    if game.pose.place(goal).distance_to(game.bird_position()) <= 5.0 {
      expect patch.spot() == goal.spot()
      return
    }

    way = waypoint(game.pose, patch, goal) - game.bird_position()
    _ = game.bird.advance(game.pose, Controls { steer: way.limited_to(1.0) }, 20)
  }

  panic("the bird didn't get there")
}

// The bird's own spot has then begun to itch.
fn itching_at(spot: Spot) -> Game {
  var game = day_with([])
  perch(edit game, center_of(spot))
  game.temper.tickle(spot, 5000)
  game
}

test "a bird that sits still is left in peace until sunset" {
  var game = day_with([])
  expect hold(edit game, Controls {}, 89_980).is_empty() and not game.is_over()
  expect game.seconds_left() == 1
  _ = hold(edit game, Controls {}, 20)
  expect game.is_over() and game.score() == 0
}

test "a small tick comes out at once, and a fat one takes tugging that gripping interrupts" {
  var game = day_with([(-120.0, -440.0, :small), (-100.0, -440.0, :fat)])
  expect hold(edit game, Controls {}, 260) == [:collected(0)] and game.score() == 10
  expect hold(edit game, Controls {}, 500).is_empty()
  expect hold(edit game, Controls { grip: true }, 100).is_empty()
  expect not hold(edit game, Controls {}, 1280).has(:collected(1))
  expect hold(edit game, Controls {}, 20) == [:collected(1)] and game.score() == 40
}

test "the last tick ends the day, with ten points for each second that's left" {
  var game = Game(
    :dozy,
    Ticks([Tick { patch: Patch { part: :body, point: at(-120, -440) }, kind: :small }]),
    Mud([]),
  )
  _ = hold(edit game, Controls { grip: true }, 5000)
  _ = hold(edit game, Controls {}, 5000)
  expect game.is_over() and game.elapsed == 5260 and game.score() == 10 + 850
}

test "a launched bird snatches a tick for double, and a hopping one doesn't" {
  var hopping = day_with([(-120.0, -500.0, :fat)]), launched = copy hopping
  _ = hopping.advance(Controls { hop: true }, 20)
  _ = hold(edit hopping, Controls {}, 1000)
  expect hopping.score() == 0

  launched.temper.tickle(:back, 5000)
  _ = hold(edit launched, Controls {}, 4000)
  expect launched.score() == 60 and launched.launches == 1
}

test "a hop isn't counted as a fall, and a swoop to the earth is" {
  var game = day_with([])
  _ = game.advance(Controls { hop: true }, 20)
  expect game.falls == 0
  _ = hold(edit game, Controls { steer: at(0, 1) }, 3000)
  expect game.falls == 1 and game.launches == 0
}

test "each move throws a bird that doesn't steer to a useful place" {
  journeys: List<(Spot, Spot)> = [
    (:rump, :face), (:haunch, :face), (:flank, :face), (:ribs, :withers), (:withers, :withers),
    (:shoulder, :rump), (:neck, :rump), (:face, :rump), (:near_ear, :rump), (:far_ear, :rump),
    (:belly, :belly),
  ]
  for (from, to) in journeys {
    var game = itching_at(from)
    events = hold(edit game, Controls {}, 5600)
    expect events.has(:launched) and game.falls == 0
    expect (from, game.bird.patch()?.spot()) == (from, some(to))
  }
}

test "a bird that grips rides out a roll on the same patch, and comes up muddy" {
  var game = itching_at(:withers), highest = 0.0, lowest = -999.0
  game.temper.tickle(:belly, 9000)
  patch = game.bird.patch()
  for _ in 0..350 {
    _ = game.advance(Controls { grip: true, steer: at(1, 0) }, 20)
    highest = min(highest, game.bird_position().y)
    lowest = max(lowest, game.bird_position().y)
  }

  expect game.bird.patch() == patch and game.launches == 0
  expect lowest - highest > 300.0 and game.bird.is_muddy()
}

test "a bird that leaves the spot during the wind-up is missed" {
  var game = itching_at(:flank)
  aim = Aim { move: :tail_swipe, spot: :flank }
  expect hold(edit game, Controls {}, 1200) == [:wound_up(aim)]
  expect hold(edit game, Controls { steer: at(0, -1) }, 1300) == [:struck(aim)]
}

data Whim { direction: u8, is_steering: Bool, hop: Bool, grip: Bool, slices: u8 }

test "whatever is pressed, the bird stays in the picture and each tick is reported once" (
  seed: u8,
  whims: List<Whim>,
) {
  var game = Game(:thunder, scatter(54, seed), Mud([])), reported = Set<Size>()
  for whim in whims {
    steer = if whim.is_steering { polar(F64(whim.direction), 1.0) } else { none }
    for i in 0..Int(whim.slices) % 64 {
      for event in game.advance(Controls { steer, hop: whim.hop and i == 0, grip: whim.grip }, 20) {
        if event is :collected(tick) {
          expect not reported.has(tick)
          reported.add(tick)
        }
      }

      position = game.bird_position()
      expect -700.0 < position.x < 900.0 and -1300.0 < position.y < 200.0
    }
  }

  expect reported.size == game.ticks.tally().collected
}

// Heads straight for the nearest tick, and never hops or steers in the air.
fn plodding_controls(game: Game) -> Controls {
  if game.tug is not none or game.bird.patch() is none { return Controls {} }
  bird = game.bird_position()
  biting = game.ticks.all.filter(tick => tick.is_biting())
  tick = biting.min_by(tick => game.pose.place(tick.patch).distance_to(bird))
    else return Controls {}
  way = game.pose.place(tick.patch) - bird
  Controls { steer: if way.length() > 5.0 { way.limited_to(1.0) } else { none } }
}

test "a player who only scrambles meets every move, and gets most of the ticks" {
  for buffalo in Buffalo.all {
    var game = Game(buffalo, scatter(buffalo.tick_count, 1), Mud([])), moves = Set<Move>()
    while not game.is_over() {
      for event in game.advance(plodding_controls(game), 20) {
        if event is :struck(aim) { moves.add(aim.move) }
      }
    }

    expect moves.size == 4 and game.ticks.tally().collected > buffalo.tick_count * 2 / 3
  }
}

// Whether a bird that sits on a patch is thrown by the buffalo's answer to an itch.
fn is_thrown(seat: Spot, itchy: Spot) -> Bool {
  var game = day_with([])
  perch(edit game, center_of(seat))
  game.temper.tickle(itchy, 5000)
  hold(edit game, Controls {}, 3400).has(:launched)
}

test is_thrown {
  :tail, :flank     => true
  :flank, :flank    => true
  :rump, :flank     => false
  :face, :flank     => false
  :back, :back      => true
  :withers, :back   => false
  :tail, :back      => false
  :face, :neck      => true
  :near_ear, :neck  => true
  :far_ear, :neck   => true
  :shoulder, :neck  => false
  :tail, :neck      => false
  :far_ear, :belly  => true
  :tail, :hind_legs => true
}

test "a tick is pecked from within 34 units, and no further" {
  var game = day_with([(-153.0, -452.0, :small), (-85.0, -452.0, :small)])
  expect hold(edit game, Controls {}, 1000) == [:collected(0)]
}

test "of two ticks in reach it tugs at the nearer, and turning to the other starts afresh" {
  var game = day_with([(-95.0, -440.0, :fat), (-130.0, -440.0, :fat)])
  _ = hold(edit game, Controls {}, 600)
  expect game.tug == Tug { tick: 1, elapsed: 600 }
  _ = hold(edit game, Controls { steer: at(1, 0) }, 100)
  expect game.tug == Tug { tick: 0, elapsed: 40 }
}

test "a launched bird snatches from within 46 units, and no further" {
  // A shrug throws it straight up, past these two.
  var game = day_with([(-164.0, -620.0, :small), (-72.0, -620.0, :small)])
  game.temper.tickle(:back, 5000)
  events = hold(edit game, Controls {}, 4500)
  expect events.has(:collected(0)) and not events.has(:collected(1)) and game.score() == 20
}

fn itches_of(game: Game) -> List<(Spot, Int)> {
  Spot.all.map(spot => (spot, game.temper.itch(spot))).filter(itch => itch.1 != 0)
}

test "a step tickles for as long as it takes, and twice as much on the tail and the ears" {
  cases: List<(Spot, Int)> = [
    (:flank, 100), (:face, 100), (:tail, 200), (:near_ear, 200), (:far_ear, 200),
  ]
  for (spot, itch) in cases {
    var game = day_with([])
    perch(edit game, center_of(spot))
    _ = hold(edit game, Controls { steer: at(0, 1) }, 100)
    expect itches_of(game) == [(spot, itch)]
  }
}

test "a landing tickles as much as 320 ms of steps, and a hop not at all" {
  var game = day_with([])
  _ = game.advance(Controls { hop: true }, 20)
  expect itches_of(game).is_empty()
  expect hold(edit game, Controls {}, 1000) == [:bird(:landed)]
  expect itches_of(game) == [(:back, 320)]
}

test "tugging tickles the tick's spot, even from the next one" {
  var game = day_with([(-152.0, -452.0, :small), (-175.0, -452.0, :fat)])
  _ = hold(edit game, Controls { steer: at(-1, 0) }, 300)
  expect game.bird.patch()?.spot() == :back
  _ = hold(edit game, Controls {}, 500)
  expect itches_of(game) == [(:rump, 540), (:back, 560)]
}

test "the buffalo walks at 62 units a second, and stands still while it wallows" {
  var game = day_with([])
  _ = hold(edit game, Controls {}, 2000)
  expect (game.walked - 124.0).abs() < 0.01
  game.temper.tickle(:belly, 5000)
  _ = hold(edit game, Controls { grip: true }, 2000)
  walked = game.walked
  _ = hold(edit game, Controls { grip: true }, 3000)
  expect game.walked == walked
}

test "footprints follow the bird, about a bird's stride apart" {
  var game = day_with([])
  _ = hold(edit game, Controls { steer: at(0, 1) }, 1000)
  _ = hold(edit game, Controls {}, 1000)
  expect game.footprints.size == 6
  for i, print in game.footprints {
    expect print.point.distance_to(at(-120.0, -450.0 + 18.9 * F64(i))) < 3.0
  }
}

fn spots_that_are(coat: Coat, game: Game) -> List<Spot> {
  Spot.all.filter(spot => game.mud.coat(spot) == coat)
}

// The bird grips until the buffalo has struck at this spot. It returns what came with the blow.
fn strike(edit game: Game, spot: Spot) -> List<Event> {
  game.temper.tickle(spot, 5000)
  for _ in 0..500 {
    events = game.advance(Controls { grip: true }, 20)
    if events.any(event => event is :struck(aim) and aim.spot == spot) { return events }
  }

  panic("no blow came")
}

fn pace(edit game: Game) {
  for i in 0..200 {
    if game.temper.mood is :winding_up(_) { return }
    _ = game.advance(Controls { steer: at(if i % 10 < 5 { 1.0 } else { -1.0 }, 0.0) }, 20)
  }

  panic("the buffalo wasn't provoked")
}

test "a buried tick isn't tugged, and doesn't keep the bird from one that's further off" {
  var game = day_with([])
  game.mud = Mud([:ribs])
  perch(edit game, Patch { part: :body, point: at(-58, -305) })
  bird = game.bird.patch() else panic("the bird isn't clinging")
  buried = Tick { patch: Patch { ..bird, point: bird.point + at(15, 0) }, kind: :small }
  free = Tick { patch: Patch { ..bird, point: bird.point - at(32, 0) }, kind: :small }
  game.ticks = Ticks([buried, free])
  expect [bird.spot(), buried.patch.spot(), free.patch.spot()] == [:flank, :ribs, :flank]

  expect hold(edit game, Controls {}, 240).is_empty()
  expect hold(edit game, Controls {}, 20) == [:collected(1)] and game.score() == 10
  expect game.rap is none
  expect hold(edit game, Controls {}, 500) == [:knocked, :knocked] and game.tug is none
  expect itches_of(game) == [(:flank, 260), (:ribs, 500)] and not game.is_over()
}

test "a launched bird that swoops over a buried tick leaves it, and snatches the free one beside it" {
  for is_crusted in [false, true] {
    var game = day_with([(-45.0, -305.0, :small), (-90.0, -305.0, :small)])
    game.mud = Mud(if is_crusted { [:ribs] } else { [] })
    perch(edit game, center_of(:back))
    game.temper.tickle(:back, 5000)
    while not game.bird.is_launched() { _ = game.advance(Controls {}, 20) }
    _ = hold(edit game, Controls { steer: at(0, 1) }, 3500)
    expect game.ticks.all[0].fate == if is_crusted { :biting } else { :snatched }
    expect game.ticks.all[1].fate == :snatched
  }
}

test "a blow cracks just the spot that it's aimed at, as it lands, though the bird has left" {
  var game = day_with([])
  game.mud = Mud([:rump, :haunch])
  expect strike(edit game, :tail) == [:struck(Aim { move: :tail_swipe, spot: :tail })]
  expect spots_that_are(:crusted, game) == [:rump, :haunch] and game.score() == 0

  // The tuft has to be off the haunch again, or the bird would step onto it.
  expect game.pose.patch_at(game.pose.place(center_of(:haunch)))?.part == :tail_tuft
  _ = hold(edit game, Controls {}, 1000)
  perch(edit game, center_of(:haunch))
  pace(edit game)
  aim = Aim { move: :tail_swipe, spot: :haunch }
  var events = List<Event>()
  while game.temper.mood.threat() == aim {
    expect spots_that_are(:crusted, game) == [:rump, :haunch] and game.score() == 0
    events += game.advance(Controls { steer: at(1, 0) }, 20)
  }

  expect events == [:struck(aim), :cracked(:haunch, 50)] and game.bird.patch()?.spot() == :flank
  expect spots_that_are(:crusted, game) == [:rump] and game.score() == 50
}

test "the blow that cracks a spot can launch the bird through its ticks, for double" {
  var game = day_with([(-290.0, -300.0, :small)])
  game.mud = Mud([:rump, :haunch])
  perch(edit game, center_of(:haunch))
  pace(edit game)
  aim = Aim { move: :tail_swipe, spot: :haunch }
  expect hold(edit game, Controls {}, 1240) == List.filled(5, Event.knocked)
  expect hold(edit game, Controls {}, 160)
    == [:knocked, :struck(aim), :cracked(:haunch, 50), :launched, :collected(0)]
  expect game.ticks.all[0].fate == :snatched and game.score() == 70
}

test "a swipe, a shrug and a toss each crack, and a blow at a bare spot earns nothing" {
  var game = day_with([])
  game.mud = Mud([:flank, :withers, :shoulder])
  for i, spot in [Spot.flank, :withers, :shoulder] {
    expect strike(edit game, spot)[1..] == [:cracked(spot, 50)]
    expect strike(edit game, spot).size == 1 and game.score() == 50 * (i + 1)
  }
}

const wallowed: List<Spot> = [:back, :belly, :hind_legs, :forelegs]

fn grip_until(edit game: Game, time: Int) {
  _ = hold(edit game, Controls { grip: true }, time - game.elapsed)
  expect game.elapsed == time
}

// Tickles a spot at just the moment that brings the blow at this time.
fn time_blow(edit game: Game, move: Move, spot: Spot, time: Int) {
  grip_until(edit game, time - move.swing - move.extra_wind_up - game.temper.buffalo.wind_up - 20)
  game.temper.tickle(spot, 5000)
}

fn strike_at(edit game: Game, move: Move, spot: Spot, time: Int) {
  time_blow(edit game, move, spot, time)
  grip_until(edit game, time - 20)
  expect game.advance(Controls { grip: true }, 20).has(:struck(Aim { move, spot }))
}

// A roll has landed at 10 seconds, and the bird grips by a fat tick. That's on Old Dozy, who can
// bear a whole tug.
fn after_a_roll(spot: Spot) -> Game {
  ticks = [
    Tick { patch: center_of(spot), kind: :fat },
    Tick { patch: center_of(:face), kind: :fat },
  ]
  var game = Game(:dozy, Ticks(ticks), Mud([:flank]))
  perch(edit game, center_of(spot))
  strike_at(edit game, :roll, :belly, 10_000)
  game
}

test "a roll wets four spots, which a shrug leaves wet, and which set 20 seconds later" {
  var game = after_a_roll(:belly)
  expect spots_that_are(:wet, game) == wallowed and spots_that_are(:crusted, game) == [:flank]
  mud = game.mud
  strike_at(edit game, :shrug, :back, 20_000)
  grip_until(edit game, 29_980)
  _ = game.advance(Controls { grip: true }, 19)
  expect game.mud == mud and game.score() == 0
  _ = game.advance(Controls { grip: true }, 1)
  expect spots_that_are(:crusted, game) == [Spot.flank] + wallowed
}

test "a tug in wet mud counts if it's over by the instant that the mud sets" {
  for (start, score) in [(28_000, 30), (28_700, 30), (28_720, 0), (29_000, 0)] {
    var game = after_a_roll(:belly)
    grip_until(edit game, start)
    _ = hold(edit game, Controls {}, 30_000 - start)
    expect (start, game.score()) == (start, score) and game.tug is none

    // That's long enough to have finished a lost tug, but the bird only raps.
    _ = hold(edit game, Controls {}, 600)
    itch = min(30_000 - start, 1300) + if score == 0 { 600 } else { 0 }
    expect game.score() == score and itches_of(game) == [(:belly, itch)]
  }
}

test "another roll softens a crust for nothing, a lost tug starts afresh, and the latest roll counts" {
  var game = after_a_roll(:belly)
  grip_until(edit game, 29_000)
  _ = hold(edit game, Controls {}, 1500)
  strike_at(edit game, :roll, :forelegs, 40_000)
  expect spots_that_are(:wet, game) == wallowed and game.score() == 0
  expect hold(edit game, Controls {}, 1280).is_empty()
  expect hold(edit game, Controls {}, 20) == [:collected(0)] and game.score() == 30

  // This forgets the itch of those two tugs, which would bring the next roll too soon.
  game.temper = Temper(:dozy)
  strike_at(edit game, :roll, :belly, 55_000)
  for time in [60_000, 74_980] {
    grip_until(edit game, time)
    expect spots_that_are(:wet, game) == wallowed
  }

  grip_until(edit game, 75_000)
  expect spots_that_are(:crusted, game) == [Spot.flank] + wallowed
}

test "a blow in the instant that mud sets finds a crust, and the tug is lost all the same" {
  (move, spot, coat, score) =
    each((Move.shrug, Spot.back, Coat.bare, 50), (Move.roll, Spot.belly, Coat.wet, 0))
  var game = after_a_roll(:back)
  time_blow(edit game, move, spot, 30_000)
  grip_until(edit game, 29_500)
  _ = hold(edit game, Controls {}, 480)
  expect game.tug == Tug { tick: 0, elapsed: 480 }
  expect game.advance(Controls {}, 20).has(:struck(Aim { move, spot }))
  expect game.mud.coat(:back) == coat and game.score() == score and game.tug is none
}

test "a roll for a crusted back softens it, and earns nothing" {
  var game = after_a_roll(:belly)
  strike_at(edit game, :shrug, :back, 20_000)
  strike_at(edit game, :roll, :back, 35_000)
  expect spots_that_are(:wet, game) == wallowed and game.score() == 0
}

test "a spot's second crack earns nothing, and the last tick ends the day with the legs crusted" {
  var game = after_a_roll(:back)
  picked = scatter(26, 1).all[..25].map(tick => Tick { ..tick, fate: :pecked })
  game.ticks = Ticks([Tick { patch: center_of(:back), kind: :small }] + picked)
  expect strike(edit game, :flank).has(:cracked(:flank, 50))
  grip_until(edit game, 30_000)
  expect strike(edit game, :back).has(:cracked(:back, 50))
  strike_at(edit game, :roll, :belly, 40_000)
  grip_until(edit game, 60_000)
  expect strike(edit game, :back).has(:cracked(:back, 0))

  grip_until(edit game, 80_240)
  _ = hold(edit game, Controls {}, 1000)
  expect game.is_over() and game.elapsed == 80_500
  expect (game.ticks.points, game.mud.points(), game.bonus(), game.score()) == (380, 100, 100, 580)
  expect spots_that_are(:crusted, game) == [:belly, :hind_legs, :forelegs]
}

test "a crack in the last tick's instant counts, and no mud changes after that" {
  for (last_tick, score) in [(20_000, 30 + 50 + 700), (19_980, 30 + 710)] {
    var game = after_a_roll(:belly)
    game.ticks = Ticks(game.ticks.all[..1])
    time_blow(edit game, :tail_swipe, :flank, 20_000)
    grip_until(edit game, last_tick - 1300)
    _ = hold(edit game, Controls {}, 30_000)
    expect game.elapsed == last_tick and game.score() == score
    expect spots_that_are(:wet, game) == wallowed
  }
}

// The buffalo is calm, rested and free of itches, and the bird stands on the first patch. There's a
// small tick at each of these offsets from it, and one far away.
fn standing_by(buffalo: Buffalo, crusts: [Spot], stand: Patch, offsets: [Vector]) -> Game {
  var game = Game(buffalo, day_with([]).ticks, Mud(crusts))
  grip_until(edit game, 2000)
  perch(edit game, stand)
  bird = game.bird.patch() else panic("the bird isn't clinging")
  near = offsets.map(offset => Tick {
    patch: Patch { ..bird, point: bird.point + offset },
    kind: :small,
  })

  game.ticks = Ticks(near + game.ticks.all)
  game
}

fn by_a_lump(buffalo: Buffalo, spot: Spot) -> Game {
  standing_by(buffalo, [spot], center_of(spot), [at(15, 0)])
}

// This is on the flank, a few units from the ribs.
const edge_of_flank = Patch { part: :body, point: at(-58, -305) }

test "a bird that's left alone by a lump raps, which only tickles" {
  var game = by_a_lump(:dozy, :ribs)
  (ticks, mud) = (game.ticks, game.mud)
  _ = hold(edit game, Controls {}, 900)
  expect game.rap == Rap { tick: 0, spot: :ribs, elapsed: 900 } and game.tug is none
  expect itches_of(game) == [(:ribs, 900)] and game.temper.mood == :calm
  expect game.ticks == ticks and game.mud == mud and game.score() == 0
}

test "a lump is rapped at from within 34 units, and no further" {
  (distance, itch) = each((33.0, 900), (35.0, 0), (40.0, 0))
  var game = standing_by(:dozy, [:ribs], center_of(:ribs), [at(distance, 0.0)])
  _ = hold(edit game, Controls {}, 900)
  expect game.temper.itch(:ribs) == itch and (game.rap is none) == (itch == 0)
}

test "of two lumps in reach it raps at the nearer, and tickles that one's spot" {
  var game = standing_by(:dozy, [:flank, :ribs], edge_of_flank, [at(-25, 0), at(20, 0)])
  _ = hold(edit game, Controls {}, 500)
  expect game.bird.patch()?.spot() == :flank and game.rap?.tick == 1
  expect itches_of(game) == [(:ribs, 500)]
}

test "a bird that grips by a lump doesn't rap" {
  var game = by_a_lump(:dozy, :ribs)
  expect hold(edit game, Controls { grip: true }, 5000).is_empty()
  expect game.rap is none and itches_of(game).is_empty()
}

test "a bird that scrambles past a lump tickles only with its steps" {
  var game = by_a_lump(:dozy, :ribs)
  expect hold(edit game, Controls { steer: at(1, 0) }, 600).is_empty()
  expect game.rap is none and itches_of(game) == [(:ribs, 600)]
}

test "a step, a grip or a hop breaks a rap, and the count starts again" {
  controls = each(Controls { steer: at(1, 0) }, Controls { grip: true }, Controls { hop: true })
  var game = by_a_lump(:dozy, :ribs)
  _ = hold(edit game, Controls {}, 400)
  _ = game.advance(controls, 20)
  expect game.rap is none

  // A bird that has hopped grabs the hide again, before it's out of reach.
  if controls.hop { _ = game.advance(Controls { grip: true }, 20) }
  _ = game.advance(Controls {}, 20)
  expect game.rap?.elapsed == 20
}

// In play, it's the buffalo's movement that brings another lump nearer to a bird that stands still.
test "the count goes on at another lump of the same spot, and starts again at another spot" {
  (offset, rap) = each(
    (at(-10, 0), Rap { tick: 0, spot: :flank, elapsed: 420 }),
    (at(15, 0), Rap { tick: 0, spot: :ribs, elapsed: 20 }),
  )
  var game = standing_by(:dozy, [:flank, :ribs], edge_of_flank, [at(-90, 0), at(-25, 0)])
  _ = hold(edit game, Controls {}, 400)
  expect game.rap == Rap { tick: 1, spot: :flank, elapsed: 400 }
  game.ticks = standing_by(:dozy, [], edge_of_flank, [offset, at(-25, 0)]).ticks
  _ = game.advance(Controls {}, 20)
  expect game.rap == rap
}

// Touches nothing, and returns the next wind-up, with how many milliseconds it took to come.
fn next_wind_up(edit game: Game) -> (Int, Move, Spot) {
  for time in 10..10_000 by 10 {
    for event in game.advance(Controls {}, 10) {
      if event is :wound_up(aim) { return (time, aim.move, aim.spot) }
    }
  }

  panic("no wind-up came")
}

test "a second of rapping brings a blow, which cracks the crust and launches the bird" {
  var game = by_a_lump(:dozy, :ribs)
  expect next_wind_up(edit game) == (1000, :shrug, :ribs)
  _ = hold(edit game, Controls {}, 1600)
  expect game.score() == 0 and game.rap?.elapsed == 2600
  expect game.advance(Controls {}, 20)
    == [:struck(Aim { move: :shrug, spot: :ribs }), :cracked(:ribs, 50), :launched]
  expect game.score() == 50
}

test "a bird that raps from the next spot tugs first, isn't launched, and gets the freed tick" {
  var game = standing_by(:dozy, [:ribs], edge_of_flank, [at(15, 0), at(-32, 0)])
  expect hold(edit game, Controls {}, 260) == [:collected(1)] and game.rap is none
  expect next_wind_up(edit game) == (1000, :shrug, :ribs)
  expect itches_of(game) == [(:flank, 260), (:ribs, 1000)]
  expect hold(edit game, Controls {}, 3000).has(:collected(0))
  expect game.launches == 0 and game.score() == 70
}

test "after a grip, the second starts again, though the itch stays" {
  var game = by_a_lump(:dozy, :haunch)
  _ = hold(edit game, Controls {}, 600)
  _ = hold(edit game, Controls { grip: true }, 200)
  _ = hold(edit game, Controls {}, 600)
  expect game.temper.mood == :calm and itches_of(game) == [(:haunch, 1200)]
  expect next_wind_up(edit game) == (400, :tail_swipe, :haunch)
}

test "a rap is answered after a second, unless the buffalo's patience runs out sooner" {
  (buffalo, time) = each((Buffalo.dozy, 1000), (Buffalo.thistle, 1000), (Buffalo.thunder, 900))
  var game = by_a_lump(buffalo, :rump)
  expect next_wind_up(edit game) == (time, :tail_swipe, :rump)
}

// The bird grips until the buffalo has struck at this spot, and has only just become calm.
fn sit_out_blow(edit game: Game, spot: Spot) {
  _ = strike(edit game, spot)
  while game.temper.mood != :calm { _ = game.advance(Controls { grip: true }, 20) }
}

test "a rap isn't answered until the buffalo has had its rest" {
  var game = by_a_lump(:dozy, :shoulder)
  sit_out_blow(edit game, :tail)
  expect next_wind_up(edit game) == (1800, :head_toss, :shoulder)
}

test "a rap that ends before the buffalo has had its rest isn't answered" {
  var game = by_a_lump(:dozy, :shoulder)
  sit_out_blow(edit game, :tail)
  _ = hold(edit game, Controls {}, 1700)
  expect hold(edit game, Controls { grip: true }, 5000).is_empty()
}

test "the second is counted during a move, which goes on as it is" {
  var game = by_a_lump(:dozy, :ribs)
  game.temper.tickle(:tail, 5000)
  expect next_wind_up(edit game) == (10, :tail_swipe, :tail)
  expect hold(edit game, Controls {}, 1660).has(:struck(Aim { move: :tail_swipe, spot: :tail }))
  expect game.rap?.elapsed == 1670 and spots_that_are(:crusted, game) == [:ribs]
  expect next_wind_up(edit game) == (700 + 1800, :shrug, :ribs)
}

test "a tug that's lost as the belly sets turns into a rap, which brings a roll" {
  var game = after_a_roll(:belly)
  grip_until(edit game, 29_500)
  _ = hold(edit game, Controls {}, 500)
  expect game.tug is none and game.rap is none
  expect next_wind_up(edit game) == (1000, :roll, :belly)
  _ = hold(edit game, Controls {}, 2280)
  expect game.mud.coat(:belly) == :crusted
  expect game.advance(Controls {}, 20).has(:struck(Aim { move: :roll, spot: :belly }))
  expect game.elapsed == 33_300 and game.mud.coat(:belly) == :wet and game.score() == 0
}

test "a rap on the back brings a shrug, or a roll if a shrug there was the last move" {
  (last, move) = each((Spot.tail, Move.shrug), (Spot.back, Move.roll))
  var game = after_a_roll(:back)
  sit_out_blow(edit game, last)
  grip_until(edit game, 30_000)
  expect next_wind_up(edit game) == (1000, move, :back)
}

// The flank comes before the ribs, and so would win a tie if the rap didn't.
test "a rapped spot has to catch up with a worse itch, and never draws a blow to that one" {
  (itch, time) = each((999, 1000), (1000, 1000), (1500, 1500), (1899, 1900))
  var game = by_a_lump(:dozy, :ribs)
  game.temper.tickle(:flank, itch)
  expect next_wind_up(edit game) == (time, :shrug, :ribs)
}

test "a worse itch that's past bearing is answered before a long rap" {
  var game = by_a_lump(:dozy, :ribs)
  sit_out_blow(edit game, :tail)
  game.temper.tickle(:flank, 1900)
  expect next_wind_up(edit game) == (1800, :tail_swipe, :flank)
}

test "a rap knocks as it begins, and then four times a second, however the time is sliced" {
  ms = each(1, 7, 16, 20)
  var game = by_a_lump(:dozy, :ribs), knocks = List<Int>()
  for time in 0..900 by ms {
    if game.advance(Controls {}, ms).has(:knocked) { knocks.push(time) }
  }

  expect knocks == [0, 250, 500, 750].map(time => time - time % ms)
}
