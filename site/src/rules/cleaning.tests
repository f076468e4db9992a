// A careful player cleans each buffalo before sunset. It has only the arrow keys and Grip, changes
// them ten times a second, and makes no use of hops or launches.
import math { pi }
import ./anatomy { Part, Patch, center_of, parent_of }
import ./bird { Controls }
import ./game { Game }
import ./herd { Buffalo }
import ./scatter { dawn }
import ./ticks { Tick }
import ./vector { Vector, at, polar }

// How it gets a crust struck.
type Habit = pacing | rapping

// The near ear hangs over the neck, so this player steps onto it from there and not from the head.
fn gets_onto_from(part: Part) -> Part? {
  if part == :near_ear { :body } else { parent_of(part) }
}

// The next part on the way out from `from` to `goal`, if the way leads outward.
fn branch_toward(from: Part, goal: Part) -> Part? {
  before = try gets_onto_from(goal)
  if before == from { goal } else { branch_toward(from, before) }
}

// It goes by the same joints as route.stet, but steers for itself, by lining up with each bone. It
// stands for a person at the keys, who gets none of a finger's help. So a change to that help can't
// make a day look easier to win, or alter the days that are pinned below.
fn next_point_by_bones(game: Game, from: Patch, goal: Patch) -> Vector {
  if from.part == goal.part { return game.pose.place(goal) }
  if branch_toward(from.part, goal.part) is some(part) {
    joint = game.pose.transform(part).origin
    along = game.pose.transform(part).undo(game.pose.place(from))
    is_lined_up = along.x > -40.0 and along.y.abs() < 30.0
    return if is_lined_up {
      game.pose.place(Patch { part, point: at(along.x + 30.0, 0.0) })
    } else {
      joint
    }
  }

  if from.part is :head | :near_ear { return game.pose.place(goal) }
  game.pose.place(Patch { part: from.part, point: at(from.point.x - 40.0, 0.0) })
}

fn nearest_arrows(way: Vector) -> Vector { polar((way.angle() * 4.0 / pi).round() * pi / 4.0, 1.0) }

fn choose_controls(game: Game, quarry: Tick, habit: Habit) -> Controls {
  patch = game.bird.patch() else return Controls {}
  if game.temper.mood.threat() is some(aim) and aim.shakes(patch.spot()) {
    if game.temper.mood is :striking(_) or game.temper.progress() > 0.85 {
      return Controls { grip: true }
    }
  }

  bird = game.bird_position()
  if game.tug is some(tug)
      and game.pose.place(game.ticks.all[tug.tick].patch).distance_to(bird) < 25.0 {
    return Controls {}
  }

  is_buried = game.mud.buries(quarry)
  if is_buried and habit == :rapping and game.pose.place(quarry.patch).distance_to(bird) < 25.0 {
    return Controls {}
  }

  // One that paces never stops at the middle of a crust, but goes to and fro over it.
  goal = if is_buried and habit == :pacing { center_of(quarry.patch.spot()) } else { quarry.patch }
  Controls { steer: nearest_arrows(next_point_by_bones(game, patch, goal) - bird) }
}

// Whether the tick is under a crust that has been tickled enough to be struck.
fn is_waiting(game: Game, tick: Tick) -> Bool {
  game.mud.buries(tick) and game.temper.itch(tick.patch.spot()) >= game.temper.buffalo.patience
}

// The nearest tick, with some favor for those that lie toward `leaning`.
fn choose_quarry(game: Game, leaning: Vector) -> Size {
  ticks = game.ticks.all
  List.filled_by(ticks.size, i => i).filter(i => ticks[i].is_biting()).min_by(i => {
    way = game.pose.place(ticks[i].patch) - game.bird_position()
    way.length() - way.along(leaning) + if is_waiting(game, ticks[i]) { 150.0 } else { 0.0 }
  }) else panic("the hide is clean")
}

// Each route leans a different way.
fn play_day(buffalo: Buffalo, seed: Int, route: Int, habit: Habit) -> Game {
  leaning = polar(F64(route) * 2.4, 0.4)
  var game = dawn(buffalo, seed)
  var quarry = choose_quarry(game, leaning)
  while not game.is_over() {
    tick = game.ticks.all[quarry]
    if not tick.is_biting() or is_waiting(game, tick) { quarry = choose_quarry(game, leaning) }
    controls = choose_controls(game, game.ticks.all[quarry], habit)
    for _ in 0..5 { _ = game.advance(controls, 20) }
  }

  game
}

// This player often takes a poor route, and on Thunder most of its routes are, so it may try many.
// That shows that the day can be won, and not that it's easy.
fn routes_needed(buffalo: Buffalo, seed: Int, habit: Habit) -> Int? {
  for route in 0..(if buffalo == :thunder { 64 } else { 16 }) {
    game = play_day(buffalo, seed, route, habit)
    if game.elapsed < 90_000 and game.ticks.all.all(tick => not tick.is_biting()) {
      return route + 1
    }
  }

  none
}

fn can_be_cleaned(buffalo: Buffalo, seed: Int, habit: Habit) -> Bool {
  routes_needed(buffalo, seed, habit) is not none
}

test "each buffalo can be cleaned before sunset, however its ticks are scattered" (seed: Int) {
  set_time_limit(120s)
  for buffalo in Buffalo.all {
    expect (buffalo, can_be_cleaned(buffalo, seed, :pacing)) == (buffalo, true)
  }
}

// If a change to the rules or the player stops either of these two from being the day that its name
// says, search the seeds for another.
test "a day whose first route ends just as the sun sets is won by another" {
  first = play_day(:thunder, 472, 0, :pacing)
  expect first.elapsed == 90_000 and first.ticks.tally().is_clean()
  expect routes_needed(:thunder, 472, :pacing) is some(routes) and routes > 1

  // This was such a day under earlier rules.
  expect can_be_cleaned(:thunder, 329_180, :pacing)
}

test "the day that took the most routes, of 3000 on Thunder, can be won" {
  expect routes_needed(:thunder, 1873, :pacing) == 41
}

test "each buffalo can be cleaned by a player who waits by lumps, and never paces" (seed: Int) {
  set_time_limit(120s)
  for buffalo in Buffalo.all {
    expect (buffalo, can_be_cleaned(buffalo, seed, :rapping)) == (buffalo, true)
  }
}

// Of a hundred days, how many its first route wins.
fn days_won(buffalo: Buffalo, habit: Habit) -> Int {
  List
    .filled_by(100, seed => play_day(buffalo, seed, 0, habit))
    .count(game => game.ticks.tally().is_clean())
}

test "on Thistle, waiting by lumps wins at least as many days as pacing" {
  expect days_won(:thistle, :rapping) >= days_won(:thistle, :pacing) > 50
}
