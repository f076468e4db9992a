// What the claims about a Game mean. No play depends on this file. It spells out its own
// numbers and conditions, so that a slip in the code isn't also a slip in what judges the code.
import ./anatomy { Patch }
import ./bird { Bird, Controls, Deed }
import ./flight { launch_from }
import ./game { Game }
import ./moves { Aim, Spot }
import ./mud { Coat, Cover, Mud }
import ./temper { Slice, blow_between }
import ./ticks { Fate, Kind, Tick }

// In each slice of time the bird moves first. This is where that leaves it, and what it did. The
// `bird` that the laws below are given is this one.
pub data Turn { bird: Bird, deed: Deed? }

pub fn turn_of(game: Game, controls: Controls, ms: Slice) -> Turn {
  var bird = copy game.bird
  deed = bird.advance(game.pose, controls, ms)
  Turn { bird, deed }
}

// Whatever a bird clings to is inside the outline that's drawn for that part.
pub spec fn holds_only_hide(bird: Bird) -> Bool {
  if bird.stance is :clinging(patch) { patch.part.outline().contains(patch.point) }
}

// A blow shakes the spot that it's aimed at, and the parts that it swings.
pub spec fn is_in_the_way(patch: Patch, aim: Aim) -> Bool {
  patch.spot() == aim.spot or match aim.move {
    :tail_swipe => patch.part is :tail_root | :tail_middle | :tail_tuft
    :shrug => false
    :head_toss => patch.part is :head | :near_ear | :far_ear
    :roll => true
  }
}

// A bird is thrown just when a blow lands, it's clinging in the way, and it doesn't grip. It leaves
// from its own patch, on the course of that move. The buffalo does nothing else to it.
pub spec fn throws_fairly(was: Game, now: Game, bird: Bird, is_gripping: Bool) -> Bool {
  if blow_between(was.temper, now.temper) is some(aim)
      and bird.stance is :clinging(patch)
      and is_in_the_way(patch, aim)
      and not is_gripping {
    now.bird.stance is :flying(flight)
      and identical(flight, launch_from(now.pose.place(patch), aim.move))
      and now.launches == was.launches + 1
  } else {
    identical(now.bird, bird) and now.launches == was.launches
  }
}

pub spec fn distance_to_tick(game: Game, bird: Bird, tick: Tick) -> F64 {
  game.pose.place(tick.patch).distance_to(bird.position(game.pose))
}

// A tick under a crust is only within reach of a search for buried ones.
pub spec fn is_within(reach: F64, game: Game, bird: Bird, tick: Tick, cover: Cover) -> Bool {
  tick.fate == :biting
    and (game.mud.coat(tick.patch.spot()) == :crusted) == (cover == :buried)
    and distance_to_tick(game, bird, tick) < reach
}

// Whether the tick met this fate in this very slice.
spec fn has_just_been(fate: Fate, was: Game, now: Game, i: Size) -> Bool {
  i < was.ticks.all.size
    and i < now.ticks.all.size
    and was.ticks.all[i].fate == :biting
    and now.ticks.all[i].fate == fate
}

// Whether this is the nearest of the ticks within reach, or the first of several that are as near.
pub spec fn is_nearest(reach: F64, game: Game, bird: Bird, i: Size, cover: Cover) -> Bool {
  ticks = game.ticks.all
  i < ticks.size and is_within(reach, game, bird, ticks[i], cover) and every j in 0..ticks.size {
    if is_within(reach, game, bird, ticks[j], cover) {
      (own, other) =
        (distance_to_tick(game, bird, ticks[i]), distance_to_tick(game, bird, ticks[j]))
      if j < i { own < other } else { own <= other }
    }
  }
}

spec fn can_tug(bird: Bird, is_gripping: Bool) -> Bool {
  bird.stance is :clinging(_) and not is_gripping
}

// Only a bird that clings and doesn't grip tugs, and only at the nearest tick within 34 units.
pub spec fn is_tugged(game: Game, bird: Bird, is_gripping: Bool, i: Size) -> Bool {
  can_tug(bird, is_gripping) and is_nearest(34.0, game, bird, i, :open)
}

// Only a launched bird snatches, and only within 46 units. If there's a tick to snatch, it gets
// one.
pub spec fn snatches_fairly(was: Game, now: Game, bird: Bird) -> Bool {
  is_launched = bird.stance is :flying(flight) and flight.is_launched
  ticks = was.ticks.all
  is_fair = every i in 0..ticks.size {
    if has_just_been(:snatched, was, now, i) {
      is_launched and is_within(46.0, was, bird, ticks[i], :open)
    }
  }

  is_fair
    and if is_launched and any tick in ticks { is_within(46.0, was, bird, tick, :open) } {
      any i in 0..ticks.size { has_just_been(:snatched, was, now, i) }
    }
}

// If there's a tick to tug at, the bird tugs at it, and it comes out just when that has gone on for
// long enough without a break. Whether an unfinished tug is kept is for the next law to say.
pub spec fn tugs_fairly(was: Game, now: Game, bird: Bird, is_gripping: Bool, ms: Int) -> Bool {
  ticks = was.ticks.all
  is_fair = every i in 0..ticks.size {
    effort = ms + if was.tug is some(tug) and tug.tick == i { tug.elapsed } else { 0 }
    if not is_tugged(was, bird, is_gripping, i) {
      now.tug?.tick != i and not has_just_been(:pecked, was, now, i)
    } else if effort >= ticks[i].kind.tugging {
      now.tug is none and has_just_been(:pecked, was, now, i)
    } else {
      not has_just_been(:pecked, was, now, i)
        and if now.tug is some(tug) { tug.tick == i and tug.elapsed == effort }
    }
  }

  is_fair
    and if can_tug(bird, is_gripping)
        and any tick in ticks { is_within(34.0, was, bird, tick, :open) } {
          any i in 0..ticks.size { is_tugged(was, bird, is_gripping, i) }
        }
}

// An unfinished tug is kept, unless the mud on its tick has set by the end of the slice.
pub spec fn loses_tug_only_to_mud(was: Game, now: Game, bird: Bird, is_gripping: Bool) -> Bool {
  every i, tick in was.ticks.all {
    if is_tugged(was, bird, is_gripping, i) and not has_just_been(:pecked, was, now, i) {
      (now.tug is none) == (coat_at(now.elapsed, was.mud, tick.patch.spot()) == :crusted)
    }
  }
}

spec fn can_rap(game: Game, bird: Bird, controls: Controls) -> Bool {
  bird.stance is :clinging(_)
    and controls.steer is none
    and not controls.hop
    and not controls.grip
    and every tick in game.ticks.all { not is_within(34.0, game, bird, tick, :open) }
}

// Only a bird that clings, is left alone and has nothing to tug raps, and only at the nearest
// buried tick within 34 units.
pub spec fn is_rapped(game: Game, bird: Bird, controls: Controls, i: Size) -> Bool {
  can_rap(game, bird, controls) and is_nearest(34.0, game, bird, i, :buried)
}

// If there's a tick to rap at, the bird raps at it. The count goes on only from a rap at the same
// spot in the slice before.
pub spec fn raps_fairly(was: Game, now: Game, bird: Bird, controls: Controls, ms: Int) -> Bool {
  if now.rap is some(rap) {
    is_rapped(was, bird, controls, rap.tick)
      and rap.spot == was.ticks.all[rap.tick].patch.spot()
      and rap.elapsed
        == ms + if was.rap is some(last) and last.spot == rap.spot { last.elapsed } else { 0 }
  } else {
    not can_rap(was, bird, controls)
      or every tick in was.ticks.all { not is_within(34.0, was, bird, tick, :buried) }
  }
}

// The spot that has had a second or more of a rap that's still going on.
pub spec fn long_rapped(game: Game) -> Spot? {
  if game.rap is some(rap) and rap.elapsed >= 1000 { rap.spot } else { none }
}

// A step tickles for as long as it takes, and a landing as much as 320 ms of steps.
pub spec fn tickle_of_feet(turn: Turn, spot: Spot, ms: Int) -> Int {
  if turn.bird.stance is :clinging(patch) and patch.spot() == spot {
    if turn.deed == :stepped { ms } else if turn.deed == :landed { 320 } else { 0 }
  } else {
    0
  }
}

// Tugging or rapping tickles the tick's spot, which may not be the bird's.
pub spec fn tickle_of_beak(game: Game, bird: Bird, controls: Controls, spot: Spot, ms: Int) -> Int {
  is_busy_there = any i in 0..game.ticks.all.size {
    (is_tugged(game, bird, controls.grip, i) or is_rapped(game, bird, controls, i))
      and game.ticks.all[i].patch.spot() == spot
  }

  if is_busy_there { ms } else { 0 }
}

// An itch grows by just what the feet and the beak add, which is doubled on the ears and the tail.
// Nothing relieves it but a blow that's aimed at it, which leaves none.
pub spec fn itches_fairly(was: Game, now: Game, turn: Turn, controls: Controls, ms: Int) -> Bool {
  every spot: Spot {
    tickle = tickle_of_feet(turn, spot, ms) + tickle_of_beak(was, turn.bird, controls, spot, ms)
    now.temper.itch(spot)
      == if blow_between(was.temper, now.temper)?.spot == spot {
        0
      } else if spot is :tail | :near_ear | :far_ear {
        was.temper.itch(spot) + 2 * tickle
      } else {
        was.temper.itch(spot) + tickle
      }
  }
}

// What a spot's mud is by this time, if no blow has landed.
pub spec fn coat_at(time: Int, mud: Mud, spot: Spot) -> Coat {
  if mud.coat(spot) == :wet and time >= mud.sets_at { :crusted } else { mud.coat(spot) }
}

// Wet mud sets on time. Then a roll wets four spots for 20 seconds, or any other blow cracks a
// crust that it was aimed at. Nothing else changes the mud, or counts as a crack.
pub spec fn muddies_fairly(was: Game, now: Game) -> Bool {
  blow = blow_between(was.temper, now.temper)
  is_roll = blow?.move == :roll
  now.mud.sets_at == (if is_roll { now.elapsed + 20_000 } else { was.mud.sets_at })
    and every spot: Spot {
      coat = coat_at(now.elapsed, was.mud, spot)
      is_wetted = is_roll and spot is :back | :belly | :hind_legs | :forelegs
      is_cracked = not is_roll and blow?.spot == spot and coat == :crusted
      now.mud.coat(spot) == (if is_wetted { :wet } else if is_cracked { :bare } else { coat })
        and now.mud.has_cracked(spot) == (was.mud.has_cracked(spot) or is_cracked)
    }
}

pub spec fn is_spotless(game: Game) -> Bool {
  every tick in game.ticks.all { tick.fate != :biting }
}

table worth_of(kind: Kind, fate: Fate) -> Int {
  _      | :biting   => 0
  :small | :pecked   => 10
  :small | :snatched => 20
  :fat   | :pecked   => 30
  :fat   | :snatched => 60
}

pub spec fn worth(tick: Tick) -> Int { worth_of(tick.kind, tick.fate) }
