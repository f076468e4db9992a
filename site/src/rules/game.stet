// One day on one buffalo. The page can change a game only through `advance`, so the claims there
// are the rules of play.
import ./anatomy { Patch }
import ./bird { Bird, Controls, Deed }
import ./herd { Buffalo }
import ./laws {
  coat_at, distance_to_tick, holds_only_hide, is_in_the_way, is_nearest, is_rapped, is_spotless,
  is_tugged, is_within, itches_fairly, long_rapped, loses_tug_only_to_mud, muddies_fairly,
  raps_fairly, snatches_fairly, throws_fairly, tickle_of_beak, tickle_of_feet, tugs_fairly, turn_of,
  worth,
}
import ./moves { Aim, Spot }
import ./mud { Cover, Mud }
import ./pose { Pose, standing }
import ./posture { posture_of }
import ./temper {
  Slice, Temper, aims_well, answers, blow_between, follows, only_itches_differ, relieves,
}
import ./ticks { Fate, Tick, Ticks, collected_once }
import ./vector { Vector }

// `advance` plays a slice of time in four stages, which are in these parts. Each stage claims what
// it does and what it leaves alone. The claims of `advance` follow from those, which keeps their
// proofs short.
part game/steps, game/hunt, game/raps, game/crusts, game/blows

// In milliseconds.
pub const day_length = 90_000

pub const points_for_a_spare_second = 10
pub const walking_speed = 62.0

// Something that the page may want to show or sound.
pub type Event =
  | bird(Deed)
  | collected(tick: Size)
  | knocked
  | wound_up(Aim)
  | struck(Aim)
  | cracked(spot: Spot, earned: Int)
  | launched

// The tick that the bird is pulling at, and for how many milliseconds it has been.
pub data Tug { tick: Size, elapsed: Int }

// The buried tick that the bird is rapping at, and for how many milliseconds it has been rapping at
// that tick's spot.
pub data Rap { tick: Size, spot: Spot, elapsed: Int }

pub type Game {
  pub readonly temper: Temper,
  pub readonly ticks: Ticks,
  pub readonly mud: Mud,
  pub readonly bird: Bird = Bird(),
  pub readonly pose: Pose,
  pub readonly elapsed: Int = 0,
  pub readonly walked: F64 = 0.0,
  pub readonly tug: Tug? = none,
  pub readonly rap: Rap? = none,
  pub readonly footprints: List<Patch> = [],
  pub readonly launches: Int = 0,
  pub readonly falls: Int = 0,
}
  claim if @tug is some(tug) { tug.tick < @ticks.all.size }
  // These hold for any way to change a game, even one that's added beside `advance`.
  claim every pub method {
    collected_once(old @ticks.all, @ticks.all) and aims_well(old @temper, @temper)
  }
  claim every pub method {
    if @bird.is_launched() and not old @bird.is_launched() {
      blow_between(old @temper, @temper) is not none
    }
  }
  // Each launch is counted, which is how a finger knows one that began while it stayed with a tick.
  claim every pub method {
    @launches >= old @launches
      and if @bird.is_launched() and not old @bird.is_launched() { @launches > old @launches }
  }

pub fn Game.new(buffalo: Buffalo, take ticks: Ticks, take mud: Mud) -> Game {
  claim result.temper.mood == :calm and result.temper.buffalo == buffalo and result.elapsed == 0
  claim identical(result.ticks, ticks) and identical(result.mud, mud)

  Game { temper: Temper(buffalo), ticks, mud, pose: standing() }
}

// The day ends at sunset, or with the last tick.
pub fn Game.is_over(self) -> Bool {
  claim result == (@elapsed >= 90_000 or is_spotless(self))

  @elapsed >= day_length or @ticks.tally().is_clean()
}

pub fn Game.seconds_left(self) -> Int {
  // A part of a second counts as a whole one.
  claim if @elapsed >= 90_000 {
    result == 0
  } else {
    0 <= 1000 * result - (90_000 - @elapsed) < 1000
  }

  max(day_length - @elapsed, 0).ceil_div(1000)
}

pub fn Game.bonus(self) -> Int {
  if @ticks.tally().is_clean() { @seconds_left() * points_for_a_spare_second } else { 0 }
}

pub fn Game.score(self) -> Int {
  claim result
    == @ticks.all.sum(worth)
      + 50 * Spot.all.count(spot => @mud.has_cracked(spot))
      + if is_spotless(self) { 10 * @seconds_left() } else { 0 }

  @ticks.points + @mud.points() + @bonus()
}

pub fn Game.bird_position(self) -> Vector {
  claim if @bird.stance is :clinging(patch) { identical(result, @pose.place(patch)) }

  @bird.position(@pose)
}

// The claims come a subject at a time. A law such as `throws_fairly` gives the exact rule, and the
// plainer claims after it rule out a harm without relying on that law's wording.
pub fn Game.advance(edit self, controls: Controls, ms: Slice) -> List<Event> {
  spec turn = turn_of(old self, controls, ms)

  // Time. It passes as asked, until the day is over.
  claim if old @is_over() { identical(self, old self) } else { @elapsed == old @elapsed + ms }

  // Aim. The buffalo aims at its most irritated spot with a move that can reach it, and winds up
  // first.
  claim aims_well(old @temper, @temper)
  claim old @is_over() or follows(old @temper, @temper, ms)
  claim old @is_over() or answers(old @temper, @temper, ms, long_rapped(self))

  // A rap never draws a blow to some other spot, whose itch the buffalo could have borne.
  claim if old @temper.mood == :calm and @temper.mood is :winding_up(aim) {
    @rap?.spot == aim.spot or @temper.itch(aim.spot) >= @temper.buffalo.patience
  }

  // Footing. The hide is the only ground.
  claim if holds_only_hide(old @bird) { holds_only_hide(@bird) }

  // The pose that's drawn, and that the bird stands on, is the one for the buffalo's mood.
  claim old @is_over() or identical(@pose.posture, posture_of(@temper))

  // A bird that stays put keeps its patch of skin. Only a blow that it's in the way of can shift
  // it, and not if it grips.
  claim if old @bird.stance is :clinging(patch) and controls.is_staying() {
    blow = blow_between(old @temper, @temper)
    is_hit = blow is some(aim) and is_in_the_way(patch, aim) and not controls.grip
    if is_hit { @bird.is_launched() } else { identical(@bird.stance, old @bird.stance) }
  }

  // Launches. A blow throws a bird that's in its way and doesn't grip.
  claim old @is_over() or throws_fairly(old self, self, turn.bird, controls.grip)

  // The bird is never thrown without warning, or while it grips. `throws_fairly` begins after the
  // bird's own move, so it would allow a move that launched the bird by itself. This doesn't.
  claim if @bird.is_launched() and not old @bird.is_launched() {
    old @temper.mood is :striking(_) and not controls.grip
  }

  // Tickles. An itch grows by just what the feet and the beak add.
  claim old @is_over() or itches_fairly(old self, self, turn, controls, ms)

  // Every step tickles, though a blow that lands there in the same instant relieves the itch.
  // `itches_fairly` takes the bird's word that it stepped, where this goes by whether it has moved.
  claim if old @bird.stance is :clinging(from) and @bird.stance is :clinging(to) {
    identical(from, to)
      or @temper.itch(to.spot()) > old @temper.itch(to.spot())
      or blow_between(old @temper, @temper)?.spot == to.spot()
  }

  // Ticks. Each is collected only once, and only by a bird that has earned it.
  claim collected_once(old @ticks.all, @ticks.all)
  claim old @is_over() or snatches_fairly(old self, self, turn.bird)
  claim old @is_over() or tugs_fairly(old self, self, turn.bird, controls.grip, ms)
  claim old @is_over() or loses_tug_only_to_mud(old self, self, turn.bird, controls.grip)

  // Raps. A bird that's left alone by a lump raps at it.
  claim old @is_over() or raps_fairly(old self, self, turn.bird, controls, ms)

  // The bird never raps while it has a tick to tug, or while it moves or grips.
  claim if not old @is_over() and @rap is not none {
    @tug is none
      and not controls.grip
      and (old @bird.stance is not :clinging(_) or identical(turn.bird.stance, old @bird.stance))
      and turn.bird.stance is :clinging(_)
      and every tick in old @ticks.all { not is_within(34.0, old self, turn.bird, tick, :open) }
  }

  // Rapping collects no tick. Unless a blow lands, it earns nothing, and the mud only sets on time.
  claim if @rap is not none { identical(@ticks, old @ticks) }
  claim if not old @is_over() and @rap is not none and blow_between(old @temper, @temper) is none {
    @score() == old @score()
      and every spot: Spot { @mud.coat(spot) == coat_at(@elapsed, old @mud, spot) }
  }

  // Mud. It changes only by a crack, a roll or setting on time.
  claim old @is_over() or muddies_fairly(old self, self)

  // No tick is collected through a crust, and no crust outlasts a blow that's aimed at it.
  claim every i, tick in old @ticks.all {
    if old @mud.coat(tick.patch.spot()) == :crusted { @ticks.all[i].fate == tick.fate }
  }

  claim if blow_between(old @temper, @temper) is some(aim) { @mud.coat(aim.spot) != :crusted }

  if @is_over() { return [] }
  var events = List<Event>()
  @move_bird(controls, ms, edit events)

  // The claims of `hunt` are about the game as it is now, and those above are about the game as it
  // was. These steps join them: in both, the beak works on the same tick and tickles the same spot.
  prove every i: Size {
    is_tugged(self, @bird, controls.grip, i) == is_tugged(old self, turn.bird, controls.grip, i)
  }

  prove every i: Size {
    is_rapped(self, @bird, controls, i) == is_rapped(old self, turn.bird, controls, i)
  }

  prove every spot: Spot {
    tickle_of_beak(self, @bird, controls, spot, ms)
      == tickle_of_beak(old self, turn.bird, controls, spot, ms)
  }

  @hunt(controls, ms, edit events)
  @set_mud(ms)
  @move_buffalo(controls, ms, edit events)
  events
}
