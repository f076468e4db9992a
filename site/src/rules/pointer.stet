// A finger or a mouse that's down on the picture, and which way it steers the bird. Each function
// takes the `point` of the picture that's under it.
//
// The hide bobs under a still finger, and in a narrow window it slides by. So a pointer that's put
// on a tick stays with that tick, wherever the picture takes it.
import ./game { Game }
import ./route { waypoint }
import ./ticks { Tick }
import ./vector { Vector }

// A pointer that's this near the bird has arrived.
const arrival_distance = 10.0

// A pointer is on a tick if it's this near the middle, which is half the gap between two ticks.
const tick_radius = 23.0

// A finger that's meant to be still may tremble by this many pixels, and one that's staying with a
// tick may slip further.
const tremble = 5.0
const slip = 10.0

// A slide is over once it has gone no further than a tremble in this many milliseconds.
const settling_time = 300

// The tick that a pointer stays with, and how many launches there had been when it came to that.
pub data Hold { tick: Size, launches: Int }

// A slide's `mark` is where it last got more than a tremble further, and `marked_at` is the time of
// play at which it did.
type Motion = resting(rest: Vector) | sliding(mark: Vector, marked_at: Int)

pub type Pointer {
  pub readonly id: Int,
  pub readonly pixel: Vector,
  pub readonly hold: Hold?,
  // Where it was last seen on the tick that it stays with.
  last_on_tick: Vector,
  // What it was doing at its latest move. No event comes as a slide settles, so `motion_at` says
  // what it's doing now.
  last_motion: Motion,
}

pub fn Pointer.new(id: Int, pixel: Vector, point: Vector, game: Game) -> Pointer {
  claim is_taken_at(result.hold, point, game)
  claim result.is_at_rest(game) and identical(result.rest(), pixel)

  hold = hold_at(point, game)
  Pointer { id, pixel, hold, last_on_tick: pixel, last_motion: :resting(pixel) }
}

// Only a slide can catch or lose a tick, so none that passes under a resting finger does either.
pub fn Pointer.move_to(edit self, pixel: Vector, point: Vector, game: Game) {
  spec has_slid = not old @is_at_rest(game)
    or pixel.distance_to(old @rest()) > if old @hold is none { 5.0 } else { 10.0 }

  claim if not has_slid { @hold == old @hold and @is_at_rest(game) }
  claim if not has_slid { identical(@rest(), old @rest()) }
  claim if has_slid
      and pixel != old @pixel
      and game.ticks.all.any(tick => is_on(tick, point, game)) {
    @hold is some(hold) and is_on(game.ticks.all[hold.tick], point, game)
  }

  claim if @hold?.tick == old @hold?.tick {
    @hold == old @hold
  } else {
    is_taken_at(@hold, point, game)
  }

  // A browser also reports a move when the picture moves under a pointer.
  if pixel == @pixel { return }

  @last_motion = @motion_on_moving_to(pixel, game.elapsed)
  @pixel = pixel
  match (@last_motion, hold_at(point, game)) {
    // It's still on its own tick.
    (_, some(found)) if found.tick == @hold?.tick => @last_on_tick = pixel

    // At rest, it neither catches a tick nor loses one.
    (:resting(_), _) => {}

    // In a slide, it takes the tick that it's on.
    (:sliding(_, _), some(found)) => {
      @hold = found
      @last_on_tick = pixel
    }

    // If it's on none, it may slip before it lets go, since a tick can scroll away from a finger
    // that's still slowing down.
    (:sliding(_, _), none) => if pixel.distance_to(@last_on_tick) > slip { @hold = none }
  }
}

// A slide that has settled is at rest, right where it is.
fn Pointer.motion_at(self, now: Int) -> Motion {
  match @last_motion {
    :sliding(_, marked_at) if now - marked_at > settling_time => :resting(@pixel)
    else => @last_motion
  }
}

// Going far enough begins a slide, or keeps one going.
fn Pointer.motion_on_moving_to(self, pixel: Vector, now: Int) -> Motion {
  motion = @motion_at(now)
  is_far_enough = match motion {
    :resting(rest) => pixel.distance_to(rest) > if @hold is none { tremble } else { slip }
    :sliding(mark, _) => pixel.distance_to(mark) > tremble
  }

  if is_far_enough { :sliding(pixel, now) } else { motion }
}

pub fn Pointer.steer(self, point: Vector, game: Game) -> Vector? {
  // It never steers for a tick that's gone, nor in a launch that began since it came to its tick.
  claim if @hold is some(hold) and not game.ticks.all[hold.tick].is_biting() { result is none }
  claim if @hold is some(hold) and game.bird.is_launched() and game.launches > hold.launches {
    result is none
  }

  if @hold is some(hold) { return hold.steer(game) }
  way = point - game.bird_position()
  if way.length() > arrival_distance { way.limited_to(1.0) } else { none }
}

fn Hold.steer(self, game: Game) -> Vector? {
  tick = game.ticks.all[@tick]
  if not tick.is_biting() { return none }

  // A launch that's left alone lands on the hide, where one that's steered for a tick may not.
  if game.bird.is_launched() and game.launches > @launches { return none }

  // It stops at the tick's edge, where it doesn't hide that.
  (bird, goal) = (game.bird_position(), game.pose.place(tick.patch))
  if bird.distance_to(goal) < tick_radius or game.rap?.tick == @tick { return none }
  next = if game.bird.patch() is some(from) { waypoint(game.pose, from, tick.patch) } else { goal }
  (next - bird).limited_to(1.0)
}

// A roll squeezes the ticks together, so a point may be on several. This takes the nearest.
fn hold_at(point: Vector, game: Game) -> Hold? {
  claim is_taken_at(result, point, game)

  var nearest: Hold? = none, shortest = tick_radius
  for i, tick in game.ticks.all {
    invariant if nearest is none {
      shortest == tick_radius and every j in 0..i { not is_on(game.ticks.all[j], point, game) }
    } else {
      shortest < tick_radius and is_taken_at(nearest, point, game)
    }

    distance = game.pose.place(tick.patch).distance_to(point)
    if tick.is_biting() and distance < shortest {
      nearest = Hold { tick: i, launches: game.launches }
      shortest = distance
    }
  }

  nearest
}

spec fn is_on(tick: Tick, point: Vector, game: Game) -> Bool {
  tick.is_biting() and game.pose.place(tick.patch).distance_to(point) < 23.0
}

// There's a hold just when the point is on a tick, and it's on such a tick from this moment.
spec fn is_taken_at(hold: Hold?, point: Vector, game: Game) -> Bool {
  if hold is some(taken) {
    taken.tick < game.ticks.all.size
      and is_on(game.ticks.all[taken.tick], point, game)
      and taken.launches == game.launches
  } else {
    every tick in game.ticks.all { not is_on(tick, point, game) }
  }
}

spec fn Pointer.is_at_rest(self, game: Game) -> Bool {
  if @last_motion is :sliding(_, marked_at) { game.elapsed - marked_at > 300 }
}

// Where a pointer that's at rest came to rest.
spec fn Pointer.rest(self) -> Vector {
  if @last_motion is :resting(rest) { rest } else { @pixel }
}
