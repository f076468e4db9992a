// A finger or a mouse that's down on the picture, and which way it steers the bird. Each function
// takes the `point` of the picture that's under it, which changes as the view scrolls.
import ./game { Game }
import ./ticks { Tick }
import ./vector { Vector }

// A pointer that's this near the bird has arrived.
const arrival_distance = 10.0

// A pointer is on a lump if it's this near the middle, which is half the gap between two ticks.
const lump_radius = 23.0

// A finger that's meant to be still may wander by this many pixels.
const wobble = 10.0

// `lump` is the buried tick that the pointer was on when it was last put or moved, at `placed_at`.
pub type Pointer {
  pub readonly id: Int,
  pub readonly pixel: Vector,
  placed_at: Vector,
  lump: Size?,
}

pub fn Pointer.new(id: Int, pixel: Vector, point: Vector, game: Game) -> Pointer {
  Pointer { id, pixel, placed_at: pixel, lump: lump_at(point, game) }
}

pub fn Pointer.move_to(edit self, pixel: Vector, point: Vector, game: Game) {
  @pixel = pixel
  if pixel.distance_to(@placed_at) > wobble {
    @placed_at = pixel
    @lump = lump_at(point, game)
  }
}

// The hide bobs under a still finger, and in a narrow window it slides by. Either would keep the
// bird stepping, so a pointer that's put on a lump stays with that, and leaves the bird to rap.
pub fn Pointer.steer(self, point: Vector, game: Game) -> Vector? {
  if @lump is some(lump) and is_lump(game.ticks.all[lump], game) {
    // It stops at the lump's edge, where it doesn't hide that.
    way = game.pose.place(game.ticks.all[lump].patch) - game.bird_position()
    if way.length() < lump_radius or game.rap?.tick == lump { return none }
    return way.limited_to(1.0)
  }

  way = point - game.bird_position()
  if way.length() > arrival_distance { way.limited_to(1.0) } else { none }
}

fn is_lump(tick: Tick, game: Game) -> Bool { tick.is_biting() and game.mud.buries(tick) }

fn lump_at(point: Vector, game: Game) -> Size? {
  game.ticks.all.find_where(
    tick => is_lump(tick, game) and game.pose.place(tick.patch).distance_to(point) < lump_radius
  )
}
