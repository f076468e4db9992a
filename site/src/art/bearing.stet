// Which way the bird is drawn facing and leaning. None of this affects play.
import math { pi, tau }
import ../rules/bird { Stance }
import ../rules/pose { Pose, standing }
import ../rules/vector { Vector, polar }

// `facing` is 1 for right and -1 for left, before the bird is turned by `lean`.
pub data Bearing { facing: F64 = 1.0, lean: F64 = 0.0 }

pub fn Bearing.follow(edit self, stance: Stance, pose: Pose, steer: Vector?, seconds: F64) {
  heading = if stance is :flying(flight) { flight.velocity / 200.0 } else { steer else Vector {} }
  forward = heading.along(polar(@lean, 1.0))
  if forward * @facing < -0.25 { @facing = -@facing }

  goal = match stance {
    :clinging(patch) => lean_at_edge(pose, pose.place(patch)) else heading.y * @facing
    :flying(_) => (heading.y * 0.25).clamp(-0.7, 0.7) * @facing
    :fallen(_) => 0.0
  }

  shorter_way = (goal - @lean + pi).floor_mod(tau) - pi
  @lean += shorter_way * min(12.0 * seconds, 1.0)
}

// Near the edge of the hide, the bird stands with its back to the open air. So it hangs upside down
// under the belly.
fn lean_at_edge(pose: Pose, position: Vector) -> F64? {
  var outward = Vector {}
  for i in 0..12 {
    direction = polar(F64(i) * tau / 12.0, 1.0)
    if pose.patch_at(position + direction * 16.0) is none { outward += direction }
  }

  if outward.length() > 1.5 { outward.angle() + pi / 2.0 } else { none }
}

test "it stands upright on the back, and hangs under the belly" {
  on_back = lean_at_edge(standing(), Vector { x: -90.0, y: -455.0 }) else panic("that's no edge")
  on_belly = lean_at_edge(standing(), Vector { x: -40.0, y: -139.0 }) else panic("that's no edge")
  expect on_back.cos() > 0.9 and on_belly.cos() < -0.9
  expect lean_at_edge(standing(), Vector { x: 0.0, y: -300.0 }) is none
}
