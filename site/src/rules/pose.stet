// Where each part of the buffalo is, and so where each patch of its skin is.
import math { pi, tau }
import ./anatomy { Part, Patch, lower_leg_bone, tail_bone, upper_leg_bone }
import ./posture { Posture, head_joint, tail_joint }
import ./vector { Transform, Vector, at, ease, mix, polar, rotation, scale, shift }

// The body pitches and rolls about this point.
pub const barrel_center = at(0, -330)

pub const mud_depth = 56.0

const belly_height = 135.0
const sinking = 60.0
const stride = 150.0

// The share of each stride for which a hoof is on the ground.
const planted_share = 0.62

// `bend` says which way the knee points, and `beat` when in the stride the leg steps.
table Leg  | upper: Part  | lower: Part    | hip: Vector    | bend: F64 | beat: F64 {
  hind     | :thigh       | :hind_shin     | at(-295, -262) | 1.0       | 0.0
  fore     | :forearm     | :fore_shin     | at(205, -268)  | -1.0      | 0.75
  far_hind | :far_thigh   | :far_hind_shin | at(-245, -262) | 1.0       | 0.5
  far_fore | :far_forearm | :far_fore_shin | at(150, -268)  | -1.0      | 0.25
}

pub type Pose {
  pub readonly posture: Posture,
  // Places the body as if it weren't rolling.
  pub readonly upright: Transform,
  transforms: List<Transform> where it.size == Part.all.size,
}

// `walked` is the distance that the buffalo has come, and `seconds` drives its idle swaying.
pub fn Pose.new(posture: Posture, walked: F64, seconds: F64) -> Pose {
  claim identical(result.posture, posture)

  bob = 3.0 * (2.0 * tau * walked / stride).sin()
  upright = about(barrel_center, rotation(posture.pitch))
    .then(shift(at(0.0, posture.kneel * belly_height + posture.roll * sinking + bob)))
  frame = about(barrel_center, scale(1.0, foreshortening(posture.roll))).then(upright)
  breath = 0.006 * (seconds * 2.0).sin()

  var pose = Pose { posture, upright, transforms: List.filled(Part.all.size, Transform {}) }
  pose.put(
    :body,
    about(at(0.0, -belly_height), scale(1.0, 1.0 + posture.heave + breath)).then(frame),
  )
  pose.put_head(frame, seconds)
  pose.put_tail(seconds)
  for leg in Leg.all {
    walking = upright.undo(hoof_on_ground(leg, walked))
    kicking = leg.hip + at(0, 225) + polar(seconds * 6.0 + leg.beat * tau, 42.0)
    pose.put_leg(leg, walking.toward(kicking, posture.roll), frame)
  }

  pose
}

// The pose in which ticks are scattered and the map is drawn.
pub fn standing() -> Pose { Pose(Posture {}, 0.0, 0.0) }

pub fn Pose.transform(self, part: Part) -> Transform { @transforms[Int(part)] }

pub fn Pose.place(self, patch: Patch) -> Vector { @transform(patch.part).apply(patch.point) }

// The frontmost skin at this point, or none if there's only air, horn or hoof.
pub fn Pose.patch_at(self, point: Vector) -> Patch? {
  claim if result is some(patch) { patch.part.outline().contains(patch.point) }

  for part in reverse Part.all {
    local = @transform(part).undo(point)
    if part.outline().contains(local) { return Patch { part, point: local } }
  }

  none
}

// Skin is only pressed into the mud while the buffalo rolls.
pub fn Pose.is_in_mud(self, patch: Patch) -> Bool {
  @posture.roll > 0.0 and @place(patch).y > -mud_depth
}

fn Pose.put(edit self, part: Part, transform: Transform) { @transforms[Int(part)] = transform }

fn Pose.put_head(edit self, frame: Transform, seconds: F64) {
  turn = @posture.head_turn + @posture.roll * pi + 0.035 * (seconds * 1.3).sin()
  nod = at(@posture.head_x, @posture.head_y + 6.0 * (seconds * 2.5).sin())
  head = rotation(turn).then(shift(frame.apply(head_joint + nod)))
  droop = 0.42 - @posture.ear_lift + 0.06 * (seconds * 1.9).sin()
  ear = bone(at(76, -12), droop)

  @put(:head, head)
  @put(:far_ear, ear.then(head))
  @put(:near_ear, ear.then(scale(-1.0, 1.0)).then(head))
}

fn Pose.put_tail(edit self, seconds: F64) {
  body = @transform(:body)
  var joint = tail_joint
  var angle = @posture.tail_angle + @posture.tail_bend + 0.06 * (seconds * 1.7).sin()
  for part in [Part.tail_root, Part.tail_middle, Part.tail_tuft] {
    @put(part, bone(joint, angle).then(body))
    joint += polar(angle, tail_bone)
    angle -= @posture.tail_bend
  }
}

// Bends the knee, by the law of cosines, so that the leg ends at `hoof`.
fn Pose.put_leg(edit self, leg: Leg, hoof: Vector, frame: Transform) {
  reach = hoof - leg.hip
  (upper, lower, span) = (upper_leg_bone, lower_leg_bone, max(reach.length(), 1.0))
  cosine = (upper * upper + span * span - lower * lower) / (2.0 * upper * span)
  angle = reach.angle() + leg.bend * cosine.clamp(-1.0, 1.0).acos()
  knee = leg.hip + polar(angle, upper)

  @put(leg.upper, bone(leg.hip, angle).then(frame))
  @put(leg.lower, bone(knee, (hoof - knee).angle()).then(frame))
}

// A planted hoof slides back with the ground, and then swings forward through the air.
fn hoof_on_ground(leg: Leg, walked: F64) -> Vector {
  phase = (walked / stride + leg.beat).floor_mod(1.0)
  reach = stride * planted_share / 2.0
  if phase < planted_share { return at(leg.hip.x + reach - phase * stride, 0.0) }

  swing = (phase - planted_share) / (1.0 - planted_share)
  at(leg.hip.x + mix(-reach, reach, ease(0.0, 1.0, swing)), -24.0 * (swing * pi).sin())
}

// Seen from the side, a rolling flank narrows and then opens out upside down. It's never quite
// flat, so that a point on the screen can always be traced back to the skin.
fn foreshortening(roll: F64) -> F64 {
  height = (roll * pi).cos()
  max(height.abs(), 0.08).copysign(height)
}

fn bone(joint: Vector, angle: F64) -> Transform { rotation(angle).then(shift(joint)) }

fn about(center: Vector, transform: Transform) -> Transform {
  shift(-center).then(transform).then(shift(center))
}
