// How the buffalo holds itself at each moment of a move.
import ./anatomy { center_of, tail_bone }
import ./moves { Aim, Spot }
import ./temper { Mood, Temper }
import ./vector { Vector, at, ease }

pub const tail_joint = at(-374, -428)
pub const head_joint = at(470, -375)

// The outer curve of the near horn, on the head. A toss scratches the neck or shoulder with it.
pub const horn_curve = at(-225, -100)

// Postures can be added and scaled, so one can be blended into another. Angles are in radians.
pub data Posture {
  // 0 is standing, and 1 is down in the mud.
  kneel: F64 = 0.0,
  // 0 is upright, and 1 is on its back.
  roll: F64 = 0.0,
  pitch: F64 = 0.0,
  // How far the back is stretched upward, as a share of the body's height.
  heave: F64 = 0.0,
  head_x: F64 = 0.0,
  head_y: F64 = 0.0,
  head_turn: F64 = 0.0,
  ear_lift: F64 = 0.0,
  // The direction from the tail's root to its tuft, and the bend at each joint between them.
  tail_angle: F64 = 1.76,
  tail_bend: F64 = 0.3,
}

pub Posture is vector

fn Posture.toward(self, other: Posture, share: F64) -> Posture { self + (other - self) * share }

pub fn posture_of(temper: Temper) -> Posture { posture_in(temper.mood, temper.progress()) }

pub fn posture_in(mood: Mood, progress: F64) -> Posture {
  match mood {
    :calm => Posture {}
    :winding_up(aim) => Posture {}.toward(coiled(aim), ease(0.0, 0.8, progress)) + quiver(progress)
    :striking(aim) => coiled(aim).toward(struck(aim), progress * progress)
    :recovering(aim) if aim.move == :roll => wallowing(aim, progress)
    :recovering(aim) => struck(aim).toward(Posture {}, ease(0.05, 1.0, progress))
  }
}

// The trembling that grows through a wind-up, and stops just as it ends.
fn quiver(progress: F64) -> Posture {
  tremble = (progress * 45.0).sin() * ease(0.3, 0.8, progress) * ease(1.0, 0.9, progress)
  Posture { heave: 0.005, ear_lift: 0.07, tail_angle: 0.04, tail_bend: 0.0 } * tremble
}

// The end of the wind-up, drawn back from the blow to come.
fn coiled(aim: Aim) -> Posture {
  match aim.move {
    :tail_swipe => Posture { tail_angle: 3.5, tail_bend: -0.55, pitch: 0.012, ear_lift: 0.15 }
    :shrug => Posture { heave: -0.09, kneel: 0.14, head_y: -14.0, ear_lift: -0.25 }
    :head_toss => Posture { head_y: 75.0, head_turn: -0.35 * toss_turn(aim.spot), pitch: 0.03 }
    :roll => Posture { kneel: 0.75, pitch: 0.07, head_y: 25.0, tail_angle: 2.7, ear_lift: 0.2 }
  }
}

// The moment that the blow lands.
fn struck(aim: Aim) -> Posture {
  match aim.move {
    :tail_swipe => swiping_at(if aim.spot == :tail { :haunch } else { aim.spot })
    :shrug => Posture { heave: 0.17, head_y: 22.0, ear_lift: 0.5, tail_angle: 2.1 }
    :head_toss => tossing_at(aim.spot)
    :roll => Posture { kneel: 1.0, tail_angle: 2.8 }
  }
}

// Bends the tail's three bones just enough for the tuft to land on the spot.
fn swiping_at(spot: Spot) -> Posture {
  reach = center_of(spot).point - tail_joint
  Posture {
    tail_angle: reach.angle(),
    tail_bend: ((reach.length() / tail_bone - 1.0) / 2.0).clamp(-1.0, 1.0).acos(),
  }
}

fn tossing_at(spot: Spot) -> Posture {
  head_turn = toss_turn(spot)
  target = center_of(spot)
  offset = if target.part == :body {
    target.point - horn_curve.turned(head_turn) - head_joint
  } else {
    at(-15, -105)
  }

  Posture { head_x: offset.x, head_y: offset.y, head_turn, ear_lift: 0.5 }
}

table toss_turn(spot: Spot) -> F64 {
  :shoulder or :neck => -0.9
  :near_ear          => 0.6
  else               => -0.6
}

// It goes over on its back, wriggles, rolls upright again, and stands.
fn wallowing(aim: Aim, progress: F64) -> Posture {
  roll = ease(0.0, 0.14, progress) * ease(0.86, 0.72, progress)
  wriggle = (progress * 24.0).sin() * roll
  Posture {
    ..struck(aim).toward(Posture {}, ease(0.84, 1.0, progress)),
    roll,
    pitch: 0.04 * wriggle,
    head_y: 85.0 * roll,
    head_turn: 0.16 * wriggle,
  }
}
