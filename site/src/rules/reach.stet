// What each move is drawn reaching. It's measured on the posed buffalo, without a look at the
// `reaches` table, so that the table can be proved against it. No play depends on this file.
import ./anatomy { Part, Patch, center_of, tail_bone }
import ./moves { Aim, Move, Spot, reaches }
import ./pose { Pose, mud_depth }
import ./posture { head_joint, horn_curve, posture_in }
import ./vector { Vector, at }

// A tuft or a horn strikes a spot if it lands this near the middle.
const near_enough = 20.0

// Skin is flung if the blow moves it this far, which is much more than walking does.
const far_enough = 45.0

// A roll reaches a spot if it puts this share of the skin under the mud.
const enough_in_mud = 1.0 / 3.0

// The head can be swung this far from its place on the neck.
const neck_stretch = 120.0

// A move's poses at the end of the wind-up, as the blow lands, and halfway through the recovery.
pub data Stills { coiled: Pose, struck: Pose, recovering: Pose }

pub fn Stills.show_reaching(self, aim: Aim) -> Bool {
  target = center_of(aim.spot)
  is_flung = @struck.place(target).distance_to(@coiled.place(target)) > far_enough
  match aim.move {
    :tail_swipe => is_flung or @strike(target, :tail_tuft, at(tail_bone, 0.0))
    :shrug => is_flung and target.part == :body
    :head_toss => @keep_head_on() and (is_flung or @strike(target, :head, horn_curve))
    // Skin that only dips in as the buffalo turns over, as the far ear does, doesn't count.
    :roll => is_lain_on(aim.spot, @struck) or is_lain_on(aim.spot, @recovering)
  }
}

fn Stills.strike(self, target: Patch, part: Part, point: Vector) -> Bool {
  @struck.place(Patch { part, point }).distance_to(@struck.place(target)) < near_enough
}

fn Stills.keep_head_on(self) -> Bool {
  @struck.transform(:head).origin.distance_to(@struck.upright.apply(head_joint)) < neck_stretch
}

// There's only mud to lie in once the buffalo is down.
fn is_lain_on(spot: Spot, pose: Pose) -> Bool {
  skin = skin_of(spot)
  muddied = skin.count(patch => pose.place(patch).y > -mud_depth)
  pose.posture.kneel > 0.9 and F64(muddied) > enough_in_mud * F64(skin.size)
}

// Evenly spread patches of a spot, on the part that its middle is on.
fn skin_of(spot: Spot) -> List<Patch> {
  part = center_of(spot).part
  var skin = List<Patch>()
  for region in part.regions() {
    if region.spot != spot { continue }
    (low, high) = (region.outline.low, region.outline.high)
    for x in low.x.to_int_clamped()..high.x.to_int_clamped() by 8 {
      for y in low.y.to_int_clamped()..high.y.to_int_clamped() by 8 {
        point = at(F64(x), F64(y))
        if region.outline.contains(point) { skin.push(Patch { part, point }) }
      }
    }
  }

  skin
}

fn stills_of(aim: Aim) -> Stills {
  Stills {
    coiled: Pose(posture_in(:striking(aim), 0.0), 0.0, 0.0),
    struck: Pose(posture_in(:recovering(aim), 0.0), 0.0, 0.0),
    recovering: Pose(posture_in(:recovering(aim), 0.5), 0.0, 0.0),
  }
}

// The build tries every move on every spot.
const drawn_aims: List<Aim> = Move.all
  .flat_map(move => Spot.all.map(spot => Aim { move, spot }))
  .filter(aim => stills_of(aim).show_reaching(aim))

// The buffalo only ever takes an aim that the table allows, so each of its aims is drawn reaching.
pub proof fn the_table_is_true(move: Move, spot: Spot) {
  claim if reaches(move, spot) { drawn_aims.has(Aim { move, spot }) }
}
