// The way over the hide from one patch to another. There's air between the legs, under the tail and
// under an ear, so it goes by the joints, each of which is inside both of the parts that it joins.
import ./anatomy { Part, Patch, parent_of }
import ./pose { Pose }
import ./vector { Vector }

// The point to head for next.
pub fn waypoint(pose: Pose, from: Patch, goal: Patch) -> Vector {
  way_out(pose, from, goal.part, pose.place(goal)) else way_in(pose, from, from.part)
}

// The way to a point of a part, if the patch is on that part, or on one between it and the body.
fn way_out(pose: Pose, from: Patch, part: Part, point: Vector) -> Vector? {
  if is_on(pose, from, part) { return point }
  way_out(pose, from, try parent_of(part), pose.transform(part).origin)
}

// The next joint toward the body, for a patch that's on this part.
fn way_in(pose: Pose, from: Patch, part: Part) -> Vector {
  if parent_of(part) is some(parent) and is_on(pose, from, parent) {
    return way_in(pose, from, parent)
  }

  pose.transform(part).origin
}

// Parts overlap, and one counts even where it's behind another.
fn is_on(pose: Pose, patch: Patch, part: Part) -> Bool {
  patch.part == part or part.outline().contains(pose.transform(part).undo(pose.place(patch)))
}
