import ./anatomy { center_of }
import ./moves { Aim, Move, Spot, reaches }
import ./posture { horn_curve, posture_in, posture_of }
import ./temper { Temper }

// The poses of a whole move, 10 ms apart, and which of them is the one in which the blow lands.
fn answer_to(spot: Spot) -> (List<Pose>, Size) {
  var temper = Temper(:thunder), poses = List<Pose>(), impact: Size = 0
  temper.tickle(spot, 5000)
  for i in 0..700 {
    if temper.advance(10) is not none { impact = poses.size }
    poses.push(Pose(posture_of(temper), F64(i) * 0.6, F64(i) / 100.0))
  }

  (poses, impact)
}

test "the tail's tuft lands on the spot that it was aimed at" {
  for spot in [Spot.rump, Spot.haunch, Spot.flank] {
    (poses, impact) = answer_to(spot)
    tuft = poses[impact].place(Patch { part: :tail_tuft, point: at(tail_bone, 0.0) })
    expect tuft.distance_to(poses[impact].place(center_of(spot))) < 20.0
  }
}

test "a horn lands on the neck or shoulder that it was aimed at" {
  for spot in [Spot.neck, Spot.shoulder] {
    (poses, impact) = answer_to(spot)
    horn = poses[impact].transform(:head).apply(horn_curve)
    expect horn.distance_to(poses[impact].place(center_of(spot))) < 20.0
  }
}

test "every move shifts its target's skin, or else strikes it with tail or horn" {
  for spot in Spot.all {
    if spot is :rump | :haunch | :flank | :neck | :shoulder { continue }
    (poses, impact) = answer_to(spot)
    target = center_of(spot)
    expect poses[impact].place(target).distance_to(poses[impact - 10].place(target)) > 15.0
  }
}

test "in a roll the belly comes uppermost, and the back goes into the mud" {
  (poses, impact) = answer_to(:belly)
  wallowing = poses[impact + 150]
  expect wallowing.place(center_of(:belly)).y < wallowing.place(center_of(:back)).y - 200.0
  expect wallowing.is_in_mud(center_of(:withers)) and not wallowing.is_in_mud(center_of(:belly))
}

test "no skin jumps, and skin that's in view is traced back to itself" (spot: Spot) {
  (poses, _) = answer_to(spot)
  for i in 1..poses.size by 3 {
    for other in Spot.all {
      patch = center_of(other)
      point = poses[i].place(patch)
      expect point.distance_to(poses[i - 1].place(patch)) < 60.0
      found = poses[i].patch_at(point) else panic("there's no skin at {other.label}")
      expect Int(found.part) >= Int(patch.part)
      expect poses[i].place(found).distance_to(point) < 1e-6
    }
  }
}

test "every wind-up can be seen by the time that it's half over" (move: Move, spot: Spot) {
  if not reaches(move, spot) { return }
  calm = standing()
  coiling = Pose(posture_in(:winding_up(Aim { move, spot }), 0.5), 0.0, 0.0)
  telltale = center_of(match move {
    :tail_swipe => :tail
    :head_toss => :face
    :shrug | :roll => :back
  })

  expect coiling.place(telltale).distance_to(calm.place(telltale)) > 25.0
}
