import ./herd { Buffalo }
import ./pose { standing }
import ./posture { posture_of }
import ./temper { Temper }

fn drawn_targets(move: Move) -> List<Spot> {
  Spot.all.filter(spot => drawn_aims.has(Aim { move, spot }))
}

test "no move is drawn reaching the far end of the buffalo" {
  expect drawn_targets(:tail_swipe) == [:tail, :rump, :haunch, :flank]
  expect drawn_targets(:head_toss) == [:shoulder, :neck, :face, :near_ear, :far_ear]
  for spot in [Spot.face, :near_ear, :far_ear] {
    expect not drawn_targets(:roll).has(spot) and not drawn_targets(:shrug).has(spot)
  }

  expect not drawn_targets(:shrug).has(:belly) and not drawn_targets(:shrug).has(:forelegs)
}

// Tickles a spot, and watches the walking buffalo's whole answer.
fn watch_answer(edit temper: Temper, spot: Spot, start: F64) -> (Aim, Stills) {
  temper.tickle(spot, 5000)
  var seconds = start, poses = List<Pose>()
  loop {
    _ = temper.advance(20)
    seconds += 0.02
    is_next = match temper.mood {
      :striking(_) => poses.size == 0
      :recovering(_) => poses.size == 1 or (poses.size == 2 and temper.progress() >= 0.5)
      else => false
    }

    if is_next {
      poses.push(Pose(posture_of(temper), 62.0 * seconds, seconds))
    }

    if poses is [coiled, struck, recovering] and temper.mood.aim() is some(aim) {
      return (aim, Stills { coiled, struck, recovering })
    }
  }
}

test "a first answer and a second both reach the spot, at any point in the stride" {
  var rolls_after_a_miss = Set<Spot>()
  for buffalo in Buffalo.all {
    for spot in Spot.all {
      for i in 0..12 {
        var temper = Temper(buffalo)
        (first, first_stills) = watch_answer(edit temper, spot, F64(i) * 0.7)
        (second, second_stills) = watch_answer(edit temper, spot, F64(i) * 0.7)
        expect first.spot == spot and first_stills.show_reaching(first)
        expect second.spot == spot and second_stills.show_reaching(second)
        if second != first { rolls_after_a_miss.add(spot) }
      }
    }
  }

  expect Spot.all.filter(spot => rolls_after_a_miss.has(spot)) == [:back]
}

test "an itch on the ribs or the flank isn't answered by a roll that leaves it dry" {
  for spot in [Spot.ribs, Spot.flank] {
    var temper = Temper(:dozy)
    _ = watch_answer(edit temper, spot, 0.0)
    (second, stills) = watch_answer(edit temper, spot, 0.0)
    is_dry =
      [stills.struck, stills.recovering].all(pose => pose.place(center_of(spot)).y < -mud_depth)
    expect (spot, second.move == :roll and is_dry) == (spot, false)
  }
}

test "a buffalo that doesn't move reaches nothing" (move: Move, spot: Spot) {
  still = Stills { coiled: standing(), struck: standing(), recovering: standing() }
  expect not still.show_reaching(Aim { move, spot })
}
