test "every day has its full count of ticks, with six fat ones and some on every spot" (
  buffalo: Buffalo,
  seed: Int,
) {
  ticks = scatter(buffalo.tick_count, seed)
  expect ticks.all.size == buffalo.tick_count and ticks.points == 0
  expect ticks.all.count(tick => tick.kind == :fat) == 6
  expect Spot.all.all(spot => ticks.tally_on(spot).total > 0)
  expect ticks.all.all(tick => tick.patch.part.outline().contains(tick.patch.point))
}

// Whether some of the rivals, no two from one spot, could leave none of these sites any room.
fn can_crowd_out(free: [Site], rivals: [Site]) -> Bool {
  first = free.first() else return true
  rivals.any(rival => {
    not has_room(first, [rival])
      and can_crowd_out(
        free.filter(site => has_room(site, [rival])),
        rivals.filter(other => other.spot != rival.spot),
      )
  })
}

test "no spot is so small that its neighbors' ticks could crowd it out, even together" {
  for spot in Spot.all {
    own = sites.filter(site => site.spot == spot)
    earlier = sites.filter(site => Int(site.spot) < Int(spot))
    expect (spot, can_crowd_out(own, earlier)) == (spot, false)
  }
}

test "another seed gives another day" {
  expect scatter(30, 1) == scatter(30, 1) and scatter(30, 1) != scatter(30, 2)
}

test "ticks are apart and in view, and the fat ones are on the tail, ears, belly and legs" (
  seed: Int,
) {
  pose = standing()
  ticks = scatter(54, seed).all
  for i, tick in ticks {
    position = pose.place(tick.patch)
    expect ticks[..i].all(other => pose.place(other.patch).distance_to(position) > 45.0)
    expect pose.patch_at(position)?.part == tick.patch.part
    on_head = pose.transform(:head).undo(position)
    expect not horn.contains(on_head) and not horn.contains(at(-on_head.x, on_head.y))
  }

  fat_spots = ticks.filter(tick => tick.kind == :fat).map(tick => tick.patch.spot())
  expect fat_spots == [:tail, :near_ear, :far_ear, :belly, :hind_legs, :forelegs]
}

test "each dawn has one, two or three crusts, and all six spots take their turn" {
  six: List<Spot> = [:rump, :haunch, :flank, :ribs, :withers, :shoulder]
  for (buffalo, count) in [(Buffalo.dozy, 1), (Buffalo.thistle, 2), (Buffalo.thunder, 3)] {
    var seen = Set<Spot>()
    for seed in 0..200 {
      mud = dawn_mud(buffalo.crust_count, seed)
      muddy = Spot.all.filter(spot => mud.coat(spot) != :bare)
      expect muddy.size == count and mud.points() == 0
      for spot in muddy {
        expect six.has(spot) and mud.coat(spot) == :crusted
        seen.add(spot)
      }
    }

    expect seen.size == 6
  }
}
