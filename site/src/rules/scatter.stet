// Where the ticks and the crusts are at the start of a day.
import random
import ./anatomy { Part, Patch, horn }
import ./game { Game }
import ./herd { Buffalo }
import ./moves { Spot }
import ./mud { Mud, dawn_spots }
import ./pose { Pose, standing }
import ./ticks { Tick, Ticks }
import ./vector { Vector, at }

const grid = 12
const margin = 15.0
const spacing = 46.0

// The fat ticks are in the places that are hardest to get to.
const remote_spots: List<Spot> = [:tail, :near_ear, :far_ear, :belly, :hind_legs, :forelegs]

// A patch that could have a tick, and where that is on the standing buffalo.
data Site { patch: Patch, spot: Spot, position: Vector }

const sites: List<Site> = find_sites()

// The same seed gives the same day.
pub fn dawn(buffalo: Buffalo, seed: Int) -> Game {
  Game(buffalo, scatter(buffalo.tick_count, seed), dawn_mud(buffalo.crust_count, seed))
}

// Every spot gets one tick, and the rest go wherever there's room.
pub fn scatter(count: Size, seed: Int) -> Ticks {
  var rng = random.new(seed), shuffled = copy sites, chosen = List<Site>()
  rng.shuffle(edit shuffled)
  for spot in Spot.all {
    site = shuffled.first_where(site => site.spot == spot and has_room(site, chosen))
    chosen.push(site else panic("there's no room on the {spot.label}"))
  }

  for site in shuffled {
    if chosen.size < count and has_room(site, chosen) { chosen.push(site) }
  }

  Ticks(List.filled_by(chosen.size, i => {
    is_fat = i < Spot.all.size and remote_spots.has(chosen[i].spot)
    Tick { patch: chosen[i].patch, kind: if is_fat { :fat } else { :small } }
  }))
}

fn dawn_mud(crust_count: Size, seed: Int) -> Mud {
  var rng = random.stream(seed, 1)
  Mud(rng.sample(dawn_spots, crust_count))
}

fn has_room(site: Site, chosen: [Site]) -> Bool {
  chosen.all(other => other.position.distance_to(site.position) >= spacing)
}

fn find_sites() -> List<Site> {
  pose = standing()
  var found = List<Site>()
  for x in -480..740 by grid {
    for y in -540..0 by grid {
      position = at(F64(x), F64(y))
      patch = pose.patch_at(position) else continue
      if suits_a_tick(patch) and is_in_plain_view(pose, position, patch.part) {
        found.push(Site { patch, spot: patch.spot(), position })
      }
    }
  }

  found
}

// Ticks keep away from the eyes and the nose, the legs on the far side, and skin that's hidden for
// part of each stride. On an ear, they're well out along it.
fn suits_a_tick(patch: Patch) -> Bool {
  match patch.part {
    :body | :tail_tuft | :hind_shin | :fore_shin => true
    :head => 25.0 < patch.point.y < 75.0
    :near_ear | :far_ear => patch.point.x > 90.0
    else => false
  }
}

fn is_in_plain_view(pose: Pose, position: Vector, part: Part) -> Bool {
  [at(margin, 0.0), at(-margin, 0.0), at(0.0, margin), at(0.0, -margin)].all(offset => {
    on_head = pose.transform(:head).undo(position + offset)
    is_behind_horn = horn.contains(at(on_head.x.abs(), on_head.y))
    pose.patch_at(position + offset)?.part == part and not is_behind_horn
  })
}
