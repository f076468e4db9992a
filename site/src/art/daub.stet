// The shape that mud takes on each piece of the hide, in the coordinates of the part that it's on.
import math { tau }
import random { Rng }
import ../rules/anatomy { Part, Region }
import ../rules/moves { Spot }
import ../rules/mud { dawn_spots, wallowed_spots }
import ../rules/outline { Outline, rounded }
import ../rules/vector { Vector, at, polar, rotation, scale, shift }

const lobe_length = 24.0
const plate_width = 24.0
const crumb_length = 8.0
const swell_width = 30.0

const swell_shape =
  rounded([(-22, 2), (-12, -11), (10, -10), (23, 0), (9, 5), (0, 12), (-8, 5)], passes: 2)

const gleam_shape = rounded([(-17, 1), (-9, -8), (6, -8), (14, -3), (4, -4), (-7, -3)], passes: 2)

// `splats` is the patch itself and the spatters around it, and `plates` is what it cracks into.
// While it's wet, it sags into `swells`, and each of those has one of the `gleams`.
pub data Daub {
  key spot: Spot,
  splats: List<Outline>,
  plates: List<Outline>,
  swells: List<Outline>,
  gleams: List<Outline>,
}

pub fn daubs_on(part: Part) -> List<Daub> {
  part.regions()
    .filter(region => dawn_spots.has(region.spot) or wallowed_spots.has(region.spot))
    .map(region => daub(part, region))
}

fn daub(part: Part, region: Region) -> Daub {
  var rng = random.stream(Int(part), Int(region.spot))
  middle = region.outline.middle()
  rim = paced(region.outline, lobe_length)
  splat = kept_on(part, ragged(rim, middle, edit rng))
  var splats: List<Outline> = [splat]
  for point in rim {
    spatter = blob(point + (point - middle).limited_to(17.0), 3.0 + 4.0 * rng.float())
    if rng.chance(0.4) and spatter.points.all(corner => part.outline().contains(corner)) {
      splats.push(spatter)
    }
  }

  plates = cracked(splat, edit rng) + splats[1..]
  var swells = List<Outline>(), gleams = List<Outline>()
  for center in scattered(splat, swell_width, edit rng) {
    size = 0.7 + 0.7 * rng.float()
    placing = scale(size, size).then(rotation(0.7 * rng.float() - 0.35)).then(shift(center))
    swell = Outline(swell_shape.points.map(point => placing.apply(point)))
    if swell.points.all(point => splat.contains(point)) {
      swells.push(swell)
      gleams.push(Outline(gleam_shape.points.map(point => placing.apply(point))))
    }
  }

  Daub { spot: region.spot, splats, plates, swells, gleams }
}

// Points at even steps around an outline.
fn paced(outline: Outline, step: F64) -> List<Vector> {
  var points = List<Vector>(), from = outline.points.last() else return [], ahead = 0.0
  for to in outline.points {
    length = from.distance_to(to)
    while ahead < length {
      points.push(from.toward(to, ahead / length))
      ahead += step
    }

    ahead -= length
    from = to
  }

  points
}

// The edge swells and dips, but stays near the spot's own, since that's what decides play.
fn ragged(rim: [Vector], middle: Vector, edit rng: Rng) -> Outline {
  var corners = List<(F64, F64)>()
  for i, point in rim {
    swell = (if i % 2 == 0 { 14.0 } else { -17.0 }) * rng.float()
    corner = point + (point - middle).limited_to(1.0) * swell
    corners.push((corner.x, corner.y))
  }

  rounded(corners, passes: 2)
}

// Draws in whatever would hang off the part.
fn kept_on(part: Part, outline: Outline) -> Outline {
  Outline(outline.points.map(point => {
    var kept = point
    while not part.outline().contains(kept) { kept += (outline.middle() - kept).limited_to(1.0) }
    kept
  }))
}

fn blob(center: Vector, radius: F64) -> Outline {
  Outline(List.filled_by(9, i => center + polar(F64(i) * tau / 9.0, radius)))
}

// Points inside an outline, no two of which are within `gap`.
fn scattered(outline: Outline, gap: F64, edit rng: Rng) -> List<Vector> {
  var points = List<Vector>()
  size = outline.high - outline.low
  for _ in 0..250 {
    point = outline.low + at(size.x * rng.float(), size.y * rng.float())
    if points.all(other => other.distance_to(point) > gap) and outline.contains(point) {
      points.push(point)
    }
  }

  points
}

// Each plate is the mud that's nearest to one of some scattered points, shrunk unevenly.
fn cracked(splat: Outline, edit rng: Rng) -> List<Outline> {
  seeds = scattered(splat, plate_width, edit rng)
  seeds.map(seed => {
    var plate = copy splat
    for rival in seeds {
      if 0.0 < rival.distance_to(seed) < 3.0 * plate_width { plate = plate.nearer_to(seed, rival) }
    }

    Outline(paced(plate, crumb_length).map(point => point.toward(seed, 0.12 * rng.float())))
  })
}
