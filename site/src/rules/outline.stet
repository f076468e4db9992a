// Closed outlines. The page draws the very same ones that the bird stands on.
import ./vector { Vector, at }

// `low` and `high` are the corners of the box around it.
pub type Outline {
  pub readonly points: List<Vector>,
  pub readonly low: Vector,
  pub readonly high: Vector,
}

pub fn Outline.new(take points: List<Vector>) -> Outline {
  var low = points.first() else Vector {}
  var high = low
  for point in points {
    low = at(min(low.x, point.x), min(low.y, point.y))
    high = at(max(high.x, point.x), max(high.y, point.y))
  }

  Outline { points, low, high }
}

// A smooth outline, made by cutting the corners of a rough one again and again.
pub fn rounded(corners: [(F64, F64)], passes: Int = 3) -> Outline {
  var points = corners.map(((x, y)) => at(x, y))
  for _ in 0..passes {
    points = edges(points).flat_map(((from, to)) => [from.toward(to, 0.25), from.toward(to, 0.75)])
  }

  Outline(points)
}

fn edges(points: [Vector]) -> List<(Vector, Vector)> {
  List.filled_by(points.size, i => (points[i], points[(i + 1) % points.size]))
}

pub fn Outline.middle(self) -> Vector { @low.toward(@high, 0.5) }

// A point is inside if a ray from it crosses the outline an odd number of times.
pub fn Outline.contains(self, point: Vector) -> Bool {
  if not (@low.x <= point.x <= @high.x and @low.y <= point.y <= @high.y) { return false }

  var is_inside = false, from = @points.last() else return false
  for to in @points {
    if (from.y > point.y) != (to.y > point.y) {
      crossing = from.toward(to, (point.y - from.y) / (to.y - from.y))
      if crossing.x > point.x { is_inside = not is_inside }
    }

    from = to
  }

  is_inside
}

// The part of the outline that's nearer to `center` than to `rival`.
pub fn Outline.nearer_to(self, center: Vector, rival: Vector) -> Outline {
  border = center.toward(rival, 0.5)
  var kept = List<Vector>()
  for (from, to) in edges(@points) {
    start = (from - border).along(rival - center)
    end = (to - border).along(rival - center)
    if start <= 0.0 { kept.push(from) }
    if (start <= 0.0) != (end <= 0.0) { kept.push(from.toward(to, start / (start - end))) }
  }

  Outline(kept)
}

test "the notch in an outline is outside it" {
  notched = rounded([(0, 0), (10, 0), (10, 10), (5, 2), (0, 10)], passes: 0)
  expect notched.contains(at(1, 5)) and notched.contains(at(9, 5))
  expect not notched.contains(at(5, 5)) and not notched.contains(at(11, 5))
}
