// Points and transforms in the plane. y points down, and the earth is at y = 0.

pub data Vector { x: F64 = 0.0, y: F64 = 0.0 }
pub Vector is vector

pub fn at(x: F64, y: F64) -> Vector { Vector { x, y } }

// Angles are in radians, clockwise from the right.
pub fn polar(angle: F64, length: F64) -> Vector { at(angle.cos(), angle.sin()) * length }

pub fn Vector.length(self) -> F64 { (@x * @x + @y * @y).sqrt() }
pub fn Vector.distance_to(self, other: Vector) -> F64 { (other - self).length() }
pub fn Vector.angle(self) -> F64 { @y.atan2(@x) }
pub fn Vector.along(self, other: Vector) -> F64 { @x * other.x + @y * other.y }
pub fn Vector.toward(self, other: Vector, share: F64) -> Vector { self + (other - self) * share }
pub fn Vector.turned(self, angle: F64) -> Vector { rotation(angle).apply(self) }

pub fn Vector.limited_to(self, most: F64) -> Vector {
  if @length() > most { self * (most / @length()) } else { self }
}

// Where a transform sends the two axes and the origin, as in SVG's `matrix`.
pub data Transform {
  x_axis: Vector = Vector { x: 1.0 },
  y_axis: Vector = Vector { y: 1.0 },
  origin: Vector = Vector {},
}

pub fn shift(origin: Vector) -> Transform { Transform { origin } }

pub fn scale(x: F64, y: F64) -> Transform { Transform { x_axis: at(x, 0.0), y_axis: at(0.0, y) } }

pub fn rotation(angle: F64) -> Transform {
  x_axis = polar(angle, 1.0)
  Transform { x_axis, y_axis: at(-x_axis.y, x_axis.x) }
}

pub fn Transform.apply(self, point: Vector) -> Vector {
  @x_axis * point.x + @y_axis * point.y + @origin
}

// The point that `apply` would send to this one. The transform mustn't be flat.
pub fn Transform.undo(self, point: Vector) -> Vector {
  offset = point - @origin
  area = @x_axis.x * @y_axis.y - @x_axis.y * @y_axis.x
  at(offset.x * @y_axis.y - offset.y * @y_axis.x, offset.y * @x_axis.x - offset.x * @x_axis.y)
    / area
}

// This transform, followed by `next`.
pub fn Transform.then(self, next: Transform) -> Transform {
  Transform {
    x_axis: next.apply(@x_axis) - next.origin,
    y_axis: next.apply(@y_axis) - next.origin,
    origin: next.apply(@origin),
  }
}

pub fn mix(from: F64, to: F64, share: F64) -> F64 { from + (to - from) * share }

// Rises smoothly from 0 to 1 as `value` goes from `start` to `end`.
pub fn ease(start: F64, end: F64, value: F64) -> F64 {
  share = ((value - start) / (end - start)).clamp(0.0, 1.0)
  share * share * (3.0 - 2.0 * share)
}

test "a transform turns and then shifts, and can be undone" {
  transform = scale(2.0, -1.0).then(rotation(90.0.to_radians())).then(shift(at(10, 20)))
  expect transform.apply(at(3, 4)).distance_to(at(14, 26)) < 1e-9
  expect transform.undo(at(14, 26)).distance_to(at(3, 4)) < 1e-9
}
