// Geometry as SVG's attributes spell it.
import ../rules/outline { Outline }
import ../rules/vector { Transform, Vector }

pub fn pair(point: Vector) -> Text { "{point.x.to_fixed(1)} {point.y.to_fixed(1)}" }

pub fn translate(point: Vector) -> Text { "translate({pair(point)})" }

pub fn matrix(transform: Transform) -> Text {
  axes = [transform.x_axis.x, transform.x_axis.y, transform.y_axis.x, transform.y_axis.y]
  "matrix({axes.map(number => number.to_fixed(4)).join(" ")} {pair(transform.origin)})"
}

pub fn path_of(outline: Outline) -> Text { "M{outline.points.map(pair).join(" ")}Z" }
