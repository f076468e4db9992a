import ../rules/anatomy { Patch }

test "no mud hangs off the part that it's on" {
  for part in Part.all {
    for daub in daubs_on(part) {
      for shape in daub.splats + daub.plates + daub.swells + daub.gleams {
        // A plate's edge can cut across a dip in the part's, by less than can be seen.
        expect shape.points.all(point => is_near(part.outline(), point, 1.0))
      }
    }
  }
}

fn is_near(outline: Outline, point: Vector, distance: F64) -> Bool {
  outline.contains(point) or blob(point, distance).points.any(other => outline.contains(other))
}

test "a patch of mud covers its own spot, and strays little onto the next" {
  for daub in daubs_on(:body) {
    for x in -400..500 by 10 {
      for y in -540..-130 by 10 {
        point = at(F64(x), F64(y))
        around = blob(point, 20.0).points
        own = around.count(near => {
          Part.body.outline().contains(near)
            and Patch { part: :body, point: near }.spot() == daub.spot
        })

        if own == around.size { expect daub.splats[0].contains(point) }
        if own == 0 { expect not daub.splats[0].contains(point) }
      }
    }
  }
}
