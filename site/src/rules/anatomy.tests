test "each spot's center is on the hide, and belongs to that spot" (spot: Spot) {
  center = center_of(spot)
  expect center.part.outline().contains(center.point) and center.spot() == spot
}

test "the region that's drawn over a point is the spot that it tickles, and there's only one" {
  regions = Part.body.regions()
  for x in -420..520 by 13 {
    for y in -550..-110 by 13 {
      point = at(F64(x) + 0.3, F64(y) + 0.1)
      drawn = regions.filter(region => region.outline.contains(point)).map(region => region.spot)
      if body.contains(point) {
        expect drawn == [Patch { part: :body, point }.spot()]
      } else {
        expect drawn.is_empty()
      }
    }
  }
}

test "each part but the body belongs to the spot that it's named for" (part: Part) {
  if part == :body { return }
  named: List<(Str, Spot)> = [
    ("tail", :tail), ("near_ear", :near_ear), ("far_ear", :far_ear), ("head", :face),
    ("fore", :forelegs), ("hind", :hind_legs), ("thigh", :hind_legs),
  ]
  spot = named.first_where(((word, _)) => part.name.contains(word))?.1
  expect Patch { part, point: at(10, 0) }.spot() == spot
  expect part.regions().map(region => some(region.spot)) == [spot]
}
