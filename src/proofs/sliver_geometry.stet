// Why a triangle only grazes the ends of a span, and why a sliver grazes all that it covers.

part of sliver_geometry

proof fn middle_is_deep(corners: [Vertex; 3], first: Int, x: Int, last: Int, y: Int) {
  require first <= x <= last, covers(corners, first, y), covers(corners, last, y)
  require not grazes(corners, first, y), not grazes(corners, last, y)
  claim not grazes(corners, x, y)

  middle_is_no_nearer(corners[0], corners[1], first, x, last, y)
  middle_is_no_nearer(corners[1], corners[2], first, x, last, y)
  middle_is_no_nearer(corners[2], corners[0], first, x, last, y)
}

proof fn middle_is_no_nearer(a: Vertex, b: Vertex, first: Int, x: Int, last: Int, y: Int) {
  require first <= x <= last, side_of(a, b, first, y) == side_of(a, b, last, y)

  spec (start, here, end) = (area_to(a, b, first, y), area_to(a, b, x, y), area_to(a, b, last, y))
  claim if is_near_line(a, b, here) { is_near_line(a, b, start) or is_near_line(a, b, end) }

  prove min(start, end) <= here <= max(start, end)
}

proof fn smaller_is_nearer(a: Vertex, b: Vertex, area: Int, larger: Int) {
  claim if area.abs() <= larger.abs() and is_near_line(a, b, larger) { is_near_line(a, b, area) }
}

pub proof fn slivers_only_graze(corners: [Vertex; 3], x: Int, y: Int) {
  require is_sliver(corners), covers(corners, x, y)
  claim grazes(corners, x, y)

  spec (a, b, c) = (corners[0], corners[1], corners[2])
  smaller_is_nearer(a, b, area_to(a, b, x, y), signed_area(a, b, c))
  smaller_is_nearer(b, c, area_to(b, c, x, y), signed_area(a, b, c))
  smaller_is_nearer(c, a, area_to(c, a, x, y), signed_area(a, b, c))
}
