// What `covers` means for a mesh: along the edges that triangles share, no pixel is missed and none
// is covered twice. None of this is compiled.

part of spans

// Two triangles that lie on opposite sides of their common edge have no pixel in common.
pub proof fn neighbors_never_overlap(a: Vertex, b: Vertex, c: Vertex, d: Vertex, x: Int, y: Int) {
  require signed_area(a, b, c) > 0, signed_area(a, b, d) < 0

  claim not (covers([a, b, c], x, y) and covers([a, b, d], x, y))
}

// And a pixel that's within their other four edges is in one of them, even if it's on the seam.
pub proof fn neighbors_leave_no_crack(a: Vertex, b: Vertex, c: Vertex, d: Vertex, x: Int, y: Int) {
  require signed_area(a, b, c) > 0, signed_area(a, b, d) < 0
  require area_to(b, c, x, y) > 0, area_to(c, a, x, y) > 0
  require area_to(b, d, x, y) < 0, area_to(d, a, x, y) < 0

  claim covers([a, b, c], x, y) or covers([a, b, d], x, y)
}

// It doesn't matter which corner comes first, or which way around they go.
pub proof fn corner_order_is_ignored(a: Vertex, b: Vertex, c: Vertex, x: Int, y: Int) {
  claim covers([a, b, c], x, y) == covers([b, c, a], x, y)
  claim covers([a, b, c], x, y) == covers([b, a, c], x, y)
}

// A mesh never shows: how often a pixel is covered depends on the border alone, however the inside
// is cut up. It's the number of times that the border winds around the pixel, which is once inside
// a simple border, and never outside it.
//
// `seams` are the edges that have a triangle on each side, and `border` is the rest. So a fold,
// where both triangles are on the same side, is part of the border.
pub proof fn only_the_border_matters(
  triangles: [[Vertex; 3]],
  border: [Segment],
  seams: [Segment],
  x: Int,
  y: Int,
) {
  require is_permutation(
    triangles.flat_map(corners => clockwise_edges(corners)),
    border + seams + seams.map(seam => backward(seam)),
  )

  claim triangles.count(corners => covers(corners, x, y)) == winding(border, x, y)

  count_is_winding(triangles, x, y)

  // A seam is crossed once in each direction, so it adds nothing.
  prove winding(seams.map(seam => backward(seam)), x, y) == -winding(seams, x, y)
}

// For example, the two halves of a box cover each pixel in it once, and no others.
pub proof fn halves_fill_a_box(a: Vertex, b: Vertex, c: Vertex, d: Vertex, x: Int, y: Int) {
  require a.x < c.x, a.y < c.y, b == Vertex { x: c.x, y: a.y }, d == Vertex { x: a.x, y: c.y }

  claim Int(covers([a, b, c], x, y)) + Int(covers([a, c, d], x, y)) == Int(is_in_box(a, c, x, y))

  spec border = box_edges(a, b, c, d)
  spec seam = Segment { from: a, to: c }
  prove signed_area(a, b, c) > 0 and signed_area(a, c, d) > 0
  prove [[a, b, c], [a, c, d]].flat_map(corners => clockwise_edges(corners))
    == [border[0], border[1], backward(seam), seam, border[2], border[3]]
  prove [seam].map(edge => backward(edge)) == [backward(seam)]
  only_the_border_matters([[a, b, c], [a, c, d]], border, [seam], x, y)
  box_winds_once(a, b, c, d, x, y)
}

spec fn is_in_box(top_left: Vertex, bottom_right: Vertex, x: Int, y: Int) -> Bool {
  top_left.x <= x * subpixels + subpixels / 2 < bottom_right.x
    and top_left.y <= y * subpixels + subpixels / 2 < bottom_right.y
}

spec fn box_edges(a: Vertex, b: Vertex, c: Vertex, d: Vertex) -> [Segment] {
  [
    Segment { from: a, to: b },
    Segment { from: b, to: c },
    Segment { from: c, to: d },
    Segment { from: d, to: a },
  ]
}

pub data Segment { from: Vertex, to: Vertex }

spec fn backward(edge: Segment) -> Segment { Segment { from: edge.to, to: edge.from } }

spec fn clockwise_edges(corners: [Vertex; 3]) -> [Segment] {
  spec (a, b, c) = (corners[0], corners[1], corners[2])
  if signed_area(a, b, c) >= 0 {
    [Segment { from: a, to: b }, Segment { from: b, to: c }, Segment { from: c, to: a }]
  } else {
    [Segment { from: a, to: c }, Segment { from: c, to: b }, Segment { from: b, to: a }]
  }
}

// How many times some edges go clockwise around a pixel's center. Coming along its row from the
// left, you enter at an edge that runs up, and leave at one that runs down.
spec fn winding(edges: [Segment], x: Int, y: Int) -> Int {
  edges.sum(edge => crossing(edge.from, edge.to, x, y))
}

spec fn crossing(from: Vertex, to: Vertex, x: Int, y: Int) -> Int {
  Int(is_past(to, from, x, y)) - Int(is_past(from, to, x, y))
}

proof fn count_is_winding(triangles: [[Vertex; 3]], x: Int, y: Int) {
  claim triangles.count(corners => covers(corners, x, y))
    == winding(triangles.flat_map(corners => clockwise_edges(corners)), x, y)

  if triangles.last() is some(last) {
    count_is_winding(triangles[..triangles.size - 1], x, y)
    triangle_winds_once(last, x, y)
  }
}

proof fn triangle_winds_once(corners: [Vertex; 3], x: Int, y: Int) {
  claim winding(clockwise_edges(corners), x, y) == Int(covers(corners, x, y))

  crossings_add_up(corners[0], corners[1], corners[2], x, y)
  covered_side(corners, x, y)
}

proof fn crossings_add_up(a: Vertex, b: Vertex, c: Vertex, x: Int, y: Int) {
  claim crossing(a, b, x, y) + crossing(b, c, x, y) + crossing(c, a, x, y)
    == if covers([a, b, c], x, y) { side_of(a, b, x, y) } else { 0 }

  if a.y <= b.y <= c.y {
    sorted_covers(a, b, c, x, y)
  } else if a.y <= c.y <= b.y {
    sorted_covers(a, c, b, x, y)
  } else if b.y <= a.y <= c.y {
    sorted_covers(b, a, c, x, y)
  } else if b.y <= c.y <= a.y {
    sorted_covers(b, c, a, x, y)
  } else if c.y <= a.y <= b.y {
    sorted_covers(c, a, b, x, y)
  } else {
    sorted_covers(c, b, a, x, y)
  }
}

proof fn box_winds_once(a: Vertex, b: Vertex, c: Vertex, d: Vertex, x: Int, y: Int) {
  require a.x < c.x, a.y < c.y, b == Vertex { x: c.x, y: a.y }, d == Vertex { x: a.x, y: c.y }

  claim winding(box_edges(a, b, c, d), x, y) == Int(is_in_box(a, c, x, y))

  // Only the upright edges cross a row.
  prove winding(box_edges(a, b, c, d), x, y) == Int(is_past(a, d, x, y)) - Int(is_past(b, c, x, y))
  prove (area_to(a, d, x, y) <= 0) == (a.x <= x * subpixels + subpixels / 2)
  prove (area_to(b, c, x, y) <= 0) == (c.x <= x * subpixels + subpixels / 2)
}
