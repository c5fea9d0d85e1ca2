// Finds the triangles that are so thin that rounding may have turned them over, and the pixels
// where that can make triangles overlap.

part proofs/sliver_geometry

import ./point { Side, center_of, max_side, subpixels }
import ./spans { Spans, Vertex, area_to, covers, covers_within_box, side_of, signed_area }

// Rounding moves a vertex by less than one subpixel, so it can't make a fold this thick.
const hairline = subpixels / 64

// A pixel's column and row.
pub type Place = (Int, Int)

// Whether a point is less than a hairline from the line through a and b, given twice the area that
// it makes with them.
spec fn is_near_line(a: Vertex, b: Vertex, area: Int) -> Bool {
  area * area < hairline * hairline * ((b.x - a.x) * (b.x - a.x) + (b.y - a.y) * (b.y - a.y))
}

// Whether a triangle is less than a hairline thick.
pub spec fn is_sliver(corners: [Vertex; 3]) -> Bool {
  opaque

  spec (a, b, c) = (corners[0], corners[1], corners[2])
  spec area = signed_area(a, b, c)
  is_near_line(a, b, area) or is_near_line(b, c, area) or is_near_line(c, a, area)
}

// Whether a triangle covers a pixel, but by less than a hairline.
pub spec fn grazes(corners: [Vertex; 3], x: Int, y: Int) -> Bool {
  opaque

  claim if result { covers(corners, x, y) }

  spec (a, b, c) = (corners[0], corners[1], corners[2])
  covers(corners, x, y)
    and (is_near_line(a, b, area_to(a, b, x, y))
      or is_near_line(b, c, area_to(b, c, x, y))
      or is_near_line(c, a, area_to(c, a, x, y)))
}

pub inline fn is_thin(corners: [Vertex; 3]) -> Bool {
  claim result == is_sliver(corners)

  [a, b, c] = corners
  is_by_edge(a, b, c) or is_by_edge(b, c, a) or is_by_edge(c, a, b)
}

inline fn is_by_edge(a: Vertex, b: Vertex, point: Vertex) -> Bool {
  claim result == is_near_line(a, b, signed_area(a, b, point))

  (right, down, area) = (b.x - a.x, b.y - a.y, i128(signed_area(a, b, point)))
  area * area < hairline * hairline * (right * right + down * down)
}

// Returns the pixels that a triangle grazes. On each row, those are at the ends of its span.
pub fn grazed_by(corners: [Vertex; 3]) -> List<Place> {
  claim every x: Int {
    every y: Int { result.has((x, y)) == grazes(corners, x, y) }
  }

  var places = List<Place>()
  var spans = Spans(corners) else return places
  for row in spans.row..spans.end_row {
    invariant spans.row == row and spans.corners == corners
    invariant every x: Int {
      every y: Int { places.has((x, y)) == (y < row and grazes(corners, x, y)) }
    }

    (from, to) = spans.next()
    if from == to { continue }
    proof covers_within_box(corners, from, row)
    proof covers_within_box(corners, to - 1, row)
    (first, end) = without_grazed(corners, row, from, to)
    add_run(edit places, row, from, first)
    add_run(edit places, row, end, to)
  }

  places
}

inline fn add_run(edit places: List<Place>, row: Side, from: Side, to: Side) {
  claim every x: Int {
    every y: Int {
      places.has((x, y)) == ((old places).has((x, y)) or (y == row and from <= x < to))
    }
  }

  for column in from..to { places.push((column, row)) }
}

// Returns what's left of the covered columns from..to, without those that are only grazed.
inline fn without_grazed(corners: [Vertex; 3], row: Side, from: Side, to: Side) -> (Int, Int) {
  proved require from < to, row < max_side, every x in from..to { covers(corners, x, row) }

  claim from <= result.0 <= result.1 <= to
  claim every x in from..to { (result.0 <= x < result.1) != grazes(corners, x, row) } by {
    if result.0 <= x < result.1 { middle_is_deep(corners, result.0, x, result.1 - 1, row) }
  }

  var first: Int = from, end: Int = to
  while first < end and is_grazed(corners, first, row) {
    invariant from <= first <= end and every x in from..first { grazes(corners, x, row) }

    first += 1
  }

  while first < end and is_grazed(corners, end - 1, row) {
    invariant first <= end <= to and every x in end..to { grazes(corners, x, row) }

    end -= 1
  }

  (first, end)
}

inline fn is_grazed(corners: [Vertex; 3], column: Side, row: Side) -> Bool {
  proved require column < max_side, row < max_side, covers(corners, column, row)
  claim result == grazes(corners, column, row)

  [a, b, c] = corners
  center = Vertex { x: center_of(column), y: center_of(row) }
  is_by_edge(a, b, center) or is_by_edge(b, c, center) or is_by_edge(c, a, center)
}
