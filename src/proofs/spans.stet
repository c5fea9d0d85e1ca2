// Why the pixels between two edges are the ones that a triangle covers.

part of spans

// Whether these are the corners, from the highest to the lowest.
spec fn is_sorting(corners: [Vertex; 3], top: Vertex, middle: Vertex, bottom: Vertex) -> Bool {
  spec (a, b, c) = (corners[0], corners[1], corners[2])
  top.y <= middle.y <= bottom.y
    and ((top == a and ((middle == b and bottom == c) or (middle == c and bottom == b)))
      or (top == b and ((middle == a and bottom == c) or (middle == c and bottom == a)))
      or (top == c and ((middle == a and bottom == b) or (middle == b and bottom == a))))
}

// Whether an edge that runs downward crosses a row, at or before a pixel's center.
spec fn is_past(top: Vertex, bottom: Vertex, column: Int, row: Int) -> Bool {
  top.y <= row * subpixels + subpixels / 2 < bottom.y and area_to(top, bottom, column, row) <= 0
}

proof fn column_divides_row(edge: Edge, top: Vertex, bottom: Vertex, column: Int, row: Int) {
  claim if edge.follows(top, bottom, row) {
    (edge.column <= column) == (area_to(top, bottom, column, row) <= 0)
  }
}

proof fn column_is_on_canvas(edge: Edge, top: Vertex, bottom: Vertex, row: Int) {
  claim if edge.follows(top, bottom, row) and top.y <= row * subpixels + subpixels / 2 < bottom.y {
    0 <= edge.column <= max_side
  }
}

proof fn sides_are_opposite(a: Vertex, b: Vertex, column: Int, row: Int) {
  claim area_to(a, b, column, row) == -area_to(b, a, column, row)
  claim side_of(a, b, column, row) == -side_of(b, a, column, row)
}

proof fn covers_between_edges(
  corners: [Vertex; 3],
  top: Vertex,
  middle: Vertex,
  bottom: Vertex,
  column: Int,
  row: Int,
) {
  require is_sorting(corners, top, middle, bottom)

  claim covers(corners, column, row)
    == (is_past(top, bottom, column, row)
      != (is_past(top, middle, column, row) or is_past(middle, bottom, column, row)))

  sides_are_opposite(top, middle, column, row)
  sides_are_opposite(middle, bottom, column, row)
  sorted_covers(top, middle, bottom, column, row)
}

proof fn sorted_covers(top: Vertex, middle: Vertex, bottom: Vertex, column: Int, row: Int) {
  require top.y <= middle.y <= bottom.y

  claim (side_of(top, middle, column, row) != 0
      and side_of(top, middle, column, row) == side_of(middle, bottom, column, row)
      and side_of(top, middle, column, row) == -side_of(top, bottom, column, row))
    == (is_past(top, bottom, column, row)
      != (is_past(top, middle, column, row) or is_past(middle, bottom, column, row)))

  spec y = row * subpixels + subpixels / 2
  spec upper = area_to(top, middle, column, row)
  spec lower = area_to(middle, bottom, column, row)
  spec long = area_to(top, bottom, column, row)

  // The three areas weight the corners so that their mean is the pixel's center. That settles the
  // sign of any one area from the other two, unless an edge is level or the center is beside a
  // corner.
  prove lower * (top.y - y) + upper * (bottom.y - y) == long * (middle.y - y)
  sign_of_product(lower, top.y - y)
  sign_of_product(upper, bottom.y - y)
  sign_of_product(long, middle.y - y)

  // Those two cases. Without them, a user's project can run out of time as it proves this again.
  level_side(top, middle, column, row)
  level_side(middle, bottom, column, row)
  level_side(top, bottom, column, row)
  side_beside_end(top, middle, column, row)
  side_beside_end(middle, bottom, column, row)
  side_beside_end(top, bottom, column, row)
}

proof fn sign_of_product(a: Int, b: Int) {
  claim (a * b > 0) == ((a > 0 and b > 0) or (a < 0 and b < 0))
  claim (a * b < 0) == ((a > 0 and b < 0) or (a < 0 and b > 0))
}

proof fn level_side(a: Vertex, b: Vertex, column: Int, row: Int) {
  spec ahead = if b.x > a.x { 1 } else if b.x < a.x { -1 } else { 0 }
  claim if a.y == b.y {
    side_of(a, b, column, row)
      == if row * subpixels + subpixels / 2 >= a.y { ahead } else { -ahead }
  }
}

proof fn side_beside_end(top: Vertex, bottom: Vertex, column: Int, row: Int) {
  spec x = column * subpixels + subpixels / 2
  spec y = row * subpixels + subpixels / 2
  claim if y == top.y and top.y < bottom.y {
    (area_to(top, bottom, column, row) > 0) == (x < top.x)
  }

  claim if y == bottom.y and top.y < bottom.y {
    (area_to(top, bottom, column, row) > 0) == (x < bottom.x)
  }
}

// A covered pixel is on the same side of each edge as the opposite corner is.
pub proof fn covered_side(corners: [Vertex; 3], column: Int, row: Int) {
  spec (a, b, c) = (corners[0], corners[1], corners[2])
  claim area_to(a, b, column, row) + area_to(b, c, column, row) + area_to(c, a, column, row)
    == signed_area(a, b, c)
  claim if covers(corners, column, row) {
    side_of(a, b, column, row) == signed_area(a, b, c).sign()
  }
}

// A covered pixel's center is in the box around the corners, and isn't on its right or bottom side.
pub proof fn covers_within_box(corners: [Vertex; 3], column: Int, row: Int) {
  require covers(corners, column, row)

  spec (a, b, c) = (corners[0], corners[1], corners[2])
  claim min(a.x, min(b.x, c.x)) <= column * subpixels + subpixels / 2 < max(a.x, max(b.x, c.x))
  claim min(a.y, min(b.y, c.y)) <= row * subpixels + subpixels / 2 < max(a.y, max(b.y, c.y))

  crossings_add_up(a, b, c, column, row)
  crossing_is_between(a, b, column, row)
  crossing_is_between(b, c, column, row)
  crossing_is_between(c, a, column, row)
}

proof fn crossing_is_between(a: Vertex, b: Vertex, column: Int, row: Int) {
  spec (x, y) = (column * subpixels + subpixels / 2, row * subpixels + subpixels / 2)
  claim if x < min(a.x, b.x) { crossing(a, b, column, row) == 0 }
  claim if x >= max(a.x, b.x) { crossing(a, b, column, row) == Int(a.y > y) - Int(b.y > y) }
}
