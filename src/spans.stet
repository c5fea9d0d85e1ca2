// Finds the pixels that a triangle covers, exactly.
//
// A pixel is covered if its center is inside. A center that's on an edge goes to the triangle on
// its right, or below it if the edge is level. So where two triangles share an edge, each pixel
// along it is in just one of them.

part rules/seams, proofs/spans

import ./point { center_of, first_pixel_from, max_side, subpixels }

pub type Offset = Int where 0 <= it <= max_side * subpixels

// A position on a canvas or a bitmap, in subpixels from its top left corner.
pub data Vertex { x: Offset, y: Offset }

// Returns twice the area of a triangle. It's positive if the corners go clockwise.
pub fn signed_area(a: Vertex, b: Vertex, c: Vertex) -> Int {
  (b.x - a.x) * (c.y - a.y) - (c.x - a.x) * (b.y - a.y)
}

// Whether a triangle covers a pixel: its center is on the same side of all three edges.
pub spec fn covers(corners: [Vertex; 3], column: Int, row: Int) -> Bool {
  spec first = side_of(corners[0], corners[1], column, row)
  first != 0
    and side_of(corners[1], corners[2], column, row) == first
    and side_of(corners[2], corners[0], column, row) == first
}

// This is 1 if a pixel's center is on your right as you go from a to b, and -1 if it's on your
// left. A center that's on the line counts as a little to the right, and a very little down.
pub spec fn side_of(a: Vertex, b: Vertex, column: Int, row: Int) -> Int {
  spec area = area_to(a, b, column, row)
  spec lean = if area != 0 { area } else if a.y != b.y { a.y - b.y } else { b.x - a.x }
  if lean > 0 { 1 } else if lean < 0 { -1 } else { 0 }
}

// Twice the signed area of the triangle that an edge makes with a pixel's center.
pub spec fn area_to(a: Vertex, b: Vertex, column: Int, row: Int) -> Int {
  (b.x - a.x) * (row * subpixels + subpixels / 2 - a.y)
    - (column * subpixels + subpixels / 2 - a.x) * (b.y - a.y)
}

// Goes down the rows `row..end_row` that a triangle crosses. `long` is the edge from its top to its
// bottom, and `short` is the one of the other two that crosses this row.
pub type Spans {
  pub readonly corners: [Vertex; 3],
  pub readonly row: Int,
  pub readonly end_row: Int,
  top: Vertex,
  middle: Vertex,
  bottom: Vertex,
  middle_row: Int,
  long: Edge,
  short: Edge,
}
  claim is_sorting(@corners, @top, @middle, @bottom)
  claim @middle_row == first_pixel_from(@middle.y) and @end_row == first_pixel_from(@bottom.y)
  claim first_pixel_from(@top.y) <= @row <= @end_row
  claim if @row < @end_row { @long.follows(@top, @bottom, @row) }
  claim if @row < @middle_row { @short.follows(@top, @middle, @row) }
  claim if @middle_row <= @row < @end_row { @short.follows(@middle, @bottom, @row) }

// Returns none if the triangle crosses no row. The corners can go either way around.
pub inline fn Spans.new(corners: [Vertex; 3]) -> Spans? {
  claim if result is some(spans) { spans.corners == corners }

  // It leaves out no row that has a covered pixel.
  claim every column: Int {
    every row: Int {
      if covers(corners, column, row) { result is some(spans) and spans.row <= row < spans.end_row }
    }
  }

  var top = corners[0], middle = corners[1], bottom = corners[2]
  if middle.y < top.y { swap(edit top, edit middle) }
  if bottom.y < middle.y { swap(edit middle, edit bottom) }
  if middle.y < top.y { swap(edit top, edit middle) }

  row = first_pixel_from(top.y)
  middle_row = first_pixel_from(middle.y)
  end_row = first_pixel_from(bottom.y)
  prove every x: Int {
    every y: Int {
      if covers(corners, x, y) { row <= y < end_row }
    }
  } by {
    covers_between_edges(corners, top, middle, bottom, x, y)
  }

  if row == end_row { return none }

  long = Edge(top, bottom, row)
  short = if row < middle_row { Edge(top, middle, row) } else { Edge(middle, bottom, row) }
  Spans { corners, row, end_row, top, middle, bottom, middle_row, long, short }
}

// Goes straight down to a row, unless it's there or past it already. It stops at the end.
pub inline fn Spans.skip_to(edit self, row: Int) {
  claim @row == max(old @row, min(row, @end_row))
  claim @end_row == old @end_row and @corners == old @corners

  if row <= @row { return }
  @row = min(row, @end_row)
  if @row == @end_row { return }
  @long = Edge(@top, @bottom, @row)
  @short = if @row < @middle_row { Edge(@top, @middle, @row) } else { Edge(@middle, @bottom, @row) }
}

// Returns the columns from..to that are covered on this row, which may be none, and goes down one.
pub inline fn Spans.next(edit self) -> (Int, Int) {
  require @row < @end_row

  claim @row == old @row + 1 and @end_row == old @end_row and @corners == old @corners
  claim result.0 <= result.1
  claim every column: Int {
    (result.0 <= column < result.1) == covers(@corners, column, old @row)
  }

  span = (min(@long.column, @short.column), max(@long.column, @short.column))

  // A pixel is covered if it's past one of the two edges that cross its row, and not the other.
  prove every column: Int {
    (span.0 <= column < span.1) == covers(@corners, column, @row)
  } by {
    covers_between_edges(@corners, @top, @middle, @bottom, column, @row)

    // It's past an edge from that edge's column on.
    column_divides_row(@long, @top, @bottom, column, @row)

    // The short edge is one of these two.
    column_divides_row(@short, @top, @middle, column, @row)
    column_divides_row(@short, @middle, @bottom, column, @row)  // from the middle row down
  }

  proof column_is_on_canvas(@long, @top, @bottom, @row)
  proof column_is_on_canvas(@short, @top, @middle, @row)
  proof column_is_on_canvas(@short, @middle, @bottom, @row)

  @row += 1
  @long.step_down()
  @short.step_down()
  if @row == @middle_row and @row < @end_row { @short = Edge(@middle, @bottom, @row) }
  span
}

// Follows an edge down the rows without dividing, as Bresenham's line does. `column` is the first
// whose center isn't left of the edge, and the edge is `slack / divisor` of a pixel before that
// center.
type Edge { column: Int, slack: Int, divisor: Int, column_step: Int, slack_step: Int }
  claim 0 <= @slack < @divisor and 0 <= @slack_step < @divisor
  claim @divisor <= max_side * subpixels * subpixels and @column_step.abs() <= max_side * subpixels

inline fn Edge.new(top: Vertex, bottom: Vertex, row: Int) -> Edge {
  require top.y < bottom.y, 0 <= row <= max_side
  claim result.follows(top, bottom, row)

  width = bottom.x - top.x
  height = bottom.y - top.y
  divisor = height * subpixels
  crossing = (top.x - center_of(0)) * height + (center_of(row) - top.y) * width
  column = crossing.ceil_div(divisor)
  column_step = width.floor_div(height)
  Edge {
    column,
    slack: column * divisor - crossing,
    divisor,
    column_step,
    slack_step: (width - column_step * height) * subpixels,
  }
}

inline fn Edge.step_down(edit self) {
  proved require 0 <= @column <= max_side

  claim every top: Vertex {
    every bottom: Vertex {
      every row: Int {
        if (old self).follows(top, bottom, row) { @follows(top, bottom, row + 1) }
      }
    }
  }

  slack = @slack - @slack_step
  @column += @column_step + Int(slack < 0)
  @slack = slack + if slack < 0 { @divisor } else { 0 }
}

// Whether this is the exact state of the edge from top to bottom, at a row.
spec fn Edge.follows(self, top: Vertex, bottom: Vertex, row: Int) -> Bool {
  @divisor == (bottom.y - top.y) * subpixels
    and @slack == -area_to(top, bottom, @column, row)
    and @column_step * @divisor + @slack_step == (bottom.x - top.x) * subpixels
}
