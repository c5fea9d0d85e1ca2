// Finds the pixels that a triangle covers, exactly.
//
// A pixel is covered if its center is inside. A center that's on an edge goes to the triangle on
// its right, or below it if the edge is level. So where two triangles share an edge, each pixel
// along it is in just one of them.

import ./point { center_of, first_pixel_from, max_side, subpixels }

pub type Offset = Int where 0 <= it <= max_side * subpixels

// A position on a canvas or a bitmap, in subpixels from its top left corner.
pub data Vertex { x: Offset, y: Offset }

// Returns twice the area of a triangle. It's positive if the corners go clockwise.
pub fn signed_area(a: Vertex, b: Vertex, c: Vertex) -> Int {
  (b.x - a.x) * (c.y - a.y) - (c.x - a.x) * (b.y - a.y)
}

// Calls visit with each row that the triangle crosses, and the columns from..to that it covers
// there, which may be none. The corners can go either way around.
pub inline fn each_span(corners: [Vertex; 3], visit: fn(Int, Int, Int)) {
  var top = corners[0], middle = corners[1], bottom = corners[2]
  if middle.y < top.y { swap(edit top, edit middle) }
  if bottom.y < middle.y { swap(edit middle, edit bottom) }
  if middle.y < top.y { swap(edit top, edit middle) }

  first_row = first_pixel_from(top.y)
  middle_row = first_pixel_from(middle.y)
  end_row = first_pixel_from(bottom.y)
  if first_row == end_row { return }

  var long = Edge(top, bottom, first_row)
  var short = if first_row < middle_row {
    Edge(top, middle, first_row)
  } else {
    Edge(middle, bottom, first_row)
  }

  for row in first_row..end_row {
    if row == middle_row and row > first_row { short = Edge(middle, bottom, row) }
    visit(row, min(long.column, short.column), max(long.column, short.column))
    long.step_down()
    short.step_down()
  }
}

// Follows an edge down the rows without dividing, as Bresenham's line does. `column` is the first
// whose center isn't left of the edge, and the edge is `slack / divisor` of a pixel before that
// center.
type Edge { column: Int, slack: Int, divisor: Int, column_step: Int, slack_step: Int }

inline fn Edge.new(top: Vertex, bottom: Vertex, row: Int) -> Edge {
  require top.y < bottom.y, 0 <= row <= max_side
  claim result.follows(top, bottom, row)

  width = bottom.x - top.x
  height = bottom.y - top.y
  divisor = height * subpixels
  crossing = (top.x - center_of(0)) * height + (center_of(row) - top.y) * width
  column = crossing.ceil_div(divisor)
  column_step = width.floor_div(height)
  Edge {
    column,
    slack: column * divisor - crossing,
    divisor,
    column_step,
    slack_step: (width - column_step * height) * subpixels,
  }
}

inline fn Edge.step_down(edit self) {
  claim every top: Vertex {
    every bottom: Vertex {
      every row: Int {
        if (old self).follows(top, bottom, row) { @follows(top, bottom, row + 1) }
      }
    }
  }

  slack = @slack - @slack_step
  @column += @column_step + Int(slack < 0)
  @slack = slack + if slack < 0 { @divisor } else { 0 }
}

// Whether this is the exact state of the edge from top to bottom, at a row.
spec fn Edge.follows(self, top: Vertex, bottom: Vertex, row: Int) -> Bool {
  @divisor == (bottom.y - top.y) * subpixels
    and @slack == distance_right(top, bottom, @column, row)
    and 0 <= @slack < @divisor
    and @column_step * @divisor + @slack_step == (bottom.x - top.x) * subpixels
    and 0 <= @slack_step < @divisor
}

// How far a pixel's center is to the right of an edge, times the edge's height.
spec fn distance_right(top: Vertex, bottom: Vertex, column: Int, row: Int) -> Int {
  (column * subpixels + subpixels / 2 - top.x) * (bottom.y - top.y)
    - (row * subpixels + subpixels / 2 - top.y) * (bottom.x - top.x)
}
