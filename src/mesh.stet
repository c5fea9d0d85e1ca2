// The triangles that a painting is cut into.

import ./bitmap { Bitmap }
import ./point { Coordinate, Point, Side, subpixels }

// The vertices are positions on the part's bitmap, and a triangle is three indexes into them, in
// either direction. Triangles that meet should share whole edges, or a pose could pull them apart.
pub data Mesh { vertices: List<Point>, triangles: List<[Int; 3]> }

// No grid that fits in memory comes near this, which keeps its arithmetic within 64 bits.
const max_cells = 1 << 40

pub type BadGrid = bad_column_count | bad_row_count

BadGrid is Shown {
  fn text(self) -> Text {
    match self {
      :bad_column_count => "a grid needs from 1 to 2^40 columns"
      :bad_row_count => "a grid needs from 1 to 2^40 rows"
    }
  }
}

// Covers a bitmap with equal cells, of two triangles each. The vertices go row by row from the top.
pub fn Mesh.grid(bitmap: Bitmap, columns: Int = 1, rows: Int = 1) -> Mesh fails BadGrid {
  claim succeeds == (1 <= columns <= 1 << 40 and 1 <= rows <= 1 << 40)

  if not (0 < columns <= max_cells) { fail :bad_column_count }
  if not (0 < rows <= max_cells) { fail :bad_row_count }

  var mesh = Mesh { vertices: [], triangles: [] }
  for row in 0..=rows {
    for column in 0..=columns {
      here = mesh.vertices.size
      below = here + columns + 1
      mesh.vertices.push(Point {
        subpixel_x: grid_line(bitmap.width, column, columns),
        subpixel_y: grid_line(bitmap.height, row, rows),
      })

      if row < rows and column < columns {
        mesh.triangles.extend([[here, here + 1, below + 1], [here, below + 1, below]])
      }
    }
  }

  mesh
}

// Returns where a side is cut, after `index` of its cells.
fn grid_line(side: Side, index: Int, cells: Int) -> Coordinate {
  proved require 0 <= index <= cells, 0 < cells <= max_cells

  // It's the nearest subpixel, as a caller's own Point for that spot is. Otherwise a pose that's
  // worked out from equal cells would be a slight stretch of the mesh.
  claim -cells < 2 * (result * cells - side * subpixels * index) <= cells

  (side * subpixels * index + cells / 2) / cells
}
