// Pixel art on the package's grid, posed by a caller who works the vertices out from equal cells.

import cutout { Bitmap, Color, Mesh, Part, Point, Pose, Rig, Sprite, Style, draw }
import ./shapes { box, pin }

// Each texel's red and green say where it is.
fn texel(x: Int, y: Int) -> Color { Color { red: u8.wrap(x), green: u8.wrap(y), blue: 0 } }

fn posed(size: (Int, Int), cells: (Int, Int), place: fn(F64, F64) -> (F64, F64)) -> Sprite {
  ((width, height), (columns, rows)) = (size, cells)
  bitmap = Bitmap.painted(width, height, texel)
  rig = Rig([Part { mesh: Mesh.grid(bitmap, columns, rows), bitmap }], pin(0, 0.0, 0.0))
  var vertices = List<Point>()
  for j in 0..=rows {
    for i in 0..=columns {
      (x, y) = place(F64(width * i) / F64(columns), F64(height * j) / F64(rows))
      vertices.push(Point(x, y))
    }
  }

  draw(rig, Pose { vertices: [vertices], order: [0] }, Style { line_width: 0, sampling: :nearest })
}

test "a flipped grid shows the mirror image" {
  sprite = posed((8, 8), (3, 3), (x, y) => (20.5 - x, 20.5 + y))
  expect box(sprite) == (8, 8, 12, 20)
  expect sprite.image == Bitmap.painted(8, 8, (x, y) => texel(7 - x, y))
}

test "every small square shows each texel once, flipped or given a quarter turn" {
  set_time_limit(120s)
  for side in 8..=64 {
    for cells in 1..=8 {
      flipped = posed((side, side), (cells, cells), (x, y) => (20.5 - x, 20.5 + y))
      expect flipped.image == Bitmap.painted(side, side, (x, y) => texel(side - 1 - x, y))

      turned = posed((side, side), (cells, cells), (x, y) => (20.5 - y, 20.5 + x))
      expect turned.image == Bitmap.painted(side, side, (x, y) => texel(y, side - 1 - x))
    }
  }
}
