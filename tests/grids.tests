// Pixel art on the package's grid, posed by a caller who works the vertices out from equal cells.

import cutout { Bitmap, Color, Mesh, Part, Point, Pose, Rig, Sprite, Style, draw }
import random
import ./scenes { pick }
import ./shapes { box, pin }

// Each texel's red and green say where it is.
fn texel(x: Int, y: Int) -> Color { Color { red: u8.wrap(x), green: u8.wrap(y), blue: 0 } }

fn drawn_from_cells(
  size: (Int, Int),
  cells: (Int, Int),
  place: fn(F64, F64) -> (F64, F64),
) -> Sprite {
  ((width, height), (columns, rows)) = (size, cells)
  bitmap = Bitmap.painted(width, height, texel)
  rig = Rig([Part { mesh: Mesh.grid(bitmap, columns, rows), bitmap }], pin(0, 0.0, 0.0))
  var vertices = List<Point>()
  for j in 0..=rows {
    for i in 0..=columns {
      (x, y) = place(F64(width * i) / F64(columns), F64(height * j) / F64(rows))
      vertices.push(Point(x, y))
    }
  }

  draw(rig, Pose { vertices: [vertices], order: [0] }, Style { line_width: 0, sampling: :nearest })
}

test "a flipped grid shows the mirror image" {
  sprite = drawn_from_cells((8, 8), (3, 3), (x, y) => (20.5 - x, 20.5 + y))
  expect box(sprite) == (8, 8, 12, 20)
  expect sprite.image == Bitmap.painted(8, 8, (x, y) => texel(7 - x, y))
}

test "every small square shows each texel once, flipped or given a quarter turn" {
  set_time_limit(120s)
  for side in 8..=64 {
    for cells in 1..=8 {
      flipped = drawn_from_cells((side, side), (cells, cells), (x, y) => (20.5 - x, 20.5 + y))
      expect flipped.image == Bitmap.painted(side, side, (x, y) => texel(side - 1 - x, y))

      turned = drawn_from_cells((side, side), (cells, cells), (x, y) => (20.5 - y, 20.5 + x))
      expect turned.image == Bitmap.painted(side, side, (x, y) => texel(y, side - 1 - x))
    }
  }
}

// From 512 cells on a side, a vertex can be midway between two subpixels. See README.md's limits.
test "so does any grid, facing any way, at any multiple of 1/256 of a pixel" (seed: u32) {
  set_time_limit(120s)
  var rng = random.new(seed)
  (width, height) = (rng.between(1, 70), rng.between(1, 70))
  var cells = [rng.between(1, pick(edit rng, [12, 511])), rng.between(1, 12)]
  rng.shuffle(edit cells)
  offsets =
    [127, 128, 128, 129, rng.below(256)].map(n => F64(n) / 256.0 + F64(rng.between(-99, 99)))
  (right, down) = (pick(edit rng, offsets), pick(edit rng, offsets))
  (flips_x, flips_y, swaps) = (each(false, true), each(false, true), each(false, true))

  sprite = drawn_from_cells((width, height), (cells[0], cells[1]), (x, y) => {
    (u, v) = (if flips_x { -x } else { x }, if flips_y { -y } else { y })
    if swaps { (right + v, down + u) } else { (right + u, down + v) }
  })

  (columns, rows) = if swaps { (height, width) } else { (width, height) }
  expect sprite.image == Bitmap.painted(columns, rows, (column, row) => {
    (x, y) = if swaps { (row, column) } else { (column, row) }
    texel(if flips_x { width - 1 - x } else { x }, if flips_y { height - 1 - y } else { y })
  })
}
