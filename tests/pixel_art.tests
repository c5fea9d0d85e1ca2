// Pixel art keeps each of its texels, however it's flipped or turned.

import cutout { Bitmap, Color, Mesh, Part, Point, Pose, Rig, Sprite, Style, draw }
import random
import ./cuts { hand_cut }
import ./scenes { any_color, pick }
import ./shapes { box, clear, green, pin }

// Each texel's red and green say where it is.
fn texel(x: Int, y: Int) -> Color { Color { red: u8.wrap(x), green: u8.wrap(y), blue: 0 } }

// Poses the package's grid as a caller would who works the vertices out from equal cells.
fn drawn_from_cells(
  size: (Int, Int),
  cells: (Int, Int),
  place: fn(F64, F64) -> (F64, F64),
) -> Sprite {
  ((width, height), (columns, rows)) = (size, cells)
  bitmap = Bitmap.painted(width, height, texel)
  rig = Rig([Part { mesh: Mesh.grid(bitmap, columns, rows), bitmap }], pin(0, 0.0, 0.0))
  var vertices = List<Point>()
  for j in 0..=rows {
    for i in 0..=columns {
      (x, y) = place(F64(width * i) / F64(columns), F64(height * j) / F64(rows))
      vertices.push(Point(x, y))
    }
  }

  draw(rig, Pose { vertices: [vertices], order: [0] }, Style { line_width: 0, sampling: :nearest })
}

test "a flipped grid shows the mirror image" {
  sprite = drawn_from_cells((8, 8), (3, 3), (x, y) => (20.5 - x, 20.5 + y))
  expect box(sprite) == (8, 8, 12, 20)
  expect sprite.image == Bitmap.painted(8, 8, (x, y) => texel(7 - x, y))
}

test "every small square shows each texel once, flipped or given a quarter turn" {
  set_time_limit(120s)
  for side in 8..=64 {
    for cells in 1..=8 {
      flipped = drawn_from_cells((side, side), (cells, cells), (x, y) => (20.5 - x, 20.5 + y))
      expect flipped.image == Bitmap.painted(side, side, (x, y) => texel(side - 1 - x, y))

      turned = drawn_from_cells((side, side), (cells, cells), (x, y) => (20.5 - y, 20.5 + x))
      expect turned.image == Bitmap.painted(side, side, (x, y) => texel(y, side - 1 - x))
    }
  }
}

// From 512 cells on a side, a vertex can be midway between two subpixels. See README.md's limits.
test "so does any grid, facing any way, at any multiple of 1/256 of a pixel" (seed: u32) {
  set_time_limit(120s)
  var rng = random.new(seed)
  (width, height) = (rng.between(1, 70), rng.between(1, 70))
  var cells = [rng.between(1, pick(edit rng, [12, 511])), rng.between(1, 12)]
  rng.shuffle(edit cells)
  offsets =
    [127, 128, 128, 129, rng.below(256)].map(n => F64(n) / 256.0 + F64(rng.between(-99, 99)))
  (right, down) = (pick(edit rng, offsets), pick(edit rng, offsets))
  (flips_x, flips_y, swaps) = (each(false, true), each(false, true), each(false, true))

  sprite = drawn_from_cells((width, height), (cells[0], cells[1]), (x, y) => {
    (u, v) = (if flips_x { -x } else { x }, if flips_y { -y } else { y })
    if swaps { (right + v, down + u) } else { (right + u, down + v) }
  })

  (columns, rows) = if swaps { (height, width) } else { (width, height) }
  expect sprite.image == Bitmap.painted(columns, rows, (column, row) => {
    (x, y) = if swaps { (row, column) } else { (column, row) }
    texel(if flips_x { width - 1 - x } else { x }, if flips_y { height - 1 - y } else { y })
  })
}

// The answer is known without a rule for sampling, so this can't share a mistake in that rule.
test "pixel art keeps each texel, however it's flipped, turned, enlarged and placed" (seed: u32) {
  var rng = random.new(seed)
  art = Bitmap.painted(rng.between(1, 20), rng.between(1, 20), (_, _) => any_color(edit rng, 1.0))
  mesh = hand_cut(edit rng, art, 0, 1 << rng.below(9))

  // The art may be on a larger sheet, whose other paint must never show.
  border = rng.below(2)
  sheet = Part {
    bitmap: Bitmap.painted(
      art.width + 2 * border,
      art.height + 2 * border,
      (x, y) => art.get(x - border, y - border) else green,
    ),
    mesh: Mesh { ..mesh, vertices: mesh.vertices.map(p => p.moved(border, border)) },
  }

  // A negative zoom flips the art, and swapping x and y makes the quarter turns.
  zooms = [1, 2, 3, 7, -1, -2, -3, -7]
  (across, down) = (pick(edit rng, zooms), pick(edit rng, zooms))
  is_swapped = rng.chance(0.5)
  offsets = [127, 128, 128, 129, rng.below(256)]  // in subpixels
  (right, below) = (pick(edit rng, offsets), pick(edit rng, offsets))
  posed = mesh.vertices.map(p => {
    (x, y) = swapped_if(is_swapped, p.subpixel_x * across + right, p.subpixel_y * down + below)
    Point { subpixel_x: x, subpixel_y: y }
  })

  (width, height) = swapped_if(is_swapped, art.width * across.abs(), art.height * down.abs())
  expected = Bitmap.painted(width, height, (column, row) => {
    (x, y) = swapped_if(is_swapped, column, row)
    art.get(texel_at(x, across, art.width), texel_at(y, down, art.height)) else clear
  })

  rig = Rig([sheet], pin(0, 1.0, 1.0))
  style = Style { line_width: 0, sampling: :nearest }
  expect draw(rig, Pose { vertices: [posed], order: [0] }, style).image == expected
}

fn swapped_if(is_swapped: Bool, x: Int, y: Int) -> (Int, Int) {
  if is_swapped { (y, x) } else { (x, y) }
}

fn texel_at(pixel: Int, zoom: Int, texel_count: Int) -> Int {
  if zoom > 0 { pixel / zoom } else { texel_count - 1 - pixel / -zoom }
}
