// Meshes with very thin triangles. Pixels are given in the pose's coordinates.

import cutout { Bitmap, Color, Mesh, Part, Point, Pose, Rig, Sprite, Style, draw }
import random
import ./cuts { hand_cut, with_slivers }
import ./scenes { pick }
import ./shapes { block, blue, clear, color_at, green, no_ink, pin, red, turned, white }

type Position = (F64, F64)

const gauze = Color { ..white, alpha: 100 }
const corners: List<Position> = [(0.0, 0.0), (90.0, 0.0), (90.0, 60.0), (0.0, 60.0)]

fn points(positions: [Position]) -> List<Point> { positions.map(((x, y)) => Point(x, y)) }

// The last triangle is a sliver, if `inner` is on the diagonal, give or take its rounding.
fn veil(inner: Position) -> Part {
  triangles: List<[Int; 3]> = [[0, 1, 4], [4, 1, 2], [0, 2, 3], [0, 4, 2]]
  Part { ..block(90, 60, gauze), mesh: Mesh { vertices: points(corners + [inner]), triangles } }
}

fn drawn_at(part: Part, positions: [Position]) -> Sprite {
  draw(Rig([part], pin(0, 0.0, 0.0)), Pose { vertices: [points(positions)], order: [0] }, no_ink)
}

fn scaled_and_turned(
  positions: [Position],
  degrees: F64,
  across: F64,
  down: F64,
) -> List<Position> {
  positions.map(((x, y)) => turned(x * across, y * down, degrees))
}

// The same veil with no sliver shows which pixels are inside it.
test "a veil with a sliver is blended once at every angle, even mirrored or halved" {
  set_time_limit(120s)
  inner = (50.0, 100.0 / 3.0)
  (across, down) = each((1.0, 1.0), (-1.0, 1.0), (0.5, 0.5))
  for degrees in 0..360 {
    [a, b, c, d, e] =
      scaled_and_turned(corners + [inner], F64(degrees), across, down) else panic("five")
    sprite = drawn_at(veil(inner), [a, b, c, d, e])
    expect sprite.image.rgba.chunks(4).all(pixel => pixel[3] == 0 or pixel[3] == 100)
    expect sprite == drawn_at(block(90, 60, gauze), [a, b, d, c])
  }
}

test "a real fold in that veil still blends every layer" {
  sprite = drawn_at(veil((50.0, 100.0 / 3.0)), corners + [(40.0, 40.0)])
  expect color_at(sprite, 40, 33).alpha == 198
}

// The answer is known without a rule for slivers, so this can't share a mistake in that rule.
test "no turn, flip or move of a sound mesh blends a pixel twice or misses one" (seed: u32) {
  set_time_limit(120s)
  var rng = random.new(seed)
  var sheet = block(rng.between(1, 50), rng.between(1, 50), gauze)
  sheet.mesh = with_slivers(edit rng, hand_cut(edit rng, sheet.bitmap, 0, 1 << rng.below(9)), 80)
  (width, height) = (F64(sheet.bitmap.width), F64(sheet.bitmap.height))
  for _ in 0..10 {
    degrees = pick(edit rng, [45.0 * F64(rng.below(8)), 360.0 * rng.float()])
    zoom = pick(edit rng, [1.0, 1.0, 0.5, 0.1, 1.7])
    across = zoom * pick(edit rng, [1.0, -1.0])
    offsets = [0.0, 0.5, rng.float()]
    (right, down) = (pick(edit rng, offsets), pick(edit rng, offsets))
    positions =
      scaled_and_turned(sheet.mesh.vertices.map(p => (p.x(), p.y())), degrees, across, zoom)
    sprite = drawn_at(sheet, positions.map(((x, y)) => (x + right, y + down)))

    // Rounding may move the sheet's border past a pixel's center.
    margin = 0.01 / zoom
    for y in sprite.top - 1..=sprite.top + sprite.image.height {
      for x in sprite.left - 1..=sprite.left + sprite.image.width {
        (u, v) = turned(F64(x) + 0.5 - right, F64(y) + 0.5 - down, -degrees)
        is_inside = margin < u / across < width - margin and margin < v / zoom < height - margin
        alpha = color_at(sprite, x, y).alpha
        expect alpha == 100 or (alpha == 0 and not is_inside)
      }
    }
  }
}

// The strip's middle cell is turned over, and every center of one column is in that pleat.
test "a fold is blended once just when it's less than 1/64 of a pixel thick" {
  var strip = block(30, 200, gauze)
  strip.mesh = Mesh.grid(strip.bitmap, 3, 1)
  (subpixels, layers) = each((1, 100), (2, 100), (3, 100), (5, 198), (8, 198), (200, 198))
  start = 10.5 - F64(each(0, subpixels / 2, subpixels - 1)) / 256.0
  columns = [0.0, start + F64(subpixels) / 256.0, start, 20.0]
  sprite = drawn_at(strip, columns.map(x => (x, 0.0)) + columns.map(x => (x, 200.0)))
  expect 200.all_below(
    y => [9, 10, 11].map(x => Int(color_at(sprite, x, y).alpha)) == [100, layers, 100]
  )
}

// The diagonal goes through the centers of pixels, and is 3.5 or 4.2 subpixels from the vertex.
test "a slanting fold's thickness is measured straight across it" {
  (subpixels, layers) = each((5.0, 100), (6.0, 198))
  square = [(0.0, 0.0), (60.0, 0.0), (60.0, 60.0), (0.0, 60.0)]
  positions = square.map(((x, y)) => (x + 1.0 / 256.0, y))
  sprite = drawn_at(veil((50.0, 33.0)), positions + [(30.5 + (1.0 - subpixels) / 256.0, 30.5)])
  expect color_at(sprite, 30, 30).alpha == layers
}

// The flap is one triangle, whose edges are far from the sliver. The sliver may be turned over.
test "a sliver in a thick fold neither adds a layer nor loses one" {
  bitmap =
    Bitmap.painted(180, 60, (x, _) => if x <= 90 { gauze } else { Color { ..red, alpha: 70 } })
  square = [(0.0, 0.0), (60.0, 0.0), (60.0, 60.0), (0.0, 60.0)]
  flap = [(-10.0, -10.0), (200.0, -10.0), (-10.0, 200.0)]
  var mesh = veil((50.0, 33.0)).mesh
  mesh.vertices.extend(points([(100.0, 0.0), (180.0, 0.0), (100.0, 60.0)]))
  mesh.triangles.insert(each(0, 4), [5, 6, 7])

  // Either way, the sliver has the centers of most pixels on the diagonal.
  (offset, inner) = each((1.0, -2.0), (-1.0, 2.0))
  positions = square.map(((x, y)) => (x + offset / 256.0, y)) + [(30.0 + inner / 256.0, 30.0)]
  sprite = drawn_at(Part { bitmap, mesh }, positions + flap)
  expect 60.all_below(i => sprite.image.get(10 + i, 10 + i) == sprite.image.get(50, 20))
  expect color_at(sprite, 30, 30).alpha == 143
}

test "a lone sliver that's folded onto the middle of a larger triangle is blended over it" {
  var sheet = block(20, 20, gauze)
  rest = sheet.mesh.vertices.map(p => (p.x(), p.y()))
  sheet.mesh.vertices.extend(points([(0.0, 0.0), (20.0, 0.0), (0.0, 1.0)]))
  sheet.mesh.triangles.push([4, 5, 6])
  (top, bottom) = (5.0 + 127.0 / 256.0, 5.0 + 130.0 / 256.0)
  sprite = drawn_at(sheet, rest + [(10.0, top), (18.0, top), (10.0, bottom)])
  expect sprite.image == Bitmap.painted(20, 20, (x, y) => {
    Color { ..gauze, alpha: if y == 5 and 10 <= x <= 14 { 161 } else { 100 } }
  })

  expect (sprite.left, sprite.top) == (0, 0)
}

test "a hairline fold shows its most opaque layer, and on a tie its last" {
  (stripes, expected) = each(([red, blue, green], green), ([gauze, red, clear], red))
  bitmap = Bitmap.painted(30, 1, (x, _) => stripes[x / 10])
  columns = [0.0, 10.5 + 1.0 / 256.0, 10.5 - 1.0 / 256.0, 20.0]
  rig = Rig([Part { bitmap, mesh: Mesh.grid(bitmap, 3, 1) }], pin(0, 0.0, 0.0))
  vertices = points(columns.map(x => (x, 0.0)) + columns.map(x => (x, 1.0)))
  sprite =
    draw(rig, Pose { vertices: [vertices], order: [0] }, Style { ..no_ink, sampling: :nearest })
  expect sprite.image.get(10, 0) == expected and sprite.part_at(10, 0) == 0
}
