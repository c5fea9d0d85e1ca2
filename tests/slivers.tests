// Meshes with very thin triangles. Pixels are given in the pose's coordinates.

import cutout { Color, Mesh, Part, Point, Pose, Rig, Sprite, draw }
import ./shapes { block, no_ink, pin }

type Position = (F64, F64)

const gauze = Color { red: 255, green: 255, blue: 255, alpha: 100 }
const corners: List<Position> = [(0.0, 0.0), (90.0, 0.0), (90.0, 60.0), (0.0, 60.0)]

fn points(positions: [Position]) -> List<Point> { positions.map(((x, y)) => Point(x, y)) }

// The last triangle is a sliver, if `inner` is on the diagonal, give or take its rounding.
fn veil(inner: Position) -> Part {
  triangles: List<[Int; 3]> = [[0, 1, 4], [4, 1, 2], [0, 2, 3], [0, 4, 2]]
  Part { ..block(90, 60, gauze), mesh: Mesh { vertices: points(corners + [inner]), triangles } }
}

fn posed(part: Part, positions: [Position]) -> Sprite {
  draw(Rig([part], pin(0, 0.0, 0.0)), Pose { vertices: [points(positions)], order: [0] }, no_ink)
}

fn turned(positions: [Position], degrees: F64, across: F64, down: F64) -> List<Position> {
  (cos, sin) = (degrees.to_radians().cos(), degrees.to_radians().sin())
  positions.map(((x, y)) => (x * across * cos - y * down * sin, x * across * sin + y * down * cos))
}

fn opacity(sprite: Sprite, x: Int, y: Int) -> Int {
  sprite.image.get(x - sprite.left, y - sprite.top)?.alpha else 0
}

// The same veil with no sliver shows which pixels are inside it.
test "a veil with a sliver is blended once at every angle, even mirrored or halved" {
  set_time_limit(120s)
  inner = (50.0, 100.0 / 3.0)
  (across, down) = each((1.0, 1.0), (-1.0, 1.0), (0.5, 0.5))
  for degrees in 0..360 {
    [a, b, c, d, e] = turned(corners + [inner], F64(degrees), across, down) else panic("five")
    sprite = posed(veil(inner), [a, b, c, d, e])
    expect sprite.image.rgba.chunks(4).all(pixel => pixel[3] == 0 or pixel[3] == 100)
    expect sprite == posed(block(90, 60, gauze), [a, b, d, c])
  }
}

test "a real fold in that veil still blends every layer" {
  expect opacity(posed(veil((50.0, 100.0 / 3.0)), corners + [(40.0, 40.0)]), 40, 33) == 198
}
