// Pins on the border of a mesh.

import cutout { Joint, Part, Pin, Point, Pose, Rig, draw }
import random { Rng }
import ./cuts { any_spot, hand_cut }
import ./model
import ./scenes { Scene, pick }
import ./shapes { block, no_ink, pin, red }

// Its slanting side goes from (0, 0) to (30, 10).
fn wedge() -> Part {
  var part = block(30, 10, red)
  part.mesh.vertices = [Point(0.0, 0.0), Point(30.0, 0.0), Point(30.0, 10.0)]
  part.mesh.triangles = [[0, 1, 2]]
  part
}

// Returns where a foot stands, in subpixels, with each vertex multiplied by `zoom`.
fn stands(part: Part, foot: Pin, zoom: F64 = 1.0) -> (Int, Int) {
  posed = part.mesh.vertices.map(p => Point(p.x() * zoom, p.y() * zoom))
  sprite = draw(Rig([part], foot), Pose { vertices: [posed], order: [] }, no_ink)
  at = sprite.foot.moved(sprite.left, sprite.top)
  (at.subpixel_x, at.subpixel_y)
}

test "a foot on a slanting border stands for the nearest point of the mesh" {
  foot = pin(0, 2.0, 2.0 / 3.0)
  expect stands(wedge(), foot) == (512, 171)
  expect stands(wedge(), foot, 10.0) == (5121, 1707)
}

test "a joint's center can be there too" {
  joint = Joint { center: pin(0, 2.0, 2.0 / 3.0), other: 1, radius: 1.0 }
  _ = Rig([wedge(), wedge()], pin(0, 0.0, 0.0), [joint])
}

test "a pin can be 1/64 of a pixel off its mesh, and no more" {
  expect stands(wedge(), pin(0, 2.0, 174.0 / 256.0)) == (513, 171)
  expect stands(wedge(), pin(0, 2.0, 175.0 / 256.0)) fails :foot_off_mesh
}

test "a pin can be anywhere along any edge of a hand-cut mesh" (seed: u32) {
  var rng = random.new(seed)
  var part = block(rng.between(1, 40), rng.between(1, 40), red)
  part.mesh = hand_cut(edit rng, part.bitmap, 40, 1)
  for _ in 0..10 {
    [a, b, _] = part.mesh.triangles[any_spot(edit rng, part.mesh, 1).0]
    (from, to, share) = (part.mesh.vertices[a], part.mesh.vertices[b], rng.float())
    foot = pin(0, from.x() + (to.x() - from.x()) * share, from.y() + (to.y() - from.y()) * share)
    (x, y) = stands(part, foot)
    expect (x - foot.at.subpixel_x).abs() <= 1 and (y - foot.at.subpixel_y).abs() <= 1
  }
}

// Triangles that share no vertices, so that a pose can tell which one a pin is on. In the smallest
// of them, many have no area, and many pins are equally near to several.
fn any_shards(edit rng: Rng) -> Part {
  (width, height) =
    pick(edit rng, [(6, 6), (16, 16), (256, 256), (5000, 3000), (16_384 * 256, 256)])
  var part = block(width.ceil_div(256), height.ceil_div(256), red)
  count = rng.between(1, 4)
  part.mesh.vertices = List.filled_by(3 * count, _ => Point {
    subpixel_x: rng.between(0, width),
    subpixel_y: rng.between(0, height),
  })

  part.mesh.triangles = List.filled_by(count, i => [3 * i, 3 * i + 1, 3 * i + 2])
  part
}

// Within 5 subpixels, either way, of a vertex or of a line between two.
fn any_near_miss(edit rng: Rng, part: Part) -> Pin {
  [a, b, _] = pick(edit rng, part.mesh.triangles)
  (from, to) = (part.mesh.vertices[a], part.mesh.vertices[b])
  percent = pick(edit rng, [0, 100, rng.below(100), rng.below(100)])
  Pin {
    part: 0,
    at: Point {
      subpixel_x: from.subpixel_x
        + (to.subpixel_x - from.subpixel_x) * percent / 100
        + rng.between(-5, 5),
      subpixel_y: from.subpixel_y
        + (to.subpixel_y - from.subpixel_y) * percent / 100
        + rng.between(-5, 5),
    },
  }
}

test "a pin near a mesh is refused or carried as the plain renderer has it" (seed: u32) {
  var rng = random.new(seed)
  part = any_shards(edit rng)
  expect_pins_as_modeled(edit rng, part)
}

// Copies of a triangle change nothing, since a tie goes to the first.
test "so is one near a mesh that's searched in several runs" (seed: u32) {
  set_time_limit(120s)
  var rng = random.new(seed)
  var part = any_shards(edit rng)
  copies = pick(edit rng, [63, 64, 65])
  part.mesh.triangles = part.mesh.triangles.flat_map(triangle => List.filled(copies, triangle))
  expect_pins_as_modeled(edit rng, part)
}

// The vertices are flung so far apart that the least error in a pin would show.
fn expect_pins_as_modeled(edit rng: Rng, part: Part) {
  flung = part.mesh.vertices.map(_ => Point(rng.float() * 4e9, rng.float() * -4e9))
  for _ in 0..20 {
    foot = any_near_miss(edit rng, part)
    pose = Pose { vertices: [flung], order: [] }
    scene = Scene { parts: [part], foot, joints: [], pose, style: no_ink }
    if model.spot_for(part, foot.at) is none {
      expect scene.draw() fails :foot_off_mesh
    } else {
      sprite = scene.draw()
      expect sprite.foot.moved(sprite.left, sprite.top) == model.position(scene, foot)
    }
  }
}
