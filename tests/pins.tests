// Pins on the border of a mesh.

import cutout { Joint, Part, Pin, Point, Pose, Rig, draw }
import ./shapes { block, no_ink, pin, red }

// Its slanting side goes from (0, 0) to (30, 10).
fn wedge() -> Part {
  var part = block(30, 10, red)
  part.mesh.vertices = [Point(0.0, 0.0), Point(30.0, 0.0), Point(30.0, 10.0)]
  part.mesh.triangles = [[0, 1, 2]]
  part
}

// Returns where a foot stands, in subpixels, with each vertex multiplied by `zoom`.
fn stands(part: Part, foot: Pin, zoom: F64 = 1.0) -> (Int, Int) {
  posed = part.mesh.vertices.map(p => Point(p.x() * zoom, p.y() * zoom))
  sprite = draw(Rig([part], foot), Pose { vertices: [posed], order: [] }, no_ink)
  at = sprite.foot.moved(sprite.left, sprite.top)
  (at.subpixel_x, at.subpixel_y)
}

test "a foot on a slanting border stands for the nearest point of the mesh" {
  foot = pin(0, 2.0, 2.0 / 3.0)
  expect stands(wedge(), foot) == (512, 171)
  expect stands(wedge(), foot, 10.0) == (5121, 1707)
}

test "a joint's center can be there too" {
  joint = Joint { center: pin(0, 2.0, 2.0 / 3.0), other: 1, radius: 1.0 }
  _ = Rig([wedge(), wedge()], pin(0, 0.0, 0.0), [joint])
}

test "a pin can be 1/64 of a pixel off its mesh, and no more" {
  expect stands(wedge(), pin(0, 2.0, 174.0 / 256.0)) == (513, 171)
  expect stands(wedge(), pin(0, 2.0, 175.0 / 256.0)) fails :foot_off_mesh
}
