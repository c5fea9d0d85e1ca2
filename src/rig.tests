fn square() -> Part {
  bitmap = Bitmap(2, 2, List.filled(16, u8(255)))
  Part { mesh: Mesh.grid(bitmap), bitmap }
}

fn pin(part: Int, x: F64, y: F64) -> Pin { Pin { part, at: Point(x, y) } }

test "the foot moves with its part" {
  rig = Rig([square(), square()], pin(1, 0.5, 2.0))
  var pose = rig.rest_pose()
  expect pose == Pose { vertices: [square().mesh.vertices, square().mesh.vertices], order: [0, 1] }
  pose.vertices[1][2] = Point(0.0, 6.0)
  expect rig.foot.position(pose.moved(-10, 1)) == Point(-9.5, 6.0)
}

test "a faulty part is refused, and named" {
  foot = pin(0, 0.0, 0.0)
  var stray = square(), dangling = square()
  stray.mesh.vertices[3] =
    each(Point(2.01, 2.0), Point(2.0, 2.01), Point(-0.01, 0.0), Point(0.0, -0.01))
  dangling.mesh.triangles[1][2] = each(-1, 4)
  expect Rig([square(), stray], foot) fails :vertex_off_bitmap(1)
  expect Rig([square(), dangling], foot) fails :no_such_vertex(1)
  expect Rig([square(), Part { ..square(), bitmap: Bitmap(0, 2, []) }], foot) fails :empty_bitmap(1)
}

test "a weight has to be from 0 to 400" {
  foot = pin(0, 0.0, 0.0)
  weight = each(-1, 401, Int.min_value(), Int.max_value())
  expect Rig([square(), Part { ..square(), weight }], foot) fails :bad_weight(1)

  rig = Rig([Part { ..square(), weight: 0 }, square(), Part { ..square(), weight: 400 }], foot)
  expect rig.pieces.map(piece => piece.weight) == [0, 100, 400]
}

test "a foot has to be on a mesh" {
  var half = square()
  half.mesh.triangles.pop()
  expect Rig(
    [half],
    each(pin(0, 0.0, 2.0), pin(0, 3.0, 0.0), pin(1, 0.0, 0.0), pin(-1, 0.0, 0.0)),
  ) fails :foot_off_mesh
}

test "there can't be more parts than the part-number buffer can tell apart" {
  expect Rig(List.filled(max_parts + 1, square()), pin(0, 0.0, 0.0)) fails :too_many_parts
}
