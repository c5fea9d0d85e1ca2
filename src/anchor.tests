const corner = [Vertex { x: 0, y: 0 }, Vertex { x: 1024, y: 0 }, Vertex { x: 0, y: 1024 }]

fn anchor_at(point: Vertex, vertices: [Vertex], triangles: [[Int; 3]]) -> Anchor? {
  Anchor.find(point, vertices, triangles, runs_of(vertices, triangles))
}

test "an anchor follows its triangle, whichever way that's wound" {
  anchor = anchor_at(Vertex { x: 256, y: 512 }, corner, [[0, 0, 0], each([0, 1, 2], [2, 1, 0])])
    else panic("not found")
  expect anchor.position([Point(10.0, -10.0), Point(10.0, -2.0), Point(2.0, -10.0)])
    == Point(6.0, -8.0)
}

test "an anchor can be on a mesh's edge, but not more than 4 subpixels past it" {
  expect anchor_at(Vertex { x: 512, y: 512 }, corner, [[0, 1, 2]]) is not none
  expect anchor_at(Vertex { x: 512, y: 517 }, corner, [[0, 1, 2]]) is not none
  expect anchor_at(Vertex { x: 512, y: 518 }, corner, [[0, 1, 2]]) is none
  expect anchor_at(Vertex { x: 1028, y: 0 }, corner, [[0, 1, 2]]) is not none
  expect anchor_at(Vertex { x: 1028, y: 1 }, corner, [[0, 1, 2]]) is none
}

test "an anchor can be just off the longest edge that a bitmap can hold" {
  side = max_side * subpixels
  half = [Vertex { x: 0, y: 0 }, Vertex { x: side, y: 0 }, Vertex { x: side, y: side }]
  anchor = anchor_at(Vertex { x: side - 9, y: side - 5 }, half, [[0, 1, 2]]) else panic("not found")
  expect anchor.position([Point(0.0, 0.0), Point(9.0, 9.0), Point(16_384.0 * 256.0, 0.0)])
    == Point(F64(side - 7), 0.0)
}
