fn blank(width: Int, height: Int) -> Bitmap {
  Bitmap(width, height, List.filled(width * height * 4, u8(0)))
}

test "a grid reaches the bitmap's corners, and its cells share their vertices" {
  mesh = Mesh.grid(blank(5, 2), 2, 1)
  expect mesh.vertices.map(p => (p.x(), p.y()))
    == [(0.0, 0.0), (2.5, 0.0), (5.0, 0.0), (0.0, 2.0), (2.5, 2.0), (5.0, 2.0)]
  expect mesh.triangles == [[0, 1, 4], [0, 4, 3], [1, 2, 5], [1, 5, 4]]
}
