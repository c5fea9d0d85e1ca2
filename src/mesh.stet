// The triangles that a painting is cut into, and the points that they carry when they're posed.

import ./bitmap { Bitmap }
import ./point { Coordinate, Point, max_side, subpixels }
import ./spans { Vertex, signed_area }

// The vertices are positions on the part's bitmap, and a triangle is three indexes into them, in
// either direction. Triangles that meet should share whole edges, or a pose could pull them apart.
pub data Mesh { vertices: List<Point>, triangles: List<[Int; 3]> }

// Covers a bitmap with equal cells, of two triangles each. The vertices go row by row from the top.
pub fn Mesh.grid(bitmap: Bitmap, columns: Int = 1, rows: Int = 1) -> Mesh {
  require columns > 0, rows > 0

  var mesh = Mesh { vertices: [], triangles: [] }
  for row in 0..=rows {
    for column in 0..=columns {
      here = mesh.vertices.size
      below = here + columns + 1
      mesh.vertices.push(Point {
        subpixel_x: bitmap.width * subpixels * column / columns,
        subpixel_y: bitmap.height * subpixels * row / rows,
      })

      if row < rows and column < columns {
        mesh.triangles.extend([[here, here + 1, below + 1], [here, below + 1, below]])
      }
    }
  }

  mesh
}

// Twice the area of a triangle that fits on a bitmap.
pub type Weight = Int where 0 <= it <= max_side * subpixels * max_side * subpixels

// A point on a mesh, as a weighted mean of three vertices.
pub data Anchor { vertices: [Int; 3], weights: [Weight; 3] }

// Finds a point in the first triangle that has it, inside or on an edge.
pub fn Anchor.find(point: Vertex, vertices: [Vertex], triangles: [[Int; 3]]) -> Anchor? {
  for triangle in triangles {
    (a, b, c) = (vertices[triangle[0]], vertices[triangle[1]], vertices[triangle[2]])
    direction = signed_area(a, b, c).sign()
    weights = [
      signed_area(point, b, c) * direction,
      signed_area(a, point, c) * direction,
      signed_area(a, b, point) * direction,
    ]

    if direction != 0 and weights.all(weight => weight >= 0) {
      return Anchor { vertices: triangle, weights: [weights[0], weights[1], weights[2]] }
    }
  }

  none
}

// Returns where the point is when the mesh's vertices are at `posed`.
pub fn Anchor.position(self, posed: [Point]) -> Point {
  (a, b, c) = (posed[@vertices[0]], posed[@vertices[1]], posed[@vertices[2]])
  Point {
    subpixel_x: weighted_mean(@weights, [a.subpixel_x, b.subpixel_x, c.subpixel_x]),
    subpixel_y: weighted_mean(@weights, [a.subpixel_y, b.subpixel_y, c.subpixel_y]),
  }
}

// It's measured from the least value, so that the rounding doesn't depend on where 0 is.
fn weighted_mean(weights: [Weight; 3], values: [Coordinate; 3]) -> Coordinate {
  require weights[0] + weights[1] + weights[2] > 0

  least = min(values[0], min(values[1], values[2]))
  total = i128(weights[0] + weights[1] + weights[2])
  sum = i128(weights[0]) * i128(values[0] - least)
    + i128(weights[1]) * i128(values[1] - least)
    + i128(weights[2]) * i128(values[2] - least)
  least + Int((sum + total / 2) / total)
}

// When a mesh is moved, its foot and its joints move by exactly as much.
pub proof fn mean_moves_with_its_values(
  weights: [Weight; 3],
  before: [Coordinate; 3],
  after: [Coordinate; 3],
  distance: Int,
) {
  require weights[0] + weights[1] + weights[2] > 0
  require every i in 0..3 { after[i] == before[i] + distance }

  claim weighted_mean(weights, after) == weighted_mean(weights, before) + distance
}
