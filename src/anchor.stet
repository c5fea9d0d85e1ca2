// Finds the point of a mesh that a pin stands for, and follows it when the mesh is posed.

part proofs/anchor

import ./boxes { Extent }
import ./point { Coordinate, Point, max_side, subpixels }
import ./runs { Runs, run_length, run_range }
import ./spans { Vertex, signed_area }

// A product of two lengths on a bitmap: twice a triangle's area, or the square of one of its sides.
pub type Product = Int where 0 <= it <= 2 * max_side * subpixels * max_side * subpixels

// How far off its mesh a pin may be, since rounding seldom leaves it exactly on a slanting border.
const max_gap = subpixels / 64

// A point on a mesh, as a weighted mean of three vertices.
pub type Anchor { pub readonly vertices: [Int; 3], pub readonly weights: [Product; 3] }
  claim @weights[0] + @weights[1] + @weights[2] > 0

// Whether a triangle's indexes are all those of vertices.
pub spec fn is_triangle(triangle: [Int; 3], vertex_count: Int) -> Bool {
  every k in 0..3 { 0 <= triangle[k] < vertex_count }
}

// Whether a coordinate is the weighted mean of three others, to the nearest subpixel.
spec fn is_mean(mean: Int, weights: [Product; 3], a: Int, b: Int, c: Int) -> Bool {
  spec total = weights[0] + weights[1] + weights[2]
  -total < 2 * (mean * total - (weights[0] * a + weights[1] * b + weights[2] * c)) <= total
    and min(a, min(b, c)) <= mean <= max(a, max(b, c))
}

// Whether this stands for the point (x, y), when the mesh's vertices are where they are on the
// bitmap. It's exactly there if that's on the mesh, and otherwise within 1/64 of a pixel.
pub spec fn Anchor.marks(self, x: Int, y: Int, vertices: [Vertex], triangles: [[Int; 3]]) -> Bool {
  @is_within(if is_on_mesh(x, y, vertices, triangles) { 0 } else { subpixels / 64 }, x, y, vertices)
}

// Whether this is in a triangle that has area, and at most `gap` subpixels from (x, y).
spec fn Anchor.is_within(self, gap: Int, x: Int, y: Int, vertices: [Vertex]) -> Bool {
  if not is_triangle(@vertices, vertices.size) { return false }

  spec (a, b, c) = (vertices[@vertices[0]], vertices[@vertices[1]], vertices[@vertices[2]])
  spec total = @weights[0] + @weights[1] + @weights[2]
  signed_area(a, b, c) != 0
    and is_no_longer(
      @weights[0] * a.x + @weights[1] * b.x + @weights[2] * c.x - x * total,
      @weights[0] * a.y + @weights[1] * b.y + @weights[2] * c.y - y * total,
      gap * total,
    )
}

spec fn is_no_longer(right: Int, down: Int, length: Int) -> Bool {
  right * right + down * down <= length * length
}

// Whether (x, y) is inside a triangle that has area, or on its edge.
spec fn is_on_mesh(x: Int, y: Int, vertices: [Vertex], triangles: [[Int; 3]]) -> Bool {
  any triangle in triangles {
    is_triangle(triangle, vertices.size)
      and is_in_triangle(x, y, vertices[triangle[0]], vertices[triangle[1]], vertices[triangle[2]])
  }
}

spec fn is_in_triangle(x: Int, y: Int, a: Vertex, b: Vertex, c: Vertex) -> Bool {
  spec (first, second, third) = (turn(x, y, b, c), turn(x, y, c, a), turn(x, y, a, b))
  (min(first, min(second, third)) < 0) != (max(first, max(second, third)) > 0)
}

// Its sign says which side of the line from a to b the point (x, y) is on.
spec fn turn(x: Int, y: Int, a: Vertex, b: Vertex) -> Int {
  (a.x - x) * (b.y - y) - (b.x - x) * (a.y - y)
}

// Whether this is at a point, when the mesh's vertices are at `posed`.
pub spec fn Anchor.is_at(self, point: Point, posed: [Point]) -> Bool {
  if not is_triangle(@vertices, posed.size) { return false }

  spec (a, b, c) = (posed[@vertices[0]], posed[@vertices[1]], posed[@vertices[2]])
  is_mean(point.subpixel_x, @weights, a.subpixel_x, b.subpixel_x, c.subpixel_x)
    and is_mean(point.subpixel_y, @weights, a.subpixel_y, b.subpixel_y, c.subpixel_y)
}

// Whether these are the runs of a mesh, as it is on its bitmap. It doesn't call `corners_of`, or a
// caller's own proof couldn't show that making a rig never panics.
pub spec fn are_runs_of(runs: Runs, vertices: [Vertex], triangles: [[Int; 3]]) -> Bool {
  runs.are_for(triangles.size) and every i, triangle in triangles {
    is_triangle(triangle, vertices.size)
      and runs.hold(i, [vertices[triangle[0]], vertices[triangle[1]], vertices[triangle[2]]])
  }
}

inline fn corners_of(triangle: [Int; 3], vertices: [Vertex]) -> [Vertex; 3] {
  proved require is_triangle(triangle, vertices.size)

  [vertices[triangle[0]], vertices[triangle[1]], vertices[triangle[2]]]
}

pub fn runs_of(vertices: [Vertex], triangles: [[Int; 3]]) -> Runs {
  proved require every triangle in triangles { is_triangle(triangle, vertices.size) }
  claim are_runs_of(result, vertices, triangles)

  Runs(triangles.size, i => corners_of(triangles[i], vertices))
}

// Finds the mesh's nearest point, if that's within `max_gap`. A tie goes to the first triangle, and
// those with no area are left out.
pub fn Anchor.find(
  point: Vertex,
  vertices: [Vertex],
  triangles: [[Int; 3]],
  runs: Runs,
) -> Anchor? {
  proved require are_runs_of(runs, vertices, triangles)
  claim if result is some(anchor) {
    triangles.has(anchor.vertices) and anchor.marks(point.x, point.y, vertices, triangles)
  } else {
    not is_on_mesh(point.x, point.y, vertices, triangles)
  }

  nearby = triangles_near(point, vertices, triangles, runs)
  for triangle in nearby {
    [a, b, c] = corners_of(triangle, vertices)
    if weights_at(point, a, b, c) is some(weights) { return Anchor { vertices: triangle, weights } }
  }

  nearest_on_border(point, vertices, nearby)
}

// Returns the triangles of the runs that are within `max_gap` of a point, in their order.
fn triangles_near(
  point: Vertex,
  vertices: [Vertex],
  triangles: [[Int; 3]],
  runs: Runs,
) -> List<[Int; 3]> {
  proved require are_runs_of(runs, vertices, triangles)
  claim every triangle in result { triangles.has(triangle) }
  claim every i, triangle in triangles {
    spec corners = corners_of(triangle, vertices)
    result.has(triangle) or not is_in_triangle(point.x, point.y, corners[0], corners[1], corners[2])
  } by {
    spec corners = corners_of(triangle, vertices)
    extent_has_its_triangles(
      runs.extents[i / run_length],
      point,
      corners[0],
      corners[1],
      corners[2],
    )
  }

  var nearby = List<[Int; 3]>()
  for run, extent in runs.extents {
    invariant every i in 0..min(run * run_length, triangles.size) {
      if is_near(point, runs.extents[i / run_length]) { nearby.has(triangles[i]) }
    }

    if not is_near(point, extent) { continue }
    (start, end) = run_range(run, triangles.size)
    nearby.extend(triangles[start..end])
  }

  nearby
}

inline fn is_near(point: Vertex, extent: Extent) -> Bool {
  extent.left - max_gap <= point.x <= extent.right + max_gap
    and extent.top - max_gap <= point.y <= extent.bottom + max_gap
}

fn nearest_on_border(point: Vertex, vertices: [Vertex], triangles: [[Int; 3]]) -> Anchor? {
  proved require every triangle in triangles { is_triangle(triangle, vertices.size) }
  claim if result is some(anchor) {
    triangles.has(anchor.vertices) and anchor.is_within(max_gap, point.x, point.y, vertices)
  }

  var best: (Anchor, Gap)? = none
  for triangle in triangles {
    for side in 0..3 {
      (anchor, gap) = nearest_on_side(point, vertices, triangle, side) else continue
      if best is some((_, least)) and not gap.is_less_than(least) { continue }
      best = (anchor, gap)
    }
  }

  best.map(((anchor, _)) => anchor)
}

// A side goes from the corner that has its number to the next.
fn nearest_on_side(
  point: Vertex,
  vertices: [Vertex],
  triangle: [Int; 3],
  side: Int,
) -> (Anchor, Gap)? {
  proved require is_triangle(triangle, vertices.size), 0 <= side < 3
  claim if result is some((anchor, _)) {
    anchor.vertices == triangle and anchor.is_within(max_gap, point.x, point.y, vertices)
  }

  corners = corners_of(triangle, vertices)
  if signed_area(corners[0], corners[1], corners[2]) == 0 { return none }

  next = (side + 1) % 3
  (along, gap) = try nearest_on_edge(point, corners[side], corners[next])
  var weights: [Product; 3] = [0, 0, 0]
  (weights[side], weights[next]) = (gap.denominator - along, along)
  (Anchor { vertices: triangle, weights }, gap)
}

// The square of a distance that's at most `max_gap`, as an exact fraction.
data Gap { numerator: Int, denominator: Product }
  where denominator > 0 and 0 <= numerator <= max_gap * max_gap * denominator

fn Gap.is_less_than(self, other: Gap) -> Bool {
  i128(@numerator) * other.denominator < i128(other.numerator) * @denominator
}

// Returns how far from a to b the edge's nearest point is, over the gap's denominator, and the gap.
fn nearest_on_edge(point: Vertex, a: Vertex, b: Vertex) -> (Product, Gap)? {
  proved require a != b
  claim if result is some((along, gap)) {
    along <= gap.denominator and is_near_on_edge(point, a, b, along, gap.denominator)
  }

  (total, shadow) = (dot(a, b, b), dot(a, b, point))
  along = shadow.clamp(0, total)

  // This is the law of cosines, multiplied by the square of the edge's length.
  numerator = i128(dot(a, point, point)) * total - i128(along) * (2 * shadow - along)
  proof gap_is_exact(point, a, b, along, total, numerator)
  if numerator > max_gap * max_gap * total { return none }
  (along, Gap { numerator: Int(numerator), denominator: total })
}

// The dot product of the ways from one point to two others.
fn dot(from: Vertex, a: Vertex, b: Vertex) -> Int {
  (a.x - from.x) * (b.x - from.x) + (a.y - from.y) * (b.y - from.y)
}

// Returns none if the point is outside the triangle, or that has no area.
fn weights_at(point: Vertex, a: Vertex, b: Vertex, c: Vertex) -> [Product; 3]? {
  claim (result is not none) == is_in_triangle(point.x, point.y, a, b, c)
  claim if result is some(weights) {
    spec total = weights[0] + weights[1] + weights[2]
    total > 0
      and point.x * total == weights[0] * a.x + weights[1] * b.x + weights[2] * c.x
      and point.y * total == weights[0] * a.y + weights[1] * b.y + weights[2] * c.y
  }

  direction = signed_area(a, b, c).sign()
  first = signed_area(point, b, c) * direction
  second = signed_area(a, point, c) * direction
  third = signed_area(a, b, point) * direction
  if direction == 0 or first < 0 or second < 0 or third < 0 { return none }

  [first, second, third]
}

// Returns where the point is when the mesh's vertices are at `posed`.
pub fn Anchor.position(self, posed: [Point]) -> Point {
  proved require is_triangle(@vertices, posed.size)
  claim @is_at(result, posed)

  (a, b, c) = (posed[@vertices[0]], posed[@vertices[1]], posed[@vertices[2]])
  Point {
    subpixel_x: weighted_mean(@weights, [a.subpixel_x, b.subpixel_x, c.subpixel_x]),
    subpixel_y: weighted_mean(@weights, [a.subpixel_y, b.subpixel_y, c.subpixel_y]),
  }
}

// It's measured from the least value, so that the rounding doesn't depend on where 0 is.
fn weighted_mean(weights: [Product; 3], values: [Coordinate; 3]) -> Coordinate {
  require weights[0] + weights[1] + weights[2] > 0
  claim is_mean(result, weights, values[0], values[1], values[2])

  least = min(values[0], min(values[1], values[2]))
  total = i128(weights[0] + weights[1] + weights[2])
  sum = i128(weights[0]) * i128(values[0] - least)
    + i128(weights[1]) * i128(values[1] - least)
    + i128(weights[2]) * i128(values[2] - least)

  least + Int((sum + total / 2) / total)
}

// When a mesh is moved, its foot and its joints move by exactly as much.
pub proof fn mean_moves_with_its_values(
  weights: [Product; 3],
  before: [Coordinate; 3],
  after: [Coordinate; 3],
  distance: Int,
) {
  require weights[0] + weights[1] + weights[2] > 0
  require every i in 0..3 { after[i] == before[i] + distance }

  claim weighted_mean(weights, after) == weighted_mean(weights, before) + distance
}

pub proof fn anchor_moves(anchor: Anchor, before: [Point], after: [Point], right: Int, down: Int) {
  require is_triangle(anchor.vertices, before.size), after.size == before.size
  require every i, point in before { after[i].is_moved(point, right, down) }

  claim anchor.position(after).is_moved(anchor.position(before), right, down)

  spec (a, b, c) = (anchor.vertices[0], anchor.vertices[1], anchor.vertices[2])
  mean_moves_with_its_values(
    anchor.weights,
    [before[a].subpixel_x, before[b].subpixel_x, before[c].subpixel_x],
    [after[a].subpixel_x, after[b].subpixel_x, after[c].subpixel_x],
    right * subpixels,
  )
  mean_moves_with_its_values(
    anchor.weights,
    [before[a].subpixel_y, before[b].subpixel_y, before[c].subpixel_y],
    [after[a].subpixel_y, after[b].subpixel_y, after[c].subpixel_y],
    down * subpixels,
  )
}
