// Why a gap is the distance to a point on an edge, and why a far run of triangles can be skipped.

part of anchor

// Whether the point that's `along / total` of the way from a to b is within `max_gap` of another.
spec fn is_near_on_edge(point: Vertex, a: Vertex, b: Vertex, along: Int, total: Int) -> Bool {
  is_no_longer(
    (total - along) * a.x + along * b.x - point.x * total,
    (total - along) * a.y + along * b.y - point.y * total,
    max_gap * total,
  )
}

proof fn gap_is_exact(point: Vertex, a: Vertex, b: Vertex, along: Int, total: Int, numerator: Int) {
  require total == dot(a, b, b), total > 0
  require numerator == dot(a, point, point) * total - along * (2 * dot(a, b, point) - along)
  claim numerator >= 0
  claim is_near_on_edge(point, a, b, along, total) == (numerator <= max_gap * max_gap * total)

  spec (x, y) = (point.x - a.x, point.y - a.y)
  spec (right, down) = (along * (b.x - a.x) - x * total, along * (b.y - a.y) - y * total)

  // These are the ways across and down to the edge's point, each multiplied by `total`.
  prove right * right + down * down == numerator * total
  factor_is_not_negative(numerator, total, right, down)
}

proof fn factor_is_not_negative(factor: Int, total: Int, right: Int, down: Int) {
  require total > 0, right * right + down * down == factor * total
  claim factor >= 0
}

proof fn extent_has_its_triangles(extent: Extent, point: Vertex, a: Vertex, b: Vertex, c: Vertex) {
  require extent.has(a), extent.has(b), extent.has(c)
  claim if is_in_triangle(point.x, point.y, a, b, c) { extent.has(point) }

  if weights_at(point, a, b, c) is some(weights) {
    mean_is_between(point.x, weights, a.x, b.x, c.x)
    mean_is_between(point.y, weights, a.y, b.y, c.y)
  }
}

proof fn mean_is_between(mean: Int, weights: [Product; 3], a: Int, b: Int, c: Int) {
  spec total = weights[0] + weights[1] + weights[2]

  require total > 0, mean * total == weights[0] * a + weights[1] * b + weights[2] * c

  claim min(a, min(b, c)) <= mean <= max(a, max(b, c))
}
