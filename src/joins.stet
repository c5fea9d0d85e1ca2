// The joint areas of one pose, where a line between two layers is left out, and toward which a
// brush's line tapers.

part rules/joins

import ./brush { Taper, root, root_is_exact, root_is_under }
import ./canvas { Layer }
import ./point { Side, center_of, subpixels }

// No Point is further than this from a canvas, either across or down.
pub const max_distance = (1 << 34) * subpixels

pub type Distance = Int where -max_distance <= it <= max_distance

// In subpixels from the canvas's corner. On a collapsed triangle, it may be far off the canvas.
pub data Center { x: Distance, y: Distance }

// A circle this large holds the whole canvas, wherever its center is.
pub const max_radius = 2 * max_distance

pub type Radius = Int where 0 <= it <= max_radius

// The area in which two layers are joined.
internal data Circle { layer: Layer, other: Layer, center: Center, radius: Radius }

type Join { center: Center, radius: Radius }

// Each join is listed under its two layers, the farther first. So finding it takes no longer if a
// layer is also joined to many others.
pub type Joins { by_pair: Map<(Layer, Layer), List<Join>> }

// Whether two layers are joined at the center of a pixel.
pub spec fn Joins.holds(self, back: Layer, front: Layer, column: Int, row: Int) -> Bool {
  joins = @by_pair.get((back, front)) else return false
  any join in joins { is_in_circle(join.center, join.radius, column, row) }
}

// Whether a pixel's center is in or on a circle.
pub spec fn is_in_circle(center: Center, radius: Int, column: Int, row: Int) -> Bool {
  spec right = column * subpixels + subpixels / 2 - center.x
  spec down = row * subpixels + subpixels / 2 - center.y
  right * right + down * down <= radius * radius
}

// How far a pixel's center is outside a circle.
pub spec fn gap_of(center: Center, radius: Int, column: Int, row: Int) -> Int {
  opaque

  claim result >= 0

  spec right = column * subpixels + subpixels / 2 - center.x
  spec down = row * subpixels + subpixels / 2 - center.y
  max(root(right * right + down * down) - radius, 0)
}

// No taper is longer than this, so a larger gap is as good as no joint.
pub const widest_gap = 1024 * subpixels

// The smallest gap from a circle that joins two layers.
pub spec fn Joins.gap_at(self, back: Layer, front: Layer, x: Int, y: Int) -> Int {
  joins = @by_pair.get((back, front)) else return widest_gap
  least_gap(joins, x, y)
}

spec fn least_gap(joins: [Join], x: Int, y: Int) -> Int {
  claim 0 <= result <= widest_gap

  join = joins.last() else return widest_gap
  min(least_gap(joins[..joins.size - 1], x, y), gap_of(join.center, join.radius, x, y))
}

pub proof fn circle_is_in_square(center: Center, radius: Radius, column: Int, row: Int) {
  require is_in_circle(center, radius, column, row)

  spec right = column * subpixels + subpixels / 2 - center.x
  spec down = row * subpixels + subpixels / 2 - center.y
  claim right.abs() <= radius and down.abs() <= radius

  prove right * right <= radius * radius and down * down <= radius * radius
}

pub fn Joins.new() -> Joins {
  claim every back: Layer {
    every front: Layer {
      every x: Int {
        every y: Int { not result.holds(back, front, x, y) }
      }
    }
  }

  claim every back: Layer {
    every front: Layer {
      every x: Int {
        every y: Int { result.gap_at(back, front, x, y) == widest_gap }
      }
    }
  }

  Joins { by_pair: Map() }
}

pub fn Joins.add(edit self, a: Layer, b: Layer, center: Center, radius: Radius) {
  claim every back: Layer {
    every front: Layer {
      every x: Int {
        every y: Int {
          @holds(back, front, x, y)
            == ((old self).holds(back, front, x, y)
              or (back == min(a, b) and front == max(a, b) and is_in_circle(center, radius, x, y)))
        }
      }
    }
  }

  claim every back: Layer {
    every front: Layer {
      every x: Int {
        every y: Int {
          spec before = (old self).gap_at(back, front, x, y)
          @gap_at(back, front, x, y)
            == if back == min(a, b) and front == max(a, b) {
              min(before, gap_of(center, radius, x, y))
            } else {
              before
            }
        }
      }
    }
  }

  @by_pair.get_or_insert((min(a, b), max(a, b)), []).push(Join { center, radius })
}

internal fn joins_of(circles: [Circle?]) -> Joins {
  claim has_circles(result, circles) and has_gaps(result, circles)

  var all = Joins()
  for i, found in circles {
    invariant has_circles(all, circles[..i])

    if found is some(circle) {
      all.add(circle.layer, circle.other, circle.center, circle.radius)
    }
  }

  all
}

pub inline fn Joins.has(self, back: Layer, front: Layer, column: Side, row: Side) -> Bool {
  claim result == @holds(back, front, column, row)

  joins = @by_pair.get((back, front)) else return false
  joins.any(join => reaches(join.center, join.radius, column, row))
}

pub inline fn reaches(center: Center, radius: Radius, column: Side, row: Side) -> Bool {
  claim result == is_in_circle(center, radius, column, row)

  (right, down) = (i128(center_of(column) - center.x), i128(center_of(row) - center.y))
  right * right + down * down <= i128(radius) * radius
}

// Returns none in a circle, and `limit` if the gap is wider, which saves a square root.
pub inline fn Joins.gap(
  self,
  back: Layer,
  front: Layer,
  column: Side,
  row: Side,
  limit: Taper,
) -> Taper? {
  claim (result is none) == @holds(back, front, column, row)
  claim if result is some(gap) { gap == min(@gap_at(back, front, column, row), limit) }

  joins = @by_pair.get((back, front)) else return limit
  var least = limit
  for join in joins {
    if reaches(join.center, join.radius, column, row) { return none }
    least = gap_to(join.center, join.radius, column, row, least)
  }

  least
}

inline fn gap_to(center: Center, radius: Radius, column: Side, row: Side, limit: Taper) -> Taper {
  claim result == min(gap_of(center, radius, column, row), limit)

  (right, down) = (i128(center_of(column) - center.x), i128(center_of(row) - center.y))
  square = right * right + down * down
  proof root_is_under(square, radius + limit)
  if square >= i128(radius + limit) * (radius + limit) { return limit }
  if square <= Int.max_value() {
    proof root_is_exact(square, Int(square).isqrt())
    return max(Int(square).isqrt() - radius, 0)
  }

  // The center is far off the canvas, and an i128 has no square root.
  var low = 0, high = limit
  while high - low > 1 {
    invariant 0 <= low <= high <= limit and root(square) < radius + high
    invariant low == 0 or radius + low <= root(square)
    decreases high - low

    middle = (low + high) / 2
    proof root_is_under(square, radius + middle)
    if i128(radius + middle) * (radius + middle) <= square { low = middle } else { high = middle }
  }

  low
}
