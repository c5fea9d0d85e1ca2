// The rule for where two layers are joined, which both kinds of line go by. None of this is
// compiled.

part of joins

internal spec fn are_joined(circles: [Circle?], back: Layer, front: Layer, x: Int, y: Int) -> Bool {
  any found in circles {
    found is some(circle)
      and min(circle.layer, circle.other) == back
      and max(circle.layer, circle.other) == front
      and is_in_circle(circle.center, circle.radius, x, y)
  }
}

// How far a pixel is from the nearest circle that joins two layers.
internal spec fn gap_between(circles: [Circle?], back: Layer, front: Layer, x: Int, y: Int) -> Int {
  claim 0 <= result <= widest_gap

  if circles.size == 0 { return widest_gap }
  spec earlier = gap_between(circles[..circles.size - 1], back, front, x, y)
  if circles[circles.size - 1] is some(circle)
      and min(circle.layer, circle.other) == back
      and max(circle.layer, circle.other) == front {
    min(earlier, gap_of(circle.center, circle.radius, x, y))
  } else {
    earlier
  }
}

internal spec fn is_between(circle: Circle, a: Layer, b: Layer) -> Bool {
  (circle.layer == a and circle.other == b) or (circle.layer == b and circle.other == a)
}

// Whether some Joins give the same answers as those rules.
internal spec fn has_circles(joins: Joins, circles: [Circle?]) -> Bool {
  every back: Layer {
    every front: Layer {
      every x: Int {
        every y: Int {
          joins.holds(back, front, x, y) == are_joined(circles, back, front, x, y)
        }
      }
    }
  }
}

internal spec fn has_gaps(joins: Joins, circles: [Circle?]) -> Bool {
  every back: Layer {
    every front: Layer {
      every x: Int {
        every y: Int {
          joins.gap_at(back, front, x, y) == gap_between(circles, back, front, x, y)
        }
      }
    }
  }
}
