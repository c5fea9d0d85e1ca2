test "a position is rounded to the nearest subpixel, and a tie goes up" {
  expect Point(1.5, -2.25) == Point { subpixel_x: 384, subpixel_y: -576 }
  expect Point(0.5 / 256.0, -0.5 / 256.0) == Point { subpixel_x: 1, subpixel_y: 0 }
  expect Point(0.499 / 256.0, -0.501 / 256.0) == Point { subpixel_x: 0, subpixel_y: -1 }
  expect Point(1.5, -2.25).x() == 1.5 and Point(1.5, -2.25).y() == -2.25
}

test "a position that isn't a number, or is too far out, is refused" {
  bad = each(F64.nan(), F64.infinity(), -F64.infinity(), 4_294_967_297.0, -1e300)
  expect Point(bad, 0.0) fails OutOfRange {}
  expect Point(0.0, bad) fails OutOfRange {}
}

test "a move keeps the fraction, and can't leave the range" {
  expect Point(0.25, 0.75).moved(-3, 4_000_000_000) == Point(-2.75, 4_000_000_000.75)
  expect Point(0.25, 0.0).moved(1 << 32, 0) fails OutOfRange {}
  expect Point(0.0, 0.0).moved(0, Int.min_value()) fails OutOfRange {}
}

// These are the positions that scales and turns make of round numbers, with a float's errors.
test "adding whole pixels to a float moves its point by as much" (
  steps: i16,
  ulps: i8,
  pixels: i32,
) {
  exact = F64(steps) / each(3.0, 512.0, 1000.0, 1024.0, 1536.0, 65_536.0)
  near = exact + F64(ulps) * F64.epsilon() * each(1.0, 1000.0)
  expect Point(near + F64(pixels), near - F64(pixels))
    == Point(near, near).moved(pixels, -Int(pixels))
}

test "a waterline is rounded as a position is" (steps: i16) {
  y = F64(steps) / each(3.0, 512.0, 1000.0)
  expect Waterline(y).subpixel_y == Point(0.0, y).subpixel_y
}
