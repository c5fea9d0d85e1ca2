import ./joins { max_distance }

// The claims about joints take this function's answer as given.
test "a joint's radius is scaled, and rounded to the nearest subpixel" {
  expect scaled_radius(2.5, 3.0) == 1920
  expect scaled_radius(1.4 / 256.0, 1.0) == 1 and scaled_radius(1.6 / 256.0, 1.0) == 2
  expect scaled_radius(0.0, F64.max_value()) == 0 and scaled_radius(F64.max_value(), 0.0) == 0
}

test "a radius that's too large to count still reaches across the largest canvas" {
  radius = i128(scaled_radius(each(24_000.0, 1e300), each(1.0, F64.max_value())))
  side = max_side * subpixels
  expect radius * radius >= 2 * side * side
}

test "it reaches the canvas from the furthest center too" {
  radius = i128(scaled_radius(each(2.5e10, 1e300), each(1.0, F64.max_value())))
  side = i128(max_distance + max_side * subpixels)
  expect radius * radius >= 2 * side * side
}
