test "a gap is exact, however far off the center is" (power: u8, step: u32, extra: i32) {
  // The center is five steps from the pixel's, along a 3-4-5 triangle.
  size = (1 << (power % 40)) + Int(step) % (1 << (power % 40))
  center = Center { x: 128 - 3 * size, y: 128 + 4 * size }
  radius = max(5 * size - Int(extra) % 300_000, 0)
  expect gap_to(center, radius, 0, 0, 262_144) == (5 * size - radius).clamp(0, 262_144)
}

test "a distance is rounded down, even when it's only just short" {
  far = each(1000, 3_037_000_499, 3_037_000_500, 1 << 41)
  expect gap_to(Center { x: 128 + far, y: 129 }, far - 7, 0, 0, 100) == 7

  // The square of this distance is one short of the square of `2 * side * side + 1`.
  side = each(10, 1 << 20)
  center = Center { x: 128 + 2 * side * side, y: 128 + 2 * side }
  expect gap_to(center, 2 * side * side - 7, 0, 0, 100) == 7
}
