// Why a lean can't break a line, how far a line can reach, and why only a part's edge has to draw.

part of brush

internal proof fn root_is_under(square: Int, bound: Int) {
  require square >= 0, bound >= 0
  claim (root(square) < bound) == (square < bound * bound)
}

internal proof fn root_is_exact(square: Int, found: Int) {
  require found >= 0, found * found <= square < (found + 1) * (found + 1)
  claim root(square) == found
}

proof fn squares_rise(a: Int, b: Int) {
  require a.abs() <= b.abs()
  claim a * a <= b * b
}

// The nib is never further from its pixel than the swell.
proof fn nib_stays_near(brush: Brush, swell: Swell) {
  spec (x, y) = (shift(swell, brush.lean_right), shift(swell, brush.lean_down))
  claim x * x + y * y <= swell * swell and x.abs() <= swell and y.abs() <= swell

  squares_rise(100 * x, swell * brush.lean_right)
  squares_rise(100 * y, swell * brush.lean_down)
}

// A line is at full strength as far from the nib as the drawing pixel is, and a pixel further along
// one axis.
proof fn full_near_nib(brush: Brush, swell: Swell, right: Int, down: Int) {
  spec (nib_x, nib_y) = (shift(swell, brush.lean_right), shift(swell, brush.lean_down))
  spec (x, y) = (right * 256 - nib_x, down * 256 - nib_y)

  require (x.abs() <= nib_x.abs() and y.abs() <= nib_y.abs() + 256)
    or (y.abs() <= nib_y.abs() and x.abs() <= nib_x.abs() + 256)

  claim strength_of(brush, swell, right, down) == 256

  nib_stays_near(brush, swell)
  if x.abs() <= nib_x.abs() and y.abs() <= nib_y.abs() + 256 {
    a_pixel_further(x, y, nib_x, nib_y, swell)
  } else {
    a_pixel_further(y, x, nib_y, nib_x, swell)
  }
}

proof fn a_pixel_further(x: Int, y: Int, nib_x: Int, nib_y: Int, swell: Int) {
  require nib_x * nib_x + nib_y * nib_y <= swell * swell, nib_y.abs() <= swell
  require x.abs() <= nib_x.abs(), y.abs() <= nib_y.abs() + 256
  claim x * x + y * y < (swell + 257) * (swell + 257)
}

internal proof fn neighbors_get_full_strength(brush: Brush, swell: Swell, right: Int, down: Int) {
  require right.abs() + down.abs() == 1
  claim strength_of(brush, swell, right, down) == 256

  full_near_nib(brush, swell, right, down)
}

proof fn nearer_is_stronger(
  brush: Brush,
  swell: Swell,
  right: Int,
  down: Int,
  next_right: Int,
  next_down: Int,
) {
  spec (nib_x, nib_y) = (shift(swell, brush.lean_right), shift(swell, brush.lean_down))
  spec (x, y) = (right * 256 - nib_x, down * 256 - nib_y)
  spec (next_x, next_y) = (next_right * 256 - nib_x, next_down * 256 - nib_y)

  require next_x.abs() <= x.abs(), next_y.abs() <= y.abs()

  claim strength_of(brush, swell, next_right, next_down) >= strength_of(brush, swell, right, down)

  squares_rise(next_x, x)
  squares_rise(next_y, y)
  root_is_under(next_x * next_x + next_y * next_y, root(x * x + y * y) + 1)
}

// One of the two steps toward the pixel that's drawn on loses no strength. Either it brings the nib
// nearer, or the nib is so near that the strength is full.
internal proof fn a_step_loses_nothing(brush: Brush, swell: Swell, right: Int, down: Int) {
  require right != 0 or down != 0

  spec strength = strength_of(brush, swell, right, down)
  spec (next_right, next_down) = (right - right.sign(), down - down.sign())
  claim (right != 0 and strength_of(brush, swell, next_right, down) >= strength)
    or (down != 0 and strength_of(brush, swell, right, next_down) >= strength)

  spec (nib_x, nib_y) = (shift(swell, brush.lean_right), shift(swell, brush.lean_down))
  if right != 0 and (next_right * 256 - nib_x).abs() <= (right * 256 - nib_x).abs() {
    nearer_is_stronger(brush, swell, right, down, next_right, down)
  } else if down != 0 and (next_down * 256 - nib_y).abs() <= (down * 256 - nib_y).abs() {
    nearer_is_stronger(brush, swell, right, down, right, next_down)
  } else if right != 0 {
    full_near_nib(brush, swell, next_right, down)
  } else {
    full_near_nib(brush, swell, right, next_down)
  }
}

// A tapered line stays within the reach of the full one.
internal proof fn lines_stay_in_reach(
  brush: Brush,
  swell: Swell,
  full: Swell,
  right: Int,
  down: Int,
) {
  require swell <= full

  claim if strength_of(brush, swell, right, down) > 0 {
    -reach(full, -brush.lean_right) <= right <= reach(full, brush.lean_right)
      and -reach(full, -brush.lean_down) <= down <= reach(full, brush.lean_down)
  }

  claim if strength_of(brush, swell, right, down) > 0 {
    max(right.abs(), down.abs()) * 256 < 512 + 2 * full
  }

  if strength_of(brush, swell, right, down) > 0 {
    spec x = right * 256 - shift(swell, brush.lean_right)
    spec y = down * 256 - shift(swell, brush.lean_down)
    prove x * x + y * y < (512 + swell) * (512 + swell)
    axis_stays_in_reach(swell, full, brush.lean_right, right)
    axis_stays_in_reach(swell, full, brush.lean_down, down)
  }
}

proof fn axis_stays_in_reach(swell: Swell, full: Swell, lean: Percent, pixels: Int) {
  spec x = pixels * 256 - shift(swell, lean)

  require swell <= full, x * x < (512 + swell) * (512 + swell)

  claim -reach(full, -lean) <= pixels <= reach(full, lean)
  claim pixels.abs() * 256 < 512 + 2 * full

  prove x.abs() < 512 + swell
}

internal proof fn more_weight_needs_more_room(brush: Brush, weight: Weight, heavier: Weight) {
  require weight <= heavier
  claim brush.room(weight) <= brush.room(heavier)
}
