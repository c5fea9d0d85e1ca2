// Why a ramp's wrapping sums come out right at each pixel that's inside its triangle, and why
// each texel is where it's looked for.

part of texture

// A coordinate times the triangle's area, exactly. It's `start` at the pixel (left, top).
spec data Plane { start: Int, across: Int, down: Int, left: Int, top: Int }

spec fn Plane.at(self, column: Int, row: Int) -> Int {
  @start + @across * (column - @left) + @down * (row - @top)
}

spec fn Plane.is_falling(self) -> Bool { @across < 0 or (@across == 0 and @down < 0) }

spec fn rounded_up(numerator: Int, denominator: Int) -> Int {
  require denominator > 0
  claim (result - 1) * denominator < numerator * (1 << 40) <= result * denominator

  (numerator * (1 << 40)).ceil_div(denominator)
}

spec fn Ramp.is_rounded_from(self, plane: Plane, area: Int, is_lowered: Bool) -> Bool {
  area > 0
    and @per_column == wrapped(rounded_up(plane.across, area))
    and @per_row == wrapped(rounded_up(plane.down, area))
    and @origin == wrapped(
      rounded_up(plane.start, area)
        - Int(is_lowered) * hair
        - @per_column * plane.left
        - @per_row * plane.top
    )
}

spec fn plane_through(corners: [Vertex; 3], values: [Offset; 3]) -> Plane {
  spec (a, b, c) = (corners[0], corners[1], corners[2])
  spec area = signed_area(a, b, c)
  spec (to_b, to_c) = ((values[1] - values[0]) * area.sign(), (values[2] - values[0]) * area.sign())
  spec across = to_b * (c.y - a.y) - to_c * (b.y - a.y)
  spec down = to_c * (b.x - a.x) - to_b * (c.x - a.x)
  spec left = first_pixel_from(min(a.x, min(b.x, c.x)))
  spec top = first_pixel_from(min(a.y, min(b.y, c.y)))
  spec start =
    values[0] * area.abs() + across * (center_of(left) - a.x) + down * (center_of(top) - a.y)
  Plane { start, across: across * subpixels, down: down * subpixels, left, top }
}

proof fn rounded_ramp_is_right(
  ramp: Ramp,
  corners: [Vertex; 3],
  values: [Offset; 3],
  sampling: Sampling,
) {
  spec area = signed_area(corners[0], corners[1], corners[2]).abs()
  spec is_lowered = sampling is :nearest and plane_through(corners, values).is_falling()

  require ramp.is_rounded_from(plane_through(corners, values), area, is_lowered)

  claim every column: Int {
    every row: Int {
      if covers(corners, column, row) {
        is_carried(ramp.at(column, row), corners, values, sampling, column, row)
      }
    }
  } by {
    covers_within_box(corners, column, row)
    plane_is_exact(corners, values, column, row)
    plane_is_exact(corners, values, column + 1, row)
    plane_is_exact(corners, values, column, row + 1)
    carried_is_between(corners, values, column, row)
    ramp_is_close(
      ramp,
      plane_through(corners, values),
      area,
      is_lowered,
      max(values[0], max(values[1], values[2])),
      column,
      row,
    )
  }
}

proof fn plane_is_exact(corners: [Vertex; 3], values: [Offset; 3], column: Int, row: Int) {
  require signed_area(corners[0], corners[1], corners[2]) != 0

  claim plane_through(corners, values).at(column, row)
    == carried_times_area(corners, values, column, row)
}

proof fn carried_is_between(corners: [Vertex; 3], values: [Offset; 3], column: Int, row: Int) {
  require covers(corners, column, row)

  claim 0
    <= carried_times_area(corners, values, column, row)
    <= max(values[0], max(values[1], values[2]))
      * signed_area(corners[0], corners[1], corners[2]).abs()

  covered_side(corners, column, row)
}

proof fn ramp_is_close(
  ramp: Ramp,
  plane: Plane,
  area: Int,
  is_lowered: Bool,
  most: Offset,
  column: Int,
  row: Int,
) {
  require ramp.is_rounded_from(plane, area, is_lowered)
  require 0 <= column - plane.left <= max_side, 0 <= row - plane.top <= max_side
  require 0 <= plane.at(column, row) <= most * area

  claim is_close(ramp.at(column, row), plane.at(column, row), area, is_lowered)
  claim 0 <= ramp.at(column, row) <= most

  spec (right, down) = (column - plane.left, row - plane.top)
  spec (start, per_column, per_row) =
    (rounded_up(plane.start, area), rounded_up(plane.across, area), rounded_up(plane.down, area))
  spec sum = start + per_column * right + per_row * down

  // Each term is too large by less than 1, and there are fewer than 2^16 of them.
  prove 0 <= (per_column * area - plane.across * (1 << 40)) * right <= area * max_side

  // The same goes for the rows.
  prove 0 <= (per_row * area - plane.down * (1 << 40)) * down <= area * max_side
  prove 0 <= sum * area - plane.at(column, row) * (1 << 40) < area * (1 << 16)

  // So the true sum fits in 64 bits, and wrapping on the way to it loses nothing.
  prove 0 <= sum < 1 << 63
  wrapping_keeps_products(per_column, right)
  wrapping_keeps_products(per_row, down)
  spec lowered = sum - Int(is_lowered) * hair
  prove ramp.at(column, row) == max(lowered, 0) / (1 << 40)

  // Without this step, the proof takes a long search.
  sum_is_close(sum, plane.at(column, row), area, is_lowered)
}

// Dropping the sum's last 40 bits leaves it close.
proof fn sum_is_close(sum: Int, exact: Int, area: Int, is_lowered: Bool) {
  require area > 0, exact >= 0, 0 <= sum * area - exact * (1 << 40) < area * hair

  claim is_close(max(sum - Int(is_lowered) * hair, 0) / (1 << 40), exact, area, is_lowered) by {
    cases is_lowered
  }
}

proof fn wrapping_keeps_products(a: Int, b: Int) { claim wrapped(wrapped(a) * b) == wrapped(a * b) }

// The wrapping arithmetic that finds a texel doesn't wrap.
proof fn index_is_in_texture(texture: Texture, x: u32, y: u32) {
  require x / 256 <= texture.width + 1, y / 256 <= texture.height + 1

  spec index = (y / 256) * texture.stride + x / 256
  claim (y >> 8) *% texture.stride +% (x >> 8) == index
  claim index < texture.texels.size
  claim if x / 256 <= texture.width and y / 256 <= texture.height {
    index + texture.stride + 1 < texture.texels.size
  }
}

spec fn has_texels_before(texels: [Pixel], bitmap: Bitmap, x: Int, y: Int) -> Bool {
  spec stride = bitmap.width + 2
  texels.size == y * stride + x
    and every i, texel in texels { texel == bordered(bitmap, i % stride, i / stride) }
}
