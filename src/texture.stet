// A part's painting, ready to be stepped across triangles.

part proofs/texture

import ./bitmap { Bitmap }
import ./pixel { Pixel, is_premultiplied, mixed, mixing_stays_premultiplied, premultiplied }
import ./point { Side, center_of, first_pixel_from, max_side, subpixels }
import ./spans { Offset, Vertex, area_to, covered_side, covers, covers_within_box, signed_area }

// Pixels are painted this many at a time, as one vector.
pub const lanes = 16

pub type Lanes = [u32; lanes]

// The edge texels are repeated in a border, so a sample on the bitmap's very edge needs no clamp.
pub type Texture {
  pub readonly width: Side,
  pub readonly height: Side,
  stride: u32,
  texels: List<Pixel>,
}
  claim @stride == @width + 2 and @texels.size == (@width + 2) * (@height + 2)
  claim every texel in @texels { is_premultiplied(texel) }

// Whether this has a bitmap's pixels, premultiplied, inside its border.
pub spec fn Texture.is_from(self, bitmap: Bitmap) -> Bool {
  @width == bitmap.width and @height == bitmap.height and every y in 0..@height + 2 {
    every x in 0..@width + 2 { @texel(x, y) == bordered(bitmap, x, y) }
  }
}

spec fn bordered(bitmap: Bitmap, x: Int, y: Int) -> Pixel {
  claim is_premultiplied(result)

  spec column = max(min(x - 1, bitmap.width - 1), 0)
  spec row = max(min(y - 1, bitmap.height - 1), 0)
  if bitmap.get(column, row) is some(color) { premultiplied(color) } else { 0 }
}

pub fn Texture.new(bitmap: Bitmap) -> Texture {
  require bitmap.width > 0, bitmap.height > 0
  claim result.is_from(bitmap)

  var texels = List<Pixel>()
  for y in -1..bitmap.height + 1 {
    for x in -1..bitmap.width + 1 {
      invariant has_texels_before(texels, bitmap, x + 1, y + 1)

      color = bitmap.get(x.clamp(0, bitmap.width - 1), y.clamp(0, bitmap.height - 1))
      texels.push(premultiplied(color else never))
    }
  }

  Texture { width: bitmap.width, height: bitmap.height, stride: u32(bitmap.width + 2), texels }
}

// Whether a position, in 256ths of a texel, is on the bitmap or its edge.
pub spec fn Texture.has(self, u: Int, v: Int) -> Bool {
  0 <= u <= @width * subpixels and 0 <= v <= @height * subpixels
}

// Texture coordinates count texels, with this many bits after the point.
const fraction_bits = 48

// `smooth` mixes the four texels around a position, and suits paintings. `nearest` takes the one
// that the position is in, and suits pixel art.
pub type Sampling = smooth | nearest

// The paint at one position on the bitmap.
pub spec fn Texture.paint_at(self, sampling: Sampling, u: Int, v: Int) -> Pixel {
  opaque

  claim is_premultiplied(result)

  if sampling is :nearest { return @texel(u / 256 + 1, v / 256 + 1) }

  spec (x, y) = ((u + 128) / 256, (v + 128) / 256)
  spec (right, down) = (u32((u + 128).floor_mod(256)), u32((v + 128).floor_mod(256)))
  spec upper = mixed(@texel(x, y), @texel(x + 1, y), right)
  spec lower = mixed(@texel(x, y + 1), @texel(x + 1, y + 1), right)
  proof mixing_stays_premultiplied(@texel(x, y), @texel(x + 1, y), right)
  proof mixing_stays_premultiplied(@texel(x, y + 1), @texel(x + 1, y + 1), right)
  proof mixing_stays_premultiplied(upper, lower, down)
  mixed(upper, lower, down)
}

// x and y count the border.
spec fn Texture.texel(self, x: Int, y: Int) -> Pixel {
  claim is_premultiplied(result)

  @texels.get(y * @stride + x) else 0
}

// Returns the paint at several positions on the bitmap, which are in 256ths of a texel.
pub inline fn Texture.sample(self, sampling: Sampling, us: Lanes, vs: Lanes) -> Lanes {
  proved require every k in 0..lanes { @has(us[k], vs[k]) }
  claim every k in 0..lanes { result[k] == @paint_at(sampling, us[k], vs[k]) }

  // The border adds a texel, and measuring from the texels' centers takes half of one away.
  shift: u32 = if sampling is :nearest { 256 } else { 128 }
  var xs = us, ys = vs, indexes = us
  for k in 0..lanes { (xs[k], ys[k]) = (us[k] +% shift, vs[k] +% shift) }
  for k in 0..lanes { indexes[k] = (ys[k] >> 8) *% @stride +% (xs[k] >> 8) }
  prove every k in 0..lanes {
    xs[k] == us[k] + shift
      and ys[k] == vs[k] + shift
      and indexes[k] == (ys[k] / 256) * @stride + xs[k] / 256
      and indexes[k] + (if sampling is :nearest { 0 } else { @stride + 1 }) < @texels.size
  } by {
    index_is_in_texture(self, xs[k], ys[k])
  }

  first = @gather(indexes, 0)
  if sampling is :nearest { return first }

  upper = mixed_lanes(first, @gather(indexes, 1), xs)
  lower = mixed_lanes(@gather(indexes, @stride), @gather(indexes, @stride + 1), xs)
  mixed_lanes(upper, lower, ys)
}

inline fn Texture.gather(self, indexes: Lanes, offset: u32) -> Lanes {
  proved require every k in 0..lanes { indexes[k] + offset < @texels.size }
  claim every k in 0..lanes { result[k] == @texels[indexes[k] + offset] }

  texels = @texels[offset..]
  var found = indexes
  for k in 0..lanes { found[k] = texels[indexes[k]] }
  found
}

// Mixes by the fractional part of each position.
inline fn mixed_lanes(a: Lanes, b: Lanes, positions: Lanes) -> Lanes {
  claim every k in 0..lanes { result[k] == mixed(a[k], b[k], positions[k] % 256) }

  var mix = a
  for k in 0..lanes { mix[k] = mixed(a[k], b[k], positions[k] & 255) }
  mix
}

// One texture coordinate, as it changes across a triangle. Far outside a thin triangle it may not
// fit in 64 bits, so the sums wrap, and are right again at each pixel that's inside.
pub data Ramp { origin: u64, per_column: u64, per_row: u64 }

// 2^-32 of a texel. A ramp's rounding errors add up to less than this.
const hair = 1 << (fraction_bits - 32)

// Returns the ramp that has the given values, in subpixels of the bitmap, at the corners.
//
// Every term is rounded up, and is stepped only right and down. So a coordinate that's exactly on
// the boundary of a texel is in the higher one, unless the whole ramp is lowered by a hair.
pub fn Ramp.new(corners: [Vertex; 3], values: [Offset; 3], sampling: Sampling) -> Ramp {
  require signed_area(corners[0], corners[1], corners[2]) != 0

  claim every column: Int {
    every row: Int {
      if covers(corners, column, row) {
        is_carried(result.at(column, row), corners, values, sampling, column, row)
      }
    }
  }

  [a, b, c] = corners
  area = signed_area(a, b, c)
  (to_b, to_c) = ((values[1] - values[0]) * area.sign(), (values[2] - values[0]) * area.sign())
  across = i128(to_b * (c.y - a.y) - to_c * (b.y - a.y))
  down = i128(to_c * (b.x - a.x) - to_b * (c.x - a.x))

  left = first_pixel_from(min(a.x, min(b.x, c.x)))
  top = first_pixel_from(min(a.y, min(b.y, c.y)))
  at_top_left = i128(values[0]) * i128(area.abs())
    + across * i128(center_of(left) - a.x)
    + down * i128(center_of(top) - a.y)

  per_column = in_texels(across * subpixels, area.abs())
  per_row = in_texels(down * subpixels, area.abs())
  is_lowered = sampling is :nearest and (across < 0 or (across == 0 and down < 0))
  start = in_texels(at_top_left, area.abs()) -% if is_lowered { hair } else { 0 }
  origin = start -% per_column *% u64(left) -% per_row *% u64(top)
  ramp = Ramp { origin, per_column, per_row }

  spec plane = plane_through(corners, values)
  prove plane.left == left and plane.top == top and plane.start == at_top_left
  prove plane.across == across * subpixels and plane.down == down * subpixels
  proof rounded_ramp_is_right(ramp, corners, values, sampling)

  ramp
}

// Whether a coordinate is the one that a triangle carries to a pixel's center, rounded down to a
// subpixel. One that's within 2^-24 of a subpixel's boundary may cross it, but only the way that a
// tie goes. It's never past all three corners' values, so it's on the bitmap.
//
// With `nearest`, a center that's between two texels shows the one on its right, or else the one
// below it, just as it goes to the triangle there. Otherwise a mirrored part would lose the texels
// at one edge, and show those from past the other.
pub spec fn is_carried(
  value: Int,
  corners: [Vertex; 3],
  values: [Offset; 3],
  sampling: Sampling,
  column: Int,
  row: Int,
) -> Bool {
  is_close(
    value,
    carried_times_area(corners, values, column, row),
    signed_area(corners[0], corners[1], corners[2]).abs(),
    sampling is :nearest and is_falling(corners, values, column, row),
  ) and 0 <= value <= max(values[0], max(values[1], values[2]))
}

spec fn is_close(value: Int, numerator: Int, denominator: Int, ties_go_down: Bool) -> Bool {
  if ties_go_down {
    (value == 0 or value * denominator < numerator)
      and (numerator - (value + 1) * denominator) * (1 << 24) <= denominator
  } else {
    numerator < (value + 1) * denominator
      and (value * denominator - numerator) * (1 << 24) < denominator
  }
}

// Whether a coordinate gets smaller to the right of a pixel, or below it if it's the same there.
spec fn is_falling(corners: [Vertex; 3], values: [Offset; 3], column: Int, row: Int) -> Bool {
  spec here = carried_times_area(corners, values, column, row)
  spec right = carried_times_area(corners, values, column + 1, row)
  if right != here {
    right < here
  } else {
    carried_times_area(corners, values, column, row + 1) < here
  }
}

// Each corner counts for as much as the area between the pixel's center and the opposite edge.
spec fn carried_times_area(
  corners: [Vertex; 3],
  values: [Offset; 3],
  column: Int,
  row: Int,
) -> Int {
  spec (a, b, c) = (corners[0], corners[1], corners[2])
  spec sum = values[0] * area_to(b, c, column, row)
    + values[1] * area_to(c, a, column, row)
    + values[2] * area_to(a, b, column, row)
  if signed_area(a, b, c) > 0 { sum } else { -sum }
}

// Converts a fraction of subpixels to a texture coordinate, rounding up.
fn in_texels(numerator: i128, denominator: Int) -> u64 {
  require denominator > 0, -(1 << 80) <= numerator <= 1 << 80
  claim result == wrapped(rounded_up(numerator, denominator))

  scaled = numerator * ((1 << fraction_bits) / subpixels)
  dividend = if scaled > 0 { scaled + i128(denominator - 1) } else { scaled }
  u64.wrap(dividend / i128(denominator))
}

// A coordinate that's this large, in 256ths of a texel, has wrapped from below 0.
const first_wrapped = 1 << (63 - (fraction_bits - 8))

// The coordinate, in 256ths of a texel, at a pixel's center. A lowered ramp stops at 0.
pub spec fn Ramp.at(self, column: Int, row: Int) -> Int {
  spec value = wrapped(@origin + @per_column * column + @per_row * row) / (1 << (fraction_bits - 8))
  if value < first_wrapped { value } else { 0 }
}

spec fn wrapped(number: Int) -> Int { number.floor_mod(1 << 64) }

// Returns the coordinates of `count` pixels along a row. The lanes past those get 0, since they may
// be outside the triangle, and so outside the texture.
pub inline fn Ramp.along(self, column: Side, row: Side, count: u32) -> Lanes {
  claim every k in 0..lanes {
    result[k] == if k < count { @at(column + k, row) } else { 0 }
  }

  start = @origin +% @per_column *% u64.wrap(column) +% @per_row *% u64.wrap(row)
  var values = [u32(0); lanes]
  for k in 0..lanes {
    value = u32((start +% @per_column *% u64(k)) >> (fraction_bits - 8))
    values[k] = if (u32(k) < count) & (value < first_wrapped) { value } else { 0 }
  }

  values
}
