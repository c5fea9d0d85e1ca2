// A part's painting, ready to be stepped across triangles.

import ./bitmap { Bitmap }
import ./pixel { Pixel, mixed, premultiplied }
import ./point { center_of, first_pixel_from, subpixels }
import ./spans { Vertex, signed_area }

// Pixels are painted this many at a time, as one vector.
pub const lanes = 16

pub type Lanes = [u32; lanes]

// The edge texels are repeated in a border, so a sample on the bitmap's very edge needs no clamp.
pub type Texture { stride: u32, texels: List<Pixel> }

pub fn Texture.new(bitmap: Bitmap) -> Texture {
  require bitmap.width > 0, bitmap.height > 0

  var texels = List<Pixel>()
  for y in -1..=bitmap.height {
    for x in -1..=bitmap.width {
      color = bitmap.get(x.clamp(0, bitmap.width - 1), y.clamp(0, bitmap.height - 1))
      texels.push(premultiplied(color else panic("the position was clamped to the bitmap")))
    }
  }

  Texture { stride: u32(bitmap.width + 2), texels }
}

// Texture coordinates count texels, with this many bits after the point.
const fraction_bits = 48

// `smooth` mixes the four texels around a position, and suits paintings. `nearest` takes the one
// that the position is in, and suits pixel art.
pub type Sampling = smooth | nearest

// Returns the paint at several positions on the bitmap, which are in 256ths of a texel.
pub inline fn Texture.sample(self, sampling: Sampling, us: Lanes, vs: Lanes) -> Lanes {
  // The border adds a texel, and measuring from the texels' centers takes half of one away.
  shift: u32 = if sampling is :nearest { 256 } else { 128 }
  var xs = us, ys = vs, indexes = us
  for k in 0..lanes { (xs[k], ys[k]) = (us[k] +% shift, vs[k] +% shift) }
  for k in 0..lanes { indexes[k] = (ys[k] >> 8) *% @stride +% (xs[k] >> 8) }

  first = @gather(indexes, 0)
  if sampling is :nearest { return first }

  upper = mixed_lanes(first, @gather(indexes, 1), xs)
  lower = mixed_lanes(@gather(indexes, @stride), @gather(indexes, @stride + 1), xs)
  mixed_lanes(upper, lower, ys)
}

inline fn Texture.gather(self, indexes: Lanes, offset: u32) -> Lanes {
  texels = @texels[offset..]
  var found = indexes
  for k in 0..lanes { found[k] = texels[indexes[k]] }
  found
}

// Mixes by the fractional part of each position.
inline fn mixed_lanes(a: Lanes, b: Lanes, positions: Lanes) -> Lanes {
  var mix = a
  for k in 0..lanes { mix[k] = mixed(a[k], b[k], positions[k] & 255) }
  mix
}

// One texture coordinate, as it changes across a triangle. Far outside a thin triangle it may not
// fit in 64 bits, so the sums wrap, and are right again at each pixel that's inside.
pub data Ramp { origin: u64, per_column: u64, per_row: u64 }

// Returns the ramp that has the given values, in subpixels of the bitmap, at the corners.
//
// Every term is rounded up, and is stepped only right and down. So a coordinate is never too small,
// and one that's exactly on the boundary of a texel stays there. It's too large by under 2^-32.
pub fn Ramp.new(corners: [Vertex; 3], values: [Int; 3]) -> Ramp {
  require signed_area(corners[0], corners[1], corners[2]) != 0

  [a, b, c] = corners
  area = signed_area(a, b, c)
  (to_b, to_c) = ((values[1] - values[0]) * area.sign(), (values[2] - values[0]) * area.sign())
  across = i128(to_b * (c.y - a.y) - to_c * (b.y - a.y))
  down = i128(to_c * (b.x - a.x) - to_b * (c.x - a.x))

  left = first_pixel_from(min(a.x, min(b.x, c.x)))
  top = first_pixel_from(min(a.y, min(b.y, c.y)))
  at_top_left = i128(values[0]) * i128(area.abs())
    + across * i128(center_of(left) - a.x)
    + down * i128(center_of(top) - a.y)

  per_column = in_texels(across * subpixels, area.abs())
  per_row = in_texels(down * subpixels, area.abs())
  origin = in_texels(at_top_left, area.abs()) -% per_column *% u64(left) -% per_row *% u64(top)
  Ramp { origin, per_column, per_row }
}

// Converts a fraction of subpixels to a texture coordinate, rounding up.
fn in_texels(numerator: i128, denominator: Int) -> u64 {
  scaled = numerator * ((1 << fraction_bits) / subpixels)
  dividend = if scaled > 0 { scaled + i128(denominator - 1) } else { scaled }
  u64.wrap(dividend / i128(denominator))
}

// Returns the coordinate, in 256ths of a texel, at the centers of `count` pixels along a row. The
// lanes past those get 0, since they may be outside the triangle, and so outside the texture.
pub inline fn Ramp.along(self, column: Int, row: Int, count: u32) -> Lanes {
  start = @origin +% @per_column *% u64.wrap(column) +% @per_row *% u64.wrap(row)
  var values = [u32(0); lanes]
  for k in 0..lanes {
    value = u32((start +% @per_column *% u64(k)) >> (fraction_bits - 8))
    values[k] = if u32(k) < count { value } else { 0 }
  }

  values
}
