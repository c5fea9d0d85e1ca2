// A part's painting, ready to be stepped across triangles.

import ./bitmap { Bitmap }
import ./pixel { Pixel, mixed, premultiplied }
import ./point { center_of, first_pixel_from, subpixels }
import ./spans { Vertex, signed_area }

// The edge texels are repeated in a border, so a sample on the bitmap's very edge needs no clamp.
pub type Texture { stride: u32, texels: List<Pixel> }

pub fn Texture.new(bitmap: Bitmap) -> Texture {
  require bitmap.width > 0, bitmap.height > 0

  var texels = List<Pixel>()
  for y in -1..=bitmap.height {
    for x in -1..=bitmap.width {
      color = bitmap.get(x.clamp(0, bitmap.width - 1), y.clamp(0, bitmap.height - 1))
      texels.push(premultiplied(color else panic("the position was clamped to the bitmap")))
    }
  }

  Texture { stride: u32(bitmap.width + 2), texels }
}

// Texture coordinates count texels, with this many bits after the point.
const fraction_bits = 48
const one_texel: u64 = 1 << fraction_bits

// `smooth` mixes the four texels around a position, and suits paintings. `nearest` takes the one
// that the position is in, and suits pixel art.
pub type Sampling = smooth | nearest

// Returns the paint at a position on the bitmap.
pub inline fn Texture.sample(self, sampling: Sampling, u: u64, v: u64) -> Pixel {
  match sampling {
    :nearest => @texels[@index(u + one_texel, v + one_texel)]
    :smooth => {
      // The border adds a texel, and measuring from the texels' centers takes half of one away.
      (x, y) = (u + one_texel / 2, v + one_texel / 2)
      above = @index(x, y)
      below = above + @stride
      upper = mixed(@texels[above], @texels[above + 1], share(x))
      lower = mixed(@texels[below], @texels[below + 1], share(x))
      mixed(upper, lower, share(y))
    }
  }
}

inline fn Texture.index(self, x: u64, y: u64) -> Int {
  Int(y >> fraction_bits) * @stride + Int(x >> fraction_bits)
}

// Returns how far a coordinate is through its texel, in 256ths.
inline fn share(coordinate: u64) -> u32 { u32((coordinate >> (fraction_bits - 8)) & 255) }

// One texture coordinate, as it changes across a triangle. Far outside a thin triangle it may not
// fit in 64 bits, so the sums wrap, and are right again at each pixel that's inside.
pub data Ramp { origin: u64, per_column: u64, per_row: u64 }

// Returns the ramp that has the given values, in subpixels of the bitmap, at the corners.
//
// Every term is rounded up, and is stepped only right and down. So a coordinate is never too small,
// and one that's exactly on the boundary of a texel stays there. It's too large by under 2^-32.
pub fn Ramp.new(corners: [Vertex; 3], values: [Int; 3]) -> Ramp {
  require signed_area(corners[0], corners[1], corners[2]) != 0

  [a, b, c] = corners
  area = signed_area(a, b, c)
  (to_b, to_c) = ((values[1] - values[0]) * area.sign(), (values[2] - values[0]) * area.sign())
  across = i128(to_b * (c.y - a.y) - to_c * (b.y - a.y))
  down = i128(to_c * (b.x - a.x) - to_b * (c.x - a.x))

  left = first_pixel_from(min(a.x, min(b.x, c.x)))
  top = first_pixel_from(min(a.y, min(b.y, c.y)))
  at_top_left = i128(values[0]) * i128(area.abs())
    + across * i128(center_of(left) - a.x)
    + down * i128(center_of(top) - a.y)

  per_column = in_texels(across * subpixels, area.abs())
  per_row = in_texels(down * subpixels, area.abs())
  origin = in_texels(at_top_left, area.abs()) -% per_column *% u64(left) -% per_row *% u64(top)
  Ramp { origin, per_column, per_row }
}

// Converts a fraction of subpixels to a texture coordinate, rounding up.
fn in_texels(numerator: i128, denominator: Int) -> u64 {
  scaled = numerator * ((1 << fraction_bits) / subpixels)
  dividend = if scaled > 0 { scaled + i128(denominator - 1) } else { scaled }
  u64.wrap(dividend / i128(denominator))
}

// Returns the coordinate at the center of a pixel.
pub inline fn Ramp.at(self, column: Int, row: Int) -> u64 {
  @origin +% @per_column *% u64.wrap(column) +% @per_row *% u64.wrap(row)
}
