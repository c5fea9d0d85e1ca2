// Arithmetic on packed pixels. Two channels at a time share each multiplication.

import ./bitmap { Color }

// Red is the low byte and alpha the high one. The colors are premultiplied, so none exceeds alpha.
pub type Pixel = u32

pub const clear: Pixel = 0

const red_and_blue: u32 = 0x00ff_00ff

pub inline fn alpha_of(pixel: Pixel) -> u32 { pixel >> 24 }

pub fn premultiplied(color: Color) -> Pixel {
  opaque = u32(color.red) | (u32(color.green) << 8) | (u32(color.blue) << 16) | 0xff00_0000
  faded(opaque, color.alpha)
}

// Returns the color's bytes, without premultiplication, as a little-endian number.
pub inline fn straightened(pixel: Pixel) -> u32 {
  alpha = alpha_of(pixel)
  divisor = max(alpha, 1)  // A clear pixel's colors are 0, and stay so.
  var color = alpha << 24
  for shift in [0, 8, 16] {
    color |= ((((pixel >> shift) & 255) * 255 + alpha / 2) / divisor) <<% shift
  }

  color
}

// Lays one pixel over another.
pub inline fn over(front: Pixel, back: Pixel) -> Pixel {
  // Opaque paint hides what's behind it, and clear paint leaves it exactly as it was.
  claim if alpha_of(front) == 255 { result == front }
  claim if front == clear { result == back }

  front +% faded(back, 255 - alpha_of(front))
}

// Multiplies each channel by amount / 255, rounding to the nearest.
inline fn faded(pixel: Pixel, amount: u32) -> Pixel {
  faded_pair(pixel & red_and_blue, amount) | (faded_pair((pixel >> 8) & red_and_blue, amount) <<% 8)
}

inline fn faded_pair(pair: u32, amount: u32) -> u32 {
  product = pair *% amount +% 0x0080_0080
  ((product +% ((product >> 8) & red_and_blue)) >> 8) & red_and_blue
}

// Goes `share` 256ths of the way from a to b, rounding each channel to the nearest.
pub inline fn mixed(a: Pixel, b: Pixel, share: u32) -> Pixel {
  low = mixed_pair(a & red_and_blue, b & red_and_blue, share)
  high = mixed_pair((a >> 8) & red_and_blue, (b >> 8) & red_and_blue, share)
  ((low >> 8) & red_and_blue) | (high & ~red_and_blue)
}

inline fn mixed_pair(a: u32, b: u32, share: u32) -> u32 {
  (a <<% 8) +% (b -% a) *% share +% 0x0080_0080
}
