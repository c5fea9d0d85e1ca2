// Arithmetic on packed pixels. Two channels at a time share each multiplication.

part proofs/pixel

import ./bitmap { Color }

// Red is the low byte and alpha the high one. The colors are premultiplied, so none exceeds alpha.
pub type Pixel = u32

pub const clear: Pixel = 0

const red_and_blue: u32 = 0x00ff_00ff

pub inline fn alpha_of(pixel: Pixel) -> u32 { pixel >> 24 }

// Red is channel 0, and alpha is 3.
pub spec fn channel(pixel: Pixel, k: Int) -> Int {
  match k {
    0 => pixel & 255
    1 => (pixel >> 8) & 255
    2 => (pixel >> 16) & 255
    else => pixel >> 24
  }
}

// The wrapping arithmetic below relies on this, or one channel would carry into the next.
pub spec fn is_premultiplied(pixel: Pixel) -> Bool {
  every k in 0..3 { channel(pixel, k) <= channel(pixel, 3) }
}

// `amount` 255ths of a level, to the nearest.
spec fn scaled(level: Int, amount: Int) -> Int { (level * amount + 127) / 255 }

pub fn premultiplied(color: Color) -> Pixel {
  claim channel(result, 0) == scaled(color.red, color.alpha)
  claim channel(result, 1) == scaled(color.green, color.alpha)
  claim channel(result, 2) == scaled(color.blue, color.alpha)
  claim channel(result, 3) == color.alpha and is_premultiplied(result)

  opaque = u32(color.red) | (u32(color.green) << 8) | (u32(color.blue) << 16) | 0xff00_0000
  faded(opaque, color.alpha)
}

// Returns the color's bytes, without premultiplication, as a little-endian number.
pub inline fn straightened(pixel: Pixel) -> u32 {
  claim alpha_of(pixel) < 255 or result == pixel
  claim pixel != clear or result == clear

  alpha = alpha_of(pixel)
  divisor = max(alpha, 1)  // A clear pixel's colors are 0, and stay so.
  var color = alpha << 24
  for shift in [0, 8, 16] {
    color |= ((((pixel >> shift) & 255) * 255 + alpha / 2) / divisor) <<% shift
  }

  color
}

// Lays one pixel over another.
pub inline fn over(front: Pixel, back: Pixel) -> Pixel {
  // Opaque paint hides what's behind it, and clear paint leaves it exactly as it was.
  claim if alpha_of(front) == 255 { result == front }
  claim if front == clear { result == back }

  front +% faded(back, 255 - alpha_of(front))
}

// Blending adds what shows through to each channel. So it never makes a pixel less opaque.
pub proof fn over_is_exact(front: Pixel, back: Pixel) {
  require is_premultiplied(front), is_premultiplied(back)

  claim every k in 0..4 {
    channel(over(front, back), k)
      == channel(front, k) + scaled(channel(back, k), 255 - channel(front, 3))
  }

  claim is_premultiplied(over(front, back))
  claim alpha_of(over(front, back)) >= max(alpha_of(front), alpha_of(back))

  spec rest = 255 - alpha_of(front)
  spec shown = faded(back, rest)
  prove every k in 0..4 { channel(shown, k) <= channel(shown, 3) <= rest }
  prove channel(shown, 3) + alpha_of(front) >= alpha_of(back)
  sum_has_no_carries(front, shown)
}

// Multiplies each channel by amount / 255, rounding to the nearest.
inline fn faded(pixel: Pixel, amount: u32) -> Pixel {
  claim if amount <= 255 {
    every k in 0..4 { channel(result, k) == scaled(channel(pixel, k), amount) }
  }

  faded_pair(pixel & red_and_blue, amount) | (faded_pair((pixel >> 8) & red_and_blue, amount) <<% 8)
}

inline fn faded_pair(pair: u32, amount: u32) -> u32 {
  claim if amount <= 255 and is_pair(pair) {
    result == scaled(pair % 65_536, amount) + 65_536 * scaled(pair / 65_536, amount)
  }

  product = pair *% amount +% 0x0080_0080
  proof if amount <= 255 and is_pair(pair) {
    spec (low, high) = (pair % 65_536 * amount, pair / 65_536 * amount)
    prove low <= 255 * 255 and high <= 255 * 255
    prove pair * amount == low + 65_536 * high
  }

  ((product +% ((product >> 8) & red_and_blue)) >> 8) & red_and_blue
}

// Goes `share` 256ths of the way from a to b, rounding each channel to the nearest.
pub inline fn mixed(a: Pixel, b: Pixel, share: u32) -> Pixel {
  claim if share <= 255 {
    every k in 0..4 {
      channel(result, k) == mix(channel(a, k), channel(b, k), share) / 256
    }
  }

  low = mixed_pair(a & red_and_blue, b & red_and_blue, share)
  high = mixed_pair((a >> 8) & red_and_blue, (b >> 8) & red_and_blue, share)
  proof high_bytes_are_joined(low, high)
  ((low >> 8) & red_and_blue) | (high & ~red_and_blue)
}

// In 256ths of a level, with a half added for the rounding.
spec fn mix(a: Int, b: Int, share: Int) -> Int { a * (256 - share) + b * share + 128 }

pub proof fn mixing_stays_premultiplied(a: Pixel, b: Pixel, share: u32) {
  require is_premultiplied(a), is_premultiplied(b), share <= 255
  claim is_premultiplied(mixed(a, b, share))
}

inline fn mixed_pair(a: u32, b: u32, share: u32) -> u32 {
  claim if share <= 255 and is_pair(a) and is_pair(b) {
    result % 65_536 == mix(a % 65_536, b % 65_536, share)
      and result / 65_536 == mix(a / 65_536, b / 65_536, share)
  }

  (a <<% 8) +% (b -% a) *% share +% 0x0080_0080
}
