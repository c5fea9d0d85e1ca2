// Why the two channels that share a word don't disturb each other.

part of pixel

proof fn sum_has_no_carries(a: Pixel, b: Pixel) {
  require every k in 0..4 { channel(a, k) + channel(b, k) <= 255 }
  claim every k in 0..4 { channel(a +% b, k) == channel(a, k) + channel(b, k) }
}

spec fn is_pair(pair: u32) -> Bool { pair % 65_536 <= 255 and pair / 65_536 <= 255 }

proof fn pairs_have_the_channels(pixel: Pixel) {
  spec low = pixel & red_and_blue
  spec high = (pixel >> 8) & red_and_blue
  claim low % 65_536 == channel(pixel, 0) and low / 65_536 == channel(pixel, 2) by bits
  claim high % 65_536 == channel(pixel, 1) and high / 65_536 == channel(pixel, 3) by bits
}

proof fn high_bytes_are_joined(low: u32, high: u32) {
  spec pixel = ((low >> 8) & red_and_blue) | (high & ~red_and_blue)
  claim channel(pixel, 0) == low % 65_536 / 256 and channel(pixel, 2) == low / 65_536 / 256 by bits
  claim channel(pixel, 1) == high % 65_536 / 256
    and channel(pixel, 3) == high / 65_536 / 256 by bits
}

proof fn halves_are_divided(product: u32) {
  spec low = product % 65_536
  spec high = product / 65_536

  require low <= 255 * 255 + 128, high <= 255 * 255 + 128

  claim ((product +% ((product >> 8) & red_and_blue)) >> 8) & red_and_blue
    == (low + low / 256) / 256 + 65_536 * ((high + high / 256) / 256) by bits
}

proof fn shifts_divide_by_255(n: Int) {
  require 0 <= n <= 255 * 255
  claim (n + 128 + (n + 128) / 256) / 256 == (n + 127) / 255
}
