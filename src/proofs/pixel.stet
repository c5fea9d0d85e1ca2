// Why the two channels that share a word don't disturb each other.

part of pixel

proof fn sum_has_no_carries(a: Pixel, b: Pixel) {
  require every k in 0..4 { channel(a, k) + channel(b, k) <= 255 }
  claim every k in 0..4 { channel(a +% b, k) == channel(a, k) + channel(b, k) }
}

spec fn is_pair(pair: u32) -> Bool { pair % 65_536 <= 255 and pair / 65_536 <= 255 }

proof fn high_bytes_are_joined(low: u32, high: u32) {
  spec pixel = ((low >> 8) & red_and_blue) | (high & ~red_and_blue)
  claim channel(pixel, 0) == low % 65_536 / 256 and channel(pixel, 2) == low / 65_536 / 256 by bits
  claim channel(pixel, 1) == high % 65_536 / 256
    and channel(pixel, 3) == high / 65_536 / 256 by bits
}
