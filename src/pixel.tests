fn channels(pixel: u32) -> List<Int> { pixel.le_bytes().map(byte => Int(byte)) }

fn rounded(numerator: Int, denominator: Int) -> Int {
  (2 * numerator + denominator) / (2 * denominator)
}

test "fading rounds every channel to the nearest, at every level" {
  for level in 0..256 {
    pixel = u32(level | ((255 - level) << 8) | (level << 16) | ((level ^ 85) << 24))
    for amount in 0..256 {
      expect channels(faded(pixel, u32(amount)))
        == channels(pixel).map(n => rounded(n * amount, 255))
    }
  }
}

test "blending adds what shows through, and carries nothing between channels" (a: Color, b: Color) {
  (front, back) = (channels(premultiplied(a)), channels(premultiplied(b)))
  blended = channels(over(premultiplied(a), premultiplied(b)))
  expect blended == List.filled_by(4, i => front[i] + rounded(back[i] * (255 - front[3]), 255))
  expect blended.all(channel => channel <= blended[3])
}

test "straightening rounds every possible channel to the nearest" {
  for alpha in 1..256 {
    for level in 0..=alpha {
      pixel = u32(level | ((alpha - level) << 8) | ((level / 2) << 16) | (alpha << 24))
      expect channels(straightened(pixel))
        == channels(pixel).map(n => rounded(n * 255, alpha))[..3] + [alpha]
    }
  }
}

test "mixing rounds every channel to the nearest" (a: u32, b: u32, share: u8) {
  expected = List.filled_by(
    4,
    i => rounded(channels(a)[i] * (256 - Int(share)) + channels(b)[i] * share, 256),
  )
  expect channels(mixed(a, b, share)) == expected
}
