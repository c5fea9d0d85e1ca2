test "pixels are stored as RGBA, row by row" {
  bitmap = Bitmap.painted(2, 2, (x, y) => Color { red: u8(x), green: u8(y), blue: 7 })
  expect bitmap == Bitmap(2, 2, [0, 0, 7, 255, 1, 0, 7, 255, 0, 1, 7, 255, 1, 1, 7, 255])
  expect bitmap.get(1, 0) == Color { red: 1, green: 0, blue: 7 }
  expect bitmap.get(each(-1, 2), 0) is none and bitmap.get(0, each(-1, 2)) is none
}

test "a size that's impossible, or doesn't match the bytes, is refused" {
  bad = each(-1, max_side + 1, Int.max_value())
  expect Bitmap(bad, 0, []) fails :bad_size
  expect Bitmap(0, bad, []) fails :bad_size
  expect Bitmap.painted(bad, bad, (_, _) => Color { red: 0, green: 0, blue: 0 }) fails :bad_size
  expect Bitmap(1, 1, [1, 2, 3]) fails :wrong_byte_count
}
