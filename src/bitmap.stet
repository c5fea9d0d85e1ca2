// Pictures, as they're passed in and out of the package.

import ./point { Side, max_side }

// The channels aren't premultiplied by alpha.
pub data Color { red: u8, green: u8, blue: u8, alpha: u8 = 255 }

// `rgba` has four bytes for each pixel, row by row from the top, as a PNG decoder gives them.
pub type Bitmap { pub readonly width: Side, pub readonly height: Side, pub readonly rgba: List<u8> }
  where rgba.size == width * height * 4

pub type BadBitmap = bad_size | wrong_byte_count

BadBitmap is Shown {
  fn text(self) -> Text {
    match self {
      :bad_size => "a bitmap's width and height have to be from 0 to {max_side}"
      :wrong_byte_count => "a bitmap needs exactly four bytes for each pixel"
    }
  }
}

pub Bitmap is Equal

pub fn Bitmap.new(width: Int, height: Int, take rgba: List<u8>) -> Bitmap fails BadBitmap {
  if not is_side(width) or not is_side(height) { fail :bad_size }
  if rgba.size != width * height * 4 { fail :wrong_byte_count }
  Bitmap { width, height, rgba }
}

// Makes a bitmap by asking for the color at each x and y.
pub fn Bitmap.painted(width: Int, height: Int, color_at: fn(Int, Int) -> Color) -> Bitmap
    fails BadBitmap {
  if not is_side(width) or not is_side(height) { fail :bad_size }

  var rgba = List<u8>()
  for y in 0..height {
    for x in 0..width {
      color = color_at(x, y)
      rgba.extend([color.red, color.green, color.blue, color.alpha])
    }
  }

  Bitmap { width, height, rgba }
}

fn is_side(pixels: Int) -> Bool { 0 <= pixels <= max_side }

// Returns none outside the bitmap.
pub fn Bitmap.get(self, x: Int, y: Int) -> Color? {
  claim (result is not none) == (0 <= x < @width and 0 <= y < @height)

  if not (0 <= x < @width and 0 <= y < @height) { return none }
  at = (y * @width + x) * 4
  Color { red: @rgba[at], green: @rgba[at + 1], blue: @rgba[at + 2], alpha: @rgba[at + 3] }
}
