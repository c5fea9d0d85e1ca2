// A finished picture of a pose, cropped from its canvas.

import masks
import ./bitmap { Bitmap }
import ./canvas { Canvas, Layer, background, block }
import ./pixel { Pixel, alpha_of, clear, straightened }
import ./point { OutOfRange, PixelCoordinate, Point, subpixels }

// `left` and `top` say where the image's corner is in the pose's coordinates. `foot` is measured
// from that corner, and may be outside the image. If nothing shows, the image is 0 by 0, at the
// foot.
pub type Sprite {
  pub readonly image: Bitmap,
  pub readonly left: Int,
  pub readonly top: Int,
  pub readonly foot: Point,
  layers: List<Layer>,
  order: List<Int>,
}

pub Sprite is Equal

// Returns the nearest part that has solid paint at a pixel of the image, even if it's under ink.
pub fn Sprite.part_at(self, x: Int, y: Int) -> Int? {
  if not (0 <= x < @image.width and 0 <= y < @image.height) { return none }
  layer = @layers[y * @image.width + x]
  if layer == background { none } else { @order[Int(layer) - 1] }
}

// The columns left..right of the rows top..bottom.
internal data Area {
  left: PixelCoordinate,
  top: PixelCoordinate,
  right: PixelCoordinate,
  bottom: PixelCoordinate,
}

// Cuts a sprite from a canvas whose corner is at (left, top) in the pose's coordinates.
internal simd fn crop(take canvas: Canvas, left: Int, top: Int, foot: Point, order: [Int]) -> Sprite
    fails OutOfRange {
  area = visible_area(canvas) else return empty(foot)

  straighten(edit canvas.colors)

  var rgba = List<u8>(), layers = List<Layer>()
  size = (area.right - area.left) * (area.bottom - area.top)
  rgba.reserve_exact(4 * size)
  layers.reserve_exact(size)
  for row in area.top..area.bottom {
    (from, to) = (row * canvas.width + area.left, row * canvas.width + area.right)
    rgba.put_le32s(canvas.colors[from..to], color => color)
    layers.extend(canvas.layers[from..to])
  }

  image = Bitmap(area.right - area.left, area.bottom - area.top, rgba) catch _ {
    panic("the area is within the canvas")
  }

  (x, y) = (left + area.left, top + area.top)
  Sprite { image, left: x, top: y, foot: foot.moved(-x, -y), layers, order: copy order }
}

internal fn empty(foot: Point) -> Sprite {
  (x, y) = (foot.subpixel_x, foot.subpixel_y)
  Sprite {
    image: Bitmap(0, 0, []) catch _ { panic("a bitmap can be empty") },
    left: x.floor_div(subpixels),
    top: y.floor_div(subpixels),
    foot: Point { subpixel_x: x.floor_mod(subpixels), subpixel_y: y.floor_mod(subpixels) },
    layers: [],
    order: [],
  }
}

// Undoes the premultiplication, and skips the blocks that have only clear and opaque pixels. Any
// pixels after the last whole block are the canvas's spare ones.
inline fn straighten(edit colors: [Pixel]) {
  for at in 0..=colors.size - block by block {
    edit pixels = colors[at..at + block]
    if masks.bitmask_x32(k => alpha_of(pixels[k]) -% 1 < 254) == 0 { continue }
    for edit pixel in pixels { pixel = straightened(pixel) }
  }
}

inline fn visible_area(canvas: Canvas) -> Area? {
  var area = Area { left: canvas.width, top: canvas.height, right: 0, bottom: 0 }
  for row in 0..canvas.height {
    colors = canvas.colors[row * canvas.width..(row + 1) * canvas.width]
    first = colors.find_where(color => color != clear) else continue
    last = colors.find_last_where(color => color != clear) else panic("there is a first")
    area = Area {
      left: min(area.left, first),
      top: min(area.top, row),
      right: max(area.right, last + 1),
      bottom: row + 1,
    }
  }

  if area.bottom > 0 { area } else { none }
}
