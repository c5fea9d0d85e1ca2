// A finished picture of a pose, cropped from its canvas.

part proofs/sprite

import masks
import ./bitmap { Bitmap }
import ./boxes { Area, Window }
import ./canvas { Canvas, Layer, LayerMap, background, block }
import ./pixel { Pixel, alpha_of, clear, is_premultiplied, straightened }
import ./point { OutOfRange, PixelCoordinate, Point, Side, max_side, subpixels }

// `left` and `top` say where the image's corner is in the pose's coordinates. `foot` is measured
// from that corner, and may be outside the image. If nothing shows, the image is 0 by 0, at the
// foot.
pub type Sprite {
  pub readonly image: Bitmap,
  pub readonly left: Int,
  pub readonly top: Int,
  pub readonly foot: Point,
  layers: List<Layer>,
  order: List<Int>,
}
  claim @layers.size == @image.width * @image.height
  claim every layer in @layers { layer <= @order.size }

pub Sprite is Equal

spec fn Sprite.layer_at(self, x: Int, y: Int) -> Layer {
  LayerMap { width: @image.width, height: @image.height, layers: @layers }.at(x, y)
}

// The part at a pixel of the pose.
internal spec fn Sprite.part_in_pose(self, x: Int, y: Int) -> Int? {
  @order.get(@layer_at(x - @left, y - @top) - 1)
}

// The four bytes at a pixel of the pose, which is clear if it's outside the image.
internal spec fn Sprite.color_in_pose(self, x: Int, y: Int) -> u32 {
  spec (column, row) = (x - @left, y - @top)
  if not (0 <= column < @image.width and 0 <= row < @image.height) { return clear }
  @image.rgba.le32(4 * (row * @image.width + column)) else clear
}

// Returns the nearest part that's solid at a pixel of the image, even if it's under ink. Where two
// joined parts are only solid together, that's the farther one.
pub fn Sprite.part_at(self, x: Int, y: Int) -> Int? {
  claim (result is none) == (@layer_at(x, y) == background)
  claim if result is some(part) { part == @order[@layer_at(x, y) - 1] }

  if not (0 <= x < @image.width and 0 <= y < @image.height) { return none }
  layer = @layers[y * @image.width + x]
  if layer == background { none } else { @order[Int(layer) - 1] }
}

// Whether this has all that shows on a canvas whose corner is at (left, top), with no empty border.
// `order` says which part each of the canvas's layers is.
internal spec fn Sprite.is_cut_from(
  self,
  canvas: Canvas,
  left: Int,
  top: Int,
  order: [Int],
) -> Bool {
  if @image.width == 0 { return @image.height == 0 and is_blank(canvas) }

  @order == order
    and is_copy(@image, @layers, canvas, @left - left, @top - top)
    and is_tight(
      canvas,
      @left - left,
      @top - top,
      @left - left + @image.width,
      @top - top + @image.height,
    )
}

// Whether this is another sprite, with nothing changed but its place.
pub spec fn Sprite.is_moved(self, from: Sprite, right: Int, down: Int) -> Bool {
  @left == from.left + right
    and @top == from.top + down
    and @image == from.image
    and @foot == from.foot
    and @layers == from.layers
    and @order == from.order
}

// Whether the foot is at a point of the pose.
internal spec fn Sprite.stands_at(self, point: Point) -> Bool { point.is_moved(@foot, @left, @top) }

// Whether a point is in range of every pixel of a canvas whose corner is at (left, top).
internal spec fn is_near(point: Point, left: Int, top: Int) -> Bool {
  spec limit = ((1 << 32) - max_side) * subpixels
  (point.subpixel_x - left * subpixels).abs() <= limit
    and (point.subpixel_y - top * subpixels).abs() <= limit
}

spec fn is_blank(canvas: Canvas) -> Bool {
  every x: Int {
    every y: Int { canvas.color_at(x, y) == clear }
  }
}

// Whether an image and its layers have a canvas's pixels from (left, top) on, without the
// premultiplication.
spec fn is_copy(image: Bitmap, layers: [Layer], canvas: Canvas, left: Int, top: Int) -> Bool {
  every y in 0..image.height {
    every x in 0..image.width {
      has_le32(
        image.rgba,
        4 * (y * image.width + x),
        straightened(canvas.color_at(left + x, top + y)),
      ) and layers.get(y * image.width + x) == canvas.layer_at(left + x, top + y)
    }
  }
}

// Whether nothing shows outside a box, and something does on each of its sides.
spec fn is_tight(canvas: Canvas, left: Int, top: Int, right: Int, bottom: Int) -> Bool {
  (every x: Int {
    every y: Int {
      canvas.color_at(x, y) == clear or (left <= x < right and top <= y < bottom)
    }
  })
    and shows_in_column(canvas, left)
    and shows_in_column(canvas, right - 1)
    and shows_in_row(canvas, top)
    and shows_in_row(canvas, bottom - 1)
}

spec fn shows_in_column(canvas: Canvas, x: Int) -> Bool {
  any y in 0..canvas.height { alpha_of(canvas.color_at(x, y)) > 0 }
}

spec fn shows_in_row(canvas: Canvas, y: Int) -> Bool {
  any x in 0..canvas.width { alpha_of(canvas.color_at(x, y)) > 0 }
}

// Cuts a sprite from a canvas whose corner is at (left, top) in the pose's coordinates.
internal fn crop(
  take canvas: Canvas,
  left: PixelCoordinate,
  top: PixelCoordinate,
  foot: Point,
  order: [Int],
) -> Sprite fails OutOfRange {
  proved require canvas.is_sound(), canvas.layer_map().has_no_layer_past(order.size)
  claim if succeeds {
    result.is_cut_from(old canvas, left, top, order) and result.stands_at(foot)
  }

  claim succeeds or not is_near(foot, left, top)

  clipping = clip(canvas) else return empty(foot)
  (x, y) = (left + clipping.left, top + clipping.top)
  Sprite {
    image: take clipping.image,
    left: x,
    top: y,
    foot: foot.moved(-x, -y),
    layers: take clipping.layers,
    order: copy order,
  }
}

internal fn empty(foot: Point) -> Sprite {
  claim result.image.width == 0 and result.image.height == 0 and result.stands_at(foot)

  (x, y) = (foot.subpixel_x, foot.subpixel_y)
  Sprite {
    image: Bitmap(0, 0, []) catch _ { never },
    left: x.floor_div(subpixels),
    top: y.floor_div(subpixels),
    foot: Point { subpixel_x: x.floor_mod(subpixels), subpixel_y: y.floor_mod(subpixels) },
    layers: [],
    order: [],
  }
}

// What shows of a canvas, and where on the canvas that was.
data Clipping { image: Bitmap, layers: List<Layer>, left: Side, top: Side }

simd fn clip(take canvas: Canvas) -> Clipping? {
  proved require canvas.is_sound()

  claim if result is none { is_blank(old canvas) }
  claim if result is some(cut) {
    cut.image.width > 0
      and cut.layers.size == cut.image.width * cut.image.height
      and is_copy(cut.image, cut.layers, old canvas, cut.left, cut.top)
      and is_tight(
        old canvas,
        cut.left,
        cut.top,
        cut.left + cut.image.width,
        cut.top + cut.image.height,
      )
  }

  claim every last: Int {
    if result is some(cut) and (old canvas).layer_map().has_no_layer_past(last) {
      every layer in cut.layers { layer == background or layer <= last }
    }
  }

  window = try visible_window(canvas)
  straighten(edit canvas.colors)
  prove every x: Int {
    every y: Int {
      canvas.color_at(x, y) == straightened((old canvas).color_at(x, y))
    }
  }

  copy_out(canvas, window)
}

inline fn copy_out(canvas: Canvas, window: Window) -> Clipping {
  proved require 0 <= window.left < window.right <= canvas.width,
    0 <= window.top < window.bottom <= canvas.height

  claim result.left == window.left and result.image.width == window.right - window.left
  claim result.top == window.top and result.image.height == window.bottom - window.top
  claim has_rows(result.image.rgba, result.layers, canvas, window, window.bottom - window.top)

  (width, height) = (window.right - window.left, window.bottom - window.top)
  var rgba = List<u8>(), layers = List<Layer>()
  rgba.reserve_exact(4 * width * height)
  layers.reserve_exact(width * height)
  for row in window.top..window.bottom { copy_row(canvas, window, row, edit rgba, edit layers) }

  image = Bitmap(width, height, rgba) catch _ { never }
  Clipping { image, layers, left: window.left, top: window.top }
}

inline fn copy_row(
  canvas: Canvas,
  window: Window,
  row: Side,
  edit rgba: List<u8>,
  edit layers: List<Layer>,
) {
  proved require 0 <= window.left < window.right <= canvas.width,
    0 <= window.top <= row < canvas.height
  proved require has_rows(rgba, layers, canvas, window, row - window.top)
  claim has_rows(rgba, layers, canvas, window, row - window.top + 1)

  (from, to) = (row * canvas.width + window.left, row * canvas.width + window.right)
  rgba.put_le32s(canvas.colors[from..to], color => color)
  layers.extend(canvas.layers[from..to])

  spec start = old layers.size
  spec width = window.right - window.left

  prove every i in start..start + width { has_pixel(rgba, layers, canvas, window, i) }
}

// Undoes the premultiplication, and skips the blocks that have only clear and opaque pixels. Any
// pixels after the last whole block are the canvas's spare ones.
inline fn straighten(edit colors: [Pixel]) {
  claim every i in 0..colors.size - block {
    if is_premultiplied((old colors)[i]) { colors[i] == straightened((old colors)[i]) }
  }

  var at = 0
  while at <= colors.size - block {
    invariant 0 <= at <= colors.size and colors[at..] == (old colors)[at..]

    straighten_block(edit colors[at..at + block])
    at += block
  }
}

inline fn straighten_block(edit pixels: [Pixel]) {
  require pixels.size == block
  claim every k in 0..block {
    if is_premultiplied((old pixels)[k]) { pixels[k] == straightened((old pixels)[k]) }
  }

  if masks.bitmask_x32(k => alpha_of(pixels[k]) -% 1 < 254) == 0 { return }
  for edit pixel in pixels { pixel = straightened(pixel) }
}

inline fn visible_window(canvas: Canvas) -> Window? {
  proved require canvas.is_sound()

  claim if result is none { is_blank(canvas) }
  claim if result is some(window) {
    0 <= window.left < window.right <= canvas.width
      and 0 <= window.top < window.bottom <= canvas.height
      and is_tight(canvas, window.left, window.top, window.right, window.bottom)
  }

  var window = Window { left: canvas.width, top: canvas.height, right: 0, bottom: 0 }
  for row in 0..canvas.height {
    invariant is_window_above(window, canvas, row)

    (first, last) = ends_of_row(canvas, row) else continue
    window = Window {
      left: min(window.left, first),
      top: min(window.top, row),
      right: max(window.right, last + 1),
      bottom: row + 1,
    }
  }

  if window.bottom > 0 { window } else { none }
}

// Returns the first and last columns that show in a row.
inline fn ends_of_row(canvas: Canvas, row: Side) -> (Int, Int)? {
  proved require row < canvas.height, canvas.is_sound()

  claim every x: Int {
    canvas.color_at(x, row) == clear or (result is some((first, last)) and first <= x <= last)
  }

  claim if result is some((first, last)) {
    0 <= first <= last < canvas.width
      and alpha_of(canvas.color_at(first, row)) > 0
      and alpha_of(canvas.color_at(last, row)) > 0
  }

  colors = canvas.colors[row * canvas.width..(row + 1) * canvas.width]
  first = try colors.find_where(color => color != clear)
  (first, colors.find_last_where(color => color != clear) else never)
}
