// How far the crop has got, partway through its loops, and why it moves with the pose.

part of sprite

// Whether the buffers have just the first rows of a window of the canvas.
spec fn has_rows(rgba: [u8], layers: [Layer], canvas: Canvas, window: Window, rows: Int) -> Bool {
  layers.size == rows * (window.right - window.left)
    and rgba.size == 4 * layers.size
    and every i in 0..layers.size { has_pixel(rgba, layers, canvas, window, i) }
}

spec fn has_pixel(rgba: [u8], layers: [Layer], canvas: Canvas, window: Window, index: Int) -> Bool {
  if window.right <= window.left { return false }

  spec x = window.left + index % (window.right - window.left)
  spec y = window.top + index / (window.right - window.left)
  has_le32(rgba, 4 * index, canvas.color_at(x, y)) and layers.get(index) == canvas.layer_at(x, y)
}

// Whether a window is the box around what shows above a row.
spec fn is_window_above(window: Window, canvas: Canvas, row: Int) -> Bool {
  (every x: Int {
    every y: Int {
      y >= row
        or canvas.color_at(x, y) == clear
        or (window.left <= x < window.right and window.top <= y < window.bottom)
    }
  })
    and if window.bottom == 0 {
      window.left == canvas.width and window.top == canvas.height and window.right == 0
    } else {
      0 <= window.left < window.right <= canvas.width
        and 0 <= window.top < window.bottom <= row
        and shows_in_column(canvas, window.left)
        and shows_in_column(canvas, window.right - 1)
        and shows_in_row(canvas, window.top)
        and shows_in_row(canvas, window.bottom - 1)
    }
}

internal proof fn crop_moves(
  canvas: Canvas,
  area: Area,
  moved: Area,
  foot: Point,
  moved_foot: Point,
  order: [Int],
  right: Int,
  down: Int,
) {
  require canvas.is_sound(), canvas.layer_map().has_no_layer_past(order.size)
  require moved.is_moved(area, right, down), moved_foot.is_moved(foot, right, down)

  claim if crop(canvas, area.left, area.top, foot, order) returns before {
    crop(canvas, moved.left, moved.top, moved_foot, order) returns after
      and after.is_moved(before, right, down)
  }

  claim (crop(canvas, moved.left, moved.top, moved_foot, order) fails)
    == (crop(canvas, area.left, area.top, foot, order) fails)
}

internal proof fn cut_keeps_pixels(
  cut: Sprite,
  canvas: Canvas,
  area: Area,
  order: [Int],
  x: Int,
  y: Int,
) {
  require canvas.is_sound(), cut.is_cut_from(canvas, area.left, area.top, order)

  claim cut.color_in_pose(x, y) == straightened(canvas.color_at(x - area.left, y - area.top))
  claim cut.part_in_pose(x, y) == order.get(canvas.layer_at(x - area.left, y - area.top) - 1)
}
