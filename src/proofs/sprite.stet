// How far the crop has got, partway through its loops, and why it moves with the pose.

part of sprite

// Whether the buffers have just the first rows of an area of the canvas.
spec fn has_rows(rgba: [u8], layers: [Layer], canvas: Canvas, area: Area, rows: Int) -> Bool {
  layers.size == rows * (area.right - area.left)
    and rgba.size == 4 * layers.size
    and every i in 0..layers.size { has_pixel(rgba, layers, canvas, area, i) }
}

spec fn has_pixel(rgba: [u8], layers: [Layer], canvas: Canvas, area: Area, index: Int) -> Bool {
  if area.right <= area.left { return false }

  spec x = area.left + index % (area.right - area.left)
  spec y = area.top + index / (area.right - area.left)
  has_le32(rgba, 4 * index, canvas.color_at(x, y)) and layers.get(index) == canvas.layer_at(x, y)
}

// Whether an area is the box around what shows above a row.
spec fn is_area_above(area: Area, canvas: Canvas, row: Int) -> Bool {
  (every x: Int {
    every y: Int {
      y >= row
        or canvas.color_at(x, y) == clear
        or (area.left <= x < area.right and area.top <= y < area.bottom)
    }
  })
    and if area.bottom == 0 {
      area.left == canvas.width and area.top == canvas.height and area.right == 0
    } else {
      0 <= area.left < area.right <= canvas.width
        and 0 <= area.top < area.bottom <= row
        and shows_in_column(canvas, area.left)
        and shows_in_column(canvas, area.right - 1)
        and shows_in_row(canvas, area.top)
        and shows_in_row(canvas, area.bottom - 1)
    }
}

internal proof fn crop_moves(
  canvas: Canvas,
  area: Area,
  moved: Area,
  foot: Point,
  moved_foot: Point,
  order: [Int],
  right: Int,
  down: Int,
) {
  require canvas.is_sound(), canvas.layer_map().has_no_layer_past(order.size)
  require moved.is_moved(area, right, down), moved_foot.is_moved(foot, right, down)

  claim if crop(canvas, area.left, area.top, foot, order) returns before {
    crop(canvas, moved.left, moved.top, moved_foot, order) returns after
      and after.is_moved(before, right, down)
  }

  claim (crop(canvas, moved.left, moved.top, moved_foot, order) fails)
    == (crop(canvas, area.left, area.top, foot, order) fails)
}

internal proof fn cut_keeps_pixels(
  cut: Sprite,
  canvas: Canvas,
  area: Area,
  order: [Int],
  x: Int,
  y: Int,
) {
  require canvas.is_sound(), cut.is_cut_from(canvas, area.left, area.top, order)

  claim cut.color_in_pose(x, y) == straightened(canvas.color_at(x - area.left, y - area.top))
  claim cut.part_in_pose(x, y) == order.get(canvas.layer_at(x - area.left, y - area.top) - 1)
}
