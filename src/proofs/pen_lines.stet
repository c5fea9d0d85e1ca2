// Why the running maximums and the skipped pixels give what the rule asks for.

part of pen_lines

// The rule `has_line`, in terms of the Pen and the Joins that the code has.
spec fn is_lined(map: LayerMap, pen: Pen, joins: Joins, x: Int, y: Int) -> Bool {
  any near_x: Int {
    any near_y: Int {
      pen.touches(near_x - x, near_y - y)
        and calls_for_line(map.at(near_x, near_y), map.at(x, y), joins, x, y)
    }
  }
}

// Whether a layer draws its line on the pixel (x, y), whose own layer is `own`.
spec fn calls_for_line(layer: Layer, own: Layer, joins: Joins, x: Int, y: Int) -> Bool {
  layer > own and (own == background or not joins.holds(own, layer, x, y))
}

// Likewise for `with_pen`.
spec fn inked(color: Pixel, map: LayerMap, pen: Pen, joins: Joins, x: Int, y: Int) -> Pixel {
  opaque

  if is_lined(map, pen, joins, x, y) {
    over(pen.color, color)
  } else if is_rim(map, x, y) {
    over(color, pen.color)
  } else {
    color
  }
}

// Whether the pixels before (column, row), in reading order, have been inked, and no others have.
spec fn is_inked_before(
  canvas: Canvas,
  before: Canvas,
  pen: Pen,
  joins: Joins,
  column: Int,
  row: Int,
) -> Bool {
  every x: Int {
    every y: Int {
      spec color = before.color_at(x, y)
      canvas.color_at(x, y)
        == if before.has(x, y) and (y < row or (y == row and x < column)) {
          inked(color, before.layer_map(), pen, joins, x, y)
        } else {
          color
        }
    }
  }
}

spec fn has_clear_margins(layers: [Layer], margin: Int, width: Int) -> Bool {
  layers.size == width + 2 * margin
    and every i in 0..layers.size { margin <= i < margin + width or layers[i] == background }
}

// Whether a pixel can be skipped.
spec fn is_settled(color: Pixel, own: Layer, nearest: Layer) -> Bool {
  nearest <= own and (own == background or alpha_of(color) == 255)
}

// The largest layer in a column, within `band` rows of y.
spec fn nearest_in_band(map: LayerMap, x: Int, y: Int, band: Int) -> Layer {
  decreases max(band, 0)
  claim if x < 0 or x >= map.width { result == background }

  if band <= 0 { return map.at(x, y) }
  max(
    nearest_in_band(map, x, y, band - 1),
    max(map.at(x, max(y - band, 0)), map.at(x, min(y + band, map.height - 1))),
  )
}

// The largest layer under the nib's columns that are at least `offset` from its center.
spec fn nearest_beyond(map: LayerMap, pen: Pen, x: Int, y: Int, offset: Int) -> Layer {
  decreases max(pen.radius + 1 - offset, 0)

  if offset < 0 or offset > pen.radius { return background }
  spec band = pen.reach[offset]
  max(
    nearest_beyond(map, pen, x, y, offset + 1),
    max(nearest_in_band(map, x - offset, y, band), nearest_in_band(map, x + offset, y, band)),
  )
}

spec fn nearest_under(map: LayerMap, pen: Pen, x: Int, y: Int) -> Layer {
  nearest_beyond(map, pen, x, y, 0)
}

proof fn nib_shape(pen: Pen, dx: Int, dy: Int) {
  claim pen.touches(dx, dy) == (dx.abs() <= pen.radius and dy.abs() <= pen.reach[dx.abs()])
  claim pen.touches(dx, dy) == pen.touches(dy, dx)
}

proof fn nib_rows(pen: Pen, column: Int, row: Int) {
  claim every x: Int {
    every y: Int {
      pen.touches(x - column, y - row)
        == ((y - row).abs() <= pen.radius and (x - column).abs() <= pen.reach[(y - row).abs()])
    }
  }
}

proof fn band_is_largest(map: LayerMap, x: Int, y: Int, band: Int, near_y: Int) {
  require 0 <= y < map.height, (near_y - y).abs() <= band
  decreases band
  claim map.at(x, near_y) <= nearest_in_band(map, x, y, band)

  if (near_y - y).abs() < band { band_is_largest(map, x, y, band - 1, near_y) }
}

// A row of the band that has its largest layer.
spec fn row_of_nearest(map: LayerMap, x: Int, y: Int, band: Int) -> Int {
  require 0 <= y < map.height, band >= 0
  decreases band
  claim (result - y).abs() <= band and map.at(x, result) == nearest_in_band(map, x, y, band)

  if band == 0 { return y }
  spec (above, below) = (max(y - band, 0), min(y + band, map.height - 1))
  if map.at(x, above) == nearest_in_band(map, x, y, band) { return above }
  if map.at(x, below) == nearest_in_band(map, x, y, band) { return below }
  row_of_nearest(map, x, y, band - 1)
}

proof fn beyond_is_largest(map: LayerMap, pen: Pen, x: Int, y: Int, offset: Int, near_x: Int) {
  require 0 <= offset <= (near_x - x).abs() <= pen.radius
  decreases pen.radius - offset
  claim nearest_in_band(map, near_x, y, pen.reach[(near_x - x).abs()])
    <= nearest_beyond(map, pen, x, y, offset)

  if offset < (near_x - x).abs() { beyond_is_largest(map, pen, x, y, offset + 1, near_x) }
}

// A column of the nib that has its largest layer.
spec fn column_of_nearest(map: LayerMap, pen: Pen, x: Int, y: Int, offset: Int) -> Int {
  require 0 <= offset <= pen.radius
  decreases pen.radius - offset
  claim (result - x).abs() <= pen.radius
  claim nearest_in_band(map, result, y, pen.reach[(result - x).abs()])
    == nearest_beyond(map, pen, x, y, offset)

  spec nearest = nearest_beyond(map, pen, x, y, offset)
  prove nearest_beyond(map, pen, x, y, pen.radius + 1) == background
  if nearest_in_band(map, x - offset, y, pen.reach[offset]) == nearest { return x - offset }
  if nearest_in_band(map, x + offset, y, pen.reach[offset]) == nearest { return x + offset }
  column_of_nearest(map, pen, x, y, offset + 1)
}

proof fn nearest_is_largest(map: LayerMap, pen: Pen, x: Side, y: Side) {
  require y < map.height

  claim every near_x: Int {
    every near_y: Int {
      if pen.touches(near_x - x, near_y - y) {
        map.at(near_x, near_y) <= nearest_under(map, pen, x, y)
      }
    }
  } by {
    nib_shape(pen, near_x - x, near_y - y)
    band_is_largest(map, near_x, y, pen.reach[(near_x - x).abs()], near_y)
    beyond_is_largest(map, pen, x, y, 0, near_x)
  }

  claim any near_x: Int {
    any near_y: Int {
      pen.touches(near_x - x, near_y - y)
        and map.at(near_x, near_y) == nearest_under(map, pen, x, y)
    }
  }

  spec column = column_of_nearest(map, pen, x, y, 0)
  spec row = row_of_nearest(map, column, y, pen.reach[(column - x).abs()])
  nib_shape(pen, column - x, row - y)
}

proof fn nothing_to_ink(color: Pixel, map: LayerMap, pen: Pen, joins: Joins, x: Side, y: Side) {
  require y < map.height
  claim if is_settled(color, map.at(x, y), nearest_under(map, pen, x, y)) {
    inked(color, map, pen, joins, x, y) == color
  }

  nearest_is_largest(map, pen, x, y)
}

proof fn no_ink_outside(color: Pixel, map: LayerMap, pen: Pen, joins: Joins, x: Int, y: Int) {
  require map.has_margin(pen.radius)
  claim if not (0 <= x < map.width and 0 <= y < map.height) {
    inked(color, map, pen, joins, x, y) == color
  }
}
