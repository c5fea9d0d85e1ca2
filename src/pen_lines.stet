// Inks the lines with a plain pen, from the part-number buffer alone.
//
// There's one rule: a pixel is inked if a nearer part is within the pen's reach of it, and isn't
// joined to the pixel's own part there. Every part is nearer than the background, and none is
// joined to it, so that gives both the silhouette and the lines at overlaps. A line lies just
// outside the nearer part, and so it runs on from one kind to the other without a step.

part rules/pen_lines, proofs/pen_lines

import masks
import ./bitmap { Color }
import ./canvas { Canvas, Layer, LayerMap, are_neighbors, background, block, places_are_apart }
import ./joins { Circle, Joins, are_joined, is_between, is_in_circle, joins_of }
import ./layout { Layout }
import ./pixel { Pixel, alpha_of, over, premultiplied }
import ./point { Side }
import ./rim { is_on_rim, is_rim }

// The canvas needs a margin of background, as wide as the line.
internal fn ink_with_pen(edit canvas: Canvas, layout: Layout, ink: Color, width: Side) {
  spec map = old canvas.layer_map()
  proved require width > 0, canvas.layer_map().has_margin(width), layout.joins_its_layers()

  claim canvas.layer_map() == map
  claim every x: Int {
    every y: Int {
      canvas.color_at(x, y) == with_pen((old canvas).color_at(x, y), map, layout, ink, width, x, y)
    }
  }

  ink_rows(edit canvas, Pen(premultiplied(ink), width), joins_of(layout.circles))
}

// A round nib. At d pixels from its center, along either axis, it extends `reach[d]` along the
// other.
type Pen { color: Pixel, radius: Side, reach: List<Side> }
  claim @radius > 0 and @reach.size == @radius + 1
  claim every d in 0..@radius + 1 {
    is_on_nib(@radius, d, @reach[d]) and not is_on_nib(@radius, d, @reach[d] + 1)
  }

spec fn Pen.touches(self, dx: Int, dy: Int) -> Bool { is_on_nib(@radius, dx, dy) }

fn Pen.new(color: Pixel, radius: Side) -> Pen {
  require radius > 0
  claim result.color == color and result.radius == radius

  Pen { color, radius, reach: List.filled_by(radius + 1, d => reach_at(radius, d)) }
}

fn reach_at(radius: Side, d: Side) -> Side {
  require radius > 0, d <= radius
  claim is_on_nib(radius, d, result) and not is_on_nib(radius, d, result + 1)

  (radius * radius + radius - 1 - d * d).isqrt()
}

simd fn ink_rows(edit canvas: Canvas, pen: Pen, joins: Joins) {
  spec map = old canvas.layer_map()
  proved require canvas.layer_map().has_margin(pen.radius)

  claim canvas.layer_map() == map

  // This covers the pixels outside the canvas too, so no line is cut off.
  claim every x: Int {
    every y: Int {
      canvas.color_at(x, y) == inked((old canvas).color_at(x, y), map, pen, joins, x, y)
    }
  } by {
    no_ink_outside((old canvas).color_at(x, y), map, pen, joins, x, y)
  }

  width = canvas.width
  var nearest = List.filled(width + block, background)
  var scratch = List.filled(width + 2 * pen.radius, background)
  for row in 0..canvas.height {
    // The rows above have been inked, and the rest are as they were painted.
    invariant is_inked_before(canvas, old canvas, pen, joins, 0, row)

    find_nearest(canvas, pen, row, edit scratch, edit nearest[..width])
    var start = 0
    while start < width {
      invariant is_inked_before(canvas, old canvas, pen, joins, start, row)

      ink_block(edit canvas, pen, joins, start, row, nearest[start..start + block])
      start += block
    }
  }
}

// Inks the pixels of one row from `start` on, for a block or to the row's end.
inline fn ink_block(
  edit canvas: Canvas,
  pen: Pen,
  joins: Joins,
  start: Side,
  row: Side,
  nearest: [Layer],
) {
  require nearest.size == block

  spec map = old canvas.layer_map()
  proved require canvas.has(start, row), canvas.layer_map().has_margin(pen.radius)
  proved require every k in 0..min(block, canvas.width - start) {
    nearest[k] == nearest_under(canvas.layer_map(), pen, start + k, row)
  }

  claim canvas.layer_map() == map
  claim every x: Int {
    every y: Int {
      spec color = (old canvas).color_at(x, y)
      canvas.color_at(x, y)
        == if y == row and start <= x < min(start + block, canvas.width) {
          inked(color, map, pen, joins, x, y)
        } else {
          color
        }
    }
  }

  var pending = candidates(canvas, start, row, nearest)
  prove every x in start..min(start + block, canvas.width) {
    if not has_bit(pending, x - start) {
      inked(canvas.color_at(x, row), map, pen, joins, x, row) == canvas.color_at(x, row)
    }
  } by {
    nothing_to_ink(canvas.color_at(x, row), map, pen, joins, x, row)
  }

  while pending != 0 {
    invariant every x: Int {
      every y: Int {
        spec color = (old canvas).color_at(x, y)
        canvas.color_at(x, y)
          == if y == row
              and start <= x < min(start + block, canvas.width)
              and not has_bit(pending, x - start) {
                inked(color, map, pen, joins, x, y)
              } else {
                color
              }
      }
    }

    k = masks.first_set_bit(pending)
    if start + k >= canvas.width { break }
    ink_pixel(edit canvas, pen, joins, start + k, row, nearest[k])
    pending = masks.clear_first_set_bit(pending)
  }
}

// Returns a bit for each pixel of a block that ink could change, which is seldom many. Either a
// nearer layer is under the pen, or the pixel is solid but not opaque.
inline fn candidates(canvas: Canvas, start: Side, row: Side, nearest: [Layer]) -> u64 {
  require nearest.size == block
  proved require canvas.has(start, row)

  claim result < 1 << block
  claim every x in start..min(start + block, canvas.width) {
    has_bit(result, x - start)
      or is_settled(canvas.color_at(x, row), canvas.layer_at(x, row), nearest[x - start])
  }

  at = row * canvas.width + start
  (layers, colors) = (canvas.layers[at..at + block], canvas.colors[at..at + block])
  behind = masks.bitmask_x32(k => nearest[k] > layers[k])
  solid = masks.bitmask_x32(k => layers[k] != background)
  opaque = masks.bitmask_x32(k => alpha_of(colors[k]) == 255)
  behind | (solid & ~opaque)
}

inline fn ink_pixel(
  edit canvas: Canvas,
  pen: Pen,
  joins: Joins,
  column: Side,
  row: Side,
  nearest: Layer,
) {
  spec map = old canvas.layer_map()
  proved require canvas.has(column, row), canvas.layer_map().has_margin(pen.radius)
  proved require nearest == nearest_under(canvas.layer_map(), pen, column, row)

  claim canvas.layer_map() == map
  claim every x: Int {
    every y: Int {
      spec color = (old canvas).color_at(x, y)
      canvas.color_at(x, y)
        == if x == column and y == row { inked(color, map, pen, joins, x, y) } else { color }
    }
  } by {
    places_are_apart(canvas.width, x, y, column, row, 1)
  }

  at = row * canvas.width + column
  proof nearest_is_largest(map, pen, column, row)
  if nearest > canvas.layers[at] and finds_line(canvas, pen, joins, column, row, nearest) {
    canvas.colors[at] = over(pen.color, canvas.colors[at])
  } else if is_on_rim(canvas, column, row) {
    canvas.colors[at] = over(canvas.colors[at], pen.color)
  }
}

// Decides a pixel that has a nearer layer under the pen. If the nearest is joined to the pixel's
// own, another that's between the two can still call for a line.
inline fn finds_line(
  canvas: Canvas,
  pen: Pen,
  joins: Joins,
  column: Side,
  row: Side,
  nearest: Layer,
) -> Bool {
  spec map = canvas.layer_map()
  proved require canvas.has(column, row)
  proved require map.at(column, row) < nearest, nearest == nearest_under(map, pen, column, row)
  claim result == is_lined(map, pen, joins, column, row)

  proof nearest_is_largest(map, pen, column, row)
  own = canvas.layers[row * canvas.width + column]
  if own == background or not joins.has(own, nearest, column, row) { return true }

  proof nib_rows(pen, column, row)
  for y in max(row - pen.radius, 0)..min(row + pen.radius + 1, canvas.height) {
    invariant every near_x: Int {
      every near_y: Int {
        if near_y < y and pen.touches(near_x - column, near_y - row) {
          not calls_for_line(map.at(near_x, near_y), own, joins, column, row)
        }
      }
    }

    reach = pen.reach[(y - row).abs()]
    (from, to) = (max(column - reach, 0), min(column + reach + 1, canvas.width))
    under_pen = canvas.layer_row(y)[from..to]
    prove every x in from..to { under_pen[x - from] == map.at(x, y) }
    if not has_between(under_pen, own, nearest) { continue }
    for k, layer in under_pen {
      invariant every x in from..from + k {
        not calls_for_line(map.at(x, y), own, joins, column, row)
      }

      prove layer == map.at(from + k, y) and pen.touches(from + k - column, y - row)
      if own < layer < nearest and not joins.has(own, layer, column, row) { return true }
    }
  }

  false
}

// It has no early exit, so that it's vectorized. That matters under a wide pen.
inline fn has_between(layers: [Layer], low: Layer, high: Layer) -> Bool {
  claim result == any layer in layers { low < layer < high }

  var found: u16 = 0
  for layer in layers {
    found |= if (low < layer) & (layer < high) { 1 } else { 0 }
  }

  found != 0
}

// Sets `nearest` to the largest layer under the pen, for each pixel of a row.
//
// The nib's columns get taller toward its center. So `tallest` keeps the largest layer in each
// column of the canvas, over a band of rows that only has to grow, and the work is linear in the
// radius. It has a margin of background as wide as the radius on each side.
inline fn find_nearest(
  canvas: Canvas,
  pen: Pen,
  row: Side,
  edit tallest: [Layer],
  edit nearest: [Layer],
) {
  spec map = canvas.layer_map()
  proved require row < canvas.height, nearest.size == canvas.width
  proved require has_clear_margins(tallest, pen.radius, canvas.width)

  claim has_clear_margins(tallest, pen.radius, canvas.width)
  claim every x in 0..canvas.width { nearest[x] == nearest_under(map, pen, x, row) }

  (radius, width) = (pen.radius, canvas.width)
  tallest[radius..radius + width].copy_from(canvas.layer_row(row))
  nearest.fill(background)

  var band = 0
  for offset in reverse 0..radius + 1 {
    invariant band == if offset > radius { 0 } else { pen.reach[offset] }
    invariant every x in 0..width { nearest[x] == nearest_beyond(map, pen, x, row, offset) }

    while band < pen.reach[offset] {
      invariant every i in 0..tallest.size {
        tallest[i] == nearest_in_band(map, i - radius, row, band)
      }

      band += 1

      // The band is cut off at the canvas's top and bottom.
      above = canvas.layer_row(max(row - band, 0))
      below = canvas.layer_row(min(row + band, canvas.height - 1))
      raise(edit tallest[radius..radius + width], above, below)
    }

    raise(edit nearest, tallest[radius - offset..][..width], tallest[radius + offset..][..width])
  }
}

inline fn raise(edit layers: [Layer], a: [Layer], b: [Layer]) {
  require a.size == layers.size, b.size == layers.size
  claim every i in 0..layers.size { layers[i] == max((old layers)[i], max(a[i], b[i])) }

  for i in 0..layers.size { layers[i] = max(layers[i], max(a[i], b[i])) }
}
