// Draws the lines, from the part-number buffer alone.
//
// There's one rule: a pixel is inked if a nearer part is within the pen's reach of it, and isn't
// joined to the pixel's own part there. Every part is nearer than the background, and none is
// joined to it, so that gives both the silhouette and the lines at overlaps. A line lies just
// outside the nearer part, and so it runs on from one kind to the other without a step.

import masks
import ./canvas { Canvas, Layer, background, block }
import ./joins { Joins }
import ./pixel { Pixel, alpha_of, over }
import ./point { Side }

// A round nib. At d pixels from its center, along either axis, it extends `reach[d]` along the
// other.
pub type Pen { color: Pixel, radius: Side, reach: List<Int> }

// The nib has the pixels where dx² + dy² < radius² + radius, which is rounder than the exact
// circle.
pub fn Pen.new(color: Pixel, radius: Side) -> Pen {
  require radius > 0

  Pen {
    color,
    radius,
    reach: List.filled_by(radius + 1, d => (radius * radius + radius - 1 - d * d).isqrt()),
  }
}

// The canvas needs a margin of background, as wide as the pen's radius.
pub simd fn outline(edit canvas: Canvas, pen: Pen, joins: Joins) {
  width = canvas.width
  var nearest = List.filled(width + block, background)
  var scratch = List.filled(width + 2 * pen.radius, background)
  for row in 0..canvas.height {
    find_nearest(canvas, pen, row, edit scratch, edit nearest[..width])
    for start in 0..width by block {
      var pending = candidates(canvas, row * width + start, nearest[start..start + block])
      while pending != 0 {
        column = start + masks.first_set_bit(pending)
        if column >= width { break }
        ink_pixel(edit canvas, pen, joins, column, row, nearest[column])
        pending = masks.clear_first_set_bit(pending)
      }
    }
  }
}

// Returns a bit for each pixel of a block that ink could change, which is seldom many. Either a
// nearer layer is under the pen, or the pixel is solid but not opaque.
inline fn candidates(canvas: Canvas, at: Int, nearest: [Layer]) -> u64 {
  require nearest.size == block

  (layers, colors) = (canvas.layers[at..at + block], canvas.colors[at..at + block])
  behind = masks.bitmask_x32(k => nearest[k] > layers[k])
  solid = masks.bitmask_x32(k => layers[k] != background)
  opaque = masks.bitmask_x32(k => alpha_of(colors[k]) == 255)
  behind | (solid & ~opaque)
}

inline fn ink_pixel(
  edit canvas: Canvas,
  pen: Pen,
  joins: Joins,
  column: Int,
  row: Int,
  nearest: Layer,
) {
  at = row * canvas.width + column
  if nearest > canvas.layers[at] and has_line(canvas, pen, joins, column, row, nearest) {
    canvas.colors[at] = over(pen.color, canvas.colors[at])
  } else if is_on_rim(canvas, at) {
    canvas.colors[at] = over(canvas.colors[at], pen.color)
  }
}

// Whether a pixel is solid and next to the background. Ink goes under the paint there, or a soft
// edge would let the scenery show between the figure and its outline.
inline fn is_on_rim(canvas: Canvas, at: Int) -> Bool {
  canvas.layers[at] != background
    and [at - 1, at + 1, at - canvas.width, at + canvas.width].any(
      next => canvas.layers[next] == background
    )
}

// Decides a pixel that has a nearer layer under the pen. If the nearest is joined to the pixel's
// own, another that's between the two can still call for a line.
inline fn has_line(
  canvas: Canvas,
  pen: Pen,
  joins: Joins,
  column: Int,
  row: Int,
  nearest: Layer,
) -> Bool {
  own = canvas.layers[row * canvas.width + column]
  if own == background or not joins.has(own, nearest, column, row) { return true }

  for y in max(row - pen.radius, 0)..min(row + pen.radius + 1, canvas.height) {
    reach = pen.reach[(y - row).abs()]
    under_pen = canvas.layer_row(y)[max(column - reach, 0)..min(column + reach + 1, canvas.width)]
    if not has_between(under_pen, own, nearest) { continue }
    for layer in under_pen {
      if own < layer < nearest and not joins.has(own, layer, column, row) { return true }
    }
  }

  false
}

// It has no early exit, so that it's vectorized. That matters under a wide pen.
inline fn has_between(layers: [Layer], low: Layer, high: Layer) -> Bool {
  var found: u16 = 0
  for layer in layers {
    found |= if (low < layer) & (layer < high) { 1 } else { 0 }
  }

  found != 0
}

// Sets `nearest` to the largest layer under the pen, for each pixel of a row.
//
// The nib's columns get taller toward its center. So `tallest` keeps the largest layer in each
// column of the canvas, over a band of rows that only has to grow, and the work is linear in the
// radius. It has a margin of background as wide as the radius on each side.
inline fn find_nearest(
  canvas: Canvas,
  pen: Pen,
  row: Int,
  edit tallest: [Layer],
  edit nearest: [Layer],
) {
  (radius, width) = (pen.radius, canvas.width)
  tallest[radius..radius + width].copy_from(canvas.layer_row(row))
  nearest.fill(background)

  var band = 0
  for offset in reverse 0..=radius {
    while band < pen.reach[offset] {
      band += 1

      // The band is cut off at the canvas's top and bottom.
      above = canvas.layer_row(max(row - band, 0))
      below = canvas.layer_row(min(row + band, canvas.height - 1))
      raise(edit tallest[radius..radius + width], above, below)
    }

    raise(edit nearest, tallest[radius - offset..][..width], tallest[radius + offset..][..width])
  }
}

inline fn raise(edit layers: [Layer], a: [Layer], b: [Layer]) {
  require a.size == layers.size, b.size == layers.size

  for i in 0..layers.size { layers[i] = max(layers[i], max(a[i], b[i])) }
}
