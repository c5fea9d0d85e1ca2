// Inks the lines with a brush. The pixels on each part's edge draw on those around them, which
// each keep their strongest line, and then the lines are laid over the paint.

part of picture

// What decides how each layer draws. `ink` is for the parts that have none of their own.
data Brushwork { brush: Brush, ink: Color, rig: read Rig, layout: read Layout }

// A strength and the layer that drew it, in one number. So the larger of two lines is the stronger,
// or on a tie the nearer.
type Line = u32 where it < (full_strength + 1) * layer_count

const no_line: Line = 0
const layer_count = 1 << 16

inline fn to_line(strength: Strength, layer: Layer) -> Line {
  if strength == 0 { no_line } else { u32(strength * layer_count + layer) }
}

inline fn strength_in(line: Line) -> Strength { line / layer_count }
inline fn layer_in(line: Line) -> Layer { u16(line % layer_count) }

// The strongest line so far at each of a canvas's pixels, with the same spare room at the end.
data Lines { width: Side, height: Side, strongest: List<Line> }
  where strongest.size == width * height + block

fn Lines.new(width: Side, height: Side) -> Lines {
  Lines { width, height, strongest: List.filled(width * height + block, no_line) }
}

// The canvas needs a margin of background, as wide as the brush's room.
fn brush_on(edit canvas: Canvas, work: Brushwork, joins: Joins) {
  lines = strongest_lines(canvas, work, joins)
  lay_lines(edit canvas, lines, work)
}

// A pixel that's inside its part needn't draw, since one on the edge draws at least as strongly.
simd fn strongest_lines(canvas: Canvas, work: Brushwork, joins: Joins) -> Lines {
  var lines = Lines(canvas.width, canvas.height)
  for row in 1..canvas.height - 1 {
    var start = 0
    while start < canvas.width {
      draw_from_block(edit lines, canvas, work, joins, start, row)
      start += block
    }
  }

  lines
}

inline fn draw_from_block(
  edit lines: Lines,
  canvas: Canvas,
  work: Brushwork,
  joins: Joins,
  start: Side,
  row: Side,
) {
  var pending = edges(canvas, start, row)
  while pending != 0 {
    column = start + masks.first_set_bit(pending)
    if column >= canvas.width { break }
    draw_from(edit lines, canvas, work, joins, column, row)
    pending = masks.clear_first_set_bit(pending)
  }
}

// Returns a bit for each pixel of a block that's on its part's edge.
inline fn edges(canvas: Canvas, start: Side, row: Side) -> u64 {
  at = row * canvas.width + start
  layers = canvas.layers[at..][..block]
  (left, right) = (canvas.layers[at - 1..][..block], canvas.layers[at + 1..][..block])
  above = canvas.layers[at - canvas.width..][..block]
  below = canvas.layers[at + canvas.width..][..block]
  masks.bitmask_x32(k => {
    layer = layers[k]
    (layer != background)
      & ((left[k] != layer) | (right[k] != layer) | (above[k] != layer) | (below[k] != layer))
  })
}

// One pixel's drawing, either on the background or on the farther parts.
data Dab { column: Side, row: Side, layer: Layer, is_outer: Bool, swell: Swell }

inline fn draw_from(
  edit lines: Lines,
  canvas: Canvas,
  work: Brushwork,
  joins: Joins,
  column: Side,
  row: Side,
) {
  layer = canvas.layers[row * canvas.width + column]
  weight = piece_of(work.rig, work.layout, layer).weight
  for is_outer in [true, false] {
    dab = Dab { column, row, layer, is_outer, swell: work.brush.swell(weight, is_outer) }
    draw_dab(edit lines, canvas, work, joins, dab)
  }
}

inline fn draw_dab(edit lines: Lines, canvas: Canvas, work: Brushwork, joins: Joins, dab: Dab) {
  window = around_dab(dab, work.brush, canvas)
  for row in window.top..window.bottom {
    var start = window.left
    while start < window.right {
      draw_on_run(
        edit lines,
        canvas,
        work,
        joins,
        dab,
        start,
        min(start + lanes, window.right),
        row,
      )
      start += lanes
    }
  }
}

// Draws on the columns start..end of a row.
inline fn draw_on_run(
  edit lines: Lines,
  canvas: Canvas,
  work: Brushwork,
  joins: Joins,
  dab: Dab,
  start: Side,
  end: Side,
  row: Side,
) {
  var pending = open_pixels(lines, canvas, dab, start, row) & ((1 << (end - start)) - 1)
  while pending != 0 {
    column = start + masks.first_set_bit(pending)
    draw_on(edit lines, work, joins, dab, canvas.layers[row * canvas.width + column], column, row)
    pending = masks.clear_first_set_bit(pending)
  }
}

// Returns a bit for each pixel of a run that a dab is for, unless its line is already as strong as
// any that the dab could draw. Under a wide brush, that's most of them.
inline fn open_pixels(lines: Lines, canvas: Canvas, dab: Dab, start: Side, row: Side) -> u64 {
  at = row * canvas.width + start
  (layers, strongest) = (canvas.layers[at..at + lanes], lines.strongest[at..at + lanes])
  full = to_line(full_strength, dab.layer)
  bare = masks.bitmask_x16(k => layers[k] == background)
  behind = masks.bitmask_x16(k => layers[k] < dab.layer)
  weaker = masks.bitmask_x16(k => strongest[k] < full)
  weaker & if dab.is_outer { bare } else { behind & ~bare }
}

// Leaves out what's off the canvas.
inline fn around_dab(dab: Dab, brush: Brush, canvas: Canvas) -> Window {
  Window {
    left: max(dab.column - reach(dab.swell, -brush.lean_right), 0),
    top: max(dab.row - reach(dab.swell, -brush.lean_down), 0),
    right: min(dab.column + reach(dab.swell, brush.lean_right) + 1, canvas.width),
    bottom: min(dab.row + reach(dab.swell, brush.lean_down) + 1, canvas.height),
  }
}

// Draws on one pixel, whose own layer is `own`.
inline fn draw_on(
  edit lines: Lines,
  work: Brushwork,
  joins: Joins,
  dab: Dab,
  own: Layer,
  column: Side,
  row: Side,
) {
  var swell = dab.swell
  if not dab.is_outer {
    if joins.has(own, dab.layer, column, row) { return }
    swell = work.brush.tapered(swell, joins.gap(own, dab.layer, column, row, work.brush.taper))
  }

  strength = work.brush.strength(swell, column - dab.column, row - dab.row)
  at = row * lines.width + column
  lines.strongest[at] = max(lines.strongest[at], to_line(strength, dab.layer))
}

simd fn lay_lines(edit canvas: Canvas, lines: Lines, work: Brushwork) {
  for row in 0..canvas.height {
    var start = 0
    while start < canvas.width {
      lay_block(edit canvas, lines, work, start, row)
      start += block
    }
  }
}

inline fn lay_block(edit canvas: Canvas, lines: Lines, work: Brushwork, start: Side, row: Side) {
  var pending = inkable(canvas, lines, start, row)
  while pending != 0 {
    column = start + masks.first_set_bit(pending)
    if column >= canvas.width { break }
    lay_ink(edit canvas, lines, work, column, row)
    pending = masks.clear_first_set_bit(pending)
  }
}

// Returns a bit for each pixel of a block that ink could change. Either it has a line, or it's
// solid but not opaque.
inline fn inkable(canvas: Canvas, lines: Lines, start: Side, row: Side) -> u64 {
  at = row * canvas.width + start
  (layers, colors) = (canvas.layers[at..at + block], canvas.colors[at..at + block])
  strongest = lines.strongest[at..at + block]
  lined = masks.bitmask_x32(k => strongest[k] != no_line)
  solid = masks.bitmask_x32(k => layers[k] != background)
  opaque = masks.bitmask_x32(k => alpha_of(colors[k]) == 255)
  lined | (solid & ~opaque)
}

inline fn lay_ink(edit canvas: Canvas, lines: Lines, work: Brushwork, column: Side, row: Side) {
  at = row * canvas.width + column
  if is_on_rim(canvas, column, row) {
    canvas.colors[at] = over(canvas.colors[at], work.ink_at(canvas.layers[at], full_strength))
  }

  line = lines.strongest[at]
  if line != no_line {
    canvas.colors[at] = over(work.ink_at(layer_in(line), strength_in(line)), canvas.colors[at])
  }
}

inline fn Brushwork.ink_at(self, layer: Layer, strength: Strength) -> Pixel {
  color = piece_of(@rig, @layout, layer).ink else @ink
  premultiplied(Color { ..color, alpha: u8((strength * color.alpha + 128) / full_strength) })
}
