// Inks the lines with a brush. The pixels on each part's edge draw on those around them, which
// each keep their strongest line, and then the lines are laid over the paint.

part of picture

// What decides how each layer draws. `ink` is for the parts that have none of their own.
data Brushwork { brush: Brush, ink: Color, rig: read Rig, layout: read Layout }

// A strength and the layer that drew it, in one number. So the larger of two lines is the stronger,
// or on a tie the nearer.
type Line = u32

const no_line: Line = 0
const layer_count = 1 << 16

inline fn to_line(strength: Strength, layer: Layer) -> Line {
  if strength == 0 { no_line } else { u32(strength * layer_count + layer) }
}

// The strongest line so far at each of a canvas's pixels, with the same spare room at the end.
data Lines { width: Side, height: Side, strongest: List<Line> }
  where strongest.size == width * height + block

fn Lines.new(width: Side, height: Side) -> Lines {
  Lines { width, height, strongest: List.filled(width * height + block, no_line) }
}

// The canvas needs a margin of background, as wide as the brush's room.
fn brush_on(edit canvas: Canvas, work: Brushwork, joins: Joins) {
  var lines = Lines(canvas.width, canvas.height)
  for row in 1..canvas.height - 1 {
    for column in 1..canvas.width - 1 {
      if is_on_edge(canvas, column, row) { draw_from(edit lines, canvas, work, joins, column, row) }
    }
  }

  for row in 0..canvas.height {
    for column in 0..canvas.width { lay_ink(edit canvas, lines, work, column, row) }
  }
}

// A pixel that's inside its part needn't draw, since one on the edge draws at least as strongly.
inline fn is_on_edge(canvas: Canvas, column: Side, row: Side) -> Bool {
  at = row * canvas.width + column
  layer = canvas.layers[at]
  layer != background
    and [at - 1, at + 1, at - canvas.width, at + canvas.width].any(
      next => canvas.layers[next] != layer
    )
}

// One pixel's drawing, either on the background or on the farther parts.
data Dab { column: Side, row: Side, layer: Layer, is_outer: Bool, swell: Swell }

inline fn draw_from(
  edit lines: Lines,
  canvas: Canvas,
  work: Brushwork,
  joins: Joins,
  column: Side,
  row: Side,
) {
  layer = canvas.layers[row * canvas.width + column]
  weight = piece_of(work.rig, work.layout, layer).weight
  for is_outer in [true, false] {
    dab = Dab { column, row, layer, is_outer, swell: work.brush.swell(weight, is_outer) }
    window = around_dab(dab, work.brush, canvas)
    for y in window.top..window.bottom {
      for x in window.left..window.right {
        own = canvas.layers[y * canvas.width + x]
        if own < layer and (own == background) == is_outer {
          draw_on(edit lines, work, joins, dab, own, x, y)
        }
      }
    }
  }
}

// Leaves out what's off the canvas.
inline fn around_dab(dab: Dab, brush: Brush, canvas: Canvas) -> Window {
  Window {
    left: max(dab.column - reach(dab.swell, -brush.lean_right), 0),
    top: max(dab.row - reach(dab.swell, -brush.lean_down), 0),
    right: min(dab.column + reach(dab.swell, brush.lean_right) + 1, canvas.width),
    bottom: min(dab.row + reach(dab.swell, brush.lean_down) + 1, canvas.height),
  }
}

// Draws on one pixel, whose own layer is `own`.
inline fn draw_on(
  edit lines: Lines,
  work: Brushwork,
  joins: Joins,
  dab: Dab,
  own: Layer,
  column: Side,
  row: Side,
) {
  var swell = dab.swell
  if not dab.is_outer {
    if joins.has(own, dab.layer, column, row) { return }
    swell = work.brush.tapered(swell, joins.gap(own, dab.layer, column, row, work.brush.taper))
  }

  strength = work.brush.strength(swell, column - dab.column, row - dab.row)
  at = row * lines.width + column
  lines.strongest[at] = max(lines.strongest[at], to_line(strength, dab.layer))
}

inline fn lay_ink(edit canvas: Canvas, lines: Lines, work: Brushwork, column: Side, row: Side) {
  at = row * canvas.width + column
  if is_on_rim(canvas, column, row) {
    canvas.colors[at] = over(canvas.colors[at], work.ink_at(canvas.layers[at], full_strength))
  }

  line = Int(lines.strongest[at])
  if line != no_line {
    canvas.colors[at] =
      over(work.ink_at(u16(line % layer_count), line / layer_count), canvas.colors[at])
  }
}

inline fn Brushwork.ink_at(self, layer: Layer, strength: Strength) -> Pixel {
  color = piece_of(@rig, @layout, layer).ink else @ink
  premultiplied(Color { ..color, alpha: u8((strength * color.alpha + 128) / full_strength) })
}
