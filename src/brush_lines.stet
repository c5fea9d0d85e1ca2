// Inks the lines with a brush. The pixels on each part's edge draw on those around them, which
// each keep their strongest line, and then the lines are laid over the paint.

part rules/brush_lines, proofs/brush_lines

import masks
import ./bitmap { Color }
import ./boxes { Window }
import ./brush {
  Brush, Strength, Swell, Weight, a_step_loses_nothing, full_strength, lines_stay_in_reach,
  neighbors_get_full_strength, reach, strength_of, swell_of, tapered_swell,
}
import ./canvas {
  Canvas, Layer, LayerMap, are_neighbors, background, block, is_inside_margin, is_sound_pixel,
  places_are_apart,
}
import ./joins {
  Circle, Joins, are_joined, gap_between, has_circles, has_gaps, is_between, is_in_circle, joins_of,
}
import ./layout { Layout, piece_of }
import ./pixel { Pixel, alpha_of, clear, is_premultiplied, over, over_is_exact, premultiplied }
import ./point { Side, max_side }
import ./rig { Rig }
import ./rim { is_on_rim, is_rim }
import ./texture { lanes }

// What decides how each layer draws. `ink` is the style's.
internal data Brushwork { brush: Brush, ink: Color, rig: read Rig, layout: read Layout }

// A strength and the layer that drew it, in one number. So the larger of two lines is the stronger,
// or on a tie the nearer.
type Line = u32 where it < (full_strength + 1) * layer_count

const no_line: Line = 0
const layer_count = 1 << 16

inline fn to_line(strength: Strength, layer: Layer) -> Line {
  if strength == 0 { no_line } else { u32(strength * layer_count + layer) }
}

inline fn strength_in(line: Line) -> Strength { line / layer_count }
inline fn layer_in(line: Line) -> Layer { u16(line % layer_count) }

// The strongest line so far at each of a canvas's pixels, with the same spare room at the end.
data Lines { width: Side, height: Side, strongest: List<Line> }
  where strongest.size == width * height + block

spec fn Lines.at(self, x: Int, y: Int) -> Line {
  if 0 <= x < @width and 0 <= y < @height {
    @strongest.get(y * @width + x) else no_line
  } else {
    no_line
  }
}

spec fn Lines.fits(self, canvas: Canvas) -> Bool {
  @width == canvas.width and @height == canvas.height
}

fn Lines.new(width: Side, height: Side) -> Lines {
  claim result.width == width and result.height == height
  claim every x: Int {
    every y: Int { result.at(x, y) == no_line }
  }

  Lines { width, height, strongest: List.filled(width * height + block, no_line) }
}

// The canvas needs a margin of background, as wide as the brush's room.
internal fn ink_with_brush(edit canvas: Canvas, work: Brushwork) {
  spec map = old canvas.layer_map()
  proved require work.rig.has_parts(work.layout.order), work.has_room(canvas.layer_map())
  proved require canvas.layer_map().has_no_layer_past(work.layout.order.size)
    and canvas.layer_map().has_margin(1)

  claim canvas.layer_map() == map

  // This covers the pixels outside the canvas too, so no line is cut off.
  claim every x: Int {
    every y: Int {
      canvas.color_at(x, y)
        == work.inked((old canvas).color_at(x, y), map, work.line_at(map, x, y), x, y)
    }
  }

  lines = strongest_lines(canvas, work, joins_of(work.layout.circles))
  prove every x: Int {
    every y: Int {
      lines.at(x, y) == work.line_at(canvas.layer_map(), x, y) and work.has_layer_of(lines.at(x, y))
    }
  } by {
    edges_draw_every_line(lines, work, canvas.layer_map(), x, y)
  }

  lay_lines(edit canvas, lines, work)
}

// A pixel that's inside its part needn't draw, since one on the edge draws at least as strongly.
simd fn strongest_lines(canvas: Canvas, work: Brushwork, joins: Joins) -> Lines {
  spec map = canvas.layer_map()
  proved require work.can_draw(canvas.layer_map(), joins)
  claim result.fits(canvas) and is_drawn_before(result, work, map, 0, canvas.height)

  var lines = Lines(canvas.width, canvas.height)
  for row in 1..canvas.height - 1 {
    var start = 0
    while start < canvas.width {
      draw_from_block(edit lines, canvas, work, joins, start, row)
      start += block
    }
  }

  lines
}

inline fn draw_from_block(
  edit lines: Lines,
  canvas: Canvas,
  work: Brushwork,
  joins: Joins,
  start: Side,
  row: Side,
) {
  spec map = canvas.layer_map()
  proved require work.can_draw(canvas.layer_map(), joins), lines.fits(canvas)
  proved require start < canvas.width, 0 < row < canvas.height - 1
  proved require is_drawn_before(lines, work, canvas.layer_map(), start, row)
  claim lines.fits(canvas) and is_drawn_before(lines, work, map, start + block, row)

  var pending = edges(canvas, start, row)
  while pending != 0 {
    invariant lines.fits(canvas) and has_no_excess(lines, work, map) and pending < 1 << block
    invariant every x in start..min(start + block, canvas.width) {
      if has_bit(pending, x - start) { map.at(x, row) != background }
    }

    invariant every x: Int {
      every y: Int {
        if is_edge(map, x, y)
            and (y < row
              or (y == row
                and (x < start or (x < start + block and not has_bit(pending, x - start))))) {
          has_drawn(lines, work, map, x, y)
        }
      }
    }

    column = start + masks.first_set_bit(pending)
    if column >= canvas.width { break }
    draw_from(edit lines, canvas, work, joins, column, row)
    pending = masks.clear_first_set_bit(pending)
  }
}

// Returns a bit for each pixel of a block that's on its part's edge.
inline fn edges(canvas: Canvas, start: Side, row: Side) -> u64 {
  proved require start < canvas.width, 0 < row < canvas.height - 1
  proved require canvas.layer_at(0, row) == background,
    canvas.layer_at(canvas.width - 1, row) == background

  claim result < 1 << block
  claim every x in start..min(start + block, canvas.width) {
    has_bit(result, x - start) == is_edge(canvas.layer_map(), x, row)
  }

  at = row * canvas.width + start
  layers = canvas.layers[at..][..block]
  (left, right) = (canvas.layers[at - 1..][..block], canvas.layers[at + 1..][..block])
  above = canvas.layers[at - canvas.width..][..block]
  below = canvas.layers[at + canvas.width..][..block]
  masks.bitmask_x32(k => {
    layer = layers[k]
    (layer != background)
      & ((left[k] != layer) | (right[k] != layer) | (above[k] != layer) | (below[k] != layer))
  })
}

// One pixel's drawing, either on the background or on the farther parts.
data Dab { column: Side, row: Side, layer: Layer, is_outer: Bool, swell: Swell }

spec fn Dab.is_for(self, own: Layer) -> Bool { own < @layer and (own == background) == @is_outer }

spec fn Dab.is_on(self, map: LayerMap, work: Brushwork) -> Bool {
  @layer == map.at(@column, @row) > background
    and @swell == swell_of(
      if @is_outer { work.brush.outer } else { work.brush.inner },
      work.weight_of(@layer),
    )
    and work.can_ink(map, @column, @row, @is_outer)
}

inline fn draw_from(
  edit lines: Lines,
  canvas: Canvas,
  work: Brushwork,
  joins: Joins,
  column: Side,
  row: Side,
) {
  spec map = canvas.layer_map()
  proved require work.can_draw(canvas.layer_map(), joins), lines.fits(canvas)
  proved require canvas.layer_at(column, row) != background

  claim lines.fits(canvas)
  claim every x: Int {
    every y: Int {
      spec before = (old lines).at(x, y)
      lines.at(x, y)
        == if canvas.has(x, y) {
          max(before, work.line_from(map, column, row, x, y))
        } else {
          before
        }
    }
  }

  claim if has_no_excess(old lines, work, map) { has_no_excess(lines, work, map) }

  layer = canvas.layers[row * canvas.width + column]
  weight = piece_of(work.rig, work.layout, layer).weight
  outer = Dab { column, row, layer, is_outer: true, swell: work.brush.swell(weight, true) }
  inner = Dab { ..outer, is_outer: false, swell: work.brush.swell(weight, false) }
  if is_on_rim(canvas, column, row) and work.color_for(layer, true).alpha > 0 {
    draw_dab(edit lines, canvas, work, joins, outer)
  }

  if work.color_for(layer, false).alpha > 0 { draw_dab(edit lines, canvas, work, joins, inner) }
  prove every x: Int {
    every y: Int {
      work.line_from(map, column, row, x, y) <= work.line_at(map, x, y)
    }
  } by {
    line_is_largest(work, map, column, row, x, y)
  }
}

inline fn draw_dab(edit lines: Lines, canvas: Canvas, work: Brushwork, joins: Joins, dab: Dab) {
  spec map = canvas.layer_map()
  proved require work.can_draw(canvas.layer_map(), joins), lines.fits(canvas)
  proved require dab.is_on(canvas.layer_map(), work)

  claim lines.fits(canvas)
  claim every x: Int {
    every y: Int {
      has_gained(lines, old lines, work, map, dab, canvas.has(x, y), x, y)
    }
  } by {
    dab_stays_in_reach(work, map, dab, x, y)
  }

  window = around_dab(dab, work.brush, canvas)
  for row in window.top..window.bottom {
    var start = window.left
    while start < window.right {
      invariant window.left <= start and lines.fits(canvas) and every x: Int {
        every y: Int {
          has_gained(
            lines,
            old lines,
            work,
            map,
            dab,
            window.has(x, y) and (y < row or (y == row and x < start)),
            x,
            y,
          )
        }
      }

      draw_on_run(
        edit lines,
        canvas,
        work,
        joins,
        dab,
        start,
        min(start + lanes, window.right),
        row,
      )
      start += lanes
    }
  }
}

// Draws on the columns start..end of a row.
inline fn draw_on_run(
  edit lines: Lines,
  canvas: Canvas,
  work: Brushwork,
  joins: Joins,
  dab: Dab,
  start: Side,
  end: Side,
  row: Side,
) {
  spec map = canvas.layer_map()
  proved require work.can_draw(canvas.layer_map(), joins), lines.fits(canvas)
  proved require dab.is_on(canvas.layer_map(), work), row < canvas.height
  proved require start < end <= min(start + lanes, canvas.width)
  proved require dab.is_near(start, row), dab.is_near(end - 1, row)

  claim lines.fits(canvas)
  claim every x: Int {
    every y: Int {
      has_gained(lines, old lines, work, map, dab, y == row and start <= x < end, x, y)
    }
  }

  var pending = open_pixels(lines, canvas, dab, start, row) & ((1 << (end - start)) - 1)

  while pending != 0 {
    invariant every k in 0..64 {
      if has_bit(pending, k) { start + k < end and dab.is_for(map.at(start + k, row)) }
    }

    invariant lines.fits(canvas) and every x: Int {
      every y: Int {
        has_gained(
          lines,
          old lines,
          work,
          map,
          dab,
          y == row and start <= x < end and not has_bit(pending, x - start),
          x,
          y,
        )
      }
    }

    column = start + masks.first_set_bit(pending)
    draw_on(edit lines, canvas, work, joins, dab, column, row)
    pending = masks.clear_first_set_bit(pending)
  }
}

// Returns a bit for each pixel of a run that a dab is for, unless its line is already as strong as
// any that the dab could draw. Under a wide brush, that's most of them.
inline fn open_pixels(lines: Lines, canvas: Canvas, dab: Dab, start: Side, row: Side) -> u64 {
  proved require lines.fits(canvas), canvas.has(start, row)
  claim every x in start..min(start + lanes, canvas.width) {
    has_bit(result, x - start)
      == (dab.is_for(canvas.layer_at(x, row)) and lines.at(x, row) < to_line(256, dab.layer))
  }

  at = row * canvas.width + start
  (layers, strongest) = (canvas.layers[at..at + lanes], lines.strongest[at..at + lanes])
  full = to_line(full_strength, dab.layer)
  bare = masks.bitmask_x16(k => layers[k] == background)
  behind = masks.bitmask_x16(k => layers[k] < dab.layer)
  weaker = masks.bitmask_x16(k => strongest[k] < full)
  weaker & behind & if dab.is_outer { bare } else { ~bare }
}

// Leaves out what's off the canvas.
inline fn around_dab(dab: Dab, brush: Brush, canvas: Canvas) -> Window {
  Window {
    left: max(dab.column - reach(dab.swell, -brush.lean_right), 0),
    top: max(dab.row - reach(dab.swell, -brush.lean_down), 0),
    right: min(dab.column + reach(dab.swell, brush.lean_right) + 1, canvas.width),
    bottom: min(dab.row + reach(dab.swell, brush.lean_down) + 1, canvas.height),
  }
}

inline fn draw_on(
  edit lines: Lines,
  canvas: Canvas,
  work: Brushwork,
  joins: Joins,
  dab: Dab,
  column: Side,
  row: Side,
) {
  spec map = canvas.layer_map()
  proved require work.can_draw(canvas.layer_map(), joins), lines.fits(canvas)
  proved require dab.is_on(canvas.layer_map(), work), dab.is_near(column, row)
  proved require canvas.has(column, row), dab.is_for(canvas.layer_at(column, row))

  claim lines.fits(canvas)
  claim every x: Int {
    every y: Int {
      has_gained(lines, old lines, work, map, dab, x == column and y == row, x, y)
    }
  }

  at = row * canvas.width + column
  var swell = dab.swell
  if not dab.is_outer {
    own = canvas.layers[at]
    prove own == map.at(column, row)
    to_joint = joins.gap(own, dab.layer, column, row, work.brush.taper) else return
    swell = work.brush.tapered(swell, to_joint)
  }

  prove swell == work.swell_at(dab.layer, map.at(column, row), column, row)
  strength = work.brush.strength(swell, column - dab.column, row - dab.row)
  prove to_line(strength, dab.layer) == work.line_from(map, dab.column, dab.row, column, row)
  lines.strongest[at] = max(lines.strongest[at], to_line(strength, dab.layer))
}

simd fn lay_lines(edit canvas: Canvas, lines: Lines, work: Brushwork) {
  spec map = old canvas.layer_map()
  proved require work.can_lay(canvas.layer_map(), lines), lines.fits(canvas)

  claim canvas.layer_map() == map
  claim every x: Int {
    every y: Int { is_laid(canvas, old canvas, lines, work, true, x, y) }
  }

  for row in 0..canvas.height {
    var start = 0
    while start < canvas.width {
      invariant canvas.layer_map() == map and every x: Int {
        every y: Int {
          is_laid(
            canvas,
            old canvas,
            lines,
            work,
            canvas.has(x, y) and (y < row or (y == row and x < start)),
            x,
            y,
          )
        }
      }

      lay_block(edit canvas, lines, work, start, row)
      start += block
    }
  }
}

inline fn lay_block(edit canvas: Canvas, lines: Lines, work: Brushwork, start: Side, row: Side) {
  spec map = old canvas.layer_map()
  proved require work.can_lay(canvas.layer_map(), lines), lines.fits(canvas), canvas.has(start, row)

  claim canvas.layer_map() == map
  claim every x: Int {
    every y: Int {
      is_laid(
        canvas,
        old canvas,
        lines,
        work,
        y == row and start <= x < min(start + block, canvas.width),
        x,
        y,
      )
    }
  }

  var pending = inkable(canvas, lines, start, row)

  while pending != 0 {
    invariant canvas.layer_map() == map and every x: Int {
      every y: Int {
        is_laid(
          canvas,
          old canvas,
          lines,
          work,
          y == row
            and start <= x < min(start + block, canvas.width)
            and not has_bit(pending, x - start),
          x,
          y,
        )
      }
    }

    column = start + masks.first_set_bit(pending)
    if column >= canvas.width { break }
    lay_ink(edit canvas, lines, work, column, row)
    pending = masks.clear_first_set_bit(pending)
  }
}

// Returns a bit for each pixel of a block that ink could change. Either it has a line, or it's
// solid but not opaque.
inline fn inkable(canvas: Canvas, lines: Lines, start: Side, row: Side) -> u64 {
  proved require lines.fits(canvas), canvas.has(start, row)

  claim result < 1 << block
  claim every x in start..min(start + block, canvas.width) {
    has_bit(result, x - start)
      or (lines.at(x, row) == no_line
        and (canvas.layer_at(x, row) == background or alpha_of(canvas.color_at(x, row)) == 255))
  }

  at = row * canvas.width + start
  (layers, colors) = (canvas.layers[at..at + block], canvas.colors[at..at + block])
  strongest = lines.strongest[at..at + block]
  lined = masks.bitmask_x32(k => strongest[k] != no_line)
  solid = masks.bitmask_x32(k => layers[k] != background)
  opaque = masks.bitmask_x32(k => alpha_of(colors[k]) == 255)
  lined | (solid & ~opaque)
}

inline fn lay_ink(edit canvas: Canvas, lines: Lines, work: Brushwork, column: Side, row: Side) {
  spec map = old canvas.layer_map()
  proved require work.can_lay(canvas.layer_map(), lines),
    lines.fits(canvas),
    canvas.has(column, row)

  claim canvas.layer_map() == map
  claim every x: Int {
    every y: Int {
      is_laid(canvas, old canvas, lines, work, x == column and y == row, x, y)
    }
  } by {
    places_are_apart(canvas.width, x, y, column, row, 1)
  }

  at = row * canvas.width + column
  own = canvas.layers[at]
  if is_on_rim(canvas, column, row) {
    canvas.colors[at] = over(canvas.colors[at], work.ink_at(own, true, full_strength))
  }

  line = lines.strongest[at]
  prove line == lines.at(column, row)
  if line != no_line {
    ink = work.ink_at(layer_in(line), own == background, strength_in(line))
    canvas.colors[at] = over(ink, canvas.colors[at])
  }
}

inline fn Brushwork.ink_at(self, layer: Layer, is_outer: Bool, strength: Strength) -> Pixel {
  proved require @rig.has_parts(@layout.order), background < layer <= @layout.order.size
  claim result == @ink_of(layer, is_outer, strength)

  color = @color_for(layer, is_outer)
  premultiplied(Color { ..color, alpha: u8((strength * color.alpha + 128) / full_strength) })
}

inline fn Brushwork.color_for(self, layer: Layer, is_outer: Bool) -> Color {
  proved require @rig.has_parts(@layout.order), background < layer <= @layout.order.size
  claim result == @color_of(layer, is_outer)

  own = piece_of(@rig, @layout, layer).ink else return @ink
  if is_outer and own.alpha == 0 { @ink } else { own }
}
