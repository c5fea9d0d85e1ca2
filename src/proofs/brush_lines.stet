// Why the pixels on the parts' edges draw all of a brush's lines, and why those fit on the canvas.

part of brush_lines

spec fn is_on_map(map: LayerMap, x: Int, y: Int) -> Bool {
  0 <= x < map.width and 0 <= y < map.height
}

spec fn is_sized(map: LayerMap) -> Bool {
  0 <= map.width <= max_side and 0 <= map.height <= max_side
}

// Whether a pixel has a part, and a neighbor that isn't that part's.
spec fn is_edge(map: LayerMap, x: Int, y: Int) -> Bool {
  spec layer = map.at(x, y)
  layer != background
    and (map.at(x - 1, y) != layer
      or map.at(x + 1, y) != layer
      or map.at(x, y - 1) != layer
      or map.at(x, y + 1) != layer)
}

spec data Spot { x: Int, y: Int }

proof fn row_has_largest(
  work: Brushwork,
  map: LayerMap,
  row: Int,
  count: Int,
  from_x: Int,
  x: Int,
  y: Int,
) {
  require 0 <= from_x < count
  decreases count
  claim work.line_from(map, from_x, row, x, y) <= work.line_from_row(map, row, count, x, y)

  if from_x < count - 1 { row_has_largest(work, map, row, count - 1, from_x, x, y) }
}

proof fn rows_have_largest(work: Brushwork, map: LayerMap, count: Int, row: Int, x: Int, y: Int) {
  require 0 <= row < count
  decreases count
  claim work.line_from_row(map, row, map.width, x, y) <= work.line_from_rows(map, count, x, y)

  if row < count - 1 { rows_have_largest(work, map, count - 1, row, x, y) }
}

proof fn line_is_largest(work: Brushwork, map: LayerMap, from_x: Int, from_y: Int, x: Int, y: Int) {
  claim work.line_from(map, from_x, from_y, x, y) <= work.line_at(map, x, y)

  if is_on_map(map, from_x, from_y) {
    row_has_largest(work, map, from_y, map.width, from_x, x, y)
    rows_have_largest(work, map, map.height, from_y, x, y)
  }
}

spec fn column_of_line(
  work: Brushwork,
  map: LayerMap,
  row: Int,
  count: Int,
  x: Int,
  y: Int,
) -> Int {
  decreases max(count, 0)

  spec line = work.line_from_row(map, row, count, x, y)
  claim line == no_line or line == work.line_from(map, result, row, x, y)

  if count <= 0 { return 0 }
  if work.line_from(map, count - 1, row, x, y) == work.line_from_row(map, row, count, x, y) {
    return count - 1
  }

  column_of_line(work, map, row, count - 1, x, y)
}

spec fn row_of_line(work: Brushwork, map: LayerMap, count: Int, x: Int, y: Int) -> Int {
  decreases max(count, 0)

  spec line = work.line_from_rows(map, count, x, y)
  claim line == no_line or line == work.line_from_row(map, result, map.width, x, y)

  if count <= 0 { return 0 }
  if work.line_from_row(map, count - 1, map.width, x, y) == work.line_from_rows(map, count, x, y) {
    return count - 1
  }

  row_of_line(work, map, count - 1, x, y)
}

// A pixel that draws the line at (x, y), if there is one.
spec fn drawer_of(work: Brushwork, map: LayerMap, x: Int, y: Int) -> Spot {
  opaque

  spec line = work.line_at(map, x, y)
  claim line == work.line_from(map, result.x, result.y, x, y)
  claim if line != no_line {
    map.at(result.x, result.y) > map.at(x, y)
      and layer_in(line) == map.at(result.x, result.y)
      and strength_in(line) == work.strength(map, result.x, result.y, x, y) > 0
  }

  spec row = row_of_line(work, map, map.height, x, y)
  spec column = column_of_line(work, map, row, map.width, x, y)
  proof line_is_largest(work, map, column, row, x, y)
  Spot { x: column, y: row }
}

// Walks from a pixel toward the one that it draws on, as far as its part's edge.
spec fn edge_toward(
  work: Brushwork,
  map: LayerMap,
  from_x: Int,
  from_y: Int,
  x: Int,
  y: Int,
) -> Spot {
  require map.at(from_x, from_y) > map.at(x, y)
  decreases (x - from_x).abs() + (y - from_y).abs()

  claim is_edge(map, result.x, result.y)
  claim work.line_from(map, result.x, result.y, x, y) >= work.line_from(map, from_x, from_y, x, y)

  if is_edge(map, from_x, from_y) { return Spot { x: from_x, y: from_y } }

  spec (right, down) = (x - from_x, y - from_y)
  spec swell = work.swell_at(map.at(from_x, from_y), map.at(x, y), x, y)
  proof a_step_loses_nothing(work.brush, swell, right, down)
  if right != 0
      and strength_of(work.brush, swell, right - right.sign(), down)
        >= strength_of(work.brush, swell, right, down) {
    proof stronger_is_larger(work, map, from_x, from_y, from_x + right.sign(), from_y, x, y)
    edge_toward(work, map, from_x + right.sign(), from_y, x, y)
  } else {
    proof stronger_is_larger(work, map, from_x, from_y, from_x, from_y + down.sign(), x, y)
    edge_toward(work, map, from_x, from_y + down.sign(), x, y)
  }
}

proof fn stronger_is_larger(
  work: Brushwork,
  map: LayerMap,
  from_x: Int,
  from_y: Int,
  next_x: Int,
  next_y: Int,
  x: Int,
  y: Int,
) {
  spec swell = work.swell_at(map.at(from_x, from_y), map.at(x, y), x, y)

  require map.at(next_x, next_y) == map.at(from_x, from_y), not is_rim(map, from_x, from_y)
  require strength_of(work.brush, swell, x - next_x, y - next_y)
    >= strength_of(work.brush, swell, x - from_x, y - from_y)

  claim work.line_from(map, next_x, next_y, x, y) >= work.line_from(map, from_x, from_y, x, y)
}

// Whether each part's pixels are as far from the canvas's sides as its outline needs.
internal spec fn Brushwork.has_room(self, map: LayerMap) -> Bool {
  every x: Int {
    every y: Int {
      map.at(x, y) == background
        or is_inside_margin(map.width, map.height, @brush.room(@weight_of(map.at(x, y))), x, y)
    }
  }
}

proof fn no_line_outside(work: Brushwork, map: LayerMap, x: Int, y: Int) {
  require is_sized(map), work.has_room(map)
  claim is_on_map(map, x, y) or work.line_at(map, x, y) == no_line

  if not is_on_map(map, x, y) and work.line_at(map, x, y) != no_line {
    spec from = drawer_of(work, map, x, y)
    spec weight = work.weight_of(map.at(from.x, from.y))
    spec swell = swell_of(work.brush.outer, weight)
    lines_stay_in_reach(work.brush, swell, swell, x - from.x, y - from.y)
  }
}

internal proof fn brushed_pixel_is_sound(
  work: Brushwork,
  paint: Pixel,
  map: LayerMap,
  line: Line,
  x: Int,
  y: Int,
) {
  require is_sound_pixel(paint, map.at(x, y))
  claim is_sound_pixel(work.inked(paint, map, line, x, y), map.at(x, y))

  spec under = work.ink_of(map.at(x, y), true, 256)
  spec ink = work.ink_of(layer_in(line), map.at(x, y) == background, strength_in(line))
  over_is_exact(paint, under)
  over_is_exact(ink, paint)
  over_is_exact(ink, over(paint, under))
}

// The rest says what the loops need, and how far they've got.

spec fn Brushwork.can_draw(self, map: LayerMap, joins: Joins) -> Bool {
  @rig.has_parts(@layout.order)
    and map.has_no_layer_past(@layout.order.size)
    and map.has_margin(1)
    and has_circles(joins, @layout.circles)
    and has_gaps(joins, @layout.circles)
}

spec fn Brushwork.has_layer_of(self, line: Line) -> Bool {
  line == no_line or background < layer_in(line) <= @layout.order.size
}

spec fn Brushwork.can_lay(self, map: LayerMap, lines: Lines) -> Bool {
  @rig.has_parts(@layout.order)
    and map.has_no_layer_past(@layout.order.size)
    and map.has_margin(1)
    and every x: Int {
      every y: Int { @has_layer_of(lines.at(x, y)) }
    }
}

spec fn Dab.is_near(self, x: Int, y: Int) -> Bool {
  (x - @column).abs() <= 255 and (y - @row).abs() <= 255
}

// Whether a pixel has what a dab draws on it if `is_done`, and is otherwise as it was.
spec fn has_gained(
  lines: Lines,
  before: Lines,
  work: Brushwork,
  map: LayerMap,
  dab: Dab,
  is_done: Bool,
  x: Int,
  y: Int,
) -> Bool {
  lines.at(x, y)
    == if is_done and dab.is_for(map.at(x, y)) {
      max(before.at(x, y), work.line_from(map, dab.column, dab.row, x, y))
    } else {
      before.at(x, y)
    }
}

// Whether a pixel has been inked if `is_done`, and is otherwise as it was.
spec fn is_laid(
  canvas: Canvas,
  before: Canvas,
  lines: Lines,
  work: Brushwork,
  is_done: Bool,
  x: Int,
  y: Int,
) -> Bool {
  spec paint = before.color_at(x, y)
  canvas.color_at(x, y)
    == if is_done { work.inked(paint, before.layer_map(), lines.at(x, y), x, y) } else { paint }
}

spec fn has_no_excess(lines: Lines, work: Brushwork, map: LayerMap) -> Bool {
  every x: Int {
    every y: Int { lines.at(x, y) <= work.line_at(map, x, y) }
  }
}

spec fn has_drawn(lines: Lines, work: Brushwork, map: LayerMap, from_x: Int, from_y: Int) -> Bool {
  every x: Int {
    every y: Int {
      if is_on_map(map, x, y) { lines.at(x, y) >= work.line_from(map, from_x, from_y, x, y) }
    }
  }
}

// Whether the edges before (column, row), in reading order, have drawn.
spec fn is_drawn_before(
  lines: Lines,
  work: Brushwork,
  map: LayerMap,
  column: Int,
  row: Int,
) -> Bool {
  has_no_excess(lines, work, map) and every x: Int {
    every y: Int {
      if is_edge(map, x, y) and (y < row or (y == row and x < column)) {
        has_drawn(lines, work, map, x, y)
      }
    }
  }
}

proof fn dab_stays_in_reach(work: Brushwork, map: LayerMap, dab: Dab, x: Int, y: Int) {
  require dab.is_on(map, work)

  spec brush = work.brush
  claim if dab.is_for(map.at(x, y)) and work.line_from(map, dab.column, dab.row, x, y) != no_line {
    -reach(dab.swell, -brush.lean_right) <= x - dab.column <= reach(dab.swell, brush.lean_right)
      and -reach(dab.swell, -brush.lean_down) <= y - dab.row <= reach(dab.swell, brush.lean_down)
  }

  if dab.is_for(map.at(x, y)) {
    spec swell = work.swell_at(dab.layer, map.at(x, y), x, y)
    lines_stay_in_reach(work.brush, swell, dab.swell, x - dab.column, y - dab.row)
  }
}

proof fn edges_draw_every_line(lines: Lines, work: Brushwork, map: LayerMap, x: Int, y: Int) {
  require is_sized(map),
    work.has_room(map),
    map.has_no_layer_past(work.layout.order.size) and map.has_margin(1)
  require is_drawn_before(lines, work, map, 0, map.height)
  require -(1 << 63) <= x < 1 << 63, -(1 << 63) <= y < 1 << 63
  claim lines.at(x, y) == work.line_at(map, x, y) and work.has_layer_of(lines.at(x, y))

  no_line_outside(work, map, x, y)
  if work.line_at(map, x, y) != no_line {
    spec from = drawer_of(work, map, x, y)
    spec edge = edge_toward(work, map, from.x, from.y, x, y)
    prove is_on_map(map, edge.x, edge.y) and has_drawn(lines, work, map, edge.x, edge.y)
  }
}
