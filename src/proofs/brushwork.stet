// What the brush's loops need, and how far they've got.

part of picture

spec fn Brushwork.can_draw(self, map: LayerMap, joins: Joins) -> Bool {
  @rig.has_parts(@layout.order)
    and map.is_within(@layout.order.size, 1)
    and has_circles(joins, @layout.circles)
    and has_gaps(joins, @layout.circles)
}

spec fn Brushwork.has_layer_of(self, line: Line) -> Bool {
  line == no_line or background < layer_in(line) <= @layout.order.size
}

spec fn Brushwork.can_lay(self, map: LayerMap, lines: Lines) -> Bool {
  @rig.has_parts(@layout.order) and map.is_within(@layout.order.size, 1) and every x: Int {
    every y: Int { @has_layer_of(lines.at(x, y)) }
  }
}

spec fn Dab.is_near(self, x: Int, y: Int) -> Bool {
  (x - @column).abs() <= 255 and (y - @row).abs() <= 255
}

// Whether a pixel has what a dab draws on it if `is_done`, and is otherwise as it was.
spec fn has_gained(
  lines: Lines,
  before: Lines,
  work: Brushwork,
  map: LayerMap,
  dab: Dab,
  is_done: Bool,
  x: Int,
  y: Int,
) -> Bool {
  lines.at(x, y)
    == if is_done and dab.is_for(map.at(x, y)) {
      max(before.at(x, y), work.line_from(map, dab.column, dab.row, x, y))
    } else {
      before.at(x, y)
    }
}

// Whether a pixel has been inked if `is_done`, and is otherwise as it was.
spec fn is_laid(
  canvas: Canvas,
  before: Canvas,
  lines: Lines,
  work: Brushwork,
  is_done: Bool,
  x: Int,
  y: Int,
) -> Bool {
  spec paint = before.color_at(x, y)
  canvas.color_at(x, y)
    == if is_done { work.inked(paint, before.layer_map(), lines.at(x, y), x, y) } else { paint }
}

spec fn has_no_excess(lines: Lines, work: Brushwork, map: LayerMap) -> Bool {
  every x: Int {
    every y: Int { lines.at(x, y) <= work.line_at(map, x, y) }
  }
}

spec fn has_drawn(lines: Lines, work: Brushwork, map: LayerMap, from_x: Int, from_y: Int) -> Bool {
  every x: Int {
    every y: Int {
      if is_on_map(map, x, y) { lines.at(x, y) >= work.line_from(map, from_x, from_y, x, y) }
    }
  }
}

// Whether the edges before (column, row), in reading order, have drawn.
spec fn is_drawn_before(
  lines: Lines,
  work: Brushwork,
  map: LayerMap,
  column: Int,
  row: Int,
) -> Bool {
  has_no_excess(lines, work, map) and every x: Int {
    every y: Int {
      if is_edge(map, x, y) and (y < row or (y == row and x < column)) {
        has_drawn(lines, work, map, x, y)
      }
    }
  }
}

proof fn dab_stays_in_reach(work: Brushwork, map: LayerMap, dab: Dab, x: Int, y: Int) {
  require dab.is_on(map, work)

  spec brush = work.brush
  claim if dab.is_for(map.at(x, y)) and work.line_from(map, dab.column, dab.row, x, y) != no_line {
    -reach(dab.swell, -brush.lean_right) <= x - dab.column <= reach(dab.swell, brush.lean_right)
      and -reach(dab.swell, -brush.lean_down) <= y - dab.row <= reach(dab.swell, brush.lean_down)
  }

  if dab.is_for(map.at(x, y)) {
    spec swell = work.swell_at(dab.layer, map.at(x, y), x, y)
    lines_stay_in_reach(work.brush, swell, dab.swell, x - dab.column, y - dab.row)
  }
}

proof fn edges_draw_every_line(lines: Lines, work: Brushwork, map: LayerMap, x: Int, y: Int) {
  require is_sized(map), work.has_room(map), map.is_within(work.layout.order.size, 1)
  require is_drawn_before(lines, work, map, 0, map.height)
  require -(1 << 63) <= x < 1 << 63, -(1 << 63) <= y < 1 << 63
  claim lines.at(x, y) == work.line_at(map, x, y) and work.has_layer_of(lines.at(x, y))

  no_line_outside(work, map, x, y)
  if work.line_at(map, x, y) != no_line {
    spec from = drawer_of(work, map, x, y)
    spec edge = edge_toward(work, map, from.x, from.y, x, y)
    prove is_on_map(map, edge.x, edge.y) and has_drawn(lines, work, map, edge.x, edge.y)
  }
}
