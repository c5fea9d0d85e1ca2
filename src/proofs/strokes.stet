// Why the pixels on the parts' edges draw all of a brush's lines, and why those fit on the canvas.

part of picture

spec fn is_on_map(map: LayerMap, x: Int, y: Int) -> Bool {
  0 <= x < map.width and 0 <= y < map.height
}

spec fn is_sized(map: LayerMap) -> Bool {
  0 <= map.width <= max_side and 0 <= map.height <= max_side
}

// Whether a pixel has a part, and a neighbor that isn't that part's.
spec fn is_edge(map: LayerMap, x: Int, y: Int) -> Bool {
  spec layer = map.at(x, y)
  layer != background
    and (map.at(x - 1, y) != layer
      or map.at(x + 1, y) != layer
      or map.at(x, y - 1) != layer
      or map.at(x, y + 1) != layer)
}

spec data Spot { x: Int, y: Int }

proof fn row_has_largest(
  work: Brushwork,
  map: LayerMap,
  row: Int,
  count: Int,
  from_x: Int,
  x: Int,
  y: Int,
) {
  require 0 <= from_x < count
  decreases count
  claim work.line_from(map, from_x, row, x, y) <= work.line_from_row(map, row, count, x, y)

  if from_x < count - 1 { row_has_largest(work, map, row, count - 1, from_x, x, y) }
}

proof fn rows_have_largest(work: Brushwork, map: LayerMap, count: Int, row: Int, x: Int, y: Int) {
  require 0 <= row < count
  decreases count
  claim work.line_from_row(map, row, map.width, x, y) <= work.line_from_rows(map, count, x, y)

  if row < count - 1 { rows_have_largest(work, map, count - 1, row, x, y) }
}

proof fn line_is_largest(work: Brushwork, map: LayerMap, from_x: Int, from_y: Int, x: Int, y: Int) {
  claim work.line_from(map, from_x, from_y, x, y) <= work.line_at(map, x, y)

  if is_on_map(map, from_x, from_y) {
    row_has_largest(work, map, from_y, map.width, from_x, x, y)
    rows_have_largest(work, map, map.height, from_y, x, y)
  }
}

spec fn column_of_line(
  work: Brushwork,
  map: LayerMap,
  row: Int,
  count: Int,
  x: Int,
  y: Int,
) -> Int {
  decreases max(count, 0)

  spec line = work.line_from_row(map, row, count, x, y)
  claim line == no_line or line == work.line_from(map, result, row, x, y)

  if count <= 0 { return 0 }
  if work.line_from(map, count - 1, row, x, y) == work.line_from_row(map, row, count, x, y) {
    return count - 1
  }

  column_of_line(work, map, row, count - 1, x, y)
}

spec fn row_of_line(work: Brushwork, map: LayerMap, count: Int, x: Int, y: Int) -> Int {
  decreases max(count, 0)

  spec line = work.line_from_rows(map, count, x, y)
  claim line == no_line or line == work.line_from_row(map, result, map.width, x, y)

  if count <= 0 { return 0 }
  if work.line_from_row(map, count - 1, map.width, x, y) == work.line_from_rows(map, count, x, y) {
    return count - 1
  }

  row_of_line(work, map, count - 1, x, y)
}

// A pixel that draws the line at (x, y), if there is one.
spec fn drawer_of(work: Brushwork, map: LayerMap, x: Int, y: Int) -> Spot {
  opaque

  spec line = work.line_at(map, x, y)
  claim line == work.line_from(map, result.x, result.y, x, y)
  claim if line != no_line {
    map.at(result.x, result.y) > map.at(x, y)
      and layer_in(line) == map.at(result.x, result.y)
      and strength_in(line) == work.strength(map, result.x, result.y, x, y) > 0
  }

  spec row = row_of_line(work, map, map.height, x, y)
  spec column = column_of_line(work, map, row, map.width, x, y)
  proof line_is_largest(work, map, column, row, x, y)
  Spot { x: column, y: row }
}

// Walks from a pixel toward the one that it draws on, as far as its part's edge.
spec fn edge_toward(
  work: Brushwork,
  map: LayerMap,
  from_x: Int,
  from_y: Int,
  x: Int,
  y: Int,
) -> Spot {
  require map.at(from_x, from_y) > map.at(x, y)
  decreases (x - from_x).abs() + (y - from_y).abs()

  claim is_edge(map, result.x, result.y)
  claim work.line_from(map, result.x, result.y, x, y) >= work.line_from(map, from_x, from_y, x, y)

  if is_edge(map, from_x, from_y) { return Spot { x: from_x, y: from_y } }

  spec (right, down) = (x - from_x, y - from_y)
  spec swell = work.swell_at(map.at(from_x, from_y), map.at(x, y), x, y)
  proof a_step_loses_nothing(work.brush, swell, right, down)
  if right != 0
      and strength_of(work.brush, swell, right - right.sign(), down)
        >= strength_of(work.brush, swell, right, down) {
    proof stronger_is_larger(work, map, from_x, from_y, from_x + right.sign(), from_y, x, y)
    edge_toward(work, map, from_x + right.sign(), from_y, x, y)
  } else {
    proof stronger_is_larger(work, map, from_x, from_y, from_x, from_y + down.sign(), x, y)
    edge_toward(work, map, from_x, from_y + down.sign(), x, y)
  }
}

proof fn stronger_is_larger(
  work: Brushwork,
  map: LayerMap,
  from_x: Int,
  from_y: Int,
  next_x: Int,
  next_y: Int,
  x: Int,
  y: Int,
) {
  spec swell = work.swell_at(map.at(from_x, from_y), map.at(x, y), x, y)

  require map.at(next_x, next_y) == map.at(from_x, from_y), not is_rim(map, from_x, from_y)
  require strength_of(work.brush, swell, x - next_x, y - next_y)
    >= strength_of(work.brush, swell, x - from_x, y - from_y)

  claim work.line_from(map, next_x, next_y, x, y) >= work.line_from(map, from_x, from_y, x, y)
}

// Whether each part's pixels are as far from the canvas's sides as its outline needs.
spec fn Brushwork.has_room(self, map: LayerMap) -> Bool {
  every x: Int {
    every y: Int {
      map.at(x, y) == background
        or is_in_margin(map.width, map.height, @brush.room(@weight_of(map.at(x, y))), x, y)
    }
  }
}

proof fn no_line_outside(work: Brushwork, map: LayerMap, x: Int, y: Int) {
  require is_sized(map), work.has_room(map)
  claim is_on_map(map, x, y) or work.line_at(map, x, y) == no_line

  if not is_on_map(map, x, y) and work.line_at(map, x, y) != no_line {
    spec from = drawer_of(work, map, x, y)
    spec weight = work.weight_of(map.at(from.x, from.y))
    spec swell = swell_of(work.brush.outer, weight)
    lines_stay_in_reach(work.brush, swell, swell, x - from.x, y - from.y)
  }
}

proof fn brush_has_room(canvas: Canvas, work: Brushwork, style: Style) {
  require style.brush == work.brush, has_room_for(work.layout, work.rig, style)
  require is_uninked(canvas, work.rig, work.layout, style.sampling)

  claim work.has_room(canvas.layer_map())
    and canvas.layer_map().is_within(work.layout.order.size, 1)

  prove every x: Int {
    every y: Int {
      spec layer = canvas.layer_at(x, y)
      layer == background
        or (layer <= work.layout.order.size
          and is_in_margin(
            canvas.width,
            canvas.height,
            work.brush.room(work.weight_of(layer)),
            x,
            y,
          ))
    }
  } by {
    owner_keeps_room(work, style, x, y)
  }
}

proof fn owner_keeps_room(work: Brushwork, style: Style, x: Int, y: Int) {
  require style.brush == work.brush, has_room_for(work.layout, work.rig, style)

  spec layout = work.layout
  spec layer = owner(work.rig, layout, style.sampling, layout.circles.size, x, y)
  claim layer == background
    or (layer <= layout.order.size
      and is_in_margin(layout.width, layout.height, work.brush.room(work.weight_of(layer)), x, y))

  owner_covers(work.rig, work.layout, style.sampling, work.layout.circles.size, x, y)
  spec found = owner(work.rig, work.layout, style.sampling, work.layout.circles.size, x, y)
  if found != background {
    spec room = work.brush.room(work.weight_of(found))
    prove every face in work.layout.meshes[found - 1] {
      if covers(face.corners, x, y) {
        is_in_margin(work.layout.width, work.layout.height, room, x, y)
      }
    } by {
      covers_within_box(face.corners, x, y)
    }
  }
}

spec fn is_covered_by(layout: Layout, layer: Layer, x: Int, y: Int) -> Bool {
  background < layer <= layout.meshes.size
    and any face in layout.meshes[layer - 1] { covers(face.corners, x, y) }
}

// A pixel only belongs to a part that has a triangle over it.
proof fn owner_covers(rig: Rig, layout: Layout, sampling: Sampling, count: Int, x: Int, y: Int) {
  require layout.suits(rig, 0), 0 <= count <= layout.circles.size
  decreases count

  spec layer = owner(rig, layout, sampling, count, x, y)
  claim layer == background or is_covered_by(layout, layer, x, y)

  if count == 0 {
    painter_covers(rig, layout, sampling, layout.order.size, x, y)
  } else {
    owner_covers(rig, layout, sampling, count - 1, x, y)
    owner_is_nearest(rig, layout, sampling, count - 1, x, y)
    if layout.circles[count - 1] is some(circle) {
      opacity_shows(rig, layout, sampling, circle.layer, layout.order.size, x, y)
      opacity_shows(rig, layout, sampling, circle.other, layout.order.size, x, y)
    }
  }
}

proof fn painter_covers(rig: Rig, layout: Layout, sampling: Sampling, count: Int, x: Int, y: Int) {
  require layout.suits(rig, 0), 0 <= count <= layout.order.size
  decreases count

  spec layer = painted(rig, layout, sampling, count, x, y).layer
  claim layer == background or is_covered_by(layout, layer, x, y)

  if count > 0 {
    spec mesh = layout.meshes[count - 1]
    painter_covers(rig, layout, sampling, count - 1, x, y)
    only_covered_pixels_are_claimed(
      painted(rig, layout, sampling, count - 1, x, y),
      rig.pieces[layout.order[count - 1]],
      mesh,
      sampling,
      u16(count),
      mesh.size,
      x,
      y,
    )
  }
}

proof fn brushed_pixel_is_sound(
  work: Brushwork,
  paint: Pixel,
  map: LayerMap,
  line: Line,
  x: Int,
  y: Int,
) {
  require is_sound_pixel(paint, map.at(x, y))
  claim is_sound_pixel(work.inked(paint, map, line, x, y), map.at(x, y))

  spec under = work.ink_of(map.at(x, y), true, 256)
  spec ink = work.ink_of(layer_in(line), map.at(x, y) == background, strength_in(line))
  over_is_exact(paint, under)
  over_is_exact(ink, paint)
  over_is_exact(ink, over(paint, under))
}
