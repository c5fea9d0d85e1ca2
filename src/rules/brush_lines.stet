// The rule for a brush's lines, and what it means for someone who looks at the figure. None of this
// is compiled.

part of brush_lines

internal spec fn Brushwork.weight_of(self, layer: Layer) -> Weight {
  part = @layout.order.get(layer - 1) else return 0
  @rig.pieces.get(part)?.weight else 0
}

// The color of a layer's ink, either in the outline or on a farther part. The style's stands in if
// the part has none, and in the outline if the part's is clear.
spec fn Brushwork.color_of(self, layer: Layer, is_outer: Bool) -> Color {
  part = @layout.order.get(layer - 1) else return @ink
  piece = @rig.pieces.get(part) else return @ink
  if piece.ink is some(own) and (own.alpha > 0 or not is_outer) { own } else { @ink }
}

// That ink at a line's strength.
spec fn Brushwork.ink_of(self, layer: Layer, is_outer: Bool, strength: Strength) -> Pixel {
  opaque

  claim is_premultiplied(result)

  spec color = @color_of(layer, is_outer)
  premultiplied(Color { ..color, alpha: u8((2 * color.alpha * strength + 256) / 512) })
}

// The swell of `layer`'s line at a pixel whose own layer is `own`.
spec fn Brushwork.swell_at(self, layer: Layer, own: Layer, x: Int, y: Int) -> Swell {
  if own == background { return swell_of(@brush.outer, @weight_of(layer)) }
  tapered_swell(
    swell_of(@brush.inner, @weight_of(layer)),
    gap_between(@layout.circles, own, layer, x, y),
    @brush.taper,
  )
}

// Whether a pixel draws at all, either on the background or on the farther parts. Only the figure's
// rim draws on the background. Clear ink draws no line, and so never takes a pixel from another.
spec fn Brushwork.can_ink(self, map: LayerMap, x: Int, y: Int, is_outer: Bool) -> Bool {
  @color_of(map.at(x, y), is_outer).alpha > 0 and (is_rim(map, x, y) or not is_outer)
}

// How strongly the pixel (from_x, from_y) draws on the pixel (x, y).
spec fn Brushwork.strength(
  self,
  map: LayerMap,
  from_x: Int,
  from_y: Int,
  x: Int,
  y: Int,
) -> Strength {
  spec (layer, own) = (map.at(from_x, from_y), map.at(x, y))
  if layer <= own or not @can_ink(map, from_x, from_y, own == background) { return 0 }
  if own != background and are_joined(@layout.circles, own, layer, x, y) { return 0 }

  strength_of(@brush, @swell_at(layer, own, x, y), x - from_x, y - from_y)
}

spec fn Brushwork.line_from(self, map: LayerMap, from_x: Int, from_y: Int, x: Int, y: Int) -> Line {
  opaque

  to_line(@strength(map, from_x, from_y, x, y), map.at(from_x, from_y))
}

// The one line that a pixel takes, out of those that all the map's pixels draw on it.
internal spec fn Brushwork.line_at(self, map: LayerMap, x: Int, y: Int) -> Line {
  opaque

  @line_from_rows(map, map.height, x, y)
}

spec fn Brushwork.line_from_rows(self, map: LayerMap, count: Int, x: Int, y: Int) -> Line {
  decreases max(count, 0)

  if count <= 0 { return no_line }
  max(@line_from_rows(map, count - 1, x, y), @line_from_row(map, count - 1, map.width, x, y))
}

spec fn Brushwork.line_from_row(self, map: LayerMap, row: Int, count: Int, x: Int, y: Int) -> Line {
  decreases max(count, 0)

  if count <= 0 { return no_line }
  max(@line_from_row(map, row, count - 1, x, y), @line_from(map, count - 1, row, x, y))
}

// A pixel's color in the end. The rim gets its part's outline ink under it, and then a line goes
// over.
internal spec fn Brushwork.inked(
  self,
  paint: Pixel,
  map: LayerMap,
  line: Line,
  x: Int,
  y: Int,
) -> Pixel {
  opaque

  spec own = map.at(x, y)
  spec backed = if is_rim(map, x, y) { over(paint, @ink_of(own, true, 256)) } else { paint }
  if line == no_line { return backed }
  over(@ink_of(layer_in(line), own == background, strength_in(line)), backed)
}

// No pixel draws on it more strongly than its line, nor as strongly from a nearer part. And that
// line is one that a nearer part's pixel draws.
internal proof fn strongest_line_wins(work: Brushwork, map: LayerMap, x: Int, y: Int) {
  require is_sized(map)

  spec line = work.line_at(map, x, y)
  claim every from_x: Int {
    every from_y: Int {
      spec strength = work.strength(map, from_x, from_y, x, y)
      strength == 0
        or strength < strength_in(line)
        or (strength == strength_in(line) and map.at(from_x, from_y) <= layer_in(line))
    }
  } by {
    line_is_largest(work, map, from_x, from_y, x, y)
  }

  claim line == no_line or any from_x: Int {
    any from_y: Int {
      map.at(from_x, from_y) == layer_in(line) > map.at(x, y)
        and work.strength(map, from_x, from_y, x, y) == strength_in(line) > 0
    }
  }
}

// No brush, taper, lean or weight breaks a line. Next to a nearer part, a pixel has one at full
// strength, unless it's in a joint of those two, or that part's ink is clear.
internal proof fn brush_never_breaks_a_line(
  work: Brushwork,
  map: LayerMap,
  x: Int,
  y: Int,
  next_x: Int,
  next_y: Int,
) {
  spec back = map.at(x, y)
  spec front = map.at(next_x, next_y)

  require back < front, are_neighbors(x, y, next_x, next_y)
  require work.color_of(front, back == background).alpha > 0
  require back == background or every found in work.layout.circles {
    if found is some(circle) and is_between(circle, back, front) {
      not is_in_circle(circle.center, circle.radius, x, y)
    }
  }

  claim strength_in(work.line_at(map, x, y)) == 256

  neighbors_get_full_strength(work.brush, work.swell_at(front, back, x, y), x - next_x, y - next_y)
  line_is_largest(work, map, next_x, next_y, x, y)
}

// Whatever inks the parts have, nothing can open the outline, unless the style's own ink is clear.
internal proof fn brushed_outline_shows(
  work: Brushwork,
  map: LayerMap,
  x: Int,
  y: Int,
  next_x: Int,
  next_y: Int,
) {
  require work.ink.alpha > 0, are_neighbors(x, y, next_x, next_y)
  require map.at(x, y) == background, map.at(next_x, next_y) != background

  claim alpha_of(work.inked(clear, map, work.line_at(map, x, y), x, y)) > 0

  brush_never_breaks_a_line(work, map, x, y, next_x, next_y)
}

// No pixel is taken by a line of clear ink.
internal proof fn clear_ink_erases_nothing(work: Brushwork, map: LayerMap, x: Int, y: Int) {
  spec line = work.line_at(map, x, y)
  claim line == no_line or work.color_of(layer_in(line), map.at(x, y) == background).alpha > 0
}

// A line on the background is that of a part that touches the background.
internal proof fn inner_parts_stay_inside(work: Brushwork, map: LayerMap, x: Int, y: Int) {
  require is_sized(map), map.at(x, y) == background

  spec line = work.line_at(map, x, y)
  claim line == no_line or any from_x: Int {
    any from_y: Int {
      map.at(from_x, from_y) == layer_in(line) and is_rim(map, from_x, from_y)
    }
  }

  spec from = drawer_of(work, map, x, y)
  prove line == no_line or is_rim(map, from.x, from.y)
}

// Inside a joint's circle, a line on either of its parts can only be some third part's.
internal proof fn brush_spares_joints(
  work: Brushwork,
  map: LayerMap,
  circle: Circle,
  x: Int,
  y: Int,
) {
  require work.layout.circles.has(circle), is_in_circle(circle.center, circle.radius, x, y)
  require map.at(x, y) != background, map.at(x, y) == circle.layer or map.at(x, y) == circle.other

  spec line = work.line_at(map, x, y)
  claim line == no_line or (layer_in(line) != circle.layer and layer_in(line) != circle.other)

  spec from = drawer_of(work, map, x, y)
  prove line == no_line
    or not are_joined(work.layout.circles, map.at(x, y), map.at(from.x, from.y), x, y)
}
