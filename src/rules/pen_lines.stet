// The rule for a pen's lines, and what it means for someone who looks at the figure. None of this
// is compiled.

part of pen_lines

// This is rounder than the exact circle.
spec fn is_on_nib(radius: Int, dx: Int, dy: Int) -> Bool {
  opaque

  dx * dx + dy * dy < radius * radius + radius
}

// A pixel has a line if a nearer layer is within the line's width of it, unless the two are joined
// there. Nothing is joined to the background, so a joint never opens the outline.
spec fn has_line(map: LayerMap, layout: Layout, width: Int, x: Int, y: Int) -> Bool {
  any near_x: Int {
    any near_y: Int {
      is_on_nib(width, near_x - x, near_y - y)
        and map.at(near_x, near_y) > map.at(x, y)
        and not are_joined(layout.circles, map.at(x, y), map.at(near_x, near_y), x, y)
    }
  }
}

// A pixel's color in the end. A line goes over the paint, and ink goes under the figure's rim.
internal spec fn with_pen(
  paint: Pixel,
  map: LayerMap,
  layout: Layout,
  ink: Color,
  width: Int,
  x: Int,
  y: Int,
) -> Pixel {
  if has_line(map, layout, width, x, y) {
    over(premultiplied(ink), paint)
  } else if is_rim(map, x, y) {
    over(paint, premultiplied(ink))
  } else {
    paint
  }
}

// No joint can open the outline: all the background that's next to solid paint has a line.
internal proof fn outline_is_unbroken(
  map: LayerMap,
  layout: Layout,
  width: Int,
  x: Int,
  y: Int,
  next_x: Int,
  next_y: Int,
) {
  require width > 0, layout.joins_its_layers(), are_neighbors(x, y, next_x, next_y)
  require map.at(x, y) == background, map.at(next_x, next_y) != background

  claim has_line(map, layout, width, x, y)
}

// Where two parts meet, the one that's behind has a line, unless it's in a joint of those two.
internal proof fn overlaps_have_a_line(
  map: LayerMap,
  layout: Layout,
  width: Int,
  x: Int,
  y: Int,
  next_x: Int,
  next_y: Int,
) {
  spec back = map.at(x, y)
  spec front = map.at(next_x, next_y)

  require width > 0, back < front, are_neighbors(x, y, next_x, next_y)
  require every found in layout.circles {
    if found is some(circle) and is_between(circle, back, front) {
      not is_in_circle(circle.center, circle.radius, x, y)
    }
  }

  claim has_line(map, layout, width, x, y)
}

// Inside a joint area, a line on either of its parts can only come from some third part, however
// wide the line is, and whichever of the two is in front.
internal proof fn joints_have_no_line(
  map: LayerMap,
  layout: Layout,
  width: Int,
  circle: Circle,
  x: Int,
  y: Int,
) {
  require layout.circles.has(circle), is_in_circle(circle.center, circle.radius, x, y)
  require map.at(x, y) == circle.layer or map.at(x, y) == circle.other
  require every near_x: Int {
    every near_y: Int {
      spec layer = map.at(near_x, near_y)
      if is_on_nib(width, near_x - x, near_y - y) {
        layer == background or layer == circle.layer or layer == circle.other
      }
    }
  }

  claim not has_line(map, layout, width, x, y)
}
