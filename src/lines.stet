// What `owner` and `has_line` mean for someone who looks at the figure. None of this is compiled.

part of picture

// No joint can open the outline: all the background that's next to solid paint has a line.
internal proof fn outline_is_unbroken(
  map: LayerMap,
  layout: Layout,
  width: Int,
  x: Int,
  y: Int,
  next_x: Int,
  next_y: Int,
) {
  require width > 0, layout.joins_its_layers(), are_neighbors(x, y, next_x, next_y)
  require map.at(x, y) == background, map.at(next_x, next_y) != background

  claim has_line(map, layout, width, x, y)
}

// Where two parts meet, the one that's behind has a line, unless it's in a joint of those two.
internal proof fn overlaps_have_a_line(
  map: LayerMap,
  layout: Layout,
  width: Int,
  x: Int,
  y: Int,
  next_x: Int,
  next_y: Int,
) {
  spec back = map.at(x, y)
  spec front = map.at(next_x, next_y)

  require width > 0, back < front, are_neighbors(x, y, next_x, next_y)
  require every found in layout.circles {
    if found is some(circle) and is_between(circle, back, front) {
      not is_in_circle(circle.center, circle.radius, x, y)
    }
  }

  claim has_line(map, layout, width, x, y)
}

// Inside a joint area, a line on either of its parts can only come from some third part, however
// wide the line is, and whichever of the two is in front.
internal proof fn joints_have_no_line(
  map: LayerMap,
  layout: Layout,
  width: Int,
  circle: Circle,
  x: Int,
  y: Int,
) {
  require layout.circles.has(circle), is_in_circle(circle.center, circle.radius, x, y)
  require map.at(x, y) == circle.layer or map.at(x, y) == circle.other
  require every near_x: Int {
    every near_y: Int {
      spec layer = map.at(near_x, near_y)
      if is_on_nib(width, near_x - x, near_y - y) {
        layer == background or layer == circle.layer or layer == circle.other
      }
    }
  }

  claim not has_line(map, layout, width, x, y)
}

// Where a joint's paint is solid together, a pixel that isn't sunken is never background. It
// belongs to one of the two parts, or to one that's nearer than the farther of them.
internal proof fn solid_joints_are_closed(
  canvas: Canvas,
  rig: Rig,
  layout: Layout,
  style: Style,
  circle: Circle,
  x: Int,
  y: Int,
) {
  require is_picture(canvas, rig, layout, style), layout.joins_its_layers()
  require layout.circles.has(circle), is_solid_together(rig, layout, style.sampling, circle, x, y)
  require not layout.is_sunken(y)

  claim canvas.layer_at(x, y) >= min(circle.layer, circle.other) > background

  owner_is_nearest(rig, layout, style.sampling, layout.circles.size, x, y)
}

spec fn are_neighbors(x: Int, y: Int, next_x: Int, next_y: Int) -> Bool {
  (next_x - x).abs() + (next_y - y).abs() == 1
}
