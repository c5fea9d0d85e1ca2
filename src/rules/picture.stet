// The rule for a whole picture, which puts the stages' rules together. None of this is compiled.

part of picture

// A pixel before it's inked. One that's sunken has no paint, and belongs to no part.
internal spec fn uninked(rig: Rig, layout: Layout, sampling: Sampling, x: Int, y: Int) -> Dot {
  if layout.is_sunken(y) { return Dot { color: clear, layer: background } }
  Dot {
    color: painted(rig, layout, sampling, layout.order.size, x, y).color,
    layer: owner(rig, layout, sampling, layout.circles.size, x, y),
  }
}

spec fn is_uninked(canvas: Canvas, rig: Rig, layout: Layout, sampling: Sampling) -> Bool {
  canvas.width == layout.width and canvas.height == layout.height and every x: Int {
    every y: Int { dot_at(canvas, x, y) == uninked(rig, layout, sampling, x, y) }
  }
}

// A pixel's color in the end.
internal spec fn with_ink(
  paint: Pixel,
  map: LayerMap,
  rig: Rig,
  layout: Layout,
  style: Style,
  x: Int,
  y: Int,
) -> Pixel {
  if style.brush is some(brush) {
    spec work = Brushwork { brush, ink: style.ink, rig, layout }
    work.inked(paint, map, work.line_at(map, x, y), x, y)
  } else if style.line_width == 0 {
    paint
  } else {
    with_pen(paint, map, layout, style.ink, style.line_width, x, y)
  }
}

// Whether a canvas has exactly the paint, the part numbers and the ink that a layout calls for.
// That goes for the pixels outside it too, so nothing is cut off.
internal spec fn is_picture(canvas: Canvas, rig: Rig, layout: Layout, style: Style) -> Bool {
  every x: Int {
    every y: Int {
      spec dot = uninked(rig, layout, style.sampling, x, y)
      canvas.layer_at(x, y) == dot.layer
        and canvas.color_at(x, y)
          == with_ink(dot.color, canvas.layer_map(), rig, layout, style, x, y)
    }
  }
}

// Whether a layout can be drawn with a rig, and leaves room for a style's lines.
internal spec fn has_room_for(layout: Layout, rig: Rig, style: Style) -> Bool {
  style.is_usable() and layout.suits(rig) and every position, mesh in layout.meshes {
    spec room = style.room(rig.pieces[layout.order[position]].weight)
    keeps_margin(mesh, layout.width, layout.height, room)
  }
}

// Where a joint's paint is solid together, a pixel that isn't sunken is never background. It
// belongs to one of the two parts, or to one that's nearer than the farther of them.
internal proof fn solid_joints_are_closed(
  canvas: Canvas,
  rig: Rig,
  layout: Layout,
  style: Style,
  circle: Circle,
  x: Int,
  y: Int,
) {
  require is_picture(canvas, rig, layout, style), layout.joins_its_layers()
  require layout.circles.has(circle), is_solid_together(rig, layout, style.sampling, circle, x, y)
  require not layout.is_sunken(y)

  claim canvas.layer_at(x, y) >= min(circle.layer, circle.other) > background

  owner_is_nearest(rig, layout, style.sampling, layout.circles.size, x, y)
}
