// Why the paint leaves room for the ink, and why a picture is fit to be cropped.

part of picture

proof fn lines_have_room(canvas: Canvas, rig: Rig, layout: Layout, style: Style) {
  require has_room_for(layout, rig, style), is_uninked(canvas, rig, layout, style.sampling)

  spec map = canvas.layer_map()
  claim map.has_no_layer_past(layout.order.size)
  claim if style.brush is some(brush) {
    Brushwork { brush, ink: style.ink, rig, layout }.has_room(map) and map.has_margin(1)
  } else {
    map.has_margin(style.line_width)
  }

  prove every x: Int {
    every y: Int { keeps_room(rig, layout, style, canvas.layer_at(x, y), x, y) }
  } by {
    owner_keeps_room(rig, layout, style, x, y)
  }
}

// Whether a pixel of a layer is as far from the canvas's sides as that layer's lines need.
spec fn keeps_room(rig: Rig, layout: Layout, style: Style, layer: Layer, x: Int, y: Int) -> Bool {
  require rig.has_parts(layout.order)

  layer == background
    or (layer <= layout.order.size
      and is_inside_margin(
        layout.width,
        layout.height,
        style.room(piece_of(rig, layout, layer).weight),
        x,
        y,
      ))
}

proof fn owner_keeps_room(rig: Rig, layout: Layout, style: Style, x: Int, y: Int) {
  require has_room_for(layout, rig, style)

  spec layer = owner(rig, layout, style.sampling, layout.circles.size, x, y)
  claim keeps_room(rig, layout, style, layer, x, y)

  owner_covers(rig, layout, style.sampling, layout.circles.size, x, y)
  if layer != background {
    spec room = style.room(piece_of(rig, layout, layer).weight)
    prove every face in layout.meshes[layer - 1] {
      if covers(face.corners, x, y) { is_inside_margin(layout.width, layout.height, room, x, y) }
    } by {
      covers_within_box(face.corners, x, y)
    }
  }
}

// A finished canvas is what the crop expects.
internal proof fn picture_is_sound(canvas: Canvas, rig: Rig, layout: Layout, style: Style) {
  require is_picture(canvas, rig, layout, style), layout.suits(rig)

  claim canvas.is_sound() and canvas.layer_map().has_no_layer_past(layout.order.size)

  prove every x: Int {
    every y: Int {
      is_sound_pixel(canvas.color_at(x, y), canvas.layer_at(x, y))
        and canvas.layer_at(x, y) <= layout.order.size
    }
  } by {
    spec dot = uninked(rig, layout, style.sampling, x, y)
    owner_has_paint(rig, layout, style.sampling, layout.circles.size, x, y)
    owner_covers(rig, layout, style.sampling, layout.circles.size, x, y)
    over_is_exact(dot.color, premultiplied(style.ink))
    over_is_exact(premultiplied(style.ink), dot.color)
    if style.brush is some(brush) {
      spec (work, map) = (Brushwork { brush, ink: style.ink, rig, layout }, canvas.layer_map())
      brushed_pixel_is_sound(work, dot.color, map, work.line_at(map, x, y), x, y)
    }
  }
}

// Only `uninked` looks at the waterline. What it's made from doesn't.
internal proof fn paint_ignores_water(
  rig: Rig,
  dry: Layout,
  wet: Layout,
  sampling: Sampling,
  x: Int,
  y: Int,
) {
  require dry == Layout { ..wet, first_sunken_row: none }
  claim wet.is_sunken(y) or uninked(rig, wet, sampling, x, y) == uninked(rig, dry, sampling, x, y)
}
