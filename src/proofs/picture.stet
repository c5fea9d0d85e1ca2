// Why the paint leaves room for the ink, and why a picture is fit to be cropped.

part of picture

proof fn pen_has_room(canvas: Canvas, rig: Rig, layout: Layout, style: Style) {
  require style.brush is none, has_room_for(layout, rig, style)
  require is_uninked(canvas, rig, layout, style.sampling)

  claim canvas.layer_map().has_margin(style.line_width)

  prove every x: Int {
    every y: Int {
      canvas.layer_at(x, y) == background
        or is_in_margin(layout.width, layout.height, style.line_width, x, y)
    }
  } by {
    owner_has_paint(rig, layout, style.sampling, layout.circles.size, style.line_width, x, y)
  }
}

// A finished canvas is what the crop expects.
internal proof fn picture_is_sound(canvas: Canvas, rig: Rig, layout: Layout, style: Style) {
  require is_picture(canvas, rig, layout, style), layout.suits(rig, 0)

  claim canvas.is_sound() and canvas.layer_map().is_within(layout.order.size, 0)

  prove every x: Int {
    every y: Int {
      is_sound_pixel(canvas.color_at(x, y), canvas.layer_at(x, y))
        and canvas.layer_at(x, y) <= layout.order.size
    }
  } by {
    spec dot = uninked(rig, layout, style.sampling, x, y)
    owner_has_paint(rig, layout, style.sampling, layout.circles.size, 0, x, y)
    over_is_exact(dot.color, premultiplied(style.ink))
    over_is_exact(premultiplied(style.ink), dot.color)
    if style.brush is some(brush) {
      spec (work, map) = (Brushwork { brush, ink: style.ink, rig, layout }, canvas.layer_map())
      brushed_pixel_is_sound(work, dot.color, map, work.line_at(map, x, y), x, y)
    }
  }
}

// Only `uninked` looks at the waterline. What it's made from doesn't.
internal proof fn paint_ignores_water(
  rig: Rig,
  dry: Layout,
  wet: Layout,
  sampling: Sampling,
  x: Int,
  y: Int,
) {
  require dry == Layout { ..wet, first_sunken_row: none }
  claim wet.is_sunken(y) or uninked(rig, wet, sampling, x, y) == uninked(rig, dry, sampling, x, y)
}

proof fn brush_has_room(canvas: Canvas, work: Brushwork, style: Style) {
  require style.brush == work.brush, has_room_for(work.layout, work.rig, style)
  require is_uninked(canvas, work.rig, work.layout, style.sampling)

  claim work.has_room(canvas.layer_map())
    and canvas.layer_map().is_within(work.layout.order.size, 1)

  prove every x: Int {
    every y: Int {
      spec layer = canvas.layer_at(x, y)
      layer == background
        or (layer <= work.layout.order.size
          and is_in_margin(
            canvas.width,
            canvas.height,
            work.brush.room(work.weight_of(layer)),
            x,
            y,
          ))
    }
  } by {
    owner_keeps_room(work, style, x, y)
  }
}

proof fn owner_keeps_room(work: Brushwork, style: Style, x: Int, y: Int) {
  require style.brush == work.brush, has_room_for(work.layout, work.rig, style)

  spec layout = work.layout
  spec layer = owner(work.rig, layout, style.sampling, layout.circles.size, x, y)
  claim layer == background
    or (layer <= layout.order.size
      and is_in_margin(layout.width, layout.height, work.brush.room(work.weight_of(layer)), x, y))

  owner_covers(work.rig, work.layout, style.sampling, work.layout.circles.size, x, y)
  spec found = owner(work.rig, work.layout, style.sampling, work.layout.circles.size, x, y)
  if found != background {
    spec room = work.brush.room(work.weight_of(found))
    prove every face in work.layout.meshes[found - 1] {
      if covers(face.corners, x, y) {
        is_in_margin(work.layout.width, work.layout.height, room, x, y)
      }
    } by {
      covers_within_box(face.corners, x, y)
    }
  }
}
