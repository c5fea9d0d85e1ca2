// Why the paint leaves room for the ink, and why the inking goes by the layout's joints.

part of picture

proof fn pen_has_room(canvas: Canvas, rig: Rig, layout: Layout, style: Style) {
  require style.brush is none, has_room_for(layout, rig, style)
  require is_uninked(canvas, rig, layout, style.sampling)

  claim canvas.layer_map().has_margin(style.line_width)

  prove every x: Int {
    every y: Int {
      canvas.layer_at(x, y) == background
        or is_in_margin(layout.width, layout.height, style.line_width, x, y)
    }
  } by {
    owner_has_paint(rig, layout, style.sampling, layout.circles.size, style.line_width, x, y)
  }
}

proof fn paint_keeps_margin(
  rig: Rig,
  layout: Layout,
  sampling: Sampling,
  count: Int,
  margin: Side,
  x: Int,
  y: Int,
) {
  require layout.suits(rig, margin), 0 <= count <= layout.order.size
  decreases count

  spec layer = painted(rig, layout, sampling, count, x, y).layer
  claim layer == background
    or (layer <= count and is_in_margin(layout.width, layout.height, margin, x, y))

  if count > 0 {
    spec mesh = layout.meshes[count - 1]
    paint_keeps_margin(rig, layout, sampling, count - 1, margin, x, y)
    prove every face in mesh {
      if covers(face.corners, x, y) { is_in_margin(layout.width, layout.height, margin, x, y) }
    } by {
      covers_within_box(face.corners, x, y)
    }

    only_covered_pixels_are_claimed(
      painted(rig, layout, sampling, count - 1, x, y),
      rig.pieces[layout.order[count - 1]],
      mesh,
      sampling,
      u16(count),
      mesh.size,
      x,
      y,
    )
  }
}

proof fn only_covered_pixels_are_claimed(
  behind: Dot,
  piece: Piece,
  mesh: [Face],
  sampling: Sampling,
  layer: Layer,
  count: Int,
  x: Int,
  y: Int,
) {
  spec dot = with_triangles(behind, piece, mesh, sampling, layer, count, x, y)
  claim dot.layer == behind.layer
    or (dot.layer == layer and any face in mesh { covers(face.corners, x, y) })
}

// A finished canvas is what the crop expects.
internal proof fn picture_is_sound(canvas: Canvas, rig: Rig, layout: Layout, style: Style) {
  require is_picture(canvas, rig, layout, style), layout.suits(rig, 0)

  claim canvas.is_sound() and canvas.layer_map().is_within(layout.order.size, 0)

  prove every x: Int {
    every y: Int {
      is_sound_pixel(canvas.color_at(x, y), canvas.layer_at(x, y))
        and canvas.layer_at(x, y) <= layout.order.size
    }
  } by {
    spec dot = uninked(rig, layout, style.sampling, x, y)
    owner_has_paint(rig, layout, style.sampling, layout.circles.size, 0, x, y)
    over_is_exact(dot.color, premultiplied(style.ink))
    over_is_exact(premultiplied(style.ink), dot.color)
    if style.brush is some(brush) {
      spec (work, map) = (Brushwork { brush, ink: style.ink, rig, layout }, canvas.layer_map())
      brushed_pixel_is_sound(work, dot.color, map, work.line_at(map, x, y), x, y)
    }
  }
}

proof fn paint_is_sound(rig: Rig, layout: Layout, sampling: Sampling, count: Int, x: Int, y: Int) {
  require layout.suits(rig, 0), 0 <= count <= layout.order.size
  decreases count

  spec dot = painted(rig, layout, sampling, count, x, y)
  claim is_sound_pixel(dot.color, dot.layer)

  if count > 0 {
    spec mesh = layout.meshes[count - 1]
    paint_is_sound(rig, layout, sampling, count - 1, x, y)
    triangles_stay_sound(
      painted(rig, layout, sampling, count - 1, x, y),
      rig.pieces[layout.order[count - 1]],
      mesh,
      sampling,
      u16(count),
      mesh.size,
      x,
      y,
    )
  }
}

proof fn triangles_stay_sound(
  behind: Dot,
  piece: Piece,
  mesh: [Face],
  sampling: Sampling,
  layer: Layer,
  count: Int,
  x: Int,
  y: Int,
) {
  require is_sound_pixel(behind.color, behind.layer),
    0 <= count <= mesh.size,
    are_faces_of(mesh, piece)
  decreases count

  spec dot = with_triangles(behind, piece, mesh, sampling, layer, count, x, y)
  claim is_sound_pixel(dot.color, dot.layer)

  if count > 0 {
    triangles_stay_sound(behind, piece, mesh, sampling, layer, count - 1, x, y)
    over_is_exact(
      painter_for(piece, sampling, layer)
        .paint_at(source_of(piece, mesh[count - 1].triangle), mesh[count - 1].corners, x, y),
      with_triangles(behind, piece, mesh, sampling, layer, count - 1, x, y).color,
    )
  }
}

// Only `uninked` looks at the waterline. What it's made from doesn't.
internal proof fn paint_ignores_water(
  rig: Rig,
  dry: Layout,
  wet: Layout,
  sampling: Sampling,
  x: Int,
  y: Int,
) {
  require dry == Layout { ..wet, first_sunken_row: none }
  claim wet.is_sunken(y) or uninked(rig, wet, sampling, x, y) == uninked(rig, dry, sampling, x, y)
}

proof fn brush_has_room(canvas: Canvas, work: Brushwork, style: Style) {
  require style.brush == work.brush, has_room_for(work.layout, work.rig, style)
  require is_uninked(canvas, work.rig, work.layout, style.sampling)

  claim work.has_room(canvas.layer_map())
    and canvas.layer_map().is_within(work.layout.order.size, 1)

  prove every x: Int {
    every y: Int {
      spec layer = canvas.layer_at(x, y)
      layer == background
        or (layer <= work.layout.order.size
          and is_in_margin(
            canvas.width,
            canvas.height,
            work.brush.room(work.weight_of(layer)),
            x,
            y,
          ))
    }
  } by {
    owner_keeps_room(work, style, x, y)
  }
}

proof fn owner_keeps_room(work: Brushwork, style: Style, x: Int, y: Int) {
  require style.brush == work.brush, has_room_for(work.layout, work.rig, style)

  spec layout = work.layout
  spec layer = owner(work.rig, layout, style.sampling, layout.circles.size, x, y)
  claim layer == background
    or (layer <= layout.order.size
      and is_in_margin(layout.width, layout.height, work.brush.room(work.weight_of(layer)), x, y))

  owner_covers(work.rig, work.layout, style.sampling, work.layout.circles.size, x, y)
  spec found = owner(work.rig, work.layout, style.sampling, work.layout.circles.size, x, y)
  if found != background {
    spec room = work.brush.room(work.weight_of(found))
    prove every face in work.layout.meshes[found - 1] {
      if covers(face.corners, x, y) {
        is_in_margin(work.layout.width, work.layout.height, room, x, y)
      }
    } by {
      covers_within_box(face.corners, x, y)
    }
  }
}

spec fn is_covered_by(layout: Layout, layer: Layer, x: Int, y: Int) -> Bool {
  background < layer <= layout.meshes.size
    and any face in layout.meshes[layer - 1] { covers(face.corners, x, y) }
}

// A pixel only belongs to a part that has a triangle over it.
proof fn owner_covers(rig: Rig, layout: Layout, sampling: Sampling, count: Int, x: Int, y: Int) {
  require layout.suits(rig, 0), 0 <= count <= layout.circles.size
  decreases count

  spec layer = owner(rig, layout, sampling, count, x, y)
  claim layer == background or is_covered_by(layout, layer, x, y)

  if count == 0 {
    painter_covers(rig, layout, sampling, layout.order.size, x, y)
  } else {
    owner_covers(rig, layout, sampling, count - 1, x, y)
    owner_is_nearest(rig, layout, sampling, count - 1, x, y)
    if layout.circles[count - 1] is some(circle) {
      opacity_shows(rig, layout, sampling, circle.layer, layout.order.size, x, y)
      opacity_shows(rig, layout, sampling, circle.other, layout.order.size, x, y)
    }
  }
}

proof fn painter_covers(rig: Rig, layout: Layout, sampling: Sampling, count: Int, x: Int, y: Int) {
  require layout.suits(rig, 0), 0 <= count <= layout.order.size
  decreases count

  spec layer = painted(rig, layout, sampling, count, x, y).layer
  claim layer == background or is_covered_by(layout, layer, x, y)

  if count > 0 {
    spec mesh = layout.meshes[count - 1]
    painter_covers(rig, layout, sampling, count - 1, x, y)
    only_covered_pixels_are_claimed(
      painted(rig, layout, sampling, count - 1, x, y),
      rig.pieces[layout.order[count - 1]],
      mesh,
      sampling,
      u16(count),
      mesh.size,
      x,
      y,
    )
  }
}
