// Why a part only claims the pixels that it covers, and why those show.

part of painting

internal spec fn is_covered_by(layout: Layout, layer: Layer, x: Int, y: Int) -> Bool {
  background < layer <= layout.meshes.size
    and any face in layout.meshes[layer - 1] { covers(face.corners, x, y) }
}

internal proof fn painter_covers(
  rig: Rig,
  layout: Layout,
  sampling: Sampling,
  count: Int,
  x: Int,
  y: Int,
) {
  require layout.suits(rig), 0 <= count <= layout.order.size
  decreases count

  spec layer = painted(rig, layout, sampling, count, x, y).layer
  claim layer == background or is_covered_by(layout, layer, x, y)

  if count > 0 {
    spec painter = Painter {
      piece: rig.pieces[layout.order[count - 1]],
      sampling,
      layer: u16(count),
    }

    spec mesh = layout.meshes[count - 1]
    painter_covers(rig, layout, sampling, count - 1, x, y)
    only_covered_pixels_are_claimed(
      painted(rig, layout, sampling, count - 1, x, y),
      painter,
      mesh,
      mesh.size,
      x,
      y,
    )
  }
}

proof fn only_covered_pixels_are_claimed(
  behind: Dot,
  painter: Painter,
  mesh: [Face],
  count: Int,
  x: Int,
  y: Int,
) {
  spec dot = with_triangles(behind, painter, mesh, count, x, y)
  claim dot.layer == behind.layer
    or (dot.layer == painter.layer and any face in mesh { covers(face.corners, x, y) })
}

internal proof fn paint_is_sound(
  rig: Rig,
  layout: Layout,
  sampling: Sampling,
  count: Int,
  x: Int,
  y: Int,
) {
  require layout.suits(rig), 0 <= count <= layout.order.size
  decreases count

  spec dot = painted(rig, layout, sampling, count, x, y)
  claim is_sound_pixel(dot.color, dot.layer)

  if count > 0 {
    spec painter = Painter {
      piece: rig.pieces[layout.order[count - 1]],
      sampling,
      layer: u16(count),
    }

    spec mesh = layout.meshes[count - 1]
    paint_is_sound(rig, layout, sampling, count - 1, x, y)
    triangles_stay_sound(
      painted(rig, layout, sampling, count - 1, x, y),
      painter,
      mesh,
      mesh.size,
      x,
      y,
    )
  }
}

proof fn triangles_stay_sound(
  behind: Dot,
  painter: Painter,
  mesh: [Face],
  count: Int,
  x: Int,
  y: Int,
) {
  require is_sound_pixel(behind.color, behind.layer),
    0 <= count <= mesh.size,
    are_faces_of(mesh, painter.piece)
  decreases count

  spec dot = with_triangles(behind, painter, mesh, count, x, y)
  claim is_sound_pixel(dot.color, dot.layer)

  if count > 0 {
    triangles_stay_sound(behind, painter, mesh, count - 1, x, y)
    over_is_exact(
      painter.paint_at(mesh[count - 1], x, y),
      with_triangles(behind, painter, mesh, count - 1, x, y).color,
    )
  }
}

internal proof fn faces_show(
  behind: Dot,
  painter: Painter,
  mesh: [Face],
  count: Int,
  index: Int,
  x: Int,
  y: Int,
) {
  require is_sound_pixel(behind.color, behind.layer),
    0 <= count <= mesh.size,
    are_faces_of(mesh, painter.piece)
  decreases count

  spec dot = with_triangles(behind, painter, mesh, count, x, y)
  spec own = opacity_of(painter, mesh, index, x, y)
  claim alpha_of(dot.color) >= alpha_of(behind.color)
  claim dot.layer == painter.layer or dot.layer == behind.layer
  claim if index < count and blends(painter, mesh, index, x, y) {
    alpha_of(dot.color) >= own and (own < painter.piece.solid_alpha or dot.layer == painter.layer)
  }

  if count > 0 {
    faces_show(behind, painter, mesh, count - 1, index, x, y)
    triangles_stay_sound(behind, painter, mesh, count - 1, x, y)
    over_is_exact(
      painter.paint_at(mesh[count - 1], x, y),
      with_triangles(behind, painter, mesh, count - 1, x, y).color,
    )
  }
}
