// What a part's opacity says about the canvas, and so which pixels a joint can change.

part of joint_paint

// Once a layer has been painted, its paint shows, and it has the pixels where it's solid by itself.
proof fn opacity_shows(
  rig: Rig,
  layout: Layout,
  sampling: Sampling,
  layer: Layer,
  count: Int,
  x: Int,
  y: Int,
) {
  require layout.suits(rig), background < layer <= count <= layout.order.size
  decreases count

  spec dot = painted(rig, layout, sampling, count, x, y)
  spec own = opacity(rig, layout, sampling, layer, x, y)
  claim alpha_of(dot.color) >= own
  claim own < solid_level(rig, layout, layer) or dot.layer >= layer
  claim own == 0 or any face in layout.meshes[layer - 1] { covers(face.corners, x, y) }

  spec mesh = layout.meshes[count - 1]
  spec painter = Painter { piece: rig.pieces[layout.order[count - 1]], sampling, layer: u16(count) }

  paint_is_sound(rig, layout, sampling, count - 1, x, y)
  faces_show(
    painted(rig, layout, sampling, count - 1, x, y),
    painter,
    mesh,
    mesh.size,
    most_opaque_blended(painter, mesh, mesh.size, x, y),
    x,
    y,
  )
  if layer < count { opacity_shows(rig, layout, sampling, layer, count - 1, x, y) }
}

// A face that's blended, and is as opaque as any of the first `count`, even those that aren't.
spec fn most_opaque_blended(painter: Painter, mesh: [Face], count: Int, x: Int, y: Int) -> Int {
  require 0 <= count <= mesh.size
  decreases count

  spec most = most_opaque(painter, mesh, count, x, y)
  claim most == 0
    or (blends(painter, mesh, result, x, y) and opacity_of(painter, mesh, result, x, y) >= most)

  if count == 0 { return 0 }

  spec last = count - 1
  if most_opaque(painter, mesh, count, x, y) == most_opaque(painter, mesh, last, x, y) {
    most_opaque_blended(painter, mesh, last, x, y)
  } else if spares(painter, mesh, last, x, y) {
    chosen(painter, mesh, mesh.size, x, y) else last
  } else {
    last
  }
}

internal proof fn owner_is_nearest(
  rig: Rig,
  layout: Layout,
  sampling: Sampling,
  count: Int,
  x: Int,
  y: Int,
) {
  require 0 <= count <= layout.circles.size
  decreases count

  spec layer = owner(rig, layout, sampling, count, x, y)
  claim layer >= painted(rig, layout, sampling, layout.order.size, x, y).layer
  claim every i in 0..count {
    if layout.circles[i] is some(circle)
        and is_solid_together(rig, layout, sampling, circle, x, y) {
      layer >= min(circle.layer, circle.other)
    }
  }

  if count > 0 { owner_is_nearest(rig, layout, sampling, count - 1, x, y) }
}

// A joint only claims pixels that one of its parts has painted.
internal proof fn owner_has_paint(
  rig: Rig,
  layout: Layout,
  sampling: Sampling,
  count: Int,
  x: Int,
  y: Int,
) {
  require layout.suits(rig), 0 <= count <= layout.circles.size
  decreases count

  spec layer = owner(rig, layout, sampling, count, x, y)
  claim is_sound_pixel(painted(rig, layout, sampling, layout.order.size, x, y).color, layer)

  if count == 0 {
    paint_is_sound(rig, layout, sampling, layout.order.size, x, y)
  } else {
    owner_has_paint(rig, layout, sampling, count - 1, x, y)
    if layout.circles[count - 1] is some(circle) {
      opacity_shows(rig, layout, sampling, circle.layer, layout.order.size, x, y)
      opacity_shows(rig, layout, sampling, circle.other, layout.order.size, x, y)
    }
  }
}

// A pixel only belongs to a part that has a triangle over it.
internal proof fn owner_covers(
  rig: Rig,
  layout: Layout,
  sampling: Sampling,
  count: Int,
  x: Int,
  y: Int,
) {
  require layout.suits(rig), 0 <= count <= layout.circles.size
  decreases count

  spec layer = owner(rig, layout, sampling, count, x, y)
  claim layer == background or is_covered_by(layout, layer, x, y)

  if count == 0 {
    painter_covers(rig, layout, sampling, layout.order.size, x, y)
  } else {
    owner_covers(rig, layout, sampling, count - 1, x, y)
    owner_is_nearest(rig, layout, sampling, count - 1, x, y)
    if layout.circles[count - 1] is some(circle) {
      opacity_shows(rig, layout, sampling, circle.layer, layout.order.size, x, y)
      opacity_shows(rig, layout, sampling, circle.other, layout.order.size, x, y)
    }
  }
}

// Whether a patch has the opacity of the first `count` faces, at each pixel that's wanted.
spec fn has_measured(
  patch: Patch,
  wanted: Patch,
  painter: Painter,
  mesh: [Face],
  count: Int,
) -> Bool {
  patch.window == wanted.window and every x: Int {
    every y: Int {
      patch.at(x, y)
        == if wanted.at(x, y) > 0 { most_opaque(painter, mesh, count, x, y) } else { 0 }
    }
  }
}

proof fn far_faces_add_nothing(
  patch: Patch,
  wanted: Patch,
  painter: Painter,
  mesh: [Face],
  extent: Extent,
  start: Int,
  end: Int,
) {
  require 0 <= start <= end <= mesh.size, every i in start..end { extent.holds(mesh[i].corners) }
  require has_measured(patch, wanted, painter, mesh, start)
  require every x: Int {
    every y: Int {
      if extent.window().has(x, y) { wanted.at(x, y) == 0 }
    }
  }

  decreases end - start
  claim has_measured(patch, wanted, painter, mesh, end)

  if start < end {
    far_faces_add_nothing(patch, wanted, painter, mesh, extent, start, end - 1)
  }
}
