// The rule for which part a pixel belongs to, once joints are counted. None of this is compiled.

part of joint_paint

// The layer that a pixel belongs to, given the first `count` joints: the nearest that's solid
// there, either by itself or as the farther part of a joint.
internal spec fn owner(
  rig: Rig,
  layout: Layout,
  sampling: Sampling,
  count: Int,
  x: Int,
  y: Int,
) -> Layer {
  decreases max(count, 0)

  if count <= 0 {
    return painted(rig, layout, sampling, layout.order.size, x, y).layer
  }

  spec earlier = owner(rig, layout, sampling, count - 1, x, y)
  found = layout.circles.get(count - 1) else return earlier
  circle = found else return earlier
  if is_solid_together(rig, layout, sampling, circle, x, y) {
    max(earlier, min(circle.layer, circle.other))
  } else {
    earlier
  }
}

// Whether a pixel is in a joint's circle, and its parts' opacities add up to both of their levels.
internal spec fn is_solid_together(
  rig: Rig,
  layout: Layout,
  sampling: Sampling,
  circle: Circle,
  x: Int,
  y: Int,
) -> Bool {
  spec sum = opacity(rig, layout, sampling, circle.layer, x, y)
    + opacity(rig, layout, sampling, circle.other, x, y)
  is_in_circle(circle.center, circle.radius, x, y)
    and sum >= solid_level(rig, layout, circle.layer)
    and sum >= solid_level(rig, layout, circle.other)
}

spec fn solid_level(rig: Rig, layout: Layout, layer: Layer) -> Int {
  claim result > 0

  part = layout.order.get(layer - 1) else return 255
  rig.pieces.get(part)?.solid_alpha else 255
}

// How opaque one layer's own paint is at a pixel.
spec fn opacity(rig: Rig, layout: Layout, sampling: Sampling, layer: Layer, x: Int, y: Int) -> Int {
  part = layout.order.get(layer - 1) else return 0
  piece = rig.pieces.get(part) else return 0
  mesh = layout.meshes.get(layer - 1) else return 0
  most_opaque(Painter { piece, sampling, layer }, mesh, mesh.size, x, y)
}

// Of the first `count` faces. More than one covers the pixel only where the part is folded.
spec fn most_opaque(painter: Painter, mesh: [Face], count: Int, x: Int, y: Int) -> Int {
  decreases max(count, 0)
  claim result >= 0

  if count <= 0 or count > mesh.size { return 0 }

  spec earlier = most_opaque(painter, mesh, count - 1, x, y)
  spec face = mesh[count - 1]
  if not covers(face.corners, x, y) { return earlier }
  max(earlier, alpha_of(painter.paint_at(face, x, y)))
}

// Whether a canvas has all the paint, and the part numbers that the first `count` joints call for.
internal spec fn has_owners(
  canvas: Canvas,
  rig: Rig,
  layout: Layout,
  sampling: Sampling,
  count: Int,
) -> Bool {
  canvas.width == layout.width and canvas.height == layout.height and every x: Int {
    every y: Int {
      canvas.color_at(x, y) == painted(rig, layout, sampling, layout.order.size, x, y).color
        and canvas.layer_at(x, y) == owner(rig, layout, sampling, count, x, y)
    }
  }
}
