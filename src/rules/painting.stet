// The rule for a pixel's paint and its layer, before any joint or ink. None of this is compiled.

part of painting

// What's at one pixel.
internal data Dot { color: Pixel, layer: Layer }

internal spec fn dot_at(canvas: Canvas, x: Int, y: Int) -> Dot {
  Dot { color: canvas.color_at(x, y), layer: canvas.layer_at(x, y) }
}

// A pixel once the first `count` parts of the order have been painted, from back to front.
internal spec fn painted(
  rig: Rig,
  layout: Layout,
  sampling: Sampling,
  count: Int,
  x: Int,
  y: Int,
) -> Dot {
  decreases max(count, 0)

  if count <= 0 or count > min(layout.order.size, max_parts) {
    return Dot { color: clear, layer: background }
  }

  spec behind = painted(rig, layout, sampling, count - 1, x, y)
  piece = rig.pieces.get(layout.order[count - 1]) else return behind
  mesh = layout.meshes.get(count - 1) else return behind
  with_triangles(behind, Painter { piece, sampling, layer: u16(count) }, mesh, mesh.size, x, y)
}

// A pixel once the first `count` triangles of one part have been painted over it. Each that covers
// it blends its paint in once, and claims it for the part's layer if that paint is solid. But in a
// hairline fold, one stands for the others.
internal spec fn with_triangles(
  behind: Dot,
  painter: Painter,
  mesh: [Face],
  count: Int,
  x: Int,
  y: Int,
) -> Dot {
  decreases max(count, 0)

  if count <= 0 or count > mesh.size { return behind }

  spec dot = with_triangles(behind, painter, mesh, count - 1, x, y)
  if not blends(painter, mesh, count - 1, x, y) { return dot }

  spec paint = painter.paint_at(mesh[count - 1], x, y)
  Dot {
    color: over(paint, dot.color),
    layer: if alpha_of(paint) >= painter.piece.solid_alpha { painter.layer } else { dot.layer },
  }
}
