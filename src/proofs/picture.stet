// Why the paint leaves room for the ink, and why the inking goes by the layout's joints.

part of picture

spec fn is_in_margin(width: Int, height: Int, margin: Int, x: Int, y: Int) -> Bool {
  margin <= x < width - margin and margin <= y < height - margin
}

proof fn paint_keeps_margin(
  rig: Rig,
  layout: Layout,
  sampling: Sampling,
  count: Int,
  margin: Side,
  x: Int,
  y: Int,
) {
  require layout.suits(rig, margin), 0 <= count <= layout.order.size
  decreases count

  spec layer = painted(rig, layout, sampling, count, x, y).layer
  claim layer == background
    or (layer <= count and is_in_margin(layout.width, layout.height, margin, x, y))

  if count > 0 {
    spec mesh = layout.meshes[count - 1]
    paint_keeps_margin(rig, layout, sampling, count - 1, margin, x, y)
    prove every corners in mesh {
      if covers(corners, x, y) { is_in_margin(layout.width, layout.height, margin, x, y) }
    } by {
      covers_within_box(corners, x, y)
    }

    only_covered_pixels_are_claimed(
      painted(rig, layout, sampling, count - 1, x, y),
      rig.pieces[layout.order[count - 1]],
      mesh,
      sampling,
      u16(count),
      mesh.size,
      x,
      y,
    )
  }
}

proof fn only_covered_pixels_are_claimed(
  behind: Dot,
  piece: Piece,
  mesh: [[Vertex; 3]],
  sampling: Sampling,
  layer: Layer,
  count: Int,
  x: Int,
  y: Int,
) {
  spec dot = with_triangles(behind, piece, mesh, sampling, layer, count, x, y)
  claim dot.layer == behind.layer
    or (dot.layer == layer and any corners in mesh { covers(corners, x, y) })
}

spec fn has_circles(areas: Joins, circles: [Circle?]) -> Bool {
  every back: Layer {
    every front: Layer {
      every x: Int {
        every y: Int {
          areas.holds(back, front, x, y) == are_joined(circles, back, front, x, y)
        }
      }
    }
  }
}

proof fn lines_agree(map: LayerMap, pen: Pen, areas: Joins, layout: Layout, x: Int, y: Int) {
  require has_circles(areas, layout.circles), layout.joins_its_layers()
  claim is_lined(map, pen, areas, x, y) == has_line(map, layout, pen.radius, x, y)
}
