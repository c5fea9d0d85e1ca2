// Paints a layout's parts from back to front, into the color and part-number buffers.

part rules/painting, proofs/painting

import ./canvas { Canvas, Layer, background, is_sound_pixel }
import ./layout { Face, Layout, are_faces_of, keeps_margin }
import ./painter { Painter }
import ./pixel { Pixel, alpha_of, clear, over, over_is_exact }
import ./rig { Rig, max_parts }
import ./sliver_blending { blends, opacity_of, spared_places }
import ./spans { covers }
import ./texture { Sampling }

internal fn paint_parts(rig: Rig, layout: Layout, sampling: Sampling) -> Canvas {
  proved require layout.suits(rig)

  claim result.width == layout.width and result.height == layout.height
  claim every x: Int {
    every y: Int {
      dot_at(result, x, y) == painted(rig, layout, sampling, layout.order.size, x, y)
    }
  }

  var canvas = Canvas(layout.width, layout.height)
  for position, part in layout.order {
    // The parts behind this one have been painted.
    invariant every x: Int {
      every y: Int {
        dot_at(canvas, x, y) == painted(rig, layout, sampling, position, x, y)
      }
    }

    painter = Painter { piece: rig.pieces[part], sampling, layer: u16(position + 1) }
    paint_part(edit canvas, painter, layout.meshes[position])
  }

  canvas
}

fn paint_part(edit canvas: Canvas, painter: Painter, mesh: [Face]) {
  proved require are_faces_of(mesh, painter.piece),
    keeps_margin(mesh, canvas.width, canvas.height, 0)

  claim canvas.width == old canvas.width and canvas.height == old canvas.height
  claim every x: Int {
    every y: Int {
      dot_at(canvas, x, y)
        == with_triangles(dot_at(old canvas, x, y), painter, mesh, mesh.size, x, y)
    }
  }

  spared = spared_places(painter, mesh)
  for t, face in mesh {
    invariant every x: Int {
      every y: Int {
        dot_at(canvas, x, y) == with_triangles(dot_at(old canvas, x, y), painter, mesh, t, x, y)
      }
    }

    match spared {
      none => painter.paint(edit canvas, face)
      some(places) => painter.paint_around(edit canvas, face, places[t])
    }
  }
}
