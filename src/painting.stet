// Paints a layout's parts from back to front, into the color and part-number buffers.

part rules/painting, proofs/painting

import ./canvas { Canvas, Layer, background, is_in_margin, is_sound_pixel }
import ./layout { Face, Layout, are_faces_of, keeps_margin }
import ./pixel { Pixel, alpha_of, clear, over, over_is_exact }
import ./point { Side }
import ./rig { Piece, Rig, max_parts }
import ./sliver_blending { Paintwork, painter_for, source_of }
import ./spans { covers, covers_within_box }
import ./texture { Sampling }

internal fn paint_parts(rig: Rig, layout: Layout, sampling: Sampling) -> Canvas {
  proved require layout.suits(rig, 0)

  claim result.width == layout.width and result.height == layout.height
  claim every x: Int {
    every y: Int {
      dot_at(result, x, y) == painted(rig, layout, sampling, layout.order.size, x, y)
    }
  }

  var canvas = Canvas(layout.width, layout.height)
  for position, part in layout.order {
    // The parts behind this one have been painted.
    invariant every x: Int {
      every y: Int {
        dot_at(canvas, x, y) == painted(rig, layout, sampling, position, x, y)
      }
    }

    paint_part(edit canvas, rig.pieces[part], layout.meshes[position], sampling, u16(position + 1))
  }

  canvas
}

fn paint_part(edit canvas: Canvas, piece: Piece, mesh: [Face], sampling: Sampling, layer: Layer) {
  proved require are_faces_of(mesh, piece), keeps_margin(mesh, canvas.width, canvas.height, 0)

  claim canvas.width == old canvas.width and canvas.height == old canvas.height
  claim every x: Int {
    every y: Int {
      dot_at(canvas, x, y)
        == with_triangles(dot_at(old canvas, x, y), piece, mesh, sampling, layer, mesh.size, x, y)
    }
  }

  painter = painter_for(piece, sampling, layer)
  spared = Paintwork { piece, sampling, layer }.spared_places(mesh)
  for t, face in mesh {
    invariant every x: Int {
      every y: Int {
        dot_at(canvas, x, y)
          == with_triangles(dot_at(old canvas, x, y), piece, mesh, sampling, layer, t, x, y)
      }
    }

    source = source_of(piece, face.triangle)
    match spared {
      none => canvas.paint(painter, source, face.corners)
      some(places) => canvas.paint_around(places[t], painter, source, face.corners)
    }
  }
}
