// Takes a pose that has been laid out through each stage: painting, closing the joints, sinking and
// inking. A stage's rule is in rules/ and its lemmas are in proofs/, under its module's name.

part rules/picture, proofs/picture

import ./brush_lines { Brushwork, brushed_pixel_is_sound, ink_with_brush }
import ./canvas { Canvas, Layer, LayerMap, background, is_inside_margin, is_sound_pixel }
import ./joins { Circle }
import ./joint_paint {
  close_joints, is_solid_together, owner, owner_covers, owner_has_paint, owner_is_nearest,
}
import ./layout { Layout, keeps_margin, piece_of }
import ./painting { Dot, dot_at, paint_parts, painted }
import ./pen_lines { ink_with_pen, with_pen }
import ./pixel { Pixel, clear, over_is_exact, premultiplied }
import ./rig { Rig }
import ./spans { covers, covers_within_box }
import ./style { Style }
import ./texture { Sampling }

internal fn picture(rig: Rig, layout: Layout, style: Style) -> Canvas {
  proved require has_room_for(layout, rig, style)
  claim is_picture(result, rig, layout, style)

  var canvas = paint_parts(rig, layout, style.sampling)
  close_joints(edit canvas, rig, layout, style.sampling)

  // This comes before the ink, so that the outline closes along the waterline.
  if layout.first_sunken_row is some(row) { canvas.clear_from(row) }

  proof lines_have_room(canvas, rig, layout, style)
  if style.brush is some(brush) {
    ink_with_brush(edit canvas, Brushwork { brush, ink: style.ink, rig, layout })
  } else if style.line_width > 0 {
    ink_with_pen(edit canvas, layout, style.ink, style.line_width)
  }

  canvas
}
