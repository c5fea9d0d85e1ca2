// A waterline takes all that's on or below it, and nothing else. None of this is compiled.

part of render

// Compares a pose's sprites with and without a waterline, at any pixel of the pose.
pub proof fn only_what_is_sunken_is_lost(
  rig: Rig,
  pose: Pose,
  line: Waterline,
  style: Style,
  x: Int,
  y: Int,
) {
  require pose.waterline is none

  spec wading = Pose { ..pose, waterline: line }
  claim if draw(rig, pose, style) returns dry and draw(rig, wading, style) returns wet {
    wet.part_in_pose(x, y) == if line.sinks(y) { none } else { dry.part_in_pose(x, y) }
  }

  // Without lines, a sprite is just the paint.
  claim if style.brush is none
      and style.line_width == 0
      and draw(rig, pose, style) returns dry
      and draw(rig, wading, style) returns wet {
    wet.color_in_pose(x, y) == if line.sinks(y) { clear } else { dry.color_in_pose(x, y) }
  }

  // The size limit counts sunken triangles.
  claim (draw(rig, wading, style) fails :too_large) == (draw(rig, pose, style) fails :too_large)

  prove is_pose_of(wading, rig) == is_pose_of(pose, rig)

  if is_pose_of(pose, rig) and style.is_usable() {
    spec layers = layer_of_each_part(rig, pose.order)
    spec room = room_for_lines(rig, pose, style)
    prove room_for_lines(rig, wading, style) == room
    area_moves(rig, pose, wading, room, 0, 0)

    if canvas_area(rig, pose, room) is some(area)
        and area.right - area.left <= max_side
        and area.bottom - area.top <= max_side {
      // The layouts differ only in their waterlines.
      spec (placed, sunk) = (Layout(rig, pose, layers, area), Layout(rig, wading, layers, area))
      layout_stays(placed, sunk, rig, pose, wading, layers, area, area, 0, 0)
      picture.paint_ignores_water(rig, placed, sunk, style.sampling, x - area.left, y - area.top)
      prove sunk.is_sunken(y - area.top) == line.sinks(y)

      // Each sprite has the pixels of its layout's picture.
      layout_has_room(placed, rig, pose, layers, area, style)
      layout_has_room(sunk, rig, wading, layers, area, style)
      spec (whole, cut) = (picture.picture(rig, placed, style), picture.picture(rig, sunk, style))
      picture.picture_is_sound(whole, rig, placed, style)
      picture.picture_is_sound(cut, rig, sunk, style)
      if draw(rig, pose, style) returns dry { cut_keeps_pixels(dry, whole, area, pose.order, x, y) }
      if draw(rig, wading, style) returns wet { cut_keeps_pixels(wet, cut, area, pose.order, x, y) }
    }
  }
}
