// Moving a pose by whole pixels moves its sprite, and changes nothing else. None of this is
// compiled.

part of render

pub proof fn sprite_moves_with_pose(
  rig: Rig,
  pose: Pose,
  moved: Pose,
  style: Style,
  right: Int,
  down: Int,
) {
  require moved.is_moved(pose, right, down)

  claim if draw(rig, pose, style) returns before {
    draw(rig, moved, style) returns after and after.is_moved(before, right, down)
  }

  // A pose that's refused is refused wherever it is, for the same reason.
  claim if draw(rig, pose, style) fails reason { draw(rig, moved, style) fails reason }

  prove is_pose_of(moved, rig) == is_pose_of(pose, rig)

  if is_pose_of(pose, rig) and style.is_usable() {
    spec layers = layer_of_each_part(rig, pose.order)
    spec (foot, moved_foot) = (rig.foot.position(pose), rig.foot.position(moved))
    mount_moves(rig.foot, pose, moved, right, down)
    spec room = room_for_lines(rig, pose, style)
    heaviest_stays(rig, pose, moved, right, down)
    prove room_for_lines(rig, moved, style) == room
    area_moves(rig, pose, moved, room, right, down)

    if canvas_area(rig, pose, room) is some(area)
        and canvas_area(rig, moved, room) is some(moved_area)
        and area.right - area.left <= max_side
        and area.bottom - area.top <= max_side {
      // The layouts are equal, and so the pictures are.
      spec placed = Layout(rig, pose, layers, area)
      layout_stays(
        placed,
        Layout(rig, moved, layers, moved_area),
        rig,
        pose,
        moved,
        layers,
        area,
        moved_area,
        right,
        down,
      )
      layout_has_room(placed, rig, pose, layers, area, style)

      spec drawn = picture.picture(rig, placed, style)
      picture.picture_is_sound(drawn, rig, placed, style)
      crop_moves(drawn, area, moved_area, foot, moved_foot, pose.order, right, down)
    }
  }
}
