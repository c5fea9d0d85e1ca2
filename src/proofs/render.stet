// Why the room that's left around a pose is enough for each part's lines.

part of render

proof fn layout_has_room(
  placed: Layout,
  rig: Rig,
  pose: Pose,
  layers: [Layer],
  area: Area,
  style: Style,
) {
  require placed.is_of(rig, pose, layers, area), pose.order.size <= rig.pieces.size
  require style.is_usable(), surrounds(area, room_for_lines(rig, pose, style), rig, pose)
  claim picture.has_room_for(placed, rig, style) and placed.suits(rig)

  layout_suits_rig(placed, rig, pose, layers, area, room_for_lines(rig, pose, style))

  // The room is for the heaviest part that has faces, and a lighter one needs no more.
  if style.brush is some(brush) {
    faces_are_no_heavier(placed, rig, pose, layers, area)
    prove every position, mesh in placed.meshes {
      keeps_margin(
        mesh,
        placed.width,
        placed.height,
        brush.room(rig.pieces[placed.order[position]].weight),
      )
    } by {
      if mesh.size > 0 {
        more_weight_needs_more_room(
          brush,
          rig.pieces[placed.order[position]].weight,
          heaviest_drawn(rig, pose),
        )
      }
    }
  }
}
