// Why a layout fits its canvas.

part of layout

// Whether an area holds the triangles before one, and is no larger than it has to be.
spec fn is_area_so_far(
  found: Area?,
  margin: Int,
  rig: Rig,
  pose: Pose,
  end: Int,
  end_triangle: Int,
) -> Bool {
  rig.fits(pose)
    and (every position: Int {
      every triangle: Int {
        every k in 0..3 {
          if draws(rig, pose, position, triangle)
              and (position < end or (position == end and triangle < end_triangle)) {
            found is some(area)
              and is_inside(corner_of(rig, pose, position, triangle, k), area, margin)
          }
        }
      }
    })
    and if found is some(area) {
      area.left <= area.right and area.top <= area.bottom and every other: Area {
        if surrounds(other, margin, rig, pose) { is_within(area, other) }
      }
    }
}

internal proof fn layout_suits_rig(
  placed: Layout,
  rig: Rig,
  pose: Pose,
  layers: [Layer],
  area: Area,
  margin: Side,
) {
  require placed.is_of(rig, pose, layers, area),
    surrounds(area, margin, rig, pose),
    pose.order.size <= rig.pieces.size
  claim placed.suits(rig, margin)

  prove every position, mesh in placed.meshes {
    every t in 0..mesh.size {
      every k in 0..3 {
        is_inside(corner_of(rig, pose, position, t, k), area, margin)
          and point_of(mesh[t][k], area, corner_of(rig, pose, position, t, k))
      }
    }
  }
}
