// Why a layout fits its canvas, and stays the same when its pose is moved.

part of layout

// Whether an area holds the triangles before one, and is no larger than it has to be.
spec fn is_area_so_far(
  found: Area?,
  margin: Int,
  rig: Rig,
  pose: Pose,
  end: Int,
  end_triangle: Int,
) -> Bool {
  rig.fits(pose)
    and (every position: Int {
      every triangle: Int {
        every k in 0..3 {
          if draws(rig, pose, position, triangle)
              and (position < end or (position == end and triangle < end_triangle)) {
            found is some(area)
              and is_inside(corner_of(rig, pose, position, triangle, k), area, margin)
          }
        }
      }
    })
    and if found is some(area) {
      is_in_range(area)
        and (any position: Int {
          any triangle: Int { draws(rig, pose, position, triangle) }
        })
        and every other: Area {
          if surrounds(other, margin, rig, pose) { is_within(area, other) }
        }
    }
}

internal proof fn layout_suits_rig(
  placed: Layout,
  rig: Rig,
  pose: Pose,
  layers: [Layer],
  area: Area,
  margin: Side,
) {
  require placed.is_of(rig, pose, layers, area),
    surrounds(area, margin, rig, pose),
    pose.order.size <= rig.pieces.size
  claim placed.suits(rig)
  claim every mesh in placed.meshes { keeps_margin(mesh, placed.width, placed.height, margin) }
}

// A part that has faces is one that's drawn.
internal proof fn faces_are_no_heavier(
  placed: Layout,
  rig: Rig,
  pose: Pose,
  layers: [Layer],
  area: Area,
) {
  require placed.is_of(rig, pose, layers, area)
  claim every position, mesh in placed.meshes {
    mesh.size == 0 or rig.pieces[placed.order[position]].weight <= heaviest_drawn(rig, pose)
  }
}

internal proof fn heaviest_stays(rig: Rig, pose: Pose, moved: Pose, right: Int, down: Int) {
  require rig.fits(pose),
    rig.has_parts(pose.order),
    moved.has_moved_parts(pose, right, down),
    rig.fits(moved)
  claim heaviest_drawn(rig, moved) == heaviest_drawn(rig, pose)

  corners_move(rig, pose, moved, right, down)
}

internal proof fn area_moves(
  rig: Rig,
  pose: Pose,
  moved: Pose,
  margin: Side,
  right: Int,
  down: Int,
) {
  require rig.fits(pose),
    rig.has_parts(pose.order),
    moved.has_moved_parts(pose, right, down),
    rig.fits(moved)

  spec before = canvas_area(rig, pose, margin)
  spec after = canvas_area(rig, moved, margin)
  claim (after is none) == (before is none)
  claim if before is some(area) {
    after is some(moved_area) and moved_area.is_moved(area, right, down)
  }

  // Each area, moved to the other pose, holds that one's triangles. So neither is the smaller.
  corners_move(rig, pose, moved, right, down)
  if before is some(area) and after is some(moved_area) {
    prove surrounds(shifted(area, right, down), margin, rig, moved)
    prove surrounds(shifted(moved_area, -right, -down), margin, rig, pose)
  }
}

spec fn shifted(area: Area, right: Int, down: Int) -> Area {
  Area {
    left: limited(area.left + right),
    top: limited(area.top + down),
    right: limited(area.right + right),
    bottom: limited(area.bottom + down),
  }
}

spec fn limited(pixel: Int) -> Int { max(-(1 << 33), min(pixel, 1 << 33)) }

proof fn corners_move(rig: Rig, pose: Pose, moved: Pose, right: Int, down: Int) {
  require rig.fits(pose), rig.fits(moved), moved.has_moved_parts(pose, right, down)

  claim every position: Int {
    every triangle: Int {
      every k in 0..3 {
        if draws(rig, pose, position, triangle) {
          corner_of(rig, moved, position, triangle, k)
            .is_moved(corner_of(rig, pose, position, triangle, k), right, down)
        }
      }
    }
  }

  claim every position: Int {
    every triangle: Int {
      draws(rig, moved, position, triangle) == draws(rig, pose, position, triangle)
    }
  }
}

proof fn area_stays(
  rig: Rig,
  pose: Pose,
  moved: Pose,
  position: Int,
  triangle: Int,
  right: Int,
  down: Int,
) {
  require rig.fits(pose), rig.fits(moved), moved.has_moved_parts(pose, right, down)
  claim draws(rig, moved, position, triangle) == draws(rig, pose, position, triangle)
}

proof fn drawn_triangles_stay(
  rig: Rig,
  pose: Pose,
  moved: Pose,
  position: Int,
  count: Int,
  right: Int,
  down: Int,
) {
  require rig.fits(pose), rig.fits(moved), moved.has_moved_parts(pose, right, down)
  decreases max(count, 0)
  claim drawn_triangles(rig, moved, position, count) == drawn_triangles(rig, pose, position, count)

  if count > 0 {
    drawn_triangles_stay(rig, pose, moved, position, count - 1, right, down)
    area_stays(rig, pose, moved, position, count - 1, right, down)
  }
}

internal proof fn layout_stays(
  before: Layout,
  after: Layout,
  rig: Rig,
  pose: Pose,
  moved: Pose,
  layers: [Layer],
  area: Area,
  moved_area: Area,
  right: Int,
  down: Int,
) {
  require before.is_of(rig, pose, layers, area), after.is_of(rig, moved, layers, moved_area)
  require moved.has_moved_parts(pose, right, down), moved_area.is_moved(area, right, down)

  claim after == Layout { ..before, first_sunken_row: after.first_sunken_row }
  claim if moved.is_moved(pose, right, down) { after == before }

  prove every position, part in pose.order {
    after.meshes[position] == before.meshes[position]
  } by {
    drawn_triangles_stay(rig, pose, moved, position, rig.pieces[part].triangles.size, right, down)
  }

  prove every i, joint in rig.joints { after.circles[i] == before.circles[i] } by {
    mount_moves(joint.center, pose, moved, right, down)
  }
}
