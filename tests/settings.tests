// Settings that a caller has read from a file, and so may be anything.

import cutout { Bitmap, Brush, Mesh, Part, Pose, Rig, Style, draw }
import ./shapes { block, box, pin, red }

fn eye() -> Bitmap { block(12, 8, red).bitmap }
fn post() -> Rig { Rig([block(4, 8, red)], pin(0, 0.0, 0.0)) }

test "a grid with no cells, or too many, is refused" {
  expect Mesh.grid(eye(), 0, 0) fails :bad_column_count
  expect Mesh.grid(eye(), 3, -1) fails :bad_row_count
  expect Mesh.grid(eye(), (1 << 40) + 1, 1) fails :bad_column_count
  expect Mesh.grid(eye(), 1, (1 << 40) + 1) fails :bad_row_count
}

test "a solid level of 0 is refused, and its part is named" {
  parts = [block(4, 8, red), Part { ..block(4, 8, red), solid_alpha: 0 }]
  expect Rig(parts, pin(0, 0.0, 0.0)) fails :bad_solid_alpha(1)
}

test "a line width that's out of range is refused, even if nothing shows" {
  style = Style { line_width: each(-1, 16_385) }
  expect draw(post(), post().rest_pose(), style) fails :bad_line_width
  expect draw(post(), Pose { ..post().rest_pose(), order: [] }, style) fails :bad_line_width
}

test "a brush ignores the line width, whatever it is" {
  style = Style { brush: Brush(1.0, 1.0), line_width: each(-1, 16_385) }
  expect box(draw(post(), post().rest_pose(), style)) == (6, 10, -1, -1)
}

test "a pose is refused for its joint scale, then its order, its line width and its size" {
  pose = Pose { ..post().rest_pose(), order: [0, 0] }
  style = Style { line_width: -1 }
  expect draw(post(), Pose { ..pose, joint_scale: -1.0 }, style) fails :bad_joint_scale
  expect draw(post(), pose, style) fails :repeated_part(0)
  expect draw(post(), post().rest_pose(), style) fails :bad_line_width
  expect draw(post(), post().rest_pose(), Style { line_width: 16_384 }) fails :too_large
}

fn is_drawn(
  cells: (Int, Int),
  solid_alpha: u8,
  weight: Int,
  line_width: Int,
  brush: Brush?,
) -> Bool {
  {
    part = Part { bitmap: eye(), mesh: Mesh.grid(eye(), cells.0, cells.1), solid_alpha, weight }
    rig = Rig([part], pin(0, 0.0, 0.0))

    // The widest lines take minutes, so they get a pose that shows nothing.
    order: List<Int> = if 40 < line_width <= 16_384 { [] } else { [0] }
    _ = draw(rig, Pose { ..rig.rest_pose(), order }, Style { line_width, brush })
    true
  } catch _ {
    false
  }
}

// A grid that's in range may not fit in memory, so a side has a few cells or too many.
test "any settings are either drawn or refused, just as their ranges say" (
  few: i8,
  level: u8,
  weight: Int,
  width: Int,
) {
  set_time_limit(120s)
  count = each(Int(few), Int.min_value(), (1 << 40) + 1, Int.max_value())
  expect is_drawn(each((count, 2), (2, count)), 128, 100, 2, none) == (1 <= count <= 1 << 40)
  expect is_drawn((1, 1), level, weight, 2, none) == (level > 0 and 0 <= weight <= 400)
  expect is_drawn((1, 1), 128, 100, width, none) == (0 <= width <= 16_384)
  expect is_drawn((1, 1), 128, 100, width, Brush(1.0, 1.0))
}
