// Settings that a caller has read from a file, and so may be anything.

import cutout { Bitmap, Brush, Mesh, Part, Rig, Style, draw }
import ./shapes { block, box, pin, red }

fn setting(text: Str) -> Int { text.to_int() else panic("not a number") }
fn eye() -> Bitmap { block(12, 8, red).bitmap }
fn post() -> Rig { Rig([block(4, 8, red)], pin(0, 0.0, 0.0)) }

test "a grid with no cells is refused" {
  (columns, rows) = each((0, 0), (3, -1))
  expect Rig(
    [Part { bitmap: eye(), mesh: Mesh.grid(eye(), columns, rows) }],
    pin(0, 0.0, 0.0),
  ) fails
}

test "a solid level of 0 is refused" {
  level = u8(setting("0"))
  expect Rig(
    [block(4, 8, red), Part { ..block(4, 8, red), solid_alpha: level }],
    pin(0, 0.0, 0.0),
  ) fails
}

test "a line width that's out of range is refused" {
  expect draw(post(), post().rest_pose(), Style { line_width: setting(each("-1", "16385")) }) fails
}

test "a brush ignores the line width, whatever it is" {
  style = Style { brush: Brush(1.0, 1.0), line_width: setting(each("-1", "16385")) }
  expect box(draw(post(), post().rest_pose(), style)) == (6, 10, -1, -1)
}
