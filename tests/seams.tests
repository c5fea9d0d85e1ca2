// A mesh never shows. A crack would be clear, and a pixel that was blended twice would be more
// opaque than the rest.

import cutout { Color, Mesh, Rig, draw }
import random
import ./cuts { hand_cut }
import ./shapes { block, pin, red }

test "a warped sheet of glass is the same all over" (seed: u32) {
  var rng = random.new(seed)
  glass = Color { red: 255, green: 0, blue: 0, alpha: 100 }
  var sheet = block(30, 30, glass)
  sheet.mesh = Mesh.grid(sheet.bitmap, 5, 5)
  rig = Rig([sheet], pin(0, 0.0, 0.0))

  // The inner vertices move by up to a pixel, which isn't enough to fold a cell.
  step = 1 << rng.below(9)
  var pose = rig.rest_pose()
  for edit point in pose.vertices[0] {
    if 0.0 < point.x() < 30.0 { point.subpixel_x += (rng.below(513) - 256).round_down(step) }
    if 0.0 < point.y() < 30.0 { point.subpixel_y += (rng.below(513) - 256).round_down(step) }
  }

  expect draw(rig, pose).image == sheet.bitmap
}

test "a hand-cut sheet of glass is the same all over" (seed: u32) {
  var rng = random.new(seed)
  var sheet = block(rng.between(1, 40), rng.between(1, 40), Color { ..red, alpha: 100 })
  sheet.mesh = hand_cut(edit rng, sheet.bitmap, 0, 1 << rng.below(9))
  rig = Rig([sheet], pin(0, 0.0, 0.0))
  expect draw(rig, rig.rest_pose()).image == sheet.bitmap
}
