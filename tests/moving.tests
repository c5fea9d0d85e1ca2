// Random figures that are moved by whole pixels.

import cutout { Point }
import random
import ./dots { dots }
import ./heroes { any_wader, with_pen_or_brush }
import ./scenes { Scene, any_scene }
import ./shapes { whole }

fn expect_only_moved(scene: Scene, right: Int, down: Int) {
  before = scene.draw()
  after = Scene { ..scene, pose: scene.pose.moved(right, down) }.draw()
  expect (after.left, after.top) == (before.left + right, before.top + down)
  expect after.image == before.image and after.foot == before.foot
  expect dots(after).values() == dots(before).values()
}

test "moving a pose by whole pixels only moves the sprite" (seed: u32, right: i32, down: i32) {
  set_time_limit(120s)
  expect_only_moved(with_pen_or_brush(seed), right, down)
}

test "so does moving one with a waterline" (seed: u32, right: i32, down: i32) {
  set_time_limit(120s)
  expect_only_moved(any_wader(seed), right, down)
}

// Texture coordinates change fastest across these, and are likeliest to leave the bitmap.
test "slivers as long as a sprite can be are drawn, and move with the pose" (seed: u32) {
  var rng = random.new(seed), scene = any_scene(seed)
  is_upright = rng.chance(0.5)
  length = (16_384 - 2 * scene.style.line_width) * 256
  for edit points in scene.pose.vertices {
    for edit point in points {
      along = [0, 128, length, rng.below(length)][rng.below(4)]
      across = 127 + rng.below(3)
      point = if is_upright {
        Point { subpixel_x: across, subpixel_y: along }
      } else {
        Point { subpixel_x: along, subpixel_y: across }
      }
    }
  }

  moved = Scene { ..scene, pose: scene.pose.moved(-4_000_000_000, 4_000_000_000) }
  expect moved.draw().image == scene.draw().image
}
