// The rules in NOTES.md, tried on random figures.

import cutout { Color, Mesh, Point, Rig, Sprite, Style, draw }
import random
import ./model { Dot }
import ./scenes { Scene, any_scene }
import ./shapes { block, pin }

// Returns the pixels that show, by their places in the pose.
fn dots(sprite: Sprite) -> Map<(Int, Int), Dot> {
  var shown = Map<(Int, Int), Dot>()
  for y in 0..sprite.image.height {
    for x in 0..sprite.image.width {
      color = sprite.image.get(x, y) else panic("outside")
      dot = Dot { color, part: sprite.part_at(x, y) }
      if dot != Dot { color: shapes.clear, part: none } {
        shown[(sprite.left + x, sprite.top + y)] = dot
      }
    }
  }

  shown
}

test "every pixel and the foot are as the plain renderer has them" (seed: u32) {
  scene = any_scene(seed)
  sprite = scene.draw()
  expect dots(sprite) == model.dots(scene)
  expect sprite.foot.moved(sprite.left, sprite.top) == model.position(scene, scene.foot)
}

test "they agree on rows that are several vectors long" (seed: u32) {
  scene = any_scene(seed).stretched(7, 1)
  expect dots(scene.draw()) == model.dots(scene)
}

// Texture coordinates change fastest across these, and are likeliest to leave the bitmap.
test "slivers as long as a sprite can be are drawn, and move with the pose" (seed: u32) {
  var rng = random.new(seed), scene = any_scene(seed)
  is_upright = rng.chance(0.5)
  length = (16_384 - 2 * scene.style.line_width) * 256
  for edit points in scene.pose.vertices {
    for edit point in points {
      along = [0, 128, length, rng.below(length)][rng.below(4)]
      across = 127 + rng.below(3)
      point = if is_upright {
        Point { subpixel_x: across, subpixel_y: along }
      } else {
        Point { subpixel_x: along, subpixel_y: across }
      }
    }
  }

  moved = Scene { ..scene, pose: scene.pose.moved(-4_000_000_000, 4_000_000_000) }
  expect moved.draw().image == scene.draw().image
}

test "something shows on each side of the crop" (seed: u32) {
  sprite = any_scene(seed).draw()
  places = dots(sprite).keys()
  xs = places.map(place => place.0 - sprite.left)
  ys = places.map(place => place.1 - sprite.top)
  expect (xs.min() else 0, xs.max() else -1) == (0, sprite.image.width - 1)
  expect (ys.min() else 0, ys.max() else -1) == (0, sprite.image.height - 1)
}

test "moving a pose by whole pixels only moves the sprite" (seed: u32, right: i32, down: i32) {
  scene = any_scene(seed)
  before = scene.draw()
  after = Scene { ..scene, pose: scene.pose.moved(right, down) }.draw()
  expect (after.left, after.top) == (before.left + right, before.top + down)
  expect after.image == before.image and after.foot == before.foot
  expect dots(after).values() == dots(before).values()
}

test "solid paint never touches the background without ink between them" (seed: u32) {
  var scene = any_scene(seed)
  scene.style = Style {
    ..scene.style,
    ink: shapes.green,
    line_width: max(scene.style.line_width, 1),
  }

  shown = dots(scene.draw())
  for (x, y), dot in shown {
    if dot.part is none { continue }
    for place in [(x - 1, y), (x + 1, y), (x, y - 1), (x, y + 1)] {
      expect shown.get(place) is some(next)
        and (next.part is not none or next.color == shapes.green)
    }
  }
}

// A crack would be clear, and a pixel that was blended twice would be more opaque than the rest.
test "a warped sheet of glass is the same all over" (seed: u32) {
  var rng = random.new(seed)
  glass = Color { red: 255, green: 0, blue: 0, alpha: 100 }
  var sheet = block(30, 30, glass)
  sheet.mesh = Mesh.grid(sheet.bitmap, 5, 5)
  rig = Rig([sheet], pin(0, 0.0, 0.0))

  // The inner vertices move by up to a pixel, which isn't enough to fold a cell.
  step = 1 << rng.below(9)
  var pose = rig.rest_pose()
  for edit point in pose.vertices[0] {
    if 0.0 < point.x() < 30.0 { point.subpixel_x += (rng.below(513) - 256).round_down(step) }
    if 0.0 < point.y() < 30.0 { point.subpixel_y += (rng.below(513) - 256).round_down(step) }
  }

  expect draw(rig, pose).image == sheet.bitmap
}
