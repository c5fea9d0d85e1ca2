// Triangles that have no area in a pose.

import cutout { Color, Point, Pose, Rig, draw }
import random
import ./heroes { scene_or_hero }
import ./scenes { any_scene }
import ./shapes { block, clear, letters, pin, placed, red, thin }

fn hero_and_prop(prop: Color = red) -> Rig {
  Rig([block(2, 2, red), block(2, 2, prop)], pin(0, 0.0, 0.0))
}

fn with_prop_at(rig: Rig, corners: [(Int, Int)]) -> Pose {
  var pose = rig.rest_pose()
  pose.vertices[1] = corners.map(((x, y)) => Point(0.0, 0.0).moved(x, y))
  pose
}

test "a prop that's shrunk to a point or a line far away doesn't make the pose too large" {
  far = (20_000, 0)
  near = each(far, (0, 0))
  rig = hero_and_prop()
  sprite = draw(rig, with_prop_at(rig, [near, far, near, far]), thin)
  expect letters(sprite) == [".##.", "#rr#", "#rr#", ".##."]
  expect (sprite.left, sprite.top) == (-1, -1)
}

test "a prop that has area counts toward the limit, even if it's clear" {
  rig = hero_and_prop(clear)
  expect draw(rig, placed(rig, [(0, 0), (20_000, 0)]), thin) fails :too_large
}

// The first one's area is 0 in 64 bits, and the second one's is 0 in floats.
test "no area is too large or too small to count" {
  rig = hero_and_prop()
  far = 1 << 32
  var pose = rig.rest_pose()
  (b, c) = each(((far, 0), (0, far)), ((far - 1, far - 2), (far, far - 1)))
  pose.vertices[1] = [(0, 0), b, (0, 0), c].map(((x, y)) => Point { subpixel_x: x, subpixel_y: y })
  expect draw(rig, pose, thin) fails :too_large
}

test "a pose that's all collapsed is an empty sprite at its foot" {
  rig = hero_and_prop()
  pose = with_prop_at(rig, [(0, 0), (90_000, 0), (0, 0), (0, 0)])
  expect draw(rig, Pose { ..pose, order: [1] }) == draw(rig, Pose { ..pose, order: [] })
}

test "a triangle with no area can be anywhere" (seed: u32) {
  set_time_limit(120s)
  var rng = random.new(seed)
  scene = scene_or_hero(seed)
  expect scene.with_collapsed(edit rng).draw() == scene.draw()

  brushed = scene.brushed(edit rng, 3)
  expect brushed.with_collapsed(edit rng).draw() == brushed.draw()
}

test "a vertex that no triangle uses can be anywhere" (seed: u32, right: i32, down: i32) {
  scene = any_scene(seed)
  var strayed = copy scene
  strayed.parts[0].mesh.vertices.push(Point(0.0, 0.0))
  strayed.pose.vertices[0].push(Point(0.0, 0.0).moved(right, down))
  expect strayed.draw() == scene.draw()
}
