// Compares the package with the plain renderer, on random figures.

import cutout { Joint }
import random
import ./dots { dots }
import ./heroes { any_hero, any_wader, scene_or_hero }
import ./model
import ./scenes { Scene, any_scene, pick }

fn expect_as_modeled(scene: Scene) {
  sprite = scene.draw()
  expect dots(sprite) == model.dots(scene)
  expect sprite.foot.moved(sprite.left, sprite.top) == model.position(scene, scene.foot)
}

test "every pixel and the foot are as the plain renderer has them" (seed: u32) {
  expect_as_modeled(any_scene(seed))
}

test "they agree on a dozen hand-cut limbs, with several at each joint" (seed: u32) {
  set_time_limit(120s)
  expect_as_modeled(any_hero(seed, 20, [1, 2, 3]))
}

test "they agree on large paintings" (seed: u32) {
  set_time_limit(120s)
  expect_as_modeled(any_hero(seed, 100, [0, 1, 2]))
}

test "they agree on lines that are wider than a limb, or than a vector" (seed: u32) {
  set_time_limit(120s)
  expect_as_modeled(any_hero(seed, 9, [6, 7, 9, 12, 17, 34]))
}

test "they agree where the paint in joints is faint, folded or several vectors long" (seed: u32) {
  set_time_limit(120s)
  var rng = random.new(seed)
  expect_as_modeled(scene_or_hero(seed).faded(edit rng).stretched(pick(edit rng, [1, 1, 5]), 1))
}

test "they agree on joints and pins among hundreds of triangles" (seed: u32) {
  set_time_limit(120s)
  var rng = random.new(seed)
  expect_as_modeled(any_scene(seed).finely_cut(edit rng).faded(edit rng))
}

test "they agree on slivers and hairline folds, solid or faint" (seed: u32) {
  set_time_limit(120s)
  var rng = random.new(seed)
  scene = scene_or_hero(seed).creased(edit rng)
  expect_as_modeled(if rng.chance(0.7) { scene.faded(edit rng) } else { scene })
}

test "they agree on a brush's lines" (seed: u32) {
  set_time_limit(120s)
  var rng = random.new(seed)
  expect_as_modeled(any_scene(seed).brushed(edit rng, 4))
}

test "they agree on a brush's lines among a dozen limbs, solid or faint" (seed: u32) {
  set_time_limit(120s)
  var rng = random.new(seed)
  hero = any_hero(seed, 20, [0, 2]).brushed(edit rng, 3)
  expect_as_modeled(if rng.chance(0.3) { hero.faded(edit rng) } else { hero })
}

test "they agree on the widest brushes" (seed: u32) {
  set_time_limit(120s)
  var rng = random.new(seed)
  expect_as_modeled(any_scene(seed).brushed(edit rng, pick(edit rng, [8, 8, 12, 32])))
}

test "they agree on figures that wade, solid or faint, with a pen or a brush" (seed: u32) {
  set_time_limit(120s)
  expect_as_modeled(any_wader(seed))
}

test "they agree on rows that are several vectors long" (seed: u32) {
  scene = any_scene(seed).stretched(7, 1)
  expect dots(scene.draw()) == model.dots(scene)
}

test "pins follow a collapsed triangle, and their circles reach back from any distance" (
  seed: u32,
) {
  set_time_limit(120s)
  var rng = random.new(seed)
  var scene = any_scene(seed).with_collapsed(edit rng)

  // Coming first gives each added triangle the pins that are in it.
  for edit part in scene.parts { part.mesh.triangles.reverse() }

  // Each circle's edge passes near the origin, where the figure is.
  scene.joints = scene.joints.map(joint => {
    center = model.position(scene, joint.center)
    Joint { ..joint, radius: center.x().hypot(center.y()).round() / scene.pose.joint_scale }
  })

  expect_as_modeled(scene)
  expect_as_modeled(scene.brushed(edit rng, 3))
}
