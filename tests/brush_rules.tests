// What has to hold of any brush, tried on random figures.

import cutout { Color, Joint, Pin, Pose, Sprite, Style }
import random
import ./cuts { any_spot }
import ./dots { dots, owners }
import ./heroes { scene_or_hero }
import ./scenes { Scene, any_color, any_scene }
import ./shapes { block, green, no_ink, pin, red }

// The pen of width 1 inks just the pixels that are beside, above or below a nearer part's.
test "no brush breaks a line" (seed: u32) {
  set_time_limit(120s)
  var rng = random.new(seed)
  var scene = scene_or_hero(seed).brushed(edit rng, 6)
  if each(true, false) { scene = scene.flooded(edit rng) }
  scene.style = Style { ..scene.style, ink: green, line_width: 1 }
  for edit part in scene.parts { part.ink = none }

  shown = dots(scene.draw())
  for place, dot in dots(Scene { ..scene, brush: none }.draw()) {
    if dot.color == green { expect shown.get(place)?.color == green }
  }
}

// A part that's joined everywhere to all those behind it draws on nothing but the background.
test "a part with clear ink keeps the outline, and leaves every other line as it was" (seed: u32) {
  set_time_limit(120s)
  var rng = random.new(seed)
  var scene = scene_or_hero(seed).brushed(edit rng, 6)

  // All paint is solid, so that more joints change no part numbers.
  for edit part in scene.parts { part.solid_alpha = 1 }

  var joined = copy scene
  for position, part in scene.pose.order {
    if rng.chance(0.5) { continue }
    scene.parts[part].ink = Color { ..any_color(edit rng, 1.0), alpha: 0 }
    joined.parts[part].ink = none
    center = Pin { part, at: any_spot(edit rng, scene.parts[part].mesh, 1).1 }
    for other in scene.pose.order[..position] {
      joined.joints.push(Joint { center, other, radius: 10_000.0 })
    }
  }

  expect scene.draw() == joined.draw()
}

test "parts that are wholly inside the figure never ink the background" (seed: u32) {
  set_time_limit(120s)
  var rng = random.new(seed)
  var scene = scene_or_hero(seed).brushed(edit rng, 6)

  // A backdrop shows for just one pixel around all the paint.
  paint = Scene { ..scene, brush: none, style: no_ink }.draw()
  backdrop = block(paint.image.width + 2, paint.image.height + 2, red)
  index = scene.parts.size
  scene.pose.vertices.push(backdrop.mesh.vertices.map(p => p.moved(paint.left - 1, paint.top - 1)))
  scene.parts.push(backdrop)
  scene.pose.order.insert(0, index)

  alone = Scene { ..scene, pose: Pose { ..scene.pose, order: [index] } }
  expect on_background(scene.draw()) == on_background(alone.draw())
}

fn on_background(sprite: Sprite) -> List<((Int, Int), Color)> {
  dots(sprite).filter_map((place, dot) => if dot.part is none { (place, dot.color) } else { none })
}

test "inside a joint's circle, a brush puts no ink on either part" (seed: u32) {
  var rng = random.new(seed)
  var scene = any_scene(seed).brushed(edit rng, 6)
  scene.joints = scene.pose.order.flat_map(part => {
    others = scene.pose.order.filter(other => other != part)
    others.map(other => Joint { center: pin(part, 0.0, 0.0), other, radius: 1000.0 })
  })

  // Only the outermost pixels differ from the bare paint, by the ink that's under them.
  bare = dots(Scene { ..scene, brush: none, style: Style { ..scene.style, line_width: 0 } }.draw())
  shown = dots(scene.draw())
  for (x, y), dot in bare {
    around = [(x, y), (x - 1, y), (x + 1, y), (x, y - 1), (x, y + 1)]
    if around.all(place => bare.get(place)?.part is not none) { expect shown.get((x, y)) == dot }
  }
}

test "where a brush's lines cross, translucent ink is laid once" (seed: u32) {
  var rng = random.new(seed)
  var scene = any_scene(seed).brushed(edit rng, 6)
  for edit part in scene.parts { part.ink = Color { ..green, alpha: 100 } }

  bare = dots(Scene { ..scene, brush: none, style: Style { ..scene.style, line_width: 0 } }.draw())
  for place, dot in dots(scene.draw()) { expect bare.has(place) or dot.color.alpha <= 100 }
}

test "part numbers and the foot's spot don't depend on the brush" (seed: u32) {
  set_time_limit(120s)
  var rng = random.new(seed)
  scene = scene_or_hero(seed)
  (plain, brushed) = (scene.draw(), scene.brushed(edit rng, 6).draw())
  expect owners(brushed) == owners(plain)
  expect brushed.foot.moved(brushed.left, brushed.top) == plain.foot.moved(plain.left, plain.top)
}

test "without a brush, weights and inks change nothing" (seed: u32) {
  var rng = random.new(seed)
  scene = scene_or_hero(seed)
  expect Scene { ..scene.brushed(edit rng, 1), brush: none }.draw() == scene.draw()
}
