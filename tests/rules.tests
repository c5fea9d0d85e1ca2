// The rules in NOTES.md, tried on random figures.

import cutout {
  Bitmap, Color, Joint, Mesh, Part, Pin, Point, Pose, Rig, Sampling, Sprite, Style, draw,
}
import random
import ./cuts { any_spot, hand_cut }
import ./heroes { any_hero }
import ./model { Dot }
import ./scenes { BrushSettings, Scene, any_color, any_scene, pick }
import ./shapes { block, pin, whole }

// Returns the pixels that show, by their places in the pose.
fn dots(sprite: Sprite) -> Map<(Int, Int), Dot> {
  var shown = Map<(Int, Int), Dot>()
  for y in 0..sprite.image.height {
    for x in 0..sprite.image.width {
      color = sprite.image.get(x, y) else panic("outside")
      dot = Dot { color, part: sprite.part_at(x, y) }
      if dot != Dot { color: shapes.clear, part: none } {
        shown[(sprite.left + x, sprite.top + y)] = dot
      }
    }
  }

  shown
}

fn expect_as_modeled(scene: Scene) {
  sprite = scene.draw()
  expect dots(sprite) == model.dots(scene)
  expect sprite.foot.moved(sprite.left, sprite.top) == model.position(scene, scene.foot)
}

test "every pixel and the foot are as the plain renderer has them" (seed: u32) {
  expect_as_modeled(any_scene(seed))
}

test "they agree on a dozen hand-cut limbs, with several at each joint" (seed: u32) {
  set_time_limit(120s)
  expect_as_modeled(any_hero(seed, 20, [1, 2, 3]))
}

test "they agree on large paintings" (seed: u32) {
  set_time_limit(120s)
  expect_as_modeled(any_hero(seed, 100, [0, 1, 2]))
}

test "they agree on lines that are wider than a limb, or than a vector" (seed: u32) {
  set_time_limit(120s)
  expect_as_modeled(any_hero(seed, 9, [6, 7, 9, 12, 17, 34]))
}

test "they agree where the paint in joints is faint, folded or several vectors long" (seed: u32) {
  set_time_limit(120s)
  var rng = random.new(seed)
  expect_as_modeled(scene_or_hero(seed).faded(edit rng).stretched(pick(edit rng, [1, 1, 5]), 1))
}

test "they agree on joints and pins among hundreds of triangles" (seed: u32) {
  set_time_limit(120s)
  var rng = random.new(seed)
  expect_as_modeled(any_scene(seed).finely_cut(edit rng).faded(edit rng))
}

test "they agree on slivers and hairline folds, solid or faint" (seed: u32) {
  set_time_limit(120s)
  var rng = random.new(seed)
  scene = scene_or_hero(seed).creased(edit rng)
  expect_as_modeled(if rng.chance(0.7) { scene.faded(edit rng) } else { scene })
}

test "they agree on a brush's lines" (seed: u32) {
  set_time_limit(120s)
  var rng = random.new(seed)
  expect_as_modeled(any_scene(seed).brushed(edit rng, 4))
}

test "they agree on a brush's lines among a dozen limbs, solid or faint" (seed: u32) {
  set_time_limit(120s)
  var rng = random.new(seed)
  hero = any_hero(seed, 20, [0, 2]).brushed(edit rng, 3)
  expect_as_modeled(if rng.chance(0.3) { hero.faded(edit rng) } else { hero })
}

test "they agree on the widest brushes" (seed: u32) {
  set_time_limit(120s)
  var rng = random.new(seed)
  expect_as_modeled(any_scene(seed).brushed(edit rng, pick(edit rng, [8, 8, 12, 32])))
}

test "they agree on figures that wade, solid or faint, with a pen or a brush" (seed: u32) {
  set_time_limit(120s)
  expect_as_modeled(any_wader(seed))
}

fn any_wader(seed: u32) -> Scene {
  var rng = random.new(seed)
  scene = with_pen_or_brush(seed).flooded(edit rng)
  if rng.chance(0.3) { scene.faded(edit rng) } else { scene }
}

test "most flooded heroes lose some of their solid pixels, and keep others" {
  telling = List.filled_by(50, i => i).count(seed => {
    var rng = random.new(seed)
    hero = any_hero(u32(seed), 20, [0])
    0 < owners(hero.flooded(edit rng).draw()).size < owners(hero.draw()).size
  })

  expect telling > 25
}

test "most brushed heroes show their taper" {
  set_time_limit(120s)
  telling = List.filled_by(50, i => i).count(seed => {
    var rng = random.new(seed)
    hero = any_hero(u32(seed), 20, [0]).brushed(edit rng, 3)
    hero.draw()
      != Scene { ..hero, brush: hero.brush.map(b => BrushSettings { ..b, taper: 0 }) }.draw()
  })

  expect telling > 25
}

test "most faded heroes have pixels that only a joint makes solid" {
  telling = List.filled_by(50, i => i).count(seed => {
    var rng = random.new(seed)
    hero = any_hero(u32(seed), 20, [0]).faded(edit rng)
    hero.draw() != Scene { ..hero, joints: [] }.draw()
  })

  expect telling > 25
}

// The tests above would pass with less to show, if the limbs drifted apart or the joints missed.
test "most heroes' joints hide some lines, and leave others" {
  telling = List.filled_by(50, i => i).count(seed => {
    hero = any_hero(u32(seed), 20, [2])
    loose = Scene { ..hero, joints: [] }
    fused = Scene { ..hero, pose: Pose { ..hero.pose, joint_scale: 1000.0 } }
    hero.draw() != loose.draw() and hero.draw() != fused.draw()
  })

  expect telling > 25
}

test "a vertex that no triangle uses can be anywhere" (seed: u32, right: i32, down: i32) {
  scene = any_scene(seed)
  var strayed = copy scene
  strayed.parts[0].mesh.vertices.push(Point(0.0, 0.0))
  strayed.pose.vertices[0].push(Point(0.0, 0.0).moved(right, down))
  expect strayed.draw() == scene.draw()
}

test "a triangle with no area can be anywhere" (seed: u32) {
  set_time_limit(120s)
  var rng = random.new(seed)
  scene = scene_or_hero(seed)
  expect scene.with_collapsed(edit rng).draw() == scene.draw()

  brushed = scene.brushed(edit rng, 3)
  expect brushed.with_collapsed(edit rng).draw() == brushed.draw()
}

test "pins follow a collapsed triangle, and their circles reach back from any distance" (
  seed: u32,
) {
  set_time_limit(120s)
  var rng = random.new(seed)
  var scene = any_scene(seed).with_collapsed(edit rng)

  // Coming first gives each added triangle the pins that are in it.
  for edit part in scene.parts { part.mesh.triangles.reverse() }

  // Each circle's edge passes near the origin, where the figure is.
  scene.joints = scene.joints.map(joint => {
    center = model.position(scene, joint.center)
    Joint { ..joint, radius: center.x().hypot(center.y()).round() / scene.pose.joint_scale }
  })

  expect_as_modeled(scene)
  expect_as_modeled(scene.brushed(edit rng, 3))
}

test "they agree on rows that are several vectors long" (seed: u32) {
  scene = any_scene(seed).stretched(7, 1)
  expect dots(scene.draw()) == model.dots(scene)
}

// Texture coordinates change fastest across these, and are likeliest to leave the bitmap.
test "slivers as long as a sprite can be are drawn, and move with the pose" (seed: u32) {
  var rng = random.new(seed), scene = any_scene(seed)
  is_upright = rng.chance(0.5)
  length = (16_384 - 2 * scene.style.line_width) * 256
  for edit points in scene.pose.vertices {
    for edit point in points {
      along = [0, 128, length, rng.below(length)][rng.below(4)]
      across = 127 + rng.below(3)
      point = if is_upright {
        Point { subpixel_x: across, subpixel_y: along }
      } else {
        Point { subpixel_x: along, subpixel_y: across }
      }
    }
  }

  moved = Scene { ..scene, pose: scene.pose.moved(-4_000_000_000, 4_000_000_000) }
  expect moved.draw().image == scene.draw().image
}

fn scene_or_hero(seed: u32) -> Scene {
  if each(true, false) { any_scene(seed) } else { any_hero(seed, 20, [0, 1, 2, 7]) }
}

fn with_pen_or_brush(seed: u32) -> Scene {
  var rng = random.new(seed)
  scene = scene_or_hero(seed)
  if each(true, false) { scene } else { scene.brushed(edit rng, 4) }
}

test "something shows on each side of the crop" (seed: u32) {
  set_time_limit(120s)
  sprite = with_pen_or_brush(seed).draw()
  places = dots(sprite).keys()
  xs = places.map(place => place.0 - sprite.left)
  ys = places.map(place => place.1 - sprite.top)
  expect (xs.min() else 0, xs.max() else -1) == (0, sprite.image.width - 1)
  expect (ys.min() else 0, ys.max() else -1) == (0, sprite.image.height - 1)
}

test "moving a pose by whole pixels only moves the sprite" (seed: u32, right: i32, down: i32) {
  set_time_limit(120s)
  expect_only_moved(with_pen_or_brush(seed), right, down)
}

test "so does moving one with a waterline" (seed: u32, right: i32, down: i32) {
  set_time_limit(120s)
  expect_only_moved(any_wader(seed), right, down)
}

fn expect_only_moved(scene: Scene, right: Int, down: Int) {
  before = scene.draw()
  after = Scene { ..scene, pose: scene.pose.moved(right, down) }.draw()
  expect (after.left, after.top) == (before.left + right, before.top + down)
  expect after.image == before.image and after.foot == before.foot
  expect dots(after).values() == dots(before).values()
}

test "solid paint never touches the background without ink between them" (seed: u32) {
  set_time_limit(120s)
  var rng = random.new(seed), scene = scene_or_hero(seed)
  if each(true, false) { scene = scene.flooded(edit rng) }
  scene.style = Style {
    ..scene.style,
    ink: shapes.green,
    line_width: max(scene.style.line_width, 1),
  }

  shown = dots(scene.draw())
  for (x, y), dot in shown {
    if dot.part is none { continue }
    for place in [(x - 1, y), (x + 1, y), (x, y - 1), (x, y + 1)] {
      expect shown.get(place) is some(next)
        and (next.part is not none or next.color == shapes.green)
    }
  }
}

test "part numbers and the foot's spot don't depend on the brush" (seed: u32) {
  set_time_limit(120s)
  var rng = random.new(seed)
  scene = scene_or_hero(seed)
  (plain, brushed) = (scene.draw(), scene.brushed(edit rng, 6).draw())
  expect owners(brushed) == owners(plain)
  expect brushed.foot.moved(brushed.left, brushed.top) == plain.foot.moved(plain.left, plain.top)
}

fn owners(sprite: Sprite) -> List<((Int, Int), Int)> {
  dots(sprite).filter_map((place, dot) => (place, try dot.part))
}

// With clear ink, any style shows just the paint.
test "no paint shows on or below a waterline, and none above it is lost" (seed: u32) {
  set_time_limit(120s)
  var scene = any_wader(seed)
  scene.style.ink = shapes.clear
  for edit part in scene.parts { part.ink = none }

  level = scene.pose.waterline?.subpixel_y else panic("it's flooded")
  (wet, dry) =
    (scene.draw(), Scene { ..scene, pose: Pose { ..scene.pose, waterline: none } }.draw())
  var above = dots(dry)
  above.retain((place, _) => place.1 * 256 + 128 < level)
  expect dots(wet) == above
  expect wet.foot.moved(wet.left, wet.top) == dry.foot.moved(dry.left, dry.top)
}

test "without a brush, weights and inks change nothing" (seed: u32) {
  var rng = random.new(seed)
  scene = scene_or_hero(seed)
  expect Scene { ..scene.brushed(edit rng, 1), brush: none }.draw() == scene.draw()
}

// The pen of width 1 inks just the pixels that are beside, above or below a nearer part's.
test "no brush breaks a line" (seed: u32) {
  set_time_limit(120s)
  var rng = random.new(seed)
  var scene = scene_or_hero(seed).brushed(edit rng, 6)
  if each(true, false) { scene = scene.flooded(edit rng) }
  scene.style = Style { ..scene.style, ink: shapes.green, line_width: 1 }
  for edit part in scene.parts { part.ink = none }

  shown = dots(scene.draw())
  for place, dot in dots(Scene { ..scene, brush: none }.draw()) {
    if dot.color == shapes.green { expect shown.get(place)?.color == shapes.green }
  }
}

// A part that's joined everywhere to all those behind it draws on nothing but the background.
test "a part with clear ink keeps the outline, and leaves every other line as it was" (seed: u32) {
  set_time_limit(120s)
  var rng = random.new(seed)
  var scene = scene_or_hero(seed).brushed(edit rng, 6)

  // All paint is solid, so that more joints change no part numbers.
  for edit part in scene.parts { part.solid_alpha = 1 }

  var joined = copy scene
  for position, part in scene.pose.order {
    if rng.chance(0.5) { continue }
    scene.parts[part].ink = Color { ..any_color(edit rng, 1.0), alpha: 0 }
    joined.parts[part].ink = none
    center = Pin { part, at: any_spot(edit rng, scene.parts[part].mesh, 1).1 }
    for other in scene.pose.order[..position] {
      joined.joints.push(Joint { center, other, radius: 10_000.0 })
    }
  }

  expect scene.draw() == joined.draw()
}

test "parts that are wholly inside the figure never ink the background" (seed: u32) {
  set_time_limit(120s)
  var rng = random.new(seed)
  var scene = scene_or_hero(seed).brushed(edit rng, 6)

  // A backdrop shows for just one pixel around all the paint.
  paint = Scene { ..scene, brush: none, style: shapes.no_ink }.draw()
  backdrop = block(paint.image.width + 2, paint.image.height + 2, shapes.red)
  index = scene.parts.size
  scene.pose.vertices.push(backdrop.mesh.vertices.map(p => p.moved(paint.left - 1, paint.top - 1)))
  scene.parts.push(backdrop)
  scene.pose.order.insert(0, index)

  alone = Scene { ..scene, pose: Pose { ..scene.pose, order: [index] } }
  expect on_background(scene.draw()) == on_background(alone.draw())
}

fn on_background(sprite: Sprite) -> List<((Int, Int), Color)> {
  dots(sprite).filter_map((place, dot) => if dot.part is none { (place, dot.color) } else { none })
}

test "inside a joint's circle, a brush puts no ink on either part" (seed: u32) {
  var rng = random.new(seed)
  var scene = any_scene(seed).brushed(edit rng, 6)
  scene.joints = scene.pose.order.flat_map(part => {
    others = scene.pose.order.filter(other => other != part)
    others.map(other => Joint { center: pin(part, 0.0, 0.0), other, radius: 1000.0 })
  })

  // Only the outermost pixels differ from the bare paint, by the ink that's under them.
  bare = dots(Scene { ..scene, brush: none, style: Style { ..scene.style, line_width: 0 } }.draw())
  shown = dots(scene.draw())
  for (x, y), dot in bare {
    around = [(x, y), (x - 1, y), (x + 1, y), (x, y - 1), (x, y + 1)]
    if around.all(place => bare.get(place)?.part is not none) { expect shown.get((x, y)) == dot }
  }
}

test "where a brush's lines cross, translucent ink is laid once" (seed: u32) {
  var rng = random.new(seed)
  var scene = any_scene(seed).brushed(edit rng, 6)
  for edit part in scene.parts { part.ink = Color { ..shapes.green, alpha: 100 } }

  bare = dots(Scene { ..scene, brush: none, style: Style { ..scene.style, line_width: 0 } }.draw())
  for place, dot in dots(scene.draw()) { expect bare.has(place) or dot.color.alpha <= 100 }
}

// The answer is known without a rule for counting paint, so this can't share a mistake in that
// rule.
test "a solid painting that's shared out among joined parts is inked as one" (seed: u32) {
  var rng = random.new(seed)
  (width, height, count) = (rng.between(1, 40), rng.between(1, 12), rng.between(2, 3))

  // Each texel is cut, or feathered: its opacity goes to one part, or is split among them all.
  is_feathered = rng.chance(0.5)
  shares = List.filled_by(width * height, _ => {
    cuts =
      List.filled_by(count - 1, _ => if is_feathered { rng.below(256) } else { 255 * rng.below(2) })
    ([0, 255] + cuts).sorted()
  })

  parts = List.filled_by(count, k => whole(Bitmap.painted(width, height, (x, y) => {
    cuts = shares[y * width + x]
    Color { ..shapes.red, alpha: u8(cuts[k + 1] - cuts[k]) }
  })))

  joints = List.filled_by(count, k => Joint {
    center: pin(k, 0.0, 0.0),
    other: (k + 1) % count,
    radius: 200.0,
  })

  matrix = List.filled_by(6, _ => rng.float() * 4.0 - 2.0)
  posed = parts[0].mesh.vertices.map(
    p => Point(
      matrix[0] * p.x() + matrix[1] * p.y() + matrix[2],
      matrix[3] * p.x() + matrix[4] * p.y() + matrix[5],
    )
  )

  var order = List.filled_by(count, k => k)
  rng.shuffle(edit order)
  style = Style {
    ink: shapes.green,
    line_width: rng.between(1, 3),
    sampling: pick(edit rng, Sampling.all),
  }

  pose = Pose { vertices: List.filled(count, posed), order }
  shared_out = draw(Rig(parts, pin(0, 0.0, 0.0), joints), pose, style)
  uncut = Rig([block(width, height, shapes.red)], pin(0, 0.0, 0.0))
  expect lines(shared_out) == lines(draw(uncut, Pose { vertices: [posed], order: [0] }, style))
}

// Says of each pixel that shows whether it's plain ink, and whether it has a part.
fn lines(sprite: Sprite) -> List<((Int, Int), Bool, Bool)> {
  dots(sprite).map((place, dot) => (place, dot.color == shapes.green, dot.part is not none))
}

// A crack would be clear, and a pixel that was blended twice would be more opaque than the rest.
test "a warped sheet of glass is the same all over" (seed: u32) {
  var rng = random.new(seed)
  glass = Color { red: 255, green: 0, blue: 0, alpha: 100 }
  var sheet = block(30, 30, glass)
  sheet.mesh = Mesh.grid(sheet.bitmap, 5, 5)
  rig = Rig([sheet], pin(0, 0.0, 0.0))

  // The inner vertices move by up to a pixel, which isn't enough to fold a cell.
  step = 1 << rng.below(9)
  var pose = rig.rest_pose()
  for edit point in pose.vertices[0] {
    if 0.0 < point.x() < 30.0 { point.subpixel_x += (rng.below(513) - 256).round_down(step) }
    if 0.0 < point.y() < 30.0 { point.subpixel_y += (rng.below(513) - 256).round_down(step) }
  }

  expect draw(rig, pose).image == sheet.bitmap
}

test "a hand-cut sheet of glass is the same all over" (seed: u32) {
  var rng = random.new(seed)
  var sheet = block(rng.between(1, 40), rng.between(1, 40), Color { ..shapes.red, alpha: 100 })
  sheet.mesh = hand_cut(edit rng, sheet.bitmap, 0, 1 << rng.below(9))
  rig = Rig([sheet], pin(0, 0.0, 0.0))
  expect draw(rig, rig.rest_pose()).image == sheet.bitmap
}

// The answer is known without a rule for sampling, so this can't share a mistake in that rule.
test "pixel art keeps each texel, however it's flipped, turned, enlarged and placed" (seed: u32) {
  var rng = random.new(seed)
  art = Bitmap.painted(rng.between(1, 20), rng.between(1, 20), (_, _) => any_color(edit rng, 1.0))
  mesh = hand_cut(edit rng, art, 0, 1 << rng.below(9))

  // The art may be on a larger sheet, whose other paint must never show.
  border = rng.below(2)
  sheet = Part {
    bitmap: Bitmap.painted(
      art.width + 2 * border,
      art.height + 2 * border,
      (x, y) => art.get(x - border, y - border) else shapes.green,
    ),
    mesh: Mesh { ..mesh, vertices: mesh.vertices.map(p => p.moved(border, border)) },
  }

  // A negative zoom flips the art, and swapping x and y makes the quarter turns.
  zooms = [1, 2, 3, 7, -1, -2, -3, -7]
  (across, down) = (pick(edit rng, zooms), pick(edit rng, zooms))
  is_swapped = rng.chance(0.5)
  offsets = [127, 128, 128, 129, rng.below(256)]  // in subpixels
  (right, below) = (pick(edit rng, offsets), pick(edit rng, offsets))
  posed = mesh.vertices.map(p => {
    (x, y) = swapped_if(is_swapped, p.subpixel_x * across + right, p.subpixel_y * down + below)
    Point { subpixel_x: x, subpixel_y: y }
  })

  (width, height) = swapped_if(is_swapped, art.width * across.abs(), art.height * down.abs())
  expected = Bitmap.painted(width, height, (column, row) => {
    (x, y) = swapped_if(is_swapped, column, row)
    art.get(texel_at(x, across, art.width), texel_at(y, down, art.height)) else shapes.clear
  })

  rig = Rig([sheet], pin(0, 1.0, 1.0))
  style = Style { line_width: 0, sampling: :nearest }
  expect draw(rig, Pose { vertices: [posed], order: [0] }, style).image == expected
}

fn swapped_if(is_swapped: Bool, x: Int, y: Int) -> (Int, Int) {
  if is_swapped { (y, x) } else { (x, y) }
}

fn texel_at(pixel: Int, zoom: Int, texel_count: Int) -> Int {
  if zoom > 0 { pixel / zoom } else { texel_count - 1 - pixel / -zoom }
}
