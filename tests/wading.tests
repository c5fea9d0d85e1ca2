// Poses with a waterline. Pixels are given in the pose's coordinates.

import cutout { Brush, Color, Joint, OutOfRange, Point, Pose, Rig, Sprite, Style, Waterline, draw }
import ./dots { dots }
import ./heroes { any_wader }
import ./scenes { Scene }
import ./shapes { block, box, clear, letters, no_ink, part_at, pin, placed, red, thin, white }

const farthest = 4_294_967_296.0

fn post(color: Color = white) -> Rig { Rig([block(4, 8, color)], pin(0, 2.0, 8.0)) }

fn sunk(pose: Pose, y: F64) -> Pose { Pose { ..pose, waterline: Waterline(y) } }

fn wading(rig: Rig, y: F64, style: Style = no_ink) -> Sprite {
  draw(rig, sunk(rig.rest_pose(), y), style)
}

test "a pixel is sunken if its center is on the waterline or below it" {
  sprite = wading(post(), 5.0)
  expect box(sprite) == (4, 5, 0, 0) and sprite.foot == Point(2.0, 8.0)
  expect wading(post(), 4.6) == sprite
  expect box(wading(post(), 4.5)) == (4, 4, 0, 0)
}

test "a waterline below the figure changes nothing" {
  sprite = wading(post(), each(8.0, 1000.0, farthest))
  expect box(sprite) == (4, 8, 0, 0) and sprite == draw(post(), post().rest_pose(), no_ink)
}

test "the top row is the last to go" { expect box(wading(post(), 0.6)) == (4, 1, 0, 0) }

test "a pose that's wholly sunken gets the empty sprite, in every style" {
  style = each(no_ink, Style {}, Style { brush: Brush(3.0, 3.0) })
  sprite = wading(post(), each(0.5, 0.0, -3.0, -farthest), style)
  expect box(sprite) == (0, 0, 2, 8)
  expect sprite == draw(post(), Pose { ..post().rest_pose(), order: [] }, style)
}

test "faint paint sinks too" {
  faint = Color { ..white, alpha: 40 }
  sprite = wading(post(faint), 5.0)
  expect box(sprite) == (4, 5, 0, 0)
  (x, y) = (each(0..4), each(0..5))
  expect sprite.image.get(x, y) == faint and sprite.part_at(x, y) is none
}

test "the crop goes by what's above the water" {
  var wedge = block(8, 8, white)
  wedge.mesh.vertices = [Point(0.0, 0.0), Point(8.0, 8.0), Point(0.0, 8.0)]
  wedge.mesh.triangles = [[0, 1, 2]]
  rig = Rig([wedge], pin(0, 0.0, 8.0))
  expect box(draw(rig, rig.rest_pose(), no_ink)) == (7, 7, 0, 1)

  sprite = wading(rig, 4.0)
  expect box(sprite) == (3, 3, 0, 1) and letters(sprite) == ["?..", "??.", "???"]
}

test "a sunken part leaves no line" {
  rig = Rig([block(4, 4, white), block(4, 4, white)], pin(0, 0.0, 0.0))
  pose = sunk(placed(rig, [(0, 0), (20, 30)]), 20.0)
  (style, expected) = each(
    (Style { line_width: 2 }, (8, 8, -2, -2)),
    (Style { brush: Brush(1.0, 1.0) }, (6, 6, -1, -1)),
  )

  (sprite, alone) = (draw(rig, pose, style), draw(rig, Pose { ..pose, order: [0] }, style))
  expect box(sprite) == expected and box(alone) == expected
  expect sprite.image == alone.image and sprite.foot == alone.foot
  (x, y) = (each(0..8), each(0..8))
  expect sprite.part_at(x, y) == alone.part_at(x, y)
}

test "a joint that's under water still works above it, and claims nothing below" {
  sheets = List.filled(2, block(8, 8, Color { ..white, alpha: 64 }))
  rig = Rig(sheets, pin(0, 0.0, 0.0), [Joint { center: pin(1, 4.0, 6.0), other: 0, radius: 4.0 }])
  sprite = wading(rig, 5.0)
  expect box(sprite) == (8, 5, 0, 0)
  expect sprite.part_at(4, 2) == 0 and sprite.part_at(4, 1) is none

  inked = wading(rig, 5.0, thin)
  expect box(inked) == (10, 6, -1, 0)
  expect part_at(inked, 4, 4) == 0 and part_at(inked, 4, 5) is none
}

test "the outline closes along the waterline" {
  expect letters(wading(post(red), 2.0, thin)) == [".####.", "#rrrr#", "#rrrr#", ".####."]
}

test "a wading post is inked as one that's cut short, with ink under its last row" {
  paint = Color { ..red, alpha: each(u8(255), 150) }
  style = each(Style { line_width: 3 }, Style { brush: Brush(2.5, 1.0, lean: (-60, 80)) })
  stump = Rig([block(4, 5, paint)], pin(0, 0.0, 0.0))
  expect wading(post(paint), 5.0, style).image == draw(stump, stump.rest_pose(), style).image
}

test "a waterline that isn't a number, or is farther out than a vertex may be, is refused" {
  bad = each(F64.nan(), F64.infinity(), 2.0 * farthest, -2.0 * farthest, farthest + 0.01)
  expect Waterline(bad) fails OutOfRange {}
}

test "the size limit counts sunken triangles" {
  expect box(draw(post(), sunk(post_reaching(16_384.0), 5.0), no_ink)) == (4, 5, 0, 0)
  expect draw(post(), sunk(post_reaching(16_385.0), each(5.0, -3.0)), no_ink) fails :too_large
}

fn post_reaching(bottom: F64) -> Pose {
  var pose = post().rest_pose()
  for edit point in pose.vertices[0] { point = Point(point.x(), point.y() / 8.0 * bottom) }
  pose
}

test "moving a pose moves its waterline, which can't leave the range" {
  pose = post().rest_pose()
  expect sunk(pose, 4.6).moved(3, -10) == sunk(pose.moved(3, -10), -5.4)
  expect sunk(pose, farthest).moved(0, 1) fails OutOfRange {}
}

// With clear ink, any style shows just the paint.
test "no paint shows on or below a waterline, and none above it is lost" (seed: u32) {
  set_time_limit(120s)
  var scene = any_wader(seed)
  scene.style.ink = clear
  for edit part in scene.parts { part.ink = none }

  level = scene.pose.waterline?.subpixel_y else panic("it's flooded")
  (wet, dry) =
    (scene.draw(), Scene { ..scene, pose: Pose { ..scene.pose, waterline: none } }.draw())
  var above = dots(dry)
  above.retain((place, _) => place.1 * 256 + 128 < level)
  expect dots(wet) == above
  expect wet.foot.moved(wet.left, wet.top) == dry.foot.moved(dry.left, dry.top)
}
