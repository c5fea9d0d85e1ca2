import cutout { Bitmap, Color, Mesh, Part, Point, Pose, Rig, Sprite, Style }
import ./dots { dots }
import ./heroes { with_pen_or_brush }
import ./shapes { block, blue, clear, green, letters, no_ink, pin, placed, red, turned, whole }

fn paint(rig: Rig, pose: Pose) -> Sprite { cutout.draw(rig, pose, no_ink) }

fn two_blocks() -> Rig { Rig([block(3, 2, red), block(2, 2, blue)], pin(0, 1.5, 2.0)) }

test "a part at rest comes out as it was painted" {
  bitmap = Bitmap.painted(23, 7, (x, y) => Color { red: u8(x * 11), green: u8(y * 40), blue: 9 })
  rig = Rig([Part { bitmap, mesh: Mesh.grid(bitmap, 5, 3) }], pin(0, 0.0, 0.0))
  expect paint(rig, rig.rest_pose()).image == bitmap
}

// The foot is half a pixel from a whole one, so every pixel's center is between two texels.
test "pixel art that's mirrored about its foot keeps every column" {
  stripes = whole(Bitmap.painted(3, 1, (x, _) => [red, green, blue][x]))
  rig = Rig([stripes], pin(0, 1.5, 1.0))
  (facing, expected) = each((1.0, "rgb"), (-1.0, "bgr"))
  var pose = rig.rest_pose()
  for edit point in pose.vertices[0] { point = Point((point.x() - 1.5) * facing, point.y()) }
  expect letters(cutout.draw(rig, pose, Style { ..no_ink, sampling: :nearest })) == [expected]
}

test "the pose's order says which part is in front, and which are hidden" {
  rig = two_blocks()
  pose = placed(rig, [(0, 0), (2, 1)])
  expect letters(paint(rig, pose)) == ["rrr.", "rrbb", "..bb"]
  expect letters(paint(rig, Pose { ..pose, order: [1] })) == ["bb", "bb"]

  swapped = paint(rig, Pose { ..pose, order: [1, 0] })
  expect letters(swapped) == ["rrr.", "rrrb", "..bb"]
  expect [2, 3, 4, -1].map(x => swapped.part_at(x, 1)) == [some(0), some(1), none, none]
  expect swapped.part_at(3, 0) is none
}

test "clear paint is cropped away, and the foot is measured from what's left" {
  dot = whole(Bitmap.painted(9, 9, (x, y) => if x == 3 and y == 5 { red } else { clear }))
  rig = Rig([dot], pin(0, 4.5, 9.0))
  sprite = paint(rig, placed(rig, [(-20, 10)]))
  expect letters(sprite) == ["r"]
  expect (sprite.left, sprite.top, sprite.foot) == (-17, 15, Point(1.5, 4.0))
}

test "a pose that shows nothing is an empty sprite at its foot" {
  rig = Rig([block(2, 2, clear)], pin(0, 1.5, 2.0))
  sprite =
    paint(rig, Pose { ..placed(rig, [(-5, 5)]), order: if each(true, false) { [] } else { [0] } })
  expect (sprite.image.width, sprite.image.height) == (0, 0)
  expect (sprite.left, sprite.top, sprite.foot) == (-4, 7, Point(0.5, 0.0))
}

test "a pose that doesn't fit its rig is refused" {
  rig = two_blocks()
  pose = rig.rest_pose()
  expect paint(rig, Pose { ..pose, vertices: [pose.vertices[0]] }) fails :wrong_part_count
  expect paint(rig, Pose { ..pose, vertices: [pose.vertices[0], []] }) fails :wrong_vertex_count(1)
  expect paint(rig, Pose { ..pose, order: [0, 2] }) fails :no_such_part(2)
  expect paint(rig, Pose { ..pose, order: [-1] }) fails :no_such_part(-1)
  expect paint(rig, Pose { ..pose, order: [1, 0, 1] }) fails :repeated_part(1)
}

test "a pose can be as wide or as tall as the limit, and no more" {
  rig = two_blocks()
  expect paint(rig, placed(rig, [(0, 0), (16_382, 0)])).image.width == 16_384
  expect paint(rig, placed(rig, [(0, 0), (0, 16_382)])).image.height == 16_384
  expect paint(rig, placed(rig, [(0, 0), each((16_383, 0), (0, 16_383))])) fails :too_large
}

test "a hidden part can be anywhere, unless it takes the foot out of range" {
  rig = two_blocks()
  expect letters(paint(rig, Pose { ..placed(rig, [(3_000_000_000, 0), (0, 0)]), order: [1] }))
    == ["bb", "bb"]
  far_apart = placed(rig, [(3_000_000_000, 0), (-3_000_000_000, 0)])
  expect paint(rig, Pose { ..far_apart, order: [1] }) fails :foot_too_far
}

// Halving puts some vertices midway between two subpixels, give or take the error in sin(180°).
test "a turned part looks the same when whole pixels are added to its floats" {
  bitmap = Bitmap.painted(10, 40, (x, _) => if x % 2 == 0 { red } else { blue })
  rig = Rig([Part { bitmap, mesh: Mesh.grid(bitmap, 3, 3) }], pin(0, 0.0, 0.0))
  images = [0.0, 1000.0].map(walked => {
    var pose = rig.rest_pose()
    for edit point in pose.vertices[0] {
      (x, y) = turned(point.x() * 0.5, point.y() * 0.5, 180.0)
      point = Point(x + walked, y)
    }

    paint(rig, pose).image
  })

  expect images[0] == images[1]
}

test "something shows on each side of the crop" (seed: u32) {
  set_time_limit(120s)
  sprite = with_pen_or_brush(seed).draw()
  places = dots(sprite).keys()
  xs = places.map(place => place.0 - sprite.left)
  ys = places.map(place => place.1 - sprite.top)
  expect (xs.min() else 0, xs.max() else -1) == (0, sprite.image.width - 1)
  expect (ys.min() else 0, ys.max() else -1) == (0, sprite.image.height - 1)
}
