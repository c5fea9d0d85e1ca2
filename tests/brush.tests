// Lines that are inked with a brush. Pixels are given in the pose's coordinates.

import cutout { Brush, Color, Joint, Part, Point, Pose, Rig, Sprite, Style, draw }
import ./shapes { black, block, box, clear, color_at, part_at, pin, placed, red, white }

const crimson = Color { red: 200, green: 0, blue: 0 }

fn gray(level: u8) -> Color { Color { red: level, green: level, blue: level } }
fn wash(alpha: u8) -> Color { Color { ..black, alpha } }
fn square() -> Part { block(4, 4, white) }
fn rig_of(parts: [Part]) -> Rig { Rig(parts, pin(0, 0.0, 0.0)) }

fn brushed(parts: [Part], places: [(Int, Int)], brush: Brush) -> Sprite {
  rig = rig_of(parts)
  draw(rig, placed(rig, places), Style { brush })
}

fn colors_at(sprite: Sprite, places: [(Int, Int)]) -> List<Color> {
  places.map(((x, y)) => color_at(sprite, x, y))
}

fn row(sprite: Sprite, y: Int, first: Int, last: Int) -> List<Color> {
  colors_at(sprite, List.filled_by(last - first + 1, i => (first + i, y)))
}

test "a line has soft edges, and can be a fraction of a pixel wider" {
  fine = brushed([square()], [], Brush(1.0, 1.0))
  expect box(fine) == (6, 6, -1, -1)
  expect colors_at(fine, [(-1, 0), (-1, -1)]) == [black, wash(149)]

  heavy = brushed([square()], [], Brush(2.5, 1.0))
  expect box(heavy) == (10, 10, -3, -3)
  expect colors_at(heavy, [(-2, 0), (-3, 0), (-2, -2), (-3, -3)])
    == [black, wash(128), wash(171), clear]
}

test "a lean swells the line on the shadow's side" {
  level = brushed([square()], [], Brush(3.0, 1.0, lean: (50, 0)))
  expect box(level) == (10, 10, -2, -3)
  expect colors_at(level, [(-2, 1), (7, 1), (1, -3), (1, 6)]) == [black, black, black, black]

  slanted = brushed([square()], [], Brush(2.5, 1.0, lean: (-60, 80)))
  expect box(slanted) == (10, 10, -4, -2)
  expect colors_at(slanted, [(4, 1), (-3, 1), (1, -1), (1, 6)]) == [black, black, black, black]
  expect colors_at(slanted, [(5, 1), (-4, 1), (1, -2), (1, 7)])
    == [wash(152), wash(101), wash(77), wash(178)]
}

test "the lean is on the screen, however a part is turned or mirrored" {
  rig = rig_of([square()])
  style = Style { brush: Brush(2.5, 1.0, lean: (-60, 80)) }
  is_turned = each(true, false)
  var pose = rig.rest_pose()
  for edit p in pose.vertices[0] {
    p = if is_turned { Point(4.0 - p.y(), p.x()) } else { Point(4.0 - p.x(), p.y()) }
  }

  expect draw(rig, pose, style).image == draw(rig, rig.rest_pose(), style).image
}

fn face(eye_weight: Int) -> Sprite {
  eye = Part { ..square(), ink: crimson, weight: eye_weight }
  brushed([block(20, 20, white), eye], [(0, 0), (8, 8)], Brush(4.0, 2.0))
}

test "an eye has the inner width, and its own ink and weight" {
  sprite = face(100)
  expect box(sprite) == (28, 28, -4, -4)
  expect row(sprite, 9, -4, 0) == [black, black, black, black, white]
  expect row(sprite, 9, 5, 7) == [white, crimson, crimson]
  expect [6, 7].all(x => part_at(sprite, x, 9) == 0)

  expect row(face(50), 9, 6, 7) == [Color { red: 227, green: 127, blue: 127 }, crimson]
  expect row(face(0), 9, 6, 7) == [white, crimson]
  expect row(face(200), 9, 4, 7) == [white, crimson, crimson, crimson]
}

fn face_with(parts: [Part], places: [(Int, Int)]) -> Sprite {
  brushed([block(20, 20, white)] + parts, [(0, 0)] + places, Brush(4.0, 2.0))
}

fn blush() -> Part { Part { ..square(), ink: clear } }

test "a blush with clear ink leaves the face's outline whole" {
  sprite = face_with([blush()], [(each(0, 2), 8)])
  expect box(sprite) == (28, 28, -4, -4) and sprite.image == face_with([], []).image
}

test "an eye that's wholly inside the face puts no ink on the background" {
  sprite = face_with([Part { ..square(), ink: crimson, weight: each(100, 400) }], [(2, 8)])
  expect box(sprite) == (28, 28, -4, -4)
  expect row(sprite, 9, -4, 1) == [black, black, black, black, crimson, crimson]

  alone = face_with([], [])
  for y in 0..28 {
    for x in 0..28 {
      if alone.part_at(x, y) is none { expect sprite.image.get(x, y) == alone.image.get(x, y) }
    }
  }
}

test "an eye that's on the face's edge inks the outline there" {
  expect row(face_with([Part { ..square(), ink: crimson }], [(0, 8)]), 9, -4, -1)
    == [crimson, crimson, crimson, crimson]
}

test "a blush with clear ink doesn't erase a nearby arm's line" {
  arm = block(6, 20, white)
  sprite = face_with([arm, blush()], [(10, 0), (4, 8)])
  expect row(sprite, 9, 8, 9) == [black, black]
  expect sprite.image == face_with([arm], [(10, 0)]).image
}

test "the style's ink goes under the outermost pixels of a part whose own is clear" {
  veil = Color { ..white, alpha: 200 }
  part = Part { ..block(4, 4, veil), ink: Color { ..crimson, alpha: 0 } }
  expect row(brushed([part], [], Brush(1.0, 1.0)), 1, -1, 1) == [black, gray(200), veil]
}

test "if the style's ink is clear too, only a part with its own ink draws the outline" {
  rig = rig_of([square(), Part { ..square(), ink: red }])
  (order, third) = each(([0, 1], red), ([1, 0], white))
  pose = Pose { ..placed(rig, [(0, 0), (5, 0)]), order }
  sprite = draw(rig, pose, Style { ink: clear, brush: Brush(2.0, 2.0) })
  expect box(sprite) == (11, 8, 0, -2)
  expect colors_at(sprite, [(3, 1), (4, 1), (9, 1), (10, 1)]) == [third, red, red, red]
}

fn jointed_arm(taper: F64, radii: [F64], joint_scale: F64 = 1.0) -> Sprite {
  joints = radii.map(radius => Joint { center: pin(0, 4.5, 8.5), other: 1, radius })
  rig = Rig([block(30, 20, white), block(20, 4, white)], pin(0, 0.0, 0.0), joints)
  pose = Pose { ..placed(rig, [(0, 0), (4, 10)]), joint_scale }
  draw(rig, pose, Style { brush: Brush(1.0, 3.0, taper) })
}

test "a line tapers toward a joint" {
  tapered = jointed_arm(8.0, [4.0])
  expect row(tapered, 8, 8, 12) == [gray(255), gray(191), gray(127), gray(64), gray(0)]
  expect colors_at(tapered, [(8, 9), (9, 9), (17, 7), (14, 7), (17, 6)])
    == [black, black, black, gray(125), white]

  expect row(jointed_arm(0.0, [4.0]), 8, 8, 12) == [white, black, black, black, black]
}

test "the taper goes by the smallest gap, and the joint scale only changes the circle" {
  tapered = jointed_arm(8.0, [4.0])
  expect jointed_arm(8.0, [1.0, 4.0, 2.0]) == tapered
  expect jointed_arm(8.0, [2.0], 2.0) == tapered
}

test "a pixel takes only its strongest line, and on a tie the nearest part's" {
  rig = rig_of([
    Part { ..square(), ink: Color { ..crimson, alpha: 128 } },
    Part { ..square(), ink: Color { red: 0, green: 0, blue: 200, alpha: 128 } },
  ])
  first = Color { red: 199, green: 0, blue: 0, alpha: 128 }
  second = Color { red: 0, green: 0, blue: 199, alpha: 128 }
  pose = placed(rig, [(0, 0), (7, 0)])
  style = Style { brush: Brush(2.5, 1.0) }
  expect row(draw(rig, pose, style), 1, 4, 6) == [first, second, second]
  expect row(draw(rig, Pose { ..pose, order: [1, 0] }, style), 1, 4, 6) == [first, first, second]
}

test "a part's own ink goes under its outermost pixels, but only with a brush" {
  veil = Color { ..white, alpha: 200 }
  rig = rig_of([Part { ..block(4, 4, veil), ink: crimson, weight: each(0, 100, 400) }])
  sprite = draw(rig, rig.rest_pose(), Style { brush: Brush(1.0, 1.0) })
  expect row(sprite, 1, -1, 1) == [crimson, Color { red: 243, green: 200, blue: 200 }, veil]

  plain = draw(rig, rig.rest_pose(), Style { line_width: 1 })
  expect box(plain) == (6, 6, -1, -1) and row(plain, 1, -1, 0) == [black, gray(200)]
}

test "a brush takes the place of the line width" {
  rig = rig_of([square()])
  style = Style { brush: Brush(2.5, 1.0) }
  expect draw(rig, rig.rest_pose(), Style { ..style, line_width: each(0, 9, 16_384) })
    == draw(rig, rig.rest_pose(), style)
}

fn stretched(rig: Rig, width: F64) -> Pose {
  var pose = rig.rest_pose()
  pose.vertices[0] = pose.vertices[0].map(p => Point(p.x() / 4.0 * width, p.y()))
  pose
}

test "the size limit leaves room for twice the outer swell" {
  set_time_limit(120s)
  rig = rig_of([square()])
  style = Style { brush: Brush(2.5, 1.0) }
  expect box(draw(rig, stretched(rig, 16_376.0), style)) == (16_382, 10, -3, -3)
  expect draw(rig, stretched(rig, 16_377.0), style) fails :too_large
}

test "only a part that has a triangle drawn needs room" {
  set_time_limit(120s)
  rig = rig_of([square(), Part { ..square(), weight: 400 }])
  style = Style { brush: Brush(2.5, 1.0) }
  var pose = stretched(rig, 16_376.0)
  expect draw(rig, pose, style) fails :too_large

  hidden = draw(rig, Pose { ..pose, order: [0] }, style)
  pose.vertices[1] = List.filled(4, Point(1.0, 1.0))
  expect box(hidden) == (16_382, 10, -3, -3) and draw(rig, pose, style).image == hidden.image
}

test "the heaviest brush is drawn" {
  set_time_limit(120s)
  brush = Brush(32.0, 32.0, 1024.0, (-60, 80))
  expect box(brushed([Part { ..square(), weight: 400 }], [], brush)) == (255, 255, -200, -26)
}
