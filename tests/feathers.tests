// Joints in which neither part's paint is solid by itself.

import cutout { Bitmap, Color, Joint, Part, Point, Pose, Rig, Sampling, Sprite, Style, draw }
import random
import ./dots { dots }
import ./scenes { pick }
import ./shapes {
  black, block, box, clear, color_at, green, part_at, pin, placed, red, thin, turned, white, whole,
}

fn faint(alpha: u8) -> Color { Color { ..white, alpha } }

// The second limb goes 8 pixels to the right, so that their faint ends overlap in columns 8 to 11.
fn limbs(alpha: u8, front_level: u8 = 128) -> List<Part> {
  back = whole(Bitmap.painted(12, 6, (x, _) => if x < 8 { white } else { faint(alpha) }))
  front = whole(Bitmap.painted(12, 6, (x, _) => if x < 4 { faint(alpha) } else { white }))
  [back, Part { ..front, solid_alpha: front_level }]
}

fn elbow() -> Joint { Joint { center: pin(0, 10.0, 3.0), other: 1, radius: 6.0 } }

fn arm(parts: [Part], joints: [Joint] = [elbow()], style: Style = thin) -> Sprite {
  rig = Rig(parts, pin(0, 0.0, 0.0), joints)
  draw(rig, placed(rig, [(0, 0), (8, 0)]), style)
}

fn has_bars(sprite: Sprite) -> Bool {
  [8, 11].all(
    x => 6.all_below(y => color_at(sprite, x, y) == black and part_at(sprite, x, y) is none)
  )
}

test "two feathered ends close their joint, and the outline goes around them" {
  sprite = arm(limbs(100))
  expect box(sprite) == (22, 8, -1, -1)
  for x in 0..20 {
    expect color_at(sprite, x, -1) == black and color_at(sprite, x, 6) == black
  }

  rim = Color { red: 161, green: 161, blue: 161 }
  for x in 8..12 {
    for y in 0..6 {
      expect color_at(sprite, x, y) == if y == 0 or y == 5 { rim } else { faint(161) }
      expect part_at(sprite, x, y) == 0
    }
  }
}

test "the sum of their opacities has to reach both parts' levels" {
  (closed, x, y) = (arm(limbs(64)), each(8..12), each(1..5))
  expect color_at(closed, x, y) == faint(112) and part_at(closed, x, y) == 0
  expect has_bars(arm(limbs(63)))
  expect arm(limbs(100, front_level: 200)) == arm(limbs(100))
  expect has_bars(arm(limbs(100, front_level: 201)))
}

test "faint ends that aren't joined keep their lines" {
  expect has_bars(arm(limbs(100), joints: []))
}

test "a third part gives way to the joint if it's behind both, and not if it's between them" {
  rig = Rig(limbs(100) + [block(30, 14, white)], pin(0, 0.0, 0.0), [elbow()])
  pose = placed(rig, [(0, 0), (8, 0), (-5, -4)])
  behind = draw(rig, Pose { ..pose, order: [2, 0, 1] }, thin)
  between = draw(rig, Pose { ..pose, order: [0, 2, 1] }, thin)
  for x in 8..12 {
    for y in 0..6 {
      expect color_at(behind, x, y) == white and part_at(behind, x, y) == 0
      expect color_at(between, x, y) == if x == 11 { black } else { white }
      expect part_at(between, x, y) == 2
    }
  }
}

// Three sheets lie on each other, and each two are joined.
fn pile(alpha: u8) -> Sprite {
  joints = [(0, 1), (0, 2), (1, 2)].map(((part, other)) => Joint {
    center: pin(part, 4.0, 4.0),
    other,
    radius: 8.0,
  })

  rig = Rig(List.filled(3, block(8, 8, faint(alpha))), pin(0, 0.0, 0.0), joints)
  draw(rig, rig.rest_pose(), thin)
}

test "three parts' opacities are never added up" {
  (loose, solid) = (pile(60), pile(64))
  expect box(loose) == (8, 8, 0, 0) and box(solid) == (10, 10, -1, -1)
  expect color_at(loose, 4, 4) == faint(141) and part_at(loose, 4, 4) is none
  expect color_at(solid, 4, 4) == faint(148) and part_at(solid, 4, 4) == 1
}

// The top half, the bottom left quarter and the bottom right quarter of one square.
fn cut_in_three() -> Rig {
  parts = [0, 1, 2].map(part => whole(Bitmap.painted(20, 20, (x, y) => {
    owner = if y < 10 { 0 } else if x < 10 { 1 } else { 2 }
    if owner == part { white } else { clear }
  })))

  joints = [(0, 1), (0, 2), (1, 2)].map(((part, other)) => Joint {
    center: pin(part, 10.0, 10.0),
    other,
    radius: 6.0,
  })

  Rig(parts, pin(0, 0.0, 0.0), joints)
}

// Turns every part about (10, 10), and puts that point at (x, y).
fn spun(rig: Rig, degrees: Int, x: F64, y: F64) -> Sprite {
  var pose = rig.rest_pose()
  for edit points in pose.vertices {
    points = points.map(point => {
      (right, down) = turned(point.x() - 10.0, point.y() - 10.0, F64(degrees))
      Point(x + right, y + down)
    })
  }

  draw(rig, pose, Style { line_width: 2 })
}

test "a painting that's cut in three has no dot where the parts meet" {
  sprite = spun(cut_in_three(), 0, 10.5, 10.25)
  expect color_at(sprite, 10, 10) == faint(181) and part_at(sprite, 10, 10) == 1
}

test "nor does one blink as it turns" {
  rig = cut_in_three()
  for degrees in 0..360 {
    sprite = spun(rig, degrees, 0.3, 0.7)
    for y in -7..7 {
      for x in -7..7 {
        is_in_circle = (F64(x) + 0.5 - 0.3).hypot(F64(y) + 0.5 - 0.7) <= 6.0
        color = color_at(sprite, x, y)
        expect not is_in_circle or color == faint(color.alpha)
      }
    }
  }
}

// The answer is known without a rule for counting paint, so this can't share a mistake in that
// rule.
test "a solid painting that's shared out among joined parts is inked as one" (seed: u32) {
  var rng = random.new(seed)
  (width, height, count) = (rng.between(1, 40), rng.between(1, 12), rng.between(2, 3))

  // Each texel is cut, or feathered: its opacity goes to one part, or is split among them all.
  is_feathered = rng.chance(0.5)
  shares = List.filled_by(width * height, _ => {
    cuts =
      List.filled_by(count - 1, _ => if is_feathered { rng.below(256) } else { 255 * rng.below(2) })
    ([0, 255] + cuts).sorted()
  })

  parts = List.filled_by(count, k => whole(Bitmap.painted(width, height, (x, y) => {
    cuts = shares[y * width + x]
    Color { ..red, alpha: u8(cuts[k + 1] - cuts[k]) }
  })))

  joints = List.filled_by(count, k => Joint {
    center: pin(k, 0.0, 0.0),
    other: (k + 1) % count,
    radius: 200.0,
  })

  matrix = List.filled_by(6, _ => rng.float() * 4.0 - 2.0)
  posed = parts[0].mesh.vertices.map(
    p => Point(
      matrix[0] * p.x() + matrix[1] * p.y() + matrix[2],
      matrix[3] * p.x() + matrix[4] * p.y() + matrix[5],
    )
  )

  var order = List.filled_by(count, k => k)
  rng.shuffle(edit order)
  style = Style {
    ink: green,
    line_width: rng.between(1, 3),
    sampling: pick(edit rng, Sampling.all),
  }

  pose = Pose { vertices: List.filled(count, posed), order }
  shared_out = draw(Rig(parts, pin(0, 0.0, 0.0), joints), pose, style)
  uncut = Rig([block(width, height, red)], pin(0, 0.0, 0.0))
  expect lines(shared_out) == lines(draw(uncut, Pose { vertices: [posed], order: [0] }, style))
}

// Says of each pixel that shows whether it's plain ink, and whether it has a part.
fn lines(sprite: Sprite) -> List<((Int, Int), Bool, Bool)> {
  dots(sprite).map((place, dot) => (place, dot.color == green, dot.part is not none))
}
