import cutout { Joint, Part, Point, Pose, Rig, draw }
import ./shapes { block, blue, color_at, green, letters, pin, placed, red, thin, turned, white }

// An arm lies across a body. Their joint is at the arm's left end.
fn body_and_arm() -> List<Part> { [block(9, 6, red), block(9, 2, blue)] }
fn shoulder() -> Joint { Joint { center: pin(1, 1.0, 1.0), other: 0, radius: 2.5 } }
fn rig(joints: [Joint]) -> Rig { Rig(body_and_arm(), pin(0, 0.0, 0.0), joints) }
fn reaching() -> Pose { placed(rig([]), [(0, 0), (2, 2)]) }

test "the line stops inside the joint area, and carries on outside it" {
  expect letters(draw(rig([shoulder()]), reaching(), thin)).join("\n") == """
    .#########...
    #rrrrrrrrr#..
    #rrrrr######.
    #rrbbbbbbbbb#
    #rrbbbbbbbbb#
    #rrrrr######.
    #rrrrrrrrr#..
    .#########...
    """
}

test "a joint works whichever part is in front, and leaves the silhouette alone" {
  wrist = Joint { center: pin(0, 9.0, 3.0), other: 1, radius: 4.0 }
  pose = Pose { ..reaching(), order: [1, 0] }
  expect letters(draw(rig([]), pose, thin))[2..4] == ["#rrrrrrrrr##.", "#rrrrrrrrr#b#"]
  expect letters(draw(rig([wrist]), pose, thin))[2..4] == ["#rrrrrrrrr##.", "#rrrrrrrrrbb#"]
}

test "a third part keeps its line inside a joint area, even next to a nearer joined part" {
  parts = [block(5, 5, red), block(1, 1, green), block(1, 1, blue)]
  joined =
    Rig(parts, pin(0, 0.0, 0.0), [Joint { center: pin(2, 0.0, 0.0), other: 0, radius: 1e300 }])
  expect letters(draw(joined, placed(joined, [(0, 0), (1, 2), (3, 2)]), thin))[2..5]
    == ["#r#rrr#", "##g#br#", "#r#rrr#"]
}

test "a pixel whose center is on the circle is inside it" {
  joint = Joint { center: pin(1, 0.5, 0.5), other: 0, radius: 1.0 }
  expect letters(draw(rig([joint]), reaching(), thin))[2] == "#rrr########."
  expect letters(draw(rig([Joint { ..joint, radius: 0.996 }]), reaching(), thin))[2]
    == "#rr#########."
}

test "a pose can scale the joint areas" {
  doubled = draw(rig([shoulder()]), Pose { ..reaching(), joint_scale: 2.0 }, thin)
  expect doubled == draw(rig([Joint { ..shoulder(), radius: 5.0 }]), reaching(), thin)
  expect doubled != draw(rig([shoulder()]), reaching(), thin)
}

test "a joint with a hidden part doesn't open the outline" {
  alone = Pose { ..reaching(), order: [each(0, 1)] }
  expect draw(rig([Joint { ..shoulder(), radius: 99.0 }]), alone) == draw(rig([]), alone)
}

test "parts that overlap by a pixel have no crack in their joint, at any angle" {
  joint = Joint { center: pin(1, 0.0, 6.0), other: 0, radius: 9.0 }
  figure = Rig([block(20, 40, white), block(30, 12, white)], pin(0, 0.0, 0.0), [joint])
  for degrees in 0..360 {
    var pose = figure.rest_pose()
    for part, (left, top) in [(0.5, 0.25), (19.5, 7.25)] {
      for edit point in pose.vertices[part] {
        (x, y) = turned(left + point.x(), top + point.y(), F64(degrees))
        point = Point(x, y)
      }
    }

    sprite = draw(figure, pose, thin)
    (center_x, center_y) = turned(19.5, 7.25 + 6.0, F64(degrees))
    for y in -30..30 {
      for x in -30..30 {
        is_near = (F64(x) + 0.5 - center_x).hypot(F64(y) + 0.5 - center_y) <= 5.0
        expect not is_near or color_at(sprite, x, y) == white
      }
    }
  }
}

test "a faulty joint is refused, and named" {
  good = shoulder()
  expect rig([good, Joint { ..good, other: each(-1, 1, 2) }]) fails :bad_joint_partner(1)
  expect rig([
    good,
    Joint { ..good, center: each(pin(1, 1.0, 3.0), pin(2, 0.0, 0.0)) },
  ]) fails :joint_off_mesh(1)
}

test "a radius or a scale has to be a finite number that isn't negative" {
  bad = each(-0.5, F64.nan(), F64.infinity())
  expect rig([Joint { ..shoulder(), radius: bad }]) fails :bad_joint_radius(0)
  expect draw(rig([]), Pose { ..reaching(), joint_scale: bad }) fails :bad_joint_scale
}
