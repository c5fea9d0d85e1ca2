import cutout { Bitmap, Color, Pose, Rig, Style, draw }
import ./shapes { block, blue, clear, letters, pin, placed, red, thin, whole }

test "the pen is round" {
  rig = Rig([block(1, 1, red)], pin(0, 0.0, 0.0))
  expect letters(draw(rig, rig.rest_pose(), thin)) == [".#.", "#r#", ".#."]
  expect letters(draw(rig, rig.rest_pose(), Style { ..thin, line_width: 2 }))
    == [".###.", "#####", "##r##", "#####", ".###."]
}

test "the line follows the paint and not the mesh, and goes around a hole too" {
  ring =
    Bitmap.painted(9, 9, (x, y) => if max((x - 4).abs(), (y - 4).abs()) == 2 { red } else { clear })
  rig = Rig([whole(ring)], pin(0, 0.0, 0.0))
  expect letters(draw(rig, rig.rest_pose(), thin)).join("\n") == """
    .#####.
    #rrrrr#
    #r###r#
    #r#.#r#
    #r###r#
    #rrrrr#
    .#####.
    """
}

test "an overlap is inked on the part that's behind" {
  rig = Rig([block(5, 4, red), block(5, 2, blue)], pin(0, 0.0, 0.0))
  pose = placed(rig, [(0, 0), (3, 1)])
  expect letters(draw(rig, pose, thin)).join("\n") == """
    .#####....
    #rrr#####.
    #rr#bbbbb#
    #rr#bbbbb#
    #rrr#####.
    .#####....
    """

  expect letters(draw(rig, Pose { ..pose, order: [1, 0] }, thin)).join("\n") == """
    .#####....
    #rrrrr###.
    #rrrrr#bb#
    #rrrrr#bb#
    #rrrrr###.
    .#####....
    """
}

test "where two lines meet, translucent ink is laid once" {
  rig = Rig([block(1, 1, red), block(1, 1, blue)], pin(0, 0.0, 0.0))
  wash = Color { red: 0, green: 0, blue: 0, alpha: 100 }
  image = draw(rig, placed(rig, [(0, 0), (2, 0)]), Style { ..thin, ink: wash }).image
  expect [0, 2, 4].all(x => image.get(x, 1) == wash)
}

test "nothing shows between a soft edge and its outline" {
  soft = Color { ..red, alpha: 200 }
  rig = Rig([block(3, 3, soft)], pin(0, 0.0, 0.0))
  image = draw(rig, rig.rest_pose(), thin).image
  expect image.get(1, 2) == Color { red: 200, green: 0, blue: 0, alpha: 255 }
  expect image.get(2, 2) == soft
}

test "the outline counts toward the size limit" {
  rig = Rig([block(1, 1, red), block(1, 1, blue)], pin(0, 0.0, 0.0))
  expect draw(rig, placed(rig, [(0, 0), (16_381, 0)]), thin).image.width == 16_384
  expect draw(rig, placed(rig, [(0, 0), (16_382, 0)]), thin) fails :too_large
}
