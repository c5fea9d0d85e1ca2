import cutout { Bitmap, Color, Mesh, Part, Point, Pose, Rig, Style, draw }
import random
import ./dots { dots }
import ./heroes { scene_or_hero }
import ./shapes {
  black, block, blue, box, clear, color_at, green, letters, part_at, pin, placed, red, thin, white,
  whole,
}

test "the pen is round" {
  rig = Rig([block(1, 1, red)], pin(0, 0.0, 0.0))
  expect letters(draw(rig, rig.rest_pose(), thin)) == [".#.", "#r#", ".#."]
  expect letters(draw(rig, rig.rest_pose(), Style { ..thin, line_width: 2 }))
    == [".###.", "#####", "##r##", "#####", ".###."]
}

test "the line follows the paint and not the mesh, and goes around a hole too" {
  ring =
    Bitmap.painted(9, 9, (x, y) => if max((x - 4).abs(), (y - 4).abs()) == 2 { red } else { clear })
  rig = Rig([whole(ring)], pin(0, 0.0, 0.0))
  expect letters(draw(rig, rig.rest_pose(), thin)).join("\n") == """
    .#####.
    #rrrrr#
    #r###r#
    #r#.#r#
    #r###r#
    #rrrrr#
    .#####.
    """
}

test "an overlap is inked on the part that's behind" {
  rig = Rig([block(5, 4, red), block(5, 2, blue)], pin(0, 0.0, 0.0))
  pose = placed(rig, [(0, 0), (3, 1)])
  expect letters(draw(rig, pose, thin)).join("\n") == """
    .#####....
    #rrr#####.
    #rr#bbbbb#
    #rr#bbbbb#
    #rrr#####.
    .#####....
    """

  expect letters(draw(rig, Pose { ..pose, order: [1, 0] }, thin)).join("\n") == """
    .#####....
    #rrrrr###.
    #rrrrr#bb#
    #rrrrr#bb#
    #rrrrr###.
    .#####....
    """
}

test "where two lines meet, translucent ink is laid once" {
  rig = Rig([block(1, 1, red), block(1, 1, blue)], pin(0, 0.0, 0.0))
  wash = Color { red: 0, green: 0, blue: 0, alpha: 100 }
  image = draw(rig, placed(rig, [(0, 0), (2, 0)]), Style { ..thin, ink: wash }).image
  expect [0, 2, 4].all(x => image.get(x, 1) == wash)
}

test "nothing shows between a soft edge and its outline" {
  soft = Color { ..red, alpha: 200 }
  rig = Rig([block(3, 3, soft)], pin(0, 0.0, 0.0))
  image = draw(rig, rig.rest_pose(), thin).image
  expect image.get(1, 2) == Color { red: 200, green: 0, blue: 0, alpha: 255 }
  expect image.get(2, 2) == soft
}

test "a veil hides the line behind it, unless it's too faint to be solid" {
  (solid_alpha, color, part) = each((u8(128), white, 2), (u8(201), black, 0))
  veil = Part { ..block(20, 20, Color { ..white, alpha: 200 }), solid_alpha }
  rig = Rig([block(20, 20, white), block(4, 4, white), veil], pin(0, 0.0, 0.0))
  sprite = draw(rig, placed(rig, [(0, 0), (8, 8)]), thin)
  expect color_at(sprite, 7, 9) == color and part_at(sprite, 7, 9) == part
}

test "a part that's folded back over itself gets no line at the fold" {
  var strip = block(30, 10, white)
  strip.mesh = Mesh.grid(strip.bitmap, 2, 1)
  posed = [0.0, 10.0].flat_map(y => [0.0, 15.0, 5.0].map(x => Point(x, y)))
  sprite = draw(Rig([strip], pin(0, 0.0, 0.0)), Pose { vertices: [posed], order: [0] }, thin)

  plain = Rig([block(15, 10, white)], pin(0, 0.0, 0.0))
  expect box(sprite) == (17, 12, -1, -1)
  expect sprite.image == draw(plain, plain.rest_pose(), thin).image
}

test "the outline counts toward the size limit" {
  rig = Rig([block(1, 1, red), block(1, 1, blue)], pin(0, 0.0, 0.0))
  expect draw(rig, placed(rig, [(0, 0), (16_381, 0)]), thin).image.width == 16_384
  expect draw(rig, placed(rig, [(0, 0), (16_382, 0)]), thin) fails :too_large
}

test "solid paint never touches the background without ink between them" (seed: u32) {
  set_time_limit(120s)
  var rng = random.new(seed), scene = scene_or_hero(seed)
  if each(true, false) { scene = scene.flooded(edit rng) }
  scene.style = Style { ..scene.style, ink: green, line_width: max(scene.style.line_width, 1) }

  shown = dots(scene.draw())
  for (x, y), dot in shown {
    if dot.part is none { continue }
    for place in [(x - 1, y), (x + 1, y), (x, y - 1), (x, y + 1)] {
      expect shown.get(place) is some(next) and (next.part is not none or next.color == green)
    }
  }
}
