// Times a robe that has a great many beads joined to it.

import cutout { Bitmap, Brush, Color, Joint, Mesh, Part, Pin, Point, Pose, Rig, Sprite, Style }

const white = Color { red: 255, green: 255, blue: 255 }

// There are `count` by `count` beads, `pitch` pixels apart.
data Robe { count: Int, pitch: Int }

fn main() {
  brushed = Style { brush: Brush(3.5, 2.0, 12.0, (-45, 35)) }
  check_ticket(Robe { count: 150, pitch: 12 }, brushed)
  check_ticket(Robe { count: 255, pitch: 10 }, Style { line_width: 2 })
}

fn check_ticket(robe: Robe, style: Style) {
  start = Clock.monotonic()
  sprite = robe.draw(style)
  time = Clock.monotonic() - start
  Console.print("{robe.count} by {robe.count} beads ({time})")
  if time >= 2s { panic("that's too slow") }

  // Each bead that has others all around it looks like the middle one of nine.
  nine = Robe { ..robe, count: 3 }.draw(style)
  for y in robe.pitch..(robe.count - 1) * robe.pitch {
    for x in robe.pitch..(robe.count - 1) * robe.pitch {
      expected = color_at(nine, robe.pitch + x % robe.pitch, robe.pitch + y % robe.pitch)
      if color_at(sprite, x, y) != expected { panic("({x}, {y}) is wrong") }
    }
  }
}

fn color_at(sprite: Sprite, x: Int, y: Int) -> Color? {
  sprite.image.get(x - sprite.left, y - sprite.top)
}

fn Robe.draw(self, style: Style) -> Sprite {
  cloth = Bitmap.painted(@count * @pitch, @count * @pitch, (_, _) => white)
  bead = Bitmap.painted(8, 8, (_, _) => white)
  parts = [Part { mesh: Mesh.grid(cloth), bitmap: cloth }]
    + List.filled(@count * @count, Part { mesh: Mesh.grid(bead), bitmap: bead })
  joints = List.filled_by(@count * @count, i => Joint {
    center: Pin { part: i + 1, at: Point(4.0, 0.0) },
    other: 0,
    radius: 3.0,
  })

  rig = Rig(parts, Pin { part: 0, at: Point(0.0, 0.0) }, joints)
  var pose = rig.rest_pose()
  for i in 0..@count * @count {
    pose.vertices[i + 1] =
      pose.vertices[i + 1].map(p => p.moved(i % @count * @pitch + 2, i / @count * @pitch + 2))
  }

  cutout.draw(rig, pose, style)
}
