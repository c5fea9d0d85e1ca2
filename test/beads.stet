// Times a robe that has a great many beads joined to it.

import cutout { Bitmap, Brush, Color, Joint, Mesh, Part, Pin, Point, Rig, Sprite, Style }
import ../tests/shapes { color_at, white }

// Each bead is joined to the part before it, or else to the robe by a pin on one of the two.
type Stitch = chain | pin_on_bead | pin_on_robe

// There are `count` by `count` beads, `pitch` pixels apart. A sheer robe's beads have soft edges,
// so each joint has to add up its parts' paint.
data Robe {
  count: Int = 150,
  pitch: Int = 12,
  cells: Int = 1,
  is_sheer: Bool = false,
  is_in_front: Bool = false,
  stitch: Stitch = :pin_on_bead,
}

fn main() {
  brushed = Style { brush: Brush(3.5, 2.0, 12.0, (-45, 35)) }
  plain = Style { line_width: 2 }
  check_picture(Robe {}, brushed)
  check_picture(Robe { count: 255, pitch: 10 }, plain)

  for style in [brushed, plain] {
    for (cells, is_sheer) in [(1, false), (1, true), (150, false), (150, true)] {
      for is_in_front in [false, true] {
        compare_with_chain(Robe { cells, is_sheer, is_in_front }, style)
      }
    }
  }
}

fn check_picture(robe: Robe, style: Style) {
  (sprite, time) = robe.draw(style)
  Console.print("{robe.count} by {robe.count} beads ({time})")
  if not is_under(2s, robe, style) { panic("that's too slow") }

  // Each bead that has others all around it looks like the middle one of nine.
  (nine, _) = Robe { ..robe, count: 3 }.draw(style)
  for y in robe.pitch..(robe.count - 1) * robe.pitch {
    for x in robe.pitch..(robe.count - 1) * robe.pitch {
      expected = color_at(nine, robe.pitch + x % robe.pitch, robe.pitch + y % robe.pitch)
      if color_at(sprite, x, y) != expected { panic("({x}, {y}) is wrong") }
    }
  }
}

// A chain's beads don't touch, so its joints have less to do.
fn compare_with_chain(robe: Robe, style: Style) {
  (_, chained) = Robe { ..robe, stitch: :chain }.draw(style)
  for stitch in [Stitch.pin_on_bead, :pin_on_robe] {
    joined = Robe { ..robe, stitch }
    if not is_under(chained * 4, joined, style) {
      panic("{joined} takes over four times the chain's {chained}")
    }
  }
}

// It has three tries, since other scripts run at the same time.
fn is_under(limit: Duration, robe: Robe, style: Style) -> Bool {
  3.any_below(_ => robe.draw(style).1 < limit)
}

// Also returns how long it took to make the rig and draw it.
fn Robe.draw(self, style: Style) -> (Sprite, Duration) {
  faint = Color { ..white, alpha: if @is_sheer { 100 } else { 255 } }
  cloth = Bitmap.painted(@count * @pitch, @count * @pitch, (_, _) => faint)
  bead = Bitmap.painted(8, 8, (x, y) => if x == 0 or y == 0 { faint } else { white })
  parts = [Part { mesh: Mesh.grid(cloth, @cells, @cells), bitmap: cloth }]
    + List.filled(@count * @count, Part { mesh: Mesh.grid(bead), bitmap: bead })
  joints = List.filled_by(@count * @count, i => @joint(i + 1))

  start = Clock.monotonic()
  rig = Rig(parts, Pin { part: 0, at: Point(0.0, 0.0) }, joints)
  var pose = rig.rest_pose()
  for part in 1..parts.size {
    pose.vertices[part] = pose.vertices[part].map(p => @placed(part, p))
  }

  if @is_in_front { pose.order.reverse() }
  (cutout.draw(rig, pose, style), Clock.monotonic() - start)
}

fn Robe.joint(self, bead: Int) -> Joint {
  pin = Pin { part: bead, at: Point(4.0, 0.0) }
  match @stitch {
    :chain => Joint { center: pin, other: bead - 1, radius: 3.0 }
    :pin_on_bead => Joint { center: pin, other: 0, radius: 3.0 }
    :pin_on_robe => Joint {
      center: Pin { part: 0, at: @placed(bead, pin.at) },
      other: bead,
      radius: 3.0,
    }
  }
}

// Returns where a point of a bead lies on the robe.
fn Robe.placed(self, bead: Int, point: Point) -> Point {
  point.moved((bead - 1) % @count * @pitch + 2, (bead - 1) / @count * @pitch + 2)
}
