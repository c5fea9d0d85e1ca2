// Inks the largest inputs that the limits allow with a brush.

import cutout { Brush, Color, Joint, Part, Point, Rig, Style }
import ../tests/shapes { black, block, corner, red }
import ./timed { timed }

fn main() {
  timed("the heaviest brush goes around the largest sprite", heaviest_brush)
  timed("the most parts each have their own ink", most_inks)
}

// The lean puts the whole swell on the right, where the line fills its room of 249 pixels.
fn heaviest_brush() -> Bool {
  side = 16_384 - 2 * 249
  rig = Rig([Part { ..block(4, 4, red), weight: 400 }], corner(0))
  var pose = rig.rest_pose()
  for edit point in pose.vertices[0] {
    point = Point(point.x() / 4.0 * F64(side), point.y() / 4.0 * F64(side))
  }

  image = cutout.draw(rig, pose, Style { brush: Brush(32.0, 32.0, 1024.0, (100, 0)) }).image
  (image.width, image.height) == (1 + side + 249, 125 + side + 125) and side.all_below(y => {
    [0, side + 1, side + 249].all(x => image.get(x, 125 + y) == black)
      and image.get(side, 125 + y) == red
  })
}

// The parts are tiles of 4 by 4 pixels, in rows of 256. Each is joined to the one before, and inks
// the bottom row of the one above.
fn most_inks() -> Bool {
  count = 65_535
  parts = List.filled_by(count, i => Part { ..block(4, 4, red), ink: ink_for(i) })
  joints = List.filled_by(count - 1, i => Joint { center: corner(i + 1), other: i, radius: 9.0 })
  rig = Rig(parts, corner(0), joints)
  var pose = rig.rest_pose()
  for i, edit points in pose.vertices {
    points = points.map(p => p.moved(i % 256 * 4, i / 256 * 4))
  }

  sprite = cutout.draw(rig, pose, Style { brush: Brush(32.0, 1.0, 1024.0) })
  (count - 256).all_below(i => {
    (x, y) = (i % 256 * 4 - sprite.left, i / 256 * 4 - sprite.top)
    sprite.image.get(x + 3, y + 1) == red and sprite.image.get(x + 1, y + 3) == ink_for(i + 256)
  })
}

fn ink_for(part: Int) -> Color {
  Color { red: 0, green: u8.wrap(part >> 8), blue: u8.wrap(part) }
}
