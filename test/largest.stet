// Draws the largest inputs that the limits allow, which are too slow for an unoptimized test.

import cutout { Bitmap, Color, Joint, Mesh, Part, Point, Pose, Rig, Style, Waterline }
import ../tests/shapes { block, corner, red }
import ./timed { timed }

const side = 16_384

fn main() {
  timed("the largest sprite has no cracks or doubled pixels", warped_glass)
  timed("nor does it with a hairline fold from corner to corner", creased_glass)
  timed("the largest painting comes out as it went in", largest_painting)
  timed("the most parts are told apart", most_parts)
  timed("a wide pen leaves a wide joint clear", wide_joint)
  timed("a joint closes faint paint all over the largest sprite", faint_joint)
  timed("the largest sprite is outlined along a waterline", half_sunken)
}

fn warped_glass() -> Bool {
  rig = Rig([block(64, 64, Color { ..red, alpha: 100 }, 64)], corner(0))
  var pose = rig.rest_pose()
  for edit point in pose.vertices[0] {
    (x, y) = (point.x(), point.y())
    shake = if 0.0 < x < 64.0 and 0.0 < y < 64.0 { 40.0 } else { 0.0 }
    point = Point(x * 256.0 + shake * (x * y).sin(), y * 256.0 + shake * (x * y).cos())
  }

  image = cutout.draw(rig, pose, Style { line_width: 0 }).image
  image.width == side
    and image.height == side
    and (side * side).all_below(i => image.rgba.load_le32(4 * i) == 0x6400_00ff)
}

// The sliver is turned over, and has the centers of most pixels on the diagonal.
fn creased_glass() -> Bool {
  var glass = block(64, 64, Color { ..red, alpha: 100 })
  glass.mesh.vertices.push(Point(32.01, 32.0))
  glass.mesh.triangles = [[0, 1, 4], [4, 1, 3], [0, 3, 2], [0, 4, 3]]
  (end, hair) = (F64(side), 1.0 / 256.0)
  posed = [(hair, 0.0), (end, 0.0), (0.0, end), (end, end - hair), (8000.0 - 4.0 * hair, 8000.0)]
  pose = Pose { vertices: [posed.map(((x, y)) => Point(x, y))], order: [0] }

  image = cutout.draw(Rig([glass], corner(0)), pose, Style { line_width: 0 }).image
  image.width == side
    and image.height == side
    and (side * side).all_below(i => image.rgba.load_le32(4 * i) == 0x6400_00ff)
}

fn largest_painting() -> Bool {
  bitmap = Bitmap.painted(side, side, (x, y) => Color {
    red: u8.wrap(x),
    green: u8.wrap(y),
    blue: u8.wrap((x >> 8) + (y >> 6)),
  })

  parts = [Part { mesh: Mesh.grid(bitmap), bitmap }]
  rig = Rig(parts, corner(0))
  cutout.draw(rig, rig.rest_pose(), Style { line_width: 0 }).image == parts[0].bitmap
}

// The parts are tiles of 4 by 4 pixels, in rows of 256. Each is joined to the one before.
fn most_parts() -> Bool {
  count = 65_535
  joints = List.filled_by(count - 1, i => Joint { center: corner(i + 1), other: i, radius: 9.0 })
  rig = Rig(List.filled(count, block(4, 4, red)), corner(0), joints)
  var pose = rig.rest_pose()
  for i, edit points in pose.vertices {
    points = points.map(p => p.moved(i % 256 * 4, i / 256 * 4))
  }

  sprite = cutout.draw(rig, pose, Style { line_width: 1 })
  count.all_below(i => {
    (x, y) = (1 + i % 256 * 4, 1 + i / 256 * 4)
    has_tile_below = i + 256 < count
    sprite.part_at(x, y) == i
      and sprite.image.get(x + 3, y + 1) == red
      and (sprite.image.get(x + 1, y + 3) != red) == has_tile_below
  })
}

fn wide_joint() -> Bool {
  rig = Rig([block(2000, 2000, red), block(1000, 1000, red)], corner(0), [
    Joint { center: corner(1), other: 0, radius: 2000.0 },
  ])
  var pose = rig.rest_pose()
  pose.vertices[1] = pose.vertices[1].map(p => p.moved(500, 500))
  style = Style { line_width: 50 }
  joined = cutout.draw(rig, pose, style).image
  pose.order = [0]
  joined == cutout.draw(rig, pose, style).image
}

// Neither sheet is solid by itself, so every pixel's number comes from the joint.
fn faint_joint() -> Bool {
  rig = Rig(List.filled(2, block(64, 64, Color { ..red, alpha: 64 }, 64)), corner(0), [
    Joint { center: corner(1), other: 0, radius: 91.0 },
  ])
  var pose = Pose { ..rig.rest_pose(), joint_scale: 256.0 }
  for edit points in pose.vertices {
    points = points.map(p => Point(p.x() * 256.0, p.y() * 256.0))
  }

  sprite = cutout.draw(rig, pose, Style { line_width: 0 })
  (side * side).all_below(i => sprite.part_at(i % side, i / side) == 0)
}

// With room for its line, the square is as large as a pose can be.
fn half_sunken() -> Bool {
  (width, depth) = (side - 2, side / 2)
  rig = Rig([block(1, 1, red)], corner(0))
  var pose = Pose { ..rig.rest_pose(), waterline: Waterline(F64(depth)) }
  pose.vertices[0] = pose.vertices[0].map(p => Point(p.x() * F64(width), p.y() * F64(width)))

  style = Style { line_width: 1 }
  sprite = cutout.draw(rig, pose, style)
  (sprite.image.width, sprite.image.height) == (side, 1 + depth + 1) and width.all_below(i => {
    sprite.image.get(1 + i, depth) == red
      and sprite.image.get(1 + i, depth + 1) == style.ink
      and sprite.part_at(1 + i, depth + 1) is none
  })
}
