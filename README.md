# cutout

A Stet package that draws jointed 2D characters from painted parts. You give it bitmaps on triangle meshes, and say where each vertex goes in a pose. It returns a cropped RGBA sprite and its foot position, with one ink line around the figure and wherever a part passes over another, but none at the joints.

Add it with `stet add PATH/TO/THIS/FOLDER studio/cutout`.

```stet
import studio/cutout { Bitmap, Color, Joint, Mesh, Part, Pin, Point, Rig, Style }

fn block(width: Int, height: Int, color: Color) -> Part {
  // For a painting that you've decoded, write Bitmap(width, height, rgba_bytes).
  bitmap = Bitmap.painted(width, height, (_, _) => color)
  Part { mesh: Mesh.grid(bitmap), bitmap }
}

fn main() {
  indigo = Color { red: 44, green: 62, blue: 140 }
  parts = [block(20, 40, indigo), block(30, 6, indigo)]  // a body, and an arm
  foot = Pin { part: 0, at: Point(10.0, 40.0) }
  shoulder = Joint { center: Pin { part: 1, at: Point(3.0, 3.0) }, other: 0, radius: 6.0 }
  rig = Rig(parts, foot, [shoulder])

  // Put the arm on the body, and tilt it.
  var pose = rig.rest_pose()
  for edit vertex in pose.vertices[1] {
    vertex = Point(vertex.x() + 7.0, vertex.y() + 6.0 + vertex.x() * 0.5)
  }

  sprite = cutout.draw(rig, pose, Style { line_width: 2 })
  image = sprite.image  // image.rgba has the pixels.
  Console.print("{image.width} by {image.height}, foot at {sprite.foot.x()}, {sprite.foot.y()}")
}
```
That prints `41 by 44, foot at 12, 42`. demo/ is a whole masked hero, with a skeleton and a robe that sways. Build it with `stet build demo/main.stet -o tmp/demo`, and `tmp/demo` saves three poses as hero.png.

| Name | What it is |
|-|-|
| `Part` | A `Bitmap` and a `Mesh`. Its outline goes around the paint that has at least `solid_alpha`, which is 128 unless you set it. |
| `Pin` | A point on a part's bitmap, which moves with its mesh. The foot and each joint's center are pins. |
| `Joint` | Two parts, and a circle in which there's no line between them. |
| `Rig` | The parts, the foot and the joints. Make it once for each character. |
| `Pose` | Each part's `vertices`, and their `order` from back to front. A part that isn't in the order is hidden. If you scale a pose, set `joint_scale` to match. `moved` shifts it by whole pixels. |
| `Style` | The `ink` color, the `line_width` (0 for none), and `:smooth` or `:nearest` `sampling`. |
| `Sprite` | The `image`, the `foot` within it, and its `left` and `top` in the pose's coordinates. `part_at(x, y)` says which part is at a pixel. |

x runs right and y runs down, and positions are rounded to 1/256 of a pixel. A bitmap or a pose can be 16,384 pixels on a side, and a rig can have 65,535 parts. Bad input fails with a `BadBitmap`, `BadRig`, `BadPose` or `OutOfRange` that says why.

On one core of a Xeon with AVX-512, bench/main.stet draws the demo's hero in about 0.2 ms at 270 pixels tall, and in 4 ms at four times that height. Drawing takes up to 12 bytes for each pixel of the pose's bounding box, and wider lines take longer.

## What's proved
- Stepping down a triangle's edge is exact: it starts at the first pixel whose center isn't left of the edge, and each step keeps that so. Putting edges together into triangles is only tested.
- `Point.moved` moves a point by exactly the pixels given, and fails only if it would leave the range. The weighted mean that places the foot and the joints moves by exactly as much as its vertices.
- Blending opaque paint hides what's behind it, and blending clear paint changes nothing.

## What's only tested
- Every pixel's color, ink and part number, and the foot, match a slow renderer that uses exact fractions, on random figures (tests/model.tests). That covers the lines at joints and overlaps.
- Warped meshes have no cracks or doubly blended pixels, up to the largest sprite (test/largest.stet).
- The outline is unbroken, the crop is tight, and moving a pose by whole pixels only moves the sprite.
- Bad rigs and poses are refused.

Indexes and sums that the compiler couldn't prove safe are checked at run time, apart from the packed-pixel and texture arithmetic, which wraps. So are the ranges of `line_width` and `solid_alpha`, and that a `Mesh.grid` has at least one cell: breaking those is a panic.
