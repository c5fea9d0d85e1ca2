# cutout

A Stet package that draws jointed 2D characters from painted parts. You give it bitmaps on triangle meshes, and say where each vertex goes in a pose. It returns a cropped RGBA sprite and its foot position, with one ink line around the figure and wherever a part passes over another, but none at the joints.

Add it with `stet add PATH/TO/THIS/FOLDER studio/cutout`.

```stet
import studio/cutout { Bitmap, Color, Joint, Mesh, Part, Pin, Point, Rig, Style }

fn block(width: Int, height: Int, color: Color) -> Part {
  // For a painting that you've decoded, write Bitmap(width, height, rgba_bytes).
  bitmap = Bitmap.painted(width, height, (_, _) => color)
  Part { mesh: Mesh.grid(bitmap), bitmap }
}

fn main() {
  indigo = Color { red: 44, green: 62, blue: 140 }
  parts = [block(20, 40, indigo), block(30, 6, indigo)]  // a body, and an arm
  foot = Pin { part: 0, at: Point(10.0, 40.0) }
  shoulder = Joint { center: Pin { part: 1, at: Point(3.0, 3.0) }, other: 0, radius: 6.0 }
  rig = Rig(parts, foot, [shoulder])

  // Put the arm on the body, and tilt it.
  var pose = rig.rest_pose()
  for edit vertex in pose.vertices[1] {
    vertex = Point(vertex.x() + 7.0, vertex.y() + 6.0 + vertex.x() * 0.5)
  }

  sprite = cutout.draw(rig, pose, Style { line_width: 2 })
  image = sprite.image  // image.rgba has the pixels.
  Console.print("{image.width} by {image.height}, foot at {sprite.foot.x()}, {sprite.foot.y()}")
}
```
That prints `41 by 44, foot at 12, 42`. demo/ is a whole masked hero, with a skeleton and a robe that sways, inked with a brush. Build it with `stet build demo/main.stet -o tmp/demo`, and `tmp/demo` saves three poses as hero.png.

| Name | What it is |
|-|-|
| `Part` | A `Bitmap` and a `Mesh`. Its outline goes around the paint that has at least `solid_alpha`, which is 128 unless you set it. A brush also uses its `weight` and `ink`. |
| `Pin` | A point on a part's bitmap, which moves with its mesh. The foot and each joint's center are pins. One can be up to 1/64 of a pixel off its mesh, and then stands for the mesh's nearest point. |
| `Joint` | Two parts, and a circle in which there's no line between them. Their paint counts together there, so feathered ends can blend. |
| `Rig` | The parts, the foot and the joints. Make it once for each character. |
| `Pose` | Each part's `vertices`, and their `order` from back to front. A part that isn't in the order is hidden. If you scale a pose, set `joint_scale` to match. It can have a `waterline`. `moved` shifts it all by whole pixels. |
| `Style` | The `ink` color, the `line_width` (0 for none), and `:smooth` or `:nearest` `sampling`. A `brush` takes the place of the line width. |
| `Brush` | The widths, taper and lean of a line that looks drawn by hand. |
| `Sprite` | The `image`, the `foot` within it, and its `left` and `top` in the pose's coordinates. `part_at(x, y)` says which part is at a pixel. |

x runs right and y runs down, and positions are rounded to 1/256 of a pixel. A bitmap or a pose can be 16,384 pixels on a side, and a rig can have 65,535 parts. A `Mesh.grid` has from 1 to 2^40 columns and rows, a `solid_alpha` can't be 0, and a `line_width` is from 0 to 16,384 unless there's a brush. Bad input fails with a `BadBitmap`, `BadGrid`, `BadRig`, `BadBrush`, `BadPose` or `OutOfRange` that says why.

On one core of a Xeon with AVX-512, bench/main.stet draws the demo's hero in about 0.3 ms at 270 pixels tall, and in 4 ms at four times that height. Drawing takes up to 12 bytes for each pixel of the pose's bounding box and 56 for each triangle. If a pixel's center is in a sliver (see Limits), that part also takes 48 bytes for each triangle while it's painted, and up to about 100 for each pixel whose center is within 1/64 of a pixel of an edge. A part that's all slivers takes up to four times as long. A triangle with no area in the pose counts toward neither that nor the size limit, so you can shrink a prop to a point anywhere. Wider lines take longer, and each joint takes another look at its two parts' nearby triangles and at the pixels that they share in its circle. So joining 22,500 beads to one robe takes at most about twice as long as joining them in a chain, in which they never touch. If that robe has thousands of triangles, list neighbors together, as `Mesh.grid` does, or each joint and pin may look at them all.

## Inking with a brush
A brush draws lines with soft edges, whose weight varies. In the example above, import `Brush` too, and write:

```stet
  brush = Brush(outer: 3.5, inner: 2.0, taper: 12.0, lean: (-45, 35))
  sprite = cutout.draw(rig, pose, Style { brush })
```

| Setting | Range | What it does |
|-|-|-|
| `outer` | 1 to 32 pixels | The width of lines on the background. |
| `inner` | 1 to 32 pixels | The width of lines on a farther part. |
| `taper` | 0 to 1,024 pixels, and 0 by default | A line between two joined parts thins to one pixel over this distance, as it nears their joint's circle. |
| `lean` | Whole percents right and down, whose squares add up to at most 10,000. (0, 0) by default | Swells lines on the shadow's side, and thins them on the other. It's on the screen, however a part is turned. |
| A part's `weight` | 0 to 400 percent, and 100 by default | Scales all but the first pixel of that part's lines. |
| A part's `ink` | A color, and the style's by default | The color of that part's lines. |

So `Part { bitmap, mesh, weight: 50, ink: crimson }` inks an eye finely in red. `joint_scale` doesn't change a brush, so make a larger one for a larger pose. Where lines meet, a pixel takes only the strongest, and on a tie the nearest part's. NOTES.md has the exact rule.

Only the figure's outermost pixels draw on the background, so an eye that's wholly inside the face never colors the outline. Give a blush or a tattoo wholly clear ink, and it draws no line on other parts, and erases none. Where it's on the figure's edge, the outline has the style's ink.

With widths of 3, the demo's hero takes 2 to 2.5 times as long as with a line width of 3, and about 3 times when it's 70 pixels tall. A brush's time goes by the length of the parts' edges times the square of its width, so the heaviest is slow on speckled paint or a great many parts. At widths of 32 and a weight of 400, the largest sprite takes about 12 seconds, 1,000 by 1,000 pixels of noise take 20, and 65,535 small parts take 80.

## Wading
A pose's waterline hides all the paint that's on or below it, for a hero who wades or rises out of the ground. In the first example, import `Waterline` too, and write:

```stet
  pose.waterline = Waterline(30.0)
  sprite = cutout.draw(rig, pose, Style { line_width: 2 })
```
That prints `41 by 34, foot at 12, 42`. A `Waterline` is a y position in the pose's coordinates. It's rounded as a `Point` is, and fails with `OutOfRange` where one would.

A pixel is sunken if its center is on the waterline or below it. It gets no paint and belongs to no part, so it's background, and **the outline closes along the water, just below it.** Above the waterline, the paint and the part numbers are as they'd be without it. The foot and the joints stay where the mesh carries them, so the foot may be outside the sprite. Sunken triangles still count toward the size limit, and take time and memory to draw.

## Limits
- **A translucent part that counts as solid hides the lines behind it,** though the paint there shows through. To keep those lines, set the veil's `solid_alpha` above its opacity, and paint any line that it needs onto it.
- **A part that folds over itself gets no line there.** Both layers are blended. For a line, cut the limb into two parts, and join them at the bend.
- **A fold that's less than 1/64 of a pixel thick is blended once,** since rounding can make one out of a sound mesh. A sliver is a triangle that's thinner than that in the pose. Where a pixel's center is in a sliver, that part's triangles with an edge within 1/64 of a pixel of the center count as one layer, and just the most opaque is blended. Its other layers there are blended as usual.

  The rule looks no further than that. So a thicker fold loses a layer at a pixel where a sliver meets an edge of another layer, and is blended once where all its layers are cut into slivers. And a lone sliver that's folded onto the middle of a larger triangle is blended over it.
- **A vertex partway along another triangle's edge is accepted, and may open a crack,** even under a plain turn. The crack is then inked. Split that other triangle at the vertex, so that the two share whole edges.
- **Rounding can make a flip look like a slight stretch,** on any mesh, so that `:nearest` loses one row of texels and doubles another. It can happen if you work a flip or a quarter turn out from unrounded positions, such as a grid's equal cells, at an offset that isn't a multiple of 1/256 of a pixel. It can also happen at any offset if such a position is midway between two 256ths, which on a grid takes 512 cells or more on a side. To avoid both, work from the vertices of `rest_pose`, which are already rounded. Or to avoid the first, round your offset, as `Point(x, y).x()` does.
- **Shrinking doesn't average the paint, and great enlargement can show a fringe.** A stroke that ends up under a pixel wide breaks into dashes, and at about five times its size a soft edge lets some scenery show just inside the outline. Paint each part near the size that it's drawn at, or keep a rig for each size. For enlarging, hard edges with `:nearest` have no fringe.

## What's proved
These hold for every rig, pose and style. They start from numbers that are already rounded to 1/256 of a pixel. Rounding your floats is only tested, whether they're positions, waterlines, joints' radii or a brush's lengths. The claims on `draw` in src/render.stet tie the stages together.

- **No cracks or doubly blended pixels.** A triangle covers exactly the pixels whose centers are inside it, and blends each of them once, but for hairline folds (src/spans.stet, src/painter.stet). Where two triangles lie on opposite sides of a common edge, each pixel along it goes to just one of them (src/rules/seams.stet).

  So a mesh doesn't show if its triangles share whole edges and it isn't folded. Nothing checks either. Hairline folds are blended just as Limits says, and that opens no crack: a triangle is only left out of a pixel for one that's at least as opaque there (src/rules/sliver_blending.stet). That this rule takes care of every fold that rounding makes in a sound mesh is only tested.
- **The paint.** Each pixel that isn't sunken has the paint of the triangles that cover it, from back to front, with a hairline fold's as one layer (src/rules/painting.stet). It's sampled where the mesh carries the pixel's center, to 1/256 of a texel. With `:nearest`, a center between two texels shows the one on its right, or else the one below. Each step of blending and smoothing rounds to the nearest level.
- **The part numbers.** Each pixel that isn't sunken belongs to the nearest part that's solid there, or else to the background. In a joint's circle, the farther part also counts as solid where the two parts' opacities add up to the higher of their `solid_alpha`s. A folded part counts its most opaque layer (src/rules/joint_paint.stet).

  The lines go by these numbers, so paint that's too faint to be solid is outlined as background, even in a joint. It's also why a solid veil hides lines, and a fold gets none.
- **The waterline.** A sunken pixel has no paint and belongs to no part, even in a joint's circle, so only ink can show there. Every other pixel has the paint and the part number that it would have with no waterline. A waterline doesn't change which poses are too large (src/rules/wading.stet).
- **The lines, without a brush.** A pixel has a line exactly when a pixel of a nearer part is within the line's width, unless it's in the circle of a joint between those two parts. The circle's center follows its pin. So if the width isn't 0, the outline is unbroken, and two parts have a line wherever they meet outside their joints (src/rules/pen_lines.stet).
- **A brush's lines.** Each pixel takes one line at most: the strongest by the rule in NOTES.md, and on a tie the nearest part's. That part's ink goes over the paint. The figure's outermost solid pixels also get their own parts' ink under them, and no others draw on the background. In both places, the style's ink stands in for a part's that's wholly clear (src/rules/brush_lines.stet). In a joint's circle, neither of its parts puts a line on the other. Everywhere else, a pixel that's next to a nearer part has a line at full strength, whatever the brush, taper, lean or weight, unless that line's ink is wholly clear.

  Wholly clear ink never takes a pixel from another line. Unless the style's ink is wholly clear, some ink shows on all the background that's next to the figure. Ink that's only faint can still win a pixel, and is faint there.
- **The crop and the foot.** The sprite has all the paint and ink, and something shows on each of its sides, unless it's 0 by 0. Its foot is where the mesh carries the pin, to the nearest 1/256 of a pixel. The last step, which undoes the premultiplication of a translucent pixel, is only tested.
- **Pins.** A pin that's on its mesh stands for exactly that point, and any other that's accepted stands for a point of the mesh within 1/64 of a pixel (src/anchor.stet). That it's the nearest one is only tested.
- **Moving by whole pixels.** If a pose and any waterline move by whole pixels, the sprite's `left` and `top` move by as much, and its image, foot and part numbers stay the same. A pose that's refused is still refused, for the same reason (src/rules/moving.stet). `Pose.moved` makes such a move whenever it succeeds. Use it where the move has to be exact, since adding whole pixels to your own floats can very rarely round a vertex the other way.
- **Refusing a pose.** `draw` refuses a pose that doesn't fit its rig, has a bad order or `joint_scale`, or is too large. It also refuses a `line_width` that's out of range, if there's no brush. It draws every other pose, unless the foot is about 2^32 pixels away. A pose's size is that of the smallest box around the triangles that have area and aren't hidden, with room for the line on each side. A brush's room is one pixel plus twice the largest outer swell (see NOTES.md) of a part that has such a triangle, rounded up.
- **Grids.** `Mesh.grid` refuses just the counts that are out of range, and each cut that it works out is at the nearest 1/256 of a pixel.
- **No crashes.** No index, sum or texture lookup in the package can fail, and `draw` always ends, though nothing is proved about how soon. This leaves out running out of memory, your own closure for `Bitmap.painted`, and the check in the next section.

Your project's first `stet prove` repeats some of these proofs, which takes 10 to 20 seconds.

## What's checked at run time
A `Point` or a `Waterline` that you build from its fields has to be in range. Unless your own code proves that, it's checked where you build it, and breaking it is a panic. `Point(x, y)` and `Waterline(y)` fail with `OutOfRange` instead.

## What's only tested
- Which rigs, bitmaps and brushes are accepted, and the reasons that are given for a bad one, a bad order or a bad `joint_scale`. A rig that's accepted is proved to have the bitmaps, meshes, weights, inks and joints that it was given.
- That part numbers are the same whatever the brush. They're proved to follow the rule above, but on a canvas whose corner depends on the brush's room.
- That every pin that's on its bitmap and within 1/64 of a pixel of its mesh is accepted, and which triangle it goes to on a tie. One that's off its bitmap is refused, however near.
- Rounding floats, refusing a bad `Point` or `Waterline`, how `Mesh.grid` makes cells of its cuts, where `rest_pose` puts the vertices, and the order of a `Bitmap`'s bytes.
- Undoing the premultiplication, at every level of every alpha.

The proofs take their definitions of the rules on trust, so tests check those a second way. Every pixel's color, ink and part number, and the foot, match a slow renderer that uses exact fractions (tests/model.tests). Its random figures include heroes of 9 to 16 limbs on hand-cut meshes, with several at a joint, paintings up to 100 pixels long and lines up to 34 wide, and others with faint paint, far collapsed triangles or pins just off their meshes. They're also inked with brushes up to 32 wide, of any taper, lean and weight, and cut by waterlines. Other figures are full of slivers and hairline folds. Pixel art that's flipped, turned and enlarged is also compared with a plain copy of its texels, on hand-cut meshes and on grids, and a painting that's shared out among joined parts with the uncut one. test/largest.stet runs the largest sprite, painting, rig and joint, and the largest sprite half sunken or with a hairline fold, through an optimized build, and test/largest_brush.stet runs the heaviest brush. test/beads.stet times a beaded robe against a chain.
