# cutout

This Stet package draws a jointed 2D character from painted parts, such as limbs, robes and masks. You put each painting on a small mesh of triangles, and say where the vertices go in a pose. You get back a cropped RGBA sprite and the position of its foot. One ink line goes around the figure and wherever a part passes over another, but there's none at the joints, so the pose looks like a single drawing.

## Drawing a pose
Make a project, and add this package to it:

```sh
stet new hero tool empty
cd hero
stet add PATH/TO/THIS/FOLDER studio/cutout
```
Put this in src/main.stet, and run it with `stet run`:

```stet
import studio/cutout { Bitmap, Color, Joint, Mesh, Part, Pin, Point, Rig, Style }

fn block(width: Int, height: Int, color: Color) -> Part {
  // For a painting that you've decoded, write Bitmap(width, height, rgba_bytes).
  bitmap = Bitmap.painted(width, height, (_, _) => color)
  Part { mesh: Mesh.grid(bitmap), bitmap }
}

fn main() {
  indigo = Color { red: 44, green: 62, blue: 140 }
  parts = [block(20, 40, indigo), block(30, 6, indigo)]  // a body, and an arm
  foot = Pin { part: 0, at: Point(10.0, 40.0) }
  shoulder = Joint { center: Pin { part: 1, at: Point(3.0, 3.0) }, other: 0, radius: 6.0 }
  rig = Rig(parts, foot, [shoulder])

  // Put the arm on the body, and tilt it.
  var pose = rig.rest_pose()
  for edit vertex in pose.vertices[1] {
    vertex = Point(vertex.x() + 7.0, vertex.y() + 6.0 + vertex.x() * 0.5)
  }

  sprite = cutout.draw(rig, pose, Style { line_width: 2 })
  image = sprite.image  // image.rgba has the pixels.
  Console.print("{image.width} by {image.height}, foot at {sprite.foot.x()}, {sprite.foot.y()}")
}
```
It prints `41 by 44, foot at 12, 42`. In every position, x runs right and y runs down, and both are rounded to 1/256 of a pixel.

1. **Make the parts.** A `Part` is a `Bitmap` and a `Mesh`. Its paint is solid, and so gets a line, where its opacity is at least the part's `solid_alpha`, which is 128 unless you set it. Fainter paint is still blended.
2. **Make a `Rig`, once for each character.** It has the parts, the foot and the joints. A `Pin` is a point on a painting that moves with its mesh. A `Joint` is a circle around a pin, in which two parts have no line between them. Their paint counts together there, so feathered ends can blend.
3. **Make a `Pose`,** starting from `rest_pose`. Move its `vertices`, and list the parts from back to front in its `order`, leaving out any that are hidden. If you scale a pose, set its `joint_scale` to match. `moved` shifts all of a pose by whole pixels.
4. **Call `draw`.** A `Style` sets the `ink` color, the `line_width` (0 for none) and the `sampling`, which is `:smooth` for paintings or `:nearest` for pixel art.
5. **Use the `Sprite`.** It has the `image`, the `foot` measured from the image's corner, and that corner's `left` and `top` in the pose. `part_at(x, y)` says which part is at a pixel of the image.

Bad input fails with a `BadBitmap`, `BadGrid`, `BadRig`, `BadBrush`, `BadPose` or `OutOfRange` that says why.

For a whole masked hero, with a skeleton and a robe that sways, see demo/. In this folder, run `stet build demo/main.stet -o tmp/demo` and then `tmp/demo`, which saves three poses as hero.png.

## Inking with a brush
A brush takes the place of the line width, and draws lines with soft edges whose weight varies. In the example, import `Brush` too, and draw with this:

```stet
  brush = Brush(outer: 3.5, inner: 2.0, taper: 12.0, lean: (-45, 35))
  sprite = cutout.draw(rig, pose, Style { brush })
```

| Setting | Range | What it does |
|-|-|-|
| `outer` | 1 to 32 pixels | Sets the width of lines on the background. |
| `inner` | 1 to 32 pixels | Sets the width of lines on a farther part. |
| `taper` | 0 (the default) to 1,024 pixels | Thins a line between two joined parts to one pixel over this distance, as it nears their joint. |
| `lean` | Whole percents right and down, whose squares add up to at most 10,000 | Swells lines on the shadow's side of the screen, and thins them on the other. There's none by default. |
| A part's `weight` | 0 to 400 percent, and 100 by default | Scales all but the first pixel of that part's lines. |
| A part's `ink` | A color, and the style's by default | Colors that part's lines. |

Only a brush uses a part's weight and ink. Where lines meet, the strongest wins, even if its ink is faint. To give a blush or a tattoo no line, make its ink wholly clear. Where such a part is on the figure's edge, the outline has the style's ink. `joint_scale` doesn't change a brush, so make a larger one for a larger pose.

## Wading
A waterline is a y position in the pose. It hides all the paint that's on or below it, for a hero who wades or rises out of the ground. In the first example, import `Waterline` too, and add this before you draw:

```stet
  pose.waterline = Waterline(30.0)
```
The example then prints `41 by 34, foot at 12, 42`. The outline closes along the water, just below it. The foot stays where it was, so it may be outside the sprite.

## Limits
### In the picture
- **A crack can open where two edges don't share their vertices,** even under a plain turn, and it's then inked. If a vertex is partway along another triangle's edge, split that triangle at the vertex. If two parts only meet edge to edge, overlap them by a pixel.
- **A translucent part that counts as solid hides the lines behind it.** To keep them, set its `solid_alpha` above its opacity, and paint any line that it needs onto it.
- **A part that folds over itself gets no line there,** and both layers are blended. For a line, cut the limb into two parts, and join them at the bend.
- **A fold that's under 1/64 of a pixel thick is blended once,** since rounding can make one out of a sliver, which is a triangle that thin. So a thicker fold loses a layer where a sliver meets another layer's edge, and is blended once if all its layers are slivers. A lone sliver that's folded onto the middle of a larger triangle is still blended over it. To avoid these, keep slivers out of your folds.
- **Rounding can make a flip or a quarter turn lose a row of texels and double another,** if you work the pose out from unrounded positions, such as a grid's equal cells. Work from the vertices of `rest_pose` instead. It's also enough to round your offset, as `Point(x, y).x()` does, unless a position is midway between two 256ths of a pixel, as it can be on a grid of 512 cells or more on a side.
- **Adding whole pixels to your own floats can very rarely round a vertex the other way.** Use `Pose.moved` where a move has to be exact.
- **Shrinking doesn't average the paint,** so a stroke that ends up under a pixel wide breaks into dashes. **Enlarging about five times can show a fringe** of scenery between a soft edge and its outline, though hard edges with `:nearest` have none. Paint each part near the size that it's drawn at, or keep a rig for each size.

### In the input
- A bitmap can be 16,384 pixels on a side. So can a pose, counting its lines and its sunken triangles. Triangles with no area don't count, so you can shrink a prop to a point anywhere.
- A rig can have 65,535 parts, and a `Mesh.grid` from 1 to 2^40 columns and rows. A `solid_alpha` can't be 0, and a `line_width` is from 0 to 16,384.
- A pin has to be on its bitmap, and within 1/64 of a pixel of its mesh.
- A position has to be within 2^32 pixels of 0. If you build a `Point` or a `Waterline` from its fields, that's checked at run time unless your code proves it, and breaking it is a panic. `Point(x, y)` and `Waterline(y)` fail with `OutOfRange` instead.

### In time and memory
On one core of a Xeon with AVX-512, bench/main.stet draws the demo's hero in about 0.3 ms at 270 pixels tall, and in 4 ms at four times that height. Drawing takes up to 12 bytes for each pixel of the pose's box and 56 for each triangle, even under water.

- **Each part keeps its own copy of its bitmap,** even of a shared sheet. Cut a large sheet into a bitmap for each part.
- **Wide lines are slow.** At 3 pixels wide, a brush takes two or three times as long as a plain line. Its time goes by the length of the parts' edges times the square of its width. The heaviest takes about 12 seconds on the largest sprite, 20 on a million pixels of noise, and 80 on 65,535 small parts, so keep it off speckled paint.
- **Each joint and pin searches its parts' meshes.** In a mesh of thousands of triangles, list neighbors together, as `Mesh.grid` does, or each may look at them all.
- **Slivers cost extra.** A part that's all slivers takes up to four times as long. If a pixel's center is in one, its part also takes 48 more bytes for each triangle, and up to about 100 for each pixel within 1/64 of a pixel of an edge.

## What's proved
These hold for every rig, pose and style, once your numbers have been rounded. The claims on `draw` in src/render.stet tie them together, and NOTES.md has the exact rules. Your project's first `stet prove` repeats some of the proofs, which takes about 20 seconds.

- **Meshes don't show.** Each pixel along an edge that two triangles share goes to just one of them, unless the mesh is folded there. Blending a thin fold once opens no crack.
- **The paint is right.** Each pixel above any waterline shows the paint that the meshes carry to it, from back to front. It belongs to the nearest part that's solid there, counting two parts' paint together in their joint.
- **Plain lines are right.** A pixel has a line exactly when it's within the line's width of a nearer part, outside those two parts' joints. So the outline is unbroken unless that width is 0, and no joint has a line between its own parts.
- **A brush's lines are right.** A pixel takes only its strongest line, and none from a part that it's joined to there. No setting but wholly clear ink breaks a line. A part's clear ink erases nothing, and parts that are inside the figure never ink the background.
- **A waterline takes only what's sunken.** Above it, the paint and the part at each pixel stay the same.
- **The crop loses nothing,** and leaves no empty border. The foot and the joints are where the mesh carries their pins.
- **Moving a pose by whole pixels only moves its sprite.**
- **Good input is drawn.** `draw` refuses only a faulty pose or line width, a pose that's too large, or a foot that's about 2^32 pixels away. `Mesh.grid` refuses only counts that are out of range, and rounds its cuts to the nearest 1/256 of a pixel.
- **The package doesn't crash,** unless it runs out of memory or your closure for `Bitmap.painted` crashes. `draw` always ends, though nothing is proved about how soon.

## What's only tested
- Floats are rounded correctly, and so are the colors of a sprite's translucent pixels.
- The right bitmaps, rigs, pins, brushes and positions are accepted, and the reasons for refusing one of those, an order or a `joint_scale` are right.
- A pin that's just off its mesh stands for the mesh's nearest point.
- Every fold that rounding makes in a sound mesh is thin enough to be blended once.
- The part at each pixel is the same whatever the brush.
- `Mesh.grid` makes the right cells, `rest_pose` puts the vertices in the right places, and a `Bitmap`'s bytes are in the right order.

The proofs take their definitions of the rules on trust. So the tests also compare every pixel of many random figures with a slow renderer that uses exact fractions (tests/model.tests), and the scripts in test/ run the largest inputs.

## Working on the package
Run `stet test --scripts` and `stet prove`. `draw` is in src/render.stet. It checks a pose, puts it on a canvas (`layout`), makes the `picture`, and crops that to a `sprite`. The picture has these stages:

| Module | What it does |
|-|-|
| `painting` | Paints the parts from back to front, each with a `painter`. |
| `sliver_blending` | Tells `painting` which pixels of a thin fold to leave out. `sliver_geometry` finds the slivers. |
| `joint_paint` | Counts two parts' paint together in their joint. |
| `pen_lines` | Inks plain lines. |
| `brush_lines` | Inks with a brush instead. |

A stage's code is in src/NAME.stet, its rule and the claims about it are in src/rules/NAME.stet, and any lemmas are in src/proofs/NAME.stet. src/rules/ also has the claims about seams, moving and wading.
