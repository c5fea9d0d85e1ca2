# Reviews

## 2027-01-09, at 07643ef
I called an optimized build from a separate project. Paint is opaque white, ink is opaque black, parts are listed from the back, and pixels are in the pose's coordinates, unless a case says otherwise.

### Bugs
**1. Many parts that are joined to one part take minutes to draw.**
- Input: a beaded robe. Part 0 is 1,800 by 1,800. In front of it are 150 by 150 beads, each an 8 by 8 part, at (12i + 2, 12j + 2). Each bead is joined to part 0 at its own (4, 0), with radius 3. The style has `Brush(3.5, 2.0, 12.0, (-45, 35))`.
- Right answer: well under a second. It takes 0.2 s with no joints, and 0.2 s when each bead is joined to the part before it instead. README.md allows 65,535 parts, and says that a joint costs a look at its two parts' triangles and at the pixels in its circle. Here that's four triangles and about 30 pixels.
- What it did: one `draw` took 124 s. The time goes by the square of the number of beads, so a much smaller rig is already too slow for real time. These are the times with a robe that's sized to fit:

  | Beads | Style | Joined to the robe | No joints |
  |-|-|-|-|
  | 1,024 | that brush | 0.28 s | 0.01 s |
  | 10,000 | that brush | 25 s | 0.09 s |
  | 22,500 | that brush | 124 s | 0.2 s |
  | 65,025 | line width 2 | 105 s | 0.16 s |

**2. A plain turn can blend pixels three times along a very thin triangle.**
- Input: one 90 by 60 part, white at opacity 100. Its vertices are (0, 0), (90, 0), (90, 60), (0, 60) and (50, 100/3), and its triangles are [0, 1, 4], [4, 1, 2], [0, 2, 3] and [0, 4, 2]. They tile the bitmap, share whole edges and all have area. The last is a sliver, such as a mesh tool leaves where three vertices are nearly in line. Turn the rest pose 45 degrees clockwise about (0, 0), and draw it in the default style.
- Right answer: every painted pixel has opacity 100. A turn folds nothing, and SPEC.md and rule 1 of NOTES.md say that mesh edges leave no doubly blended pixels. README.md's limits cover only a fold, and a vertex partway along an edge.
- What it did: the 12 pixels (0, 2), (1, 7), (2, 12) and so on to (11, 57) have opacity 198, which shows as a dotted line across the veil. There are such dots at 6 of the 360 whole angles, so they blink as it turns. Opaque paint hides them.

### For the owner to decide
README.md or NOTES.md names each of these, and I saw each happen.
- **A part with clear ink erases the figure's outline near it.** Clear ink is the obvious way to give a blush or a tattoo no line. Put a 4 by 4 part with clear ink at (0, 8) on a 20 by 20 face, with `Brush(4.0, 2.0)`. Columns -4 to -1 of row 9 are then clear, so the outline is cut right through, against the spirit of rule 3. At (2, 8), wholly inside the face, it still clears columns -2 and -1, and with red ink it turns them red. This follows the rule that a tie goes to the nearest part.
- **Some bad settings panic, where others are refused with a reason.** `Mesh.grid(eye, eye.width / 16, eye.height / 16)` on a 12 by 8 bitmap ends the caller. So does a `solid_alpha` of 0 or a `line_width` of -1 that's read from a file. Rule 7 says that a rig that can't be drawn never crashes the caller.
- **Ink shows under the waterline.** A 4 by 8 post with a waterline of 5 and a line width of 2 has black rows 5 and 6. So a hero who rises out of the ground has a bar below the ground's level, and no setting leaves just that out.
- **`==` tells a sunken part from a hidden one,** in case 5 of the waterline's ticket, which calls the two the same. This is the open question in NOTES.md.
- **A pin that's 1/256 of a pixel off its bitmap is refused,** though one that's as far off a border inside the bitmap is accepted. An example is a foot at (2, 8 + 1/256) on the post, and the reason given is that it's off the mesh.
- **The widest lines take minutes.** A 4 by 4 part takes 0.3 s with a line width of 1,000, 22 s with 4,000 and 169 s with 8,190. No hero is likely to need those.

I also saw the four limits in README.md, which the owner has already settled: a solid veil hides lines, a fold gets none, a vertex partway along an edge let ink in at 4 of 360 angles, and shrinking or enlarging breaks strokes or shows a fringe.

### What else I tried, and found right
- 6,000 random figures against a renderer in Python that follows the rules in NOTES.md. Every color, part number, crop and foot matched. They mixed faint paint, folds, mirrors, collapsed and hidden parts, ties on half pixels, several joints, both samplings, pens, brushes, clear inks and waterlines, near the origin and about 2^32 pixels from it.
- Translucent grids, turned in steps of 3 degrees, at full size and at a tenth of it.
- Three parts that are all joined, on a figure up to 8,000 pixels wide with a line of 120 (5 s), and the heaviest brush on 1,000 by 1,000 pixels of noise (8 s).
- The three examples in README.md, through `stet add`, and the demo's picture.
- Adding whole pixels to a float did round a vertex the other way, as README.md warns, but I had to aim at exactly 0.4996 of a subpixel.

## 2027-01-09, a second look, at 2c4b0ca
The code is the same as above, so those two bugs are still open. I looked where that review didn't, again through an optimized build in a separate project, and the same defaults go for my cases.

### Bugs
**1. Flipped or turned pixel art can lose one row of texels and double another, if the caller works out the vertices.**
- Input: one 8 by 8 part whose texels all differ, on `Mesh.grid(bitmap, 3, 3)`, with `:nearest` and a line width of 0. Flip it, by posing the vertex in column i and row j at `Point(20.5 - 8.0 * i / 3.0, 20.5 + 8.0 * j / 3.0)`.
- Right answer: each texel shows once. The grid is said to have equal cells, so this pose is a plain flip, and rule 2 of NOTES.md says that a flip or a quarter turn never loses or doubles a texel.
- What it did: column 15 shows the bitmap's rows 0, 0, 1, 2, 3, 4, 6 and 7, from the top. A quarter turn does the same. Of the 456 squares with 8 to 64 texels and 1 to 8 cells on a side, 171 lose texels at that spot.
- A hand-cut mesh does it too, though only within a hair of a half pixel. Cut the same bitmap into four triangles that meet at (3.6, 3.6), and pose each of those five positions (x, y) at (20.501 - x, y). Row 3 shows columns 7, 7, 6, 5, 4, 3, 2 and 1. That's 1 of the 1,000 offsets from 20.000 to 20.999, so it would blink as a figure slides.
- Both are right if the pose is worked out from the vertices of `rest_pose`, as README.md's example is. Nothing says that it has to be.

### For the owner to decide
README.md or NOTES.md names each of the first five, and I saw each happen.
- **Two joined parts that meet edge to edge get a black dot in their joint.** A 20 by 40 body is at (0.5, 0.25), and a 30 by 12 arm touches it, at (20.5, 7.25). They're joined at (0, 6) on the arm, with radius 9. Turn both 50 degrees clockwise about (0, 0), and pixel (1, 25), in the circle, is black and belongs to no part. There's a dot at 4 of the 360 whole angles. SPEC.md rules out both cracks and ink in a joint. README.md's limit on a vertex partway along an edge covers it, but reads as if it's about one mesh. Overlapping the parts by a pixel removed that dot.
- **Three feathered ends don't close their joint.** Three 16 by 8 limbs are opaque for 8 columns and have opacity 60 for the rest. Lay those ends on each other, from the left, the right and below, and join each pair there with radius 8. The paint has opacity 141, but it's outlined as background, so a black bar crosses each limb. This is the rule that three opacities are never added up.
- **A veil that isn't solid doesn't dim the lines behind it.** Put a 20 by 20 white veil of opacity 240 over a 4 by 4 part at (8, 8), and set the veil's `solid_alpha` to 255, as README.md advises. Pixel (7, 9) is pure black, though the veil lets only 6 percent of the paint through.
- **A wide inner line jumps a gap.** A 10 by 10 part has a 4 by 10 one in front, at (14, 0), with `Brush(1.0, 8.0)`. They don't touch, and neither do their outlines, but columns 6 to 9 of the first are black.
- **Layers of very faint paint change hue.** Forty layers of (44, 62, 140) at opacity 1, as for smoke, give (0, 0, 255) at opacity 40. At opacity 4 they give (69, 69, 121) at 118. NOTES.md says only that a faint pixel's color may be rounded.
- **One joint can take longer than README.md suggests.** I don't count these as bugs, since no hero is likely to need them:
  - With widths of 32 and a weight of 400, 1,000 by 1,000 pixels of noise over an opaque part took 25 s. Joining the two at the center took that to 94 s with a radius of 1,000, and to 121 s with a radius of 10 and a taper of 1,024. README.md gives 20 s for noise.
  - Two 4,000 by 4,000 parts are each on a grid of 1 column and 1,000 rows, and have opacity 90 in their last 7 rows and columns. One is over the other, and both are turned 45 degrees. They took 1.3 s with no joint, and 14 s with one that covers them. With twice the sides and the rows, it was 11 s and 75 s.
- **Parts that share one sheet each keep a copy of it.** Forty parts whose meshes are on one 2,048 by 2,048 bitmap took 1.4 s to make into a rig, and the program took 1.4 GB. README.md gives the memory for drawing, but not for a rig.

### What else I tried, and found right
- 3,000 random figures, with faint paint, joints, both samplings, pens, brushes and waterlines. Their pixels, part numbers, places and feet have the same checksum in builds with and without AVX-512, in a development build, in JavaScript and in WebAssembly.
- 400 poses of one rig, drawn in tasks at once, and sprites as members of a Set.
- The memory for drawing, which was 12 bytes a pixel on an 8,000 by 8,000 pose with a joint, with a pen and with a brush.
- The benchmark, against the commit before the waterline. Its best times agree to within 3 percent at the two smaller sizes, and the largest was too noisy to judge. A brush of 3 takes under five times as long as a line of 3, with or without AVX-512.
- A caller's first `stet prove`, which passed in 23 s.
