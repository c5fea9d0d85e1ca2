# Reviews

## 2027-01-09, at 07643ef
I called an optimized build from a separate project. Paint is opaque white, ink is opaque black, parts are listed from the back, and pixels are in the pose's coordinates, unless a case says otherwise.

### Bugs
**1. Many parts that are joined to one part take minutes to draw.**
- Input: a beaded robe. Part 0 is 1,800 by 1,800. In front of it are 150 by 150 beads, each an 8 by 8 part, at (12i + 2, 12j + 2). Each bead is joined to part 0 at its own (4, 0), with radius 3. The style has `Brush(3.5, 2.0, 12.0, (-45, 35))`.
- Right answer: well under a second. It takes 0.2 s with no joints, and 0.2 s when each bead is joined to the part before it instead. README.md allows 65,535 parts, and says that a joint costs a look at its two parts' triangles and at the pixels in its circle. Here that's four triangles and about 30 pixels.
- What it did: one `draw` took 124 s. The time goes by the square of the number of beads, so a much smaller rig is already too slow for real time. These are the times with a robe that's sized to fit:

  | Beads | Style | Joined to the robe | No joints |
  |-|-|-|-|
  | 1,024 | that brush | 0.28 s | 0.01 s |
  | 10,000 | that brush | 25 s | 0.09 s |
  | 22,500 | that brush | 124 s | 0.2 s |
  | 65,025 | line width 2 | 105 s | 0.16 s |

**2. A plain turn can blend pixels three times along a very thin triangle.**
- Input: one 90 by 60 part, white at opacity 100. Its vertices are (0, 0), (90, 0), (90, 60), (0, 60) and (50, 100/3), and its triangles are [0, 1, 4], [4, 1, 2], [0, 2, 3] and [0, 4, 2]. They tile the bitmap, share whole edges and all have area. The last is a sliver, such as a mesh tool leaves where three vertices are nearly in line. Turn the rest pose 45 degrees clockwise about (0, 0), and draw it in the default style.
- Right answer: every painted pixel has opacity 100. A turn folds nothing, and SPEC.md and rule 1 of NOTES.md say that mesh edges leave no doubly blended pixels. README.md's limits cover only a fold, and a vertex partway along an edge.
- What it did: the 12 pixels (0, 2), (1, 7), (2, 12) and so on to (11, 57) have opacity 198, which shows as a dotted line across the veil. There are such dots at 6 of the 360 whole angles, so they blink as it turns. Opaque paint hides them.

### For the owner to decide
README.md or NOTES.md names each of these, and I saw each happen.
- **A part with clear ink erases the figure's outline near it.** Clear ink is the obvious way to give a blush or a tattoo no line. Put a 4 by 4 part with clear ink at (0, 8) on a 20 by 20 face, with `Brush(4.0, 2.0)`. Columns -4 to -1 of row 9 are then clear, so the outline is cut right through, against the spirit of rule 3. At (2, 8), wholly inside the face, it still clears columns -2 and -1, and with red ink it turns them red. This follows the rule that a tie goes to the nearest part.
- **Some bad settings panic, where others are refused with a reason.** `Mesh.grid(eye, eye.width / 16, eye.height / 16)` on a 12 by 8 bitmap ends the caller. So does a `solid_alpha` of 0 or a `line_width` of -1 that's read from a file. Rule 7 says that a rig that can't be drawn never crashes the caller.
- **Ink shows under the waterline.** A 4 by 8 post with a waterline of 5 and a line width of 2 has black rows 5 and 6. So a hero who rises out of the ground has a bar below the ground's level, and no setting leaves just that out.
- **`==` tells a sunken part from a hidden one,** in case 5 of the waterline's ticket, which calls the two the same. This is the open question in NOTES.md.
- **A pin that's 1/256 of a pixel off its bitmap is refused,** though one that's as far off a border inside the bitmap is accepted. An example is a foot at (2, 8 + 1/256) on the post, and the reason given is that it's off the mesh.
- **The widest lines take minutes.** A 4 by 4 part takes 0.3 s with a line width of 1,000, 22 s with 4,000 and 169 s with 8,190. No hero is likely to need those.

I also saw the four limits in README.md, which the owner has already settled: a solid veil hides lines, a fold gets none, a vertex partway along an edge let ink in at 4 of 360 angles, and shrinking or enlarging breaks strokes or shows a fringe.

### What else I tried, and found right
- 6,000 random figures against a renderer in Python that follows the rules in NOTES.md. Every color, part number, crop and foot matched. They mixed faint paint, folds, mirrors, collapsed and hidden parts, ties on half pixels, several joints, both samplings, pens, brushes, clear inks and waterlines, near the origin and about 2^32 pixels from it.
- Translucent grids, turned in steps of 3 degrees, at full size and at a tenth of it.
- Three parts that are all joined, on a figure up to 8,000 pixels wide with a line of 120 (5 s), and the heaviest brush on 1,000 by 1,000 pixels of noise (8 s).
- The three examples in README.md, through `stet add`, and the demo's picture.
- Adding whole pixels to a float did round a vertex the other way, as README.md warns, but I had to aim at exactly 0.4996 of a subpixel.
