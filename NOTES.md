# Notes

## Open questions about the spec
- Should a grid of 512 cells or more on a side keep its exact cells? One of its vertices can be midway between two subpixels, as with 512 columns on a bitmap of odd width. A caller's own position for it then rounds up on the screen whichever way the part faces, so no rounding of the grid suits both a flip and a plain move, and a texel can be lost even at an offset that's a multiple of 1/256 of a pixel. Mending that would take a guess when drawing, or a Mesh with finer positions, so README.md gives it as a limit.

## Rules that must always hold
1. A mesh never shows: along an edge that two triangles share, no pixel is missed and none is blended twice. Turning, flipping or moving a sound mesh keeps that so, slivers included.
2. Each pixel that isn't sunken shows the paint that the mesh carries to its center, with nearer parts over farther ones. With `:nearest`, flipping a part or giving it a quarter turn never loses or doubles a texel, so long as rounding leaves it an exact flip or turn (see below).
3. One unbroken outline goes around the whole figure, joints and waterline included. No part's clear ink cuts it or erases another part's line, and a part that's wholly inside the figure never inks the background.
4. Inside a joint's circle, neither of its parts puts a line on the other, and a pixel where their paint together is solid is never outlined as background. Every other overlap has a line, with four exceptions: paint that isn't solid gets none of its own, nor does a part whose ink is wholly clear, a translucent part that counts as solid hides the lines behind it, and a part gets none where it folds over itself. Ink can still fall in a circle, from a third part that isn't joined there, or as the outline where even the paint together is too faint.
5. Moving a pose by whole pixels, with any waterline, moves the sprite by as much, and changes nothing else.
6. The crop loses no paint or ink and leaves no empty border, and the foot stays on its spot of the painting.
7. A grid, a rig, a brush, a line width, a waterline or a pose that can't be drawn is refused with the reason, and never crashes the caller.
8. Triangles with no area in a pose never make it too large, and add nothing to the memory that drawing takes.
9. No brush, taper, lean or weight breaks a line: a pixel directly beside, above or below a nearer part's gets a line at full strength, unless it's in a joint's circle of those two, or that line's ink is wholly clear.
10. No pixel gets two lines.
11. A pixel is sunken if its center is on the pose's waterline or below it. It gets no paint and belongs to no part, even in a joint's circle. Above the waterline, the paint and the part numbers are just what they'd be without it, in every style.

## Other rules
- A joint area is a circle, whose center is a pin: a point on one part's painting that moves with its mesh. The foot is a pin too.
- Paint is solid from half opacity (128), unless its part sets a level. Fainter paint is still blended.
- Where a part folds over itself, both layers are blended, but for a hairline fold. A sliver is a triangle that has a corner less than 1/64 of a pixel from the line through its other two, in the pose. At a pixel that a sliver covers, those of its part's triangles that cover the center and have an edge less than 1/64 of a pixel from it count as one layer. The most opaque of them there is blended in its turn, or on a tie the last in the mesh.
- Shrinking doesn't average the paint, and great enlargement can show a fringe.
- A line lies outside the nearer part, on whatever is behind it. Parts that only come within a line's width of each other get one too. Without a brush, lines have hard edges.
- A joint only removes the line between its own two parts, on pixels whose centers are in or on its circle. A third part that's there needs a joint of its own.
- In a joint's circle, the farther of its two parts also counts as solid wherever their opacities add up to both parts' solid levels. A folded part counts its most opaque layer. This changes part numbers, and so lines, but not how the paint is blended.
- Each joint is judged alone, so three parts' opacities are never added up. A joint does nothing if either of its parts is hidden.
- Ink goes over paint that's too faint to be solid, and under the figure's outermost solid pixels. So a translucent part's outline looks a pixel wider. Without a brush, such a pixel gets either a line or ink under it. With one, it always gets its own part's ink under it, or the style's if that's wholly clear, and then any line.
- A style that has a brush ignores its line width, even one that's 0 or out of range. Otherwise a bad line width is refused even if nothing shows. Only a brush uses a part's weight and ink, but a weight that's out of range is refused when the rig is made, whatever it's later drawn with.
- A brush's widths and taper have to be in range as they're given, and are then rounded as positions are. The joint scale doesn't change them.
- A brush works in 256ths of a pixel, and its distances and divisions round toward zero. Each pixel of a part draws on each pixel of a farther part, outside their joints' circles. One that's directly beside, above or below the background also draws on each pixel of that:
  1. The swell is the outer or inner width less 256, times the drawing part's weight, over 100.
  2. The gap is the distance from the drawn-on pixel's center to a joint's center, less the scaled radius, for whichever joint of the two parts gives the least. If it's under the taper, the swell is multiplied by the gap and divided by the taper.
  3. The nib is the drawing pixel's center, moved on the screen by the swell times each percent of the lean, over 100.
  4. The strength is 512 plus the swell, less the distance from the nib to the drawn-on pixel's center, kept between 0 and 256.
- On the background, the style's ink takes the place of a part's that's wholly clear. A line whose ink is still wholly clear loses to any other. Of the others, a pixel takes the strongest, and on a tie the nearest part's. The ink's opacity is multiplied by the strength over 256, and rounded to the nearest, halves up.
- Part numbers and the foot's spot don't depend on the brush.
- A sunken pixel is background, and ink isn't paint. So the outline closes along the waterline, on the sunken pixels just below it, and the last row above it has ink under it as any edge does. What's sunken draws no line.
- A waterline is rounded and checked as a position is, when it's made. `Pose.moved` moves it with the vertices, and fails if that takes it out of range.
- A pixel whose center is exactly on a mesh edge belongs to the triangle on its right, or below it if the edge is level. With `:nearest`, a center that's exactly between two texels goes the same way on the screen, however the part is turned.
- A position rounds up from 0.4996 of a subpixel, so that a float's error at a tie can't break rule 5.
- A grid's vertices are rounded to the nearest subpixel, halves up.
- Rule 2's flips and turns are exact at any offset if they're worked out from the mesh's own vertices. If they're worked out from unrounded positions, such as a grid's equal cells, the offset has to be a multiple of 1/256 of a pixel, and no position may be midway between two subpixels. Otherwise rounding can make a flip a slight stretch, on any mesh, and it's drawn as one. To avoid that, start from `rest_pose`, or round the offset.
- Rule 1 needs triangles to share whole edges. A vertex partway along another triangle's edge isn't refused, and can open a crack.
- Mirrored triangles are drawn, and ones with no area aren't.
- A mesh's vertices have to be on its bitmap, and so do pins.
- Once it's rounded, a pin has to be at most 1/64 of a pixel from a triangle of its mesh that has area on the bitmap. It stands for the mesh's exact nearest point, in the first such triangle on a tie.
- Blending is done in 8 bits, premultiplied and without gamma. So a faint pixel's color may be rounded, and a clear one's is 0.
- The foot follows its part even when that's hidden or sunken, and may be outside the sprite. A pose that shows nothing is a 0 by 0 sprite at the foot.
- The size limit applies to the box around the triangles that are drawn, even clear or sunken ones, with room on each side, and not to the cropped sprite. That room is the line's width. For a brush, it's one pixel plus twice the largest outer swell of a part that has such a triangle, with the sum rounded up to whole pixels.
- `==` on sprites also compares their poses' orders, unless they're empty. So it tells a part that's sunken or clear from one that's hidden.
- Pins follow a collapsed triangle, and a joint's circle reaches the figure from any distance, or from under water.
