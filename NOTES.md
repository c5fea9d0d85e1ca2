# Notes

## Rules that must always hold
1. A mesh whose triangles share whole edges never shows: along such an edge, no pixel is missed and none is blended twice. Turning, flipping or moving the mesh keeps that so, slivers included. A pixel whose center is exactly on an edge belongs to the triangle on its right, or below it if the edge is level.
2. Each pixel that isn't sunken shows the paint that the mesh carries to its center, with nearer parts over farther ones. With `:nearest`, a center that's exactly between two texels shows the one on its right on the screen, or else the one below. So a flip or a quarter turn never loses or doubles a texel, so long as rounding leaves it exact. It does if the pose is worked out from the mesh's own vertices, or from unrounded positions at an offset that's a multiple of 1/256 of a pixel, with none midway between two subpixels.
3. One unbroken outline goes around the whole figure, joints and waterline included. No part's clear ink cuts it or erases another part's line, and a part that's wholly inside the figure never inks the background.
4. A joint acts on the pixels whose centers are in or on its circle, unless either of its parts is hidden. There, neither part puts a line on the other, and the farther one also counts as solid wherever their opacities add up to both parts' solid levels, so that such a pixel is never outlined as background. That changes part numbers, but not how the paint is blended. A folded part counts its most opaque layer, and each joint is judged alone, so three opacities are never added up. Ink can still fall in a circle, from a third part that isn't joined there, or as the outline where even the paint together is too faint.
5. Every other overlap has a line, and no brush, taper, lean or weight breaks it: a pixel directly beside, above or below a nearer part's gets it at full strength. There are four exceptions. Paint that isn't solid gets no line of its own, nor does a part whose ink is wholly clear, a translucent part that counts as solid hides the lines behind it, and a part gets none where it folds over itself.
6. No pixel gets two lines.
7. A pixel is sunken if its center is on the pose's waterline or below it. It gets no paint, belongs to no part and draws no line, even in a joint's circle. So it's background: the outline closes on the sunken pixels just below the waterline, and the last row above has ink under it as any edge does. Above the waterline, the paint and the part numbers are just what they'd be without it, in every style.
8. Moving a pose by whole pixels, with any waterline, moves the sprite by as much, and changes nothing else. A position rounds up from 0.4996 of a subpixel, so that a float's error at a tie can't break that.
9. The crop loses no paint or ink and leaves no empty border. The foot stays on its spot of the painting in every style, even when its part is hidden or sunken. A pose that shows nothing is a 0 by 0 sprite at the foot.
10. A grid, a rig, a brush, a line width, a waterline or a pose that can't be drawn is refused with the reason, and never crashes the caller.
11. Triangles with no area in a pose aren't drawn, never make it too large, and add nothing to the memory that drawing takes. Pins still follow them.

## Other rules
### Meshes and pins
- A mesh's vertices have to be on its bitmap, and so do pins.
- Once it's rounded, a pin has to be at most 1/64 of a pixel from a triangle of its mesh that has area on the bitmap. It stands for the mesh's exact nearest point, in the first such triangle on a tie.
- A joint's circle reaches the figure from any distance, or from under water.
- A grid's vertices are rounded to the nearest subpixel, halves up.

### Paint
- Mirrored triangles are drawn.
- Blending is done in 8 bits, premultiplied and without gamma. So a faint pixel's color may be rounded, and a clear one's is 0.
- A sliver is a triangle that has a corner less than 1/64 of a pixel from the line through its other two, in the pose. At a pixel that a sliver covers, those of its part's triangles that cover the center and have an edge less than 1/64 of a pixel from it count as one layer. The most opaque of them there is blended in its turn, or on a tie the last in the mesh. The part's other layers are blended as usual.

### Lines
- A line lies outside the nearer part, on whatever is behind it. Parts that only come within a line's width of each other get one too. Without a brush, lines have hard edges.
- Ink goes over paint that's too faint to be solid, and under the figure's outermost solid pixels. So a translucent part's outline looks a pixel wider. Without a brush, such a pixel gets either a line or ink under it. With one, it always gets its own part's ink under it, or the style's if that's wholly clear, and then any line.
- A brush works in 256ths of a pixel, and its distances and divisions round toward zero. Each pixel of a part draws on each pixel of a farther part, outside their joints' circles. One that's directly beside, above or below the background also draws on each pixel of that:
  1. The swell is the outer or inner width less 256, times the drawing part's weight, over 100.
  2. The gap is the distance from the drawn-on pixel's center to a joint's center, less the scaled radius, for whichever joint of the two parts gives the least. If it's under the taper, the swell is multiplied by the gap and divided by the taper.
  3. The nib is the drawing pixel's center, moved on the screen by the swell times each percent of the lean, over 100.
  4. The strength is 512 plus the swell, less the distance from the nib to the drawn-on pixel's center, kept between 0 and 256.
- A brush's line whose ink is wholly clear loses to any other. Of the others, a pixel takes the strongest, and on a tie the nearest part's. The ink's opacity is multiplied by the strength over 256, and rounded to the nearest, halves up.

### Settings and sizes
- A style that has a brush ignores its line width, even one that's 0 or out of range. Otherwise a bad line width is refused even if nothing shows. A weight that's out of range is refused when the rig is made, whatever it's later drawn with.
- A brush's widths and taper have to be in range as they're given, and are then rounded as positions are.
- A waterline is rounded and checked as a position is, when it's made. `Pose.moved` fails if it would take the waterline out of range.
- The size limit applies to the box around the triangles that are drawn, even clear or sunken ones, with room on each side, and not to the cropped sprite. That room is the line's width. For a brush, it's one pixel plus twice the largest outer swell of a part that has such a triangle, with the sum rounded up to whole pixels.
- `==` on sprites also compares their poses' orders, unless they're empty. So it tells a part that's sunken or clear from one that's hidden.
