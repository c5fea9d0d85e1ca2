# Notes

## Open questions about the spec
None.

## Rules that must always hold
1. A mesh never shows: along an edge that two triangles share, no pixel is missed and none is blended twice.
2. Each pixel shows the paint that the mesh carries to its center, with nearer parts over farther ones. With `:nearest`, flipping a part or giving it a quarter turn never loses or doubles a texel.
3. One unbroken outline goes around the whole figure, joints included.
4. Inside a joint's circle, neither of its parts puts a line on the other, and a pixel where their paint together is solid is never outlined as background. Every other overlap has a line, with three exceptions: paint that isn't solid gets none of its own, a translucent part that counts as solid hides the lines behind it, and a part gets none where it folds over itself. Ink can still fall in a circle, from a third part that isn't joined there, or as the outline where even the paint together is too faint.
5. Moving a pose by whole pixels moves the sprite by as much, and changes nothing else.
6. The crop loses no paint or ink and leaves no empty border, and the foot stays on its spot of the painting.
7. A rig or a pose that can't be drawn is refused with the reason, and never crashes the caller.
8. Triangles with no area in a pose never make it too large, and add nothing to the memory that drawing takes.

## Other rules
- A joint area is a circle, whose center is a pin: a point on one part's painting that moves with its mesh. The foot is a pin too.
- Paint is solid from half opacity (128), unless its part sets a level. Fainter paint is still blended.
- Where a part folds over itself, both layers are blended.
- Shrinking doesn't average the paint, and great enlargement can show a fringe.
- A line lies outside the nearer part, on whatever is behind it. Parts that only come within a line's width of each other get one too. Lines have hard edges.
- A joint only removes the line between its own two parts, on pixels whose centers are in or on its circle. A third part that's there needs a joint of its own.
- In a joint's circle, the farther of its two parts also counts as solid wherever their opacities add up to both parts' solid levels. A folded part counts its most opaque layer. This changes part numbers, and so lines, but not how the paint is blended.
- Each joint is judged alone, so three parts' opacities are never added up. A joint does nothing if either of its parts is hidden.
- Ink goes over paint that's too faint to be solid, and under the figure's outermost solid pixels. So a translucent part's outline looks a pixel wider.
- A pixel whose center is exactly on a mesh edge belongs to the triangle on its right, or below it if the edge is level. With `:nearest`, a center that's exactly between two texels goes the same way on the screen, however the part is turned.
- A position rounds up from 0.4996 of a subpixel, so that a float's error at a tie can't break rule 5.
- Rule 1 needs triangles to share whole edges. A vertex partway along another triangle's edge isn't refused, and can open a crack.
- Mirrored triangles are drawn, and ones with no area aren't.
- A mesh's vertices have to be on its bitmap, and so do pins.
- Once it's rounded, a pin has to be at most 1/64 of a pixel from a triangle of its mesh that has area on the bitmap. It stands for the mesh's exact nearest point, in the first such triangle on a tie.
- Blending is done in 8 bits, premultiplied and without gamma. So a faint pixel's color may be rounded, and a clear one's is 0.
- The foot follows its part even when that's hidden, and may be outside the sprite. A pose that shows nothing is a 0 by 0 sprite at the foot.
- The size limit applies to the box around the triangles that are drawn, even clear ones, with the line's width on each side, and not to the cropped sprite.
- Pins follow a collapsed triangle, and a joint's circle reaches the figure from any distance.
