# Notes

## Open questions about the spec
- **What shape is a joint area?** We take a circle, whose center is a point on one part's painting and moves with that part's mesh.
- **What is the foot position?** We take a point on one part's painting, which the rig declares and the mesh carries.
- **Where does a part end, if its paint fades out?** We take half opacity, and a part can choose another level. Fainter paint is blended, but gets no line of its own.
- **Is a part that folds over itself an overlap?** We say no, since the spec inks one limb over *another*. Both layers are blended, with no line between them. To get a line, cut the limb into two parts.

## Rules that must always hold
1. A mesh never shows: along an edge that two triangles share, no pixel is missed and none is blended twice.
2. Each pixel shows the paint that the mesh carries to its center, with nearer parts over farther ones.
3. One unbroken outline goes around the whole figure, joints included.
4. Two joined parts have no line between them inside their joint area. Every other overlap has one.
5. Moving a pose by whole pixels moves the sprite by as much, and changes nothing else.
6. The crop loses no paint or ink and leaves no empty border, and the foot stays on its spot of the painting.
7. A rig or a pose that can't be drawn is refused with the reason, and never crashes the caller.
