// The rule for which of a part's faces are blended into a pixel, and what it means for a hairline
// fold. None of this is compiled.

part of sliver_blending

spec fn is_in_sliver(mesh: [Face], x: Int, y: Int) -> Bool {
  any face in mesh { is_sliver(face.corners) and covers(face.corners, x, y) }
}

// The rule: whether a face's paint is blended into a pixel.
internal spec fn blends(painter: Painter, mesh: [Face], index: Int, x: Int, y: Int) -> Bool {
  0 <= index < mesh.size
    and covers(mesh[index].corners, x, y)
    and not spares(painter, mesh, index, x, y)
}

internal spec fn spares(painter: Painter, mesh: [Face], index: Int, x: Int, y: Int) -> Bool {
  0 <= index < mesh.size
    and is_in_sliver(mesh, x, y)
    and grazes(mesh[index].corners, x, y)
    and chosen(painter, mesh, mesh.size, x, y) != index
}

// The most opaque of the first `count` faces that graze a pixel, and on a tie the last.
internal spec fn chosen(painter: Painter, mesh: [Face], count: Int, x: Int, y: Int) -> Int? {
  decreases max(count, 0)
  claim if result is some(index) {
    0 <= index < count <= mesh.size and grazes(mesh[index].corners, x, y)
  }

  claim every i in 0..count {
    if count <= mesh.size and grazes(mesh[i].corners, x, y) {
      result is some(index)
        and opacity_of(painter, mesh, index, x, y) >= opacity_of(painter, mesh, i, x, y)
    }
  }

  if count <= 0 or count > mesh.size { return none }

  spec (earlier, last) = (chosen(painter, mesh, count - 1, x, y), count - 1)
  if not grazes(mesh[last].corners, x, y) { return earlier }
  if earlier is some(other)
      and opacity_of(painter, mesh, other, x, y) > opacity_of(painter, mesh, last, x, y) {
    earlier
  } else {
    last
  }
}

internal spec fn opacity_of(painter: Painter, mesh: [Face], index: Int, x: Int, y: Int) -> Int {
  face = mesh.get(index) else return 0
  alpha_of(painter.paint_at(face, x, y))
}

// Sparing opens no crack: where any face covers a pixel, one that's as opaque is blended.
internal proof fn hairlines_leave_no_crack(
  painter: Painter,
  mesh: [Face],
  index: Int,
  x: Int,
  y: Int,
) {
  require 0 <= index < mesh.size, covers(mesh[index].corners, x, y)

  claim any shown in 0..mesh.size {
    blends(painter, mesh, shown, x, y)
      and opacity_of(painter, mesh, shown, x, y) >= opacity_of(painter, mesh, index, x, y)
  }
}

// In a sliver, two faces are never both blended, unless one covers the pixel by a hairline or more.
internal proof fn hairlines_are_blended_once(
  painter: Painter,
  mesh: [Face],
  a: Int,
  b: Int,
  x: Int,
  y: Int,
) {
  require is_in_sliver(mesh, x, y),
    a != b,
    blends(painter, mesh, a, x, y),
    blends(painter, mesh, b, x, y)

  claim not grazes(mesh[a].corners, x, y) or not grazes(mesh[b].corners, x, y)
}
