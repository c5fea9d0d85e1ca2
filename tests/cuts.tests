// Meshes as a person might cut them, with fans, slivers and vertices in no particular order.

import cutout { Bitmap, Mesh, Point }
import random { Rng }

// Cuts up a polygon whose corners are on the bitmap's sides, or up to `inset` percent of the way
// from there to its center. With no inset, the triangles cover the whole bitmap and never overlap.
// A coarse `step` puts many edges on the centers of pixels, and leaves some triangles with no area.
pub fn hand_cut(edit rng: Rng, bitmap: Bitmap, inset: Int, step: Int) -> Mesh {
  center = Point { subpixel_x: bitmap.width * 128, subpixel_y: bitmap.height * 128 }
  rim = any_rim(edit rng, bitmap, step).map(p => toward(p, center, rng.between(0, inset)))
  var mesh = Mesh {
    vertices: rim + [center],
    triangles: List.filled_by(rim.size, i => [i, (i + 1) % rim.size, rim.size]),
  }

  for _ in 0..rng.below(12) {
    [a, b, _] = mesh.triangles[rng.below(mesh.triangles.size)]
    if rng.chance(0.5) {
      split_edge(edit mesh, a, b)
    } else {
      split_face(edit rng, edit mesh, step)
    }

    for edit triangle in mesh.triangles { rng.shuffle(edit triangle) }
  }

  renumbered(edit rng, mesh)
}

// Goes once around the bitmap, by its corners and a few more points on each side.
fn any_rim(edit rng: Rng, bitmap: Bitmap, step: Int) -> List<Point> {
  (width, height) = (bitmap.width * 256, bitmap.height * 256)
  var rim = List<(Int, Int)>()
  for x in any_stops(edit rng, width, step) { rim.push((x, 0)) }
  for y in any_stops(edit rng, height, step) { rim.push((width, y)) }
  for x in any_stops(edit rng, width, step) { rim.push((width - x, height)) }
  for y in any_stops(edit rng, height, step) { rim.push((0, height - y)) }
  rim.map(((x, y)) => Point { subpixel_x: x, subpixel_y: y })
}

fn any_stops(edit rng: Rng, length: Int, step: Int) -> List<Int> {
  ([0] + List.filled_by(rng.below(3), _ => rng.below(length).round_down(step))).sorted()
}

fn toward(from: Point, to: Point, percent: Int) -> Point {
  Point {
    subpixel_x: from.subpixel_x + (to.subpixel_x - from.subpixel_x) * percent / 100,
    subpixel_y: from.subpixel_y + (to.subpixel_y - from.subpixel_y) * percent / 100,
  }
}

// Halves an edge in each triangle that has it, if its middle is on a whole subpixel.
fn split_edge(edit mesh: Mesh, a: Int, b: Int) {
  middle = toward(mesh.vertices[a], mesh.vertices[b], 50)
  if middle != toward(mesh.vertices[b], mesh.vertices[a], 50) { return }

  added = mesh.vertices.size
  mesh.vertices.push(middle)
  mesh.triangles = mesh.triangles.flat_map(triangle => {
    var halves: List<[Int; 3]> = [triangle]
    if triangle.has(a) and triangle.has(b) {
      other = triangle.sum() - a - b
      halves = [[a, added, other], [added, b, other]]
    }

    halves
  })
}

// Makes three triangles of one.
fn split_face(edit rng: Rng, edit mesh: Mesh, step: Int) {
  (face, point) = any_spot(edit rng, mesh, step)
  [a, b, c] = mesh.triangles.swap_remove(face)
  added = mesh.vertices.size
  mesh.vertices.push(point)
  mesh.triangles.extend([[a, b, added], [b, c, added], [c, a, added]])
}

// Cuts slivers from some triangles, and from each other, by adding vertices that are on an edge or
// up to a few subpixels inside it. The triangles still cover what they did, and never overlap.
pub fn with_slivers(edit rng: Rng, take mesh: Mesh, tries: Int) -> Mesh {
  for _ in 0..tries {
    face = rng.below(mesh.triangles.size)
    rng.shuffle(edit mesh.triangles[face])
    [a, b, c] = mesh.triangles[face]
    near = toward(mesh.vertices[a], mesh.vertices[b], rng.below(101))
    point = Point {
      subpixel_x: near.subpixel_x + rng.between(-1, 1),
      subpixel_y: near.subpixel_y + rng.between(-1, 1),
    }

    turns =
      [(a, b), (b, c), (c, a)].map(((i, j)) => turn(mesh.vertices[i], mesh.vertices[j], point))
    if turns.any(n => n > 0) == turns.any(n => n < 0) { continue }
    added = mesh.vertices.size
    mesh.vertices.push(point)
    mesh.triangles[face] = [a, b, added]
    mesh.triangles.extend([[b, c, added], [c, a, added]])
  }

  renumbered(edit rng, mesh)
}

// Returns a triangle that has some area, and a point that's inside it or on its edge.
pub fn any_spot(edit rng: Rng, mesh: Mesh, step: Int) -> (Int, Point) {
  loop {
    face = rng.below(mesh.triangles.size)
    corners = mesh.triangles[face].map(i => mesh.vertices[i])
    near = toward(toward(corners[0], corners[1], rng.below(101)), corners[2], rng.below(101))
    point = Point {
      subpixel_x: near.subpixel_x.round_down(step),
      subpixel_y: near.subpixel_y.round_down(step),
    }

    turns = List.filled_by(3, i => turn(corners[i], corners[(i + 1) % 3], point))
    if turns.any(n => n > 0) != turns.any(n => n < 0) and turns.sum() != 0 { return (face, point) }
  }
}

fn turn(a: Point, b: Point, c: Point) -> Int {
  (b.subpixel_x - a.subpixel_x) * (c.subpixel_y - a.subpixel_y)
    - (b.subpixel_y - a.subpixel_y) * (c.subpixel_x - a.subpixel_x)
}

fn renumbered(edit rng: Rng, mesh: Mesh) -> Mesh {
  var numbers = List.filled_by(mesh.vertices.size, i => i), vertices = copy mesh.vertices
  rng.shuffle(edit numbers)
  for i, number in numbers { vertices[number] = mesh.vertices[i] }
  var triangles = mesh.triangles.map(t => [numbers[t[0]], numbers[t[1]], numbers[t[2]]])
  rng.shuffle(edit triangles)
  Mesh { vertices, triangles }
}
