// Puts a pose on a canvas. The canvas moves with the pose, so after this nothing can tell where the
// pose was.

part proofs/layout

import ./boxes { Area }
import ./brush { Weight }
import ./canvas { Layer, background }
import ./joins { Center, Circle, Radius, max_radius }
import ./point { Point, Side, Waterline, first_pixel_from, max_side, subpixels }
import ./rig { MountedJoint, Piece, Pose, Rig, mount_moves }
import ./spans { Vertex, signed_area }

// `meshes` has the faces of each part in `order`. `circles` has each of the rig's joints, or none
// where one of its parts is hidden. `first_sunken_row` may be above or below the canvas.
internal data Layout {
  width: Side,
  height: Side,
  order: List<Int>,
  meshes: List<List<Face>>,
  circles: List<Circle?>,
  first_sunken_row: Int?,
}

// A triangle that has area in the pose: its index in its part's mesh, and its place on the canvas.
internal data Face { triangle: Size, corners: [Vertex; 3] }

internal inline fn Face.is_flat(self) -> Bool {
  signed_area(@corners[0], @corners[1], @corners[2]) == 0
}

// Whether a layout can be drawn with a rig.
internal spec fn Layout.suits(self, rig: Rig) -> Bool {
  rig.has_parts(@order)
    and @meshes.size == @order.size <= rig.pieces.size
    and (every position, mesh in @meshes {
      are_faces_of(mesh, rig.pieces[@order[position]]) and keeps_margin(mesh, @width, @height, 0)
    })
    and @joins_its_layers()
}

internal spec fn Layout.joins_its_layers(self) -> Bool {
  every found in @circles {
    if found is some(circle) {
      background < circle.layer <= @order.size and background < circle.other <= @order.size
    }
  }
}

internal spec fn Layout.is_sunken(self, row: Int) -> Bool {
  @first_sunken_row is some(first) and row >= first
}

internal fn piece_of(rig: Rig, layout: Layout, layer: Layer) -> read Piece {
  proved require rig.has_parts(layout.order), background < layer <= layout.order.size

  rig.pieces[layout.order[Int(layer) - 1]]
}

internal spec fn are_faces_of(mesh: [Face], piece: Piece) -> Bool {
  every face in mesh { face.triangle < piece.triangles.size }
}

internal spec fn keeps_margin(mesh: [Face], width: Int, height: Int, margin: Int) -> Bool {
  every face in mesh {
    every corner in face.corners {
      margin * subpixels <= corner.x <= (width - margin) * subpixels
        and margin * subpixels <= corner.y <= (height - margin) * subpixels
    }
  }
}

// Whether the part that's at this position in the pose's order has such a triangle.
spec fn has_triangle(rig: Rig, pose: Pose, position: Int, triangle: Int) -> Bool {
  0 <= position < pose.order.size
    and 0 <= pose.order[position] < rig.pieces.size
    and 0 <= triangle < rig.pieces[pose.order[position]].triangles.size
}

// Where the pose puts one of that triangle's corners.
internal spec fn corner_of(rig: Rig, pose: Pose, position: Int, triangle: Int, k: Int) -> Point {
  require rig.fits(pose), has_triangle(rig, pose, position, triangle), 0 <= k < 3

  spec part = pose.order[position]
  pose.vertices[part][rig.pieces[part].triangles[triangle][k]]
}

// Whether the pose draws that triangle, which it does if the triangle has area there.
internal spec fn draws(rig: Rig, pose: Pose, position: Int, triangle: Int) -> Bool {
  rig.fits(pose)
    and has_triangle(rig, pose, position, triangle)
    and not are_in_line(
      corner_of(rig, pose, position, triangle, 0),
      corner_of(rig, pose, position, triangle, 1),
      corner_of(rig, pose, position, triangle, 2),
    )
}

spec fn are_in_line(a: Point, b: Point, c: Point) -> Bool {
  opaque

  a.subpixel_x * (b.subpixel_y - c.subpixel_y)
      + b.subpixel_x * (c.subpixel_y - a.subpixel_y)
      + c.subpixel_x * (a.subpixel_y - b.subpixel_y)
    == 0
}

// The corners can be anywhere, so the products need more than 64 bits.
inline fn has_area(a: Point, b: Point, c: Point) -> Bool {
  claim result == not are_in_line(a, b, c)

  i128(b.subpixel_x - a.subpixel_x) * (c.subpixel_y - a.subpixel_y)
    != i128(c.subpixel_x - a.subpixel_x) * (b.subpixel_y - a.subpixel_y)
}

// Whether every corner that's drawn is in an area, and at least `margin` pixels from its sides.
internal spec fn surrounds(area: Area, margin: Int, rig: Rig, pose: Pose) -> Bool {
  rig.fits(pose) and every position: Int {
    every triangle: Int {
      every k in 0..3 {
        if draws(rig, pose, position, triangle) {
          is_inside(corner_of(rig, pose, position, triangle, k), area, margin)
        }
      }
    }
  }
}

spec fn is_inside(point: Point, area: Area, margin: Int) -> Bool {
  (area.left + margin) * subpixels <= point.subpixel_x <= (area.right - margin) * subpixels
    and (area.top + margin) * subpixels <= point.subpixel_y <= (area.bottom - margin) * subpixels
}

// Returns the pixels that hold every triangle to be drawn and a margin, or none if there's nothing
// to draw.
internal fn canvas_area(rig: Rig, pose: Pose, margin: Side) -> Area? {
  proved require rig.fits(pose), rig.has_parts(pose.order)

  claim (result is none) == every position: Int {
    every triangle: Int { not draws(rig, pose, position, triangle) }
  }

  claim if result is some(area) { is_in_range(area) and surrounds(area, margin, rig, pose) }

  // It's the smallest that does.
  claim if result is some(area) {
    every other: Area {
      if surrounds(other, margin, rig, pose) { is_within(area, other) }
    }
  }

  var found: Area? = none
  for position, part in pose.order {
    for t, [a, b, c] in rig.pieces[part].triangles {
      invariant is_area_so_far(found, margin, rig, pose, position, t)

      posed = pose.vertices[part]
      prove posed[a] == corner_of(rig, pose, position, t, 0)
        and posed[b] == corner_of(rig, pose, position, t, 1)
        and posed[c] == corner_of(rig, pose, position, t, 2)
      if not has_area(posed[a], posed[b], posed[c]) { continue }
      area =
        around(posed[a], margin).union(around(posed[b], margin).union(around(posed[c], margin)))
      found = area.union(found else area)
    }
  }

  found
}

// Whether no part that has a triangle drawn is heavier than this, and one is as heavy.
internal spec fn is_heaviest(weight: Int, rig: Rig, pose: Pose) -> Bool {
  is_heaviest_before(weight, rig, pose, pose.order.size)
}

spec fn is_heaviest_before(weight: Int, rig: Rig, pose: Pose, end: Int) -> Bool {
  (every position: Int {
    every triangle: Int {
      if position < end and draws(rig, pose, position, triangle) {
        rig.pieces[pose.order[position]].weight <= weight
      }
    }
  })
    and (weight == 0 or any position: Int {
      any triangle: Int {
        draws(rig, pose, position, triangle) and rig.pieces[pose.order[position]].weight == weight
      }
    })
}

// Returns the largest weight of the parts that have a triangle drawn, or 0 if none does.
internal fn heaviest_drawn(rig: Rig, pose: Pose) -> Weight {
  proved require rig.fits(pose), rig.has_parts(pose.order)
  claim is_heaviest(result, rig, pose)

  var heaviest: Weight = 0
  for position, part in pose.order {
    if is_drawn(rig, pose, position) { heaviest = max(heaviest, rig.pieces[part].weight) }
  }

  heaviest
}

fn is_drawn(rig: Rig, pose: Pose, position: Size) -> Bool {
  proved require rig.fits(pose), rig.has_parts(pose.order), position < pose.order.size
  claim result == any triangle: Int { draws(rig, pose, position, triangle) }

  part = pose.order[position]
  posed = pose.vertices[part]
  for [a, b, c] in rig.pieces[part].triangles {
    if has_area(posed[a], posed[b], posed[c]) { return true }
  }

  false
}

spec fn is_in_range(area: Area) -> Bool {
  spec limit = (1 << 32) + max_side
  -limit <= area.left <= area.right <= limit and -limit <= area.top <= area.bottom <= limit
}

internal spec fn is_within(inner: Area, outer: Area) -> Bool {
  outer.left <= inner.left
    and outer.top <= inner.top
    and inner.right <= outer.right
    and inner.bottom <= outer.bottom
}

inline fn around(point: Point, margin: Side) -> Area {
  Area {
    left: point.subpixel_x.floor_div(subpixels) - margin,
    top: point.subpixel_y.floor_div(subpixels) - margin,
    right: point.subpixel_x.ceil_div(subpixels) + margin,
    bottom: point.subpixel_y.ceil_div(subpixels) + margin,
  }
}

// Whether each part has the layer that the order gives it, or `background` if it's hidden.
internal spec fn are_layers_of(layers: [Layer], rig: Rig, order: [Int]) -> Bool {
  layers.size == rig.pieces.size
    and rig.has_parts(order)
    and (every position, part in order { layers[part] == position + 1 })
    and every part, layer in layers {
      layer == background or (layer <= order.size and order[layer - 1] == part)
    }
}

// Whether this is the pose, measured from the area's corner.
internal spec fn Layout.is_of(self, rig: Rig, pose: Pose, layers: [Layer], area: Area) -> Bool {
  rig.fits(pose)
    and are_layers_of(layers, rig, pose.order)
    and @width == area.right - area.left
    and @height == area.bottom - area.top
    and @order == pose.order
    and @meshes.size == pose.order.size
    and (every position, mesh in @meshes { is_mesh_of(mesh, rig, pose, position, area) })
    and is_first_sunken(@first_sunken_row, pose.waterline, area)
    and @circles.size == rig.joints.size
    and every i, joint in rig.joints { is_circle_of(@circles[i], joint, pose, layers, area) }
}

spec fn is_first_sunken(found: Int?, waterline: Waterline?, area: Area) -> Bool {
  line = waterline else return found is none
  found is some(row) and line.sinks(area.top + row) and not line.sinks(area.top + row - 1)
}

// Whether a mesh has just the triangles that are drawn of one part, in their order.
spec fn is_mesh_of(mesh: [Face], rig: Rig, pose: Pose, position: Int, area: Area) -> Bool {
  require rig.fits(pose), rig.has_parts(pose.order), 0 <= position < pose.order.size

  spec count = rig.pieces[pose.order[position]].triangles.size
  spec drawn = drawn_triangles(rig, pose, position, count)
  mesh.size == drawn.size and every i, face in mesh {
    face.triangle == drawn[i] and is_face_of(face, rig, pose, position, area)
  }
}

// Those of a part's first `count` triangles that are drawn.
spec fn drawn_triangles(rig: Rig, pose: Pose, position: Int, count: Int) -> [Int] {
  decreases max(count, 0)

  if count <= 0 { return [] }
  spec earlier = drawn_triangles(rig, pose, position, count - 1)
  if draws(rig, pose, position, count - 1) { earlier + [count - 1] } else { earlier }
}

spec fn is_face_of(face: Face, rig: Rig, pose: Pose, position: Int, area: Area) -> Bool {
  draws(rig, pose, position, face.triangle) and every k in 0..3 {
    spec corner = face.corners[k]
    point_of(corner.x, corner.y, area, corner_of(rig, pose, position, face.triangle, k))
  }
}

spec fn point_of(x: Int, y: Int, area: Area, point: Point) -> Bool {
  point.subpixel_x == area.left * subpixels + x and point.subpixel_y == area.top * subpixels + y
}

spec fn is_circle_of(
  found: Circle?,
  joint: MountedJoint,
  pose: Pose,
  layers: [Layer],
  area: Area,
) -> Bool {
  if not joint.center.fits(pose) { return false }

  spec layer = layers.get(joint.center.part) else background
  spec other = layers.get(joint.other) else background
  circle = found else return layer == background or other == background
  layer != background
    and other != background
    and circle.layer == layer
    and circle.other == other
    and point_of(circle.center.x, circle.center.y, area, joint.center.position(pose))
    and circle.radius == scaled_radius(joint.radius, pose.joint_scale)
}

internal fn Layout.new(rig: Rig, pose: Pose, layers: [Layer], area: Area) -> Layout {
  proved require are_layers_of(layers, rig, pose.order), surrounds(area, 0, rig, pose)
  proved require 0 <= area.right - area.left <= max_side, 0 <= area.bottom - area.top <= max_side
  claim result.is_of(rig, pose, layers, area)

  Layout {
    width: area.right - area.left,
    height: area.bottom - area.top,
    order: pose.order,
    meshes: List.filled_by(pose.order.size, position => posed_mesh(rig, pose, position, area)),
    circles: List.filled_by(rig.joints.size, i => posed_circle(rig, pose, i, layers, area)),
    first_sunken_row: pose.waterline.map(line => first_pixel_from(line.subpixel_y) - area.top),
  }
}

fn posed_mesh(rig: Rig, pose: Pose, position: Size, area: Area) -> List<Face> {
  proved require rig.has_parts(pose.order),
    position < pose.order.size,
    surrounds(area, 0, rig, pose)
  proved require area.right - area.left <= max_side, area.bottom - area.top <= max_side
  claim is_mesh_of(result, rig, pose, position, area)

  part = pose.order[position]
  (posed, triangles) = (pose.vertices[part], rig.pieces[part].triangles)
  var faces = List<Face>()
  faces.reserve_exact(triangles.count(([a, b, c]) => has_area(posed[a], posed[b], posed[c])))
  for triangle, [a, b, c] in triangles {
    spec drawn = drawn_triangles(rig, pose, position, triangle)

    invariant faces.size == drawn.size and every i, face in faces {
      face.triangle == drawn[i] and is_face_of(face, rig, pose, position, area)
    }

    if not has_area(posed[a], posed[b], posed[c]) { continue }
    corners = [on_canvas(posed[a], area), on_canvas(posed[b], area), on_canvas(posed[c], area)]
    faces.push(Face { triangle, corners })
  }

  faces
}

fn posed_circle(rig: Rig, pose: Pose, index: Size, layers: [Layer], area: Area) -> Circle? {
  proved require rig.fits(pose), are_layers_of(layers, rig, pose.order), index < rig.joints.size
  claim is_circle_of(result, rig.joints[index], pose, layers, area)

  joint = rig.joints[index]
  (layer, other) = (layers[joint.center.part], layers[joint.other])
  if layer == background or other == background { return none }

  at = joint.center.position(pose)
  center = Center {
    x: at.subpixel_x - area.left * subpixels,
    y: at.subpixel_y - area.top * subpixels,
  }

  Circle { layer, other, center, radius: scaled_radius(joint.radius, pose.joint_scale) }
}

fn scaled_radius(pixels: F64, scale: F64) -> Radius {
  (pixels * scale * F64(subpixels)).round().to_int_clamped(0, max_radius)
}

inline fn on_canvas(point: Point, area: Area) -> Vertex {
  Vertex { x: point.subpixel_x - area.left * subpixels, y: point.subpixel_y - area.top * subpixels }
}
