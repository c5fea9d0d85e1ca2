// A character's parts, checked once and prepared for drawing many poses.

import ./anchor { Anchor, anchor_moves, are_runs_of, is_triangle, runs_of }
import ./bitmap { Bitmap, Color }
import ./brush { Weight, max_weight }
import ./canvas { SolidAlpha }
import ./mesh { Mesh }
import ./point { OutOfRange, Point, Waterline, subpixels }
import ./runs { Runs }
import ./spans { Vertex }
import ./texture { Texture }

// The part-number buffer has 16 bits, and 0 is the background.
internal const max_parts = 65_535

// The part's outline goes around the paint that has at least `solid_alpha`, which can't be 0.
// Fainter paint is still blended. Lower it for a veil that should have a line of its own.
//
// Only a brush uses the rest. `weight` scales the swell of the part's lines, in percent from 0 to
// 400, and `ink` replaces the style's. With clear ink, a part draws no line on other parts, and its
// share of the outline has the style's ink.
pub data Part {
  bitmap: Bitmap,
  mesh: Mesh,
  solid_alpha: u8 = 128,
  weight: Int = 100,
  ink: Color? = none,
}

// A point on a part's bitmap, which moves with the part's mesh. It can be up to 1/64 of a pixel off
// the mesh, and then stands for the mesh's nearest point. Parts are numbered from 0.
pub data Pin { part: Int, at: Point }

// Joins the part that `center` is on to the part `other`. No line is drawn between the two within
// `radius` pixels of the center.
pub data Joint { center: Pin, other: Int, radius: F64 }

// `vertices` has a list for each part, which says where each vertex of its mesh goes. `order` lists
// the parts to draw, from back to front. `joint_scale` multiplies each joint's radius, for a pose
// that's larger or smaller than the paintings. No paint shows on or below a `waterline`.
pub data Pose {
  vertices: List<List<Point>>,
  order: List<Int>,
  joint_scale: F64 = 1.0,
  waterline: Waterline? = none,
}

pub type Rig {
  internal readonly pieces: List<Piece>,
  internal readonly foot: Mount,
  internal readonly joints: List<MountedJoint>,
}
  claim @pieces.size <= max_parts and @foot.is_on(@pieces)
  claim every joint in @joints {
    joint.center.is_on(@pieces) and 0 <= joint.other < @pieces.size
  }

// A Part that has been checked.
internal type Piece {
  internal readonly texture: Texture,
  internal readonly vertices: List<Vertex>,
  internal readonly triangles: List<[Int; 3]>,
  internal readonly solid_alpha: SolidAlpha,
  internal readonly weight: Weight,
  internal readonly ink: Color?,
  runs: Runs,
}
  claim every vertex in @vertices { @texture.has(vertex.x, vertex.y) }
  claim every triangle in @triangles { is_triangle(triangle, @vertices.size) }
  claim are_runs_of(@runs, @vertices, @triangles)

internal spec fn Piece.is_from(self, part: Part) -> Bool {
  @texture.is_from(part.bitmap)
    and @triangles == part.mesh.triangles
    and @solid_alpha == part.solid_alpha
    and @weight == part.weight
    and @ink == part.ink
    and @vertices.size == part.mesh.vertices.size
    and every i, point in part.mesh.vertices {
      @vertices[i].x == point.subpixel_x and @vertices[i].y == point.subpixel_y
    }
}

// A Pin that has been found on its mesh.
internal data Mount { part: Int, anchor: Anchor }

internal spec fn Mount.is_on(self, pieces: [Piece]) -> Bool {
  0 <= @part < pieces.size and pieces[@part].triangles.has(@anchor.vertices)
}

internal spec fn Mount.is_from(self, pin: Pin, pieces: [Piece]) -> Bool {
  @part == pin.part
    and @is_on(pieces)
    and @anchor.marks(
      pin.at.subpixel_x,
      pin.at.subpixel_y,
      pieces[@part].vertices,
      pieces[@part].triangles,
    )
}

internal data MountedJoint { center: Mount, other: Int, radius: F64 }

internal spec fn MountedJoint.is_from(self, joint: Joint, pieces: [Piece]) -> Bool {
  @center.is_from(joint.center, pieces)
    and @other == joint.other
    and identical(@radius, joint.radius)
}

// Each number is the index of the part or the joint that's at fault.
pub type BadRig =
  | too_many_parts
  | empty_bitmap(Int)
  | vertex_off_bitmap(Int)
  | no_such_vertex(Int)
  | bad_weight(Int)
  | foot_off_mesh
  | joint_off_mesh(Int)
  | bad_joint_partner(Int)
  | bad_joint_radius(Int)
  | bad_solid_alpha(Int)

BadRig is Shown {
  fn text(self) -> Text {
    match self {
      :too_many_parts => "a rig can have at most {max_parts} parts"
      :empty_bitmap(part) => "part {part}'s bitmap has no pixels"
      :vertex_off_bitmap(part) => "part {part}'s mesh has a vertex outside its bitmap"
      :no_such_vertex(part) => "part {part}'s mesh has a triangle with a vertex that doesn't exist"
      :bad_weight(part) => "part {part}'s weight has to be from 0 to {max_weight} percent"
      :foot_off_mesh => "the foot isn't on the mesh of the part that it names"
      :joint_off_mesh(joint) => "joint {joint}'s center isn't on the mesh of the part that it names"
      :bad_joint_partner(joint) => "joint {joint} needs two different parts of the rig"
      :bad_joint_radius(joint) => "joint {joint}'s radius is negative or isn't finite"
      :bad_solid_alpha(part) => "part {part}'s solid level has to be from 1 to 255"
    }
  }
}

pub fn Rig.new(parts: [Part], foot: Pin, joints: [Joint] = []) -> Rig fails BadRig {
  // The rig has the meshes, the foot and the joints that it was given.
  claim if succeeds {
    result.pieces.size == parts.size and every i, part in parts { result.pieces[i].is_from(part) }
  }

  claim if succeeds { result.foot.is_from(foot, result.pieces) }
  claim if succeeds {
    result.joints.size == joints.size
      and every i, joint in joints { result.joints[i].is_from(joint, result.pieces) }
  }

  if parts.size > max_parts { fail :too_many_parts }

  pieces = List.filled_by(parts.size, i => prepare(parts[i], i))
  Rig {
    foot: mount(foot, parts, pieces) else fail :foot_off_mesh,
    joints: List.filled_by(joints.size, i => mount_joint(joints[i], i, parts, pieces)),
    pieces,
  }
}

fn prepare(part: Part, index: Int) -> Piece fails BadRig {
  claim if succeeds { result.is_from(part) }

  if part.bitmap.width == 0 or part.bitmap.height == 0 { fail :empty_bitmap(index) }

  vertices = part.mesh.vertices.map(
    point => on_bitmap(point, part.bitmap) else fail BadRig.vertex_off_bitmap(index)
  )
  for triangle in part.mesh.triangles {
    if not triangle.all(i => 0 <= i < vertices.size) { fail :no_such_vertex(index) }
  }

  Piece {
    texture: Texture(part.bitmap),
    runs: runs_of(vertices, part.mesh.triangles),
    vertices,
    triangles: part.mesh.triangles,
    solid_alpha: SolidAlpha.of(part.solid_alpha) else fail :bad_solid_alpha(index),
    weight: Weight.of(part.weight) else fail :bad_weight(index),
    ink: part.ink,
  }
}

fn on_bitmap(point: Point, bitmap: Bitmap) -> Vertex? {
  (x, y) = (point.subpixel_x, point.subpixel_y)
  if 0 <= x <= bitmap.width * subpixels and 0 <= y <= bitmap.height * subpixels {
    Vertex { x, y }
  } else {
    none
  }
}

fn mount(pin: Pin, parts: [Part], pieces: [Piece]) -> Mount? {
  require parts.size == pieces.size
  claim if result is some(found) { found.is_from(pin, pieces) }

  part = try parts.get(pin.part)
  piece = pieces[pin.part]
  at = try on_bitmap(pin.at, part.bitmap)
  Mount { part: pin.part, anchor: try Anchor.find(at, piece.vertices, piece.triangles, piece.runs) }
}

fn mount_joint(joint: Joint, index: Int, parts: [Part], pieces: [Piece]) -> MountedJoint
    fails BadRig {
  require parts.size == pieces.size
  claim if succeeds {
    result.is_from(joint, pieces) and 0 <= result.other < pieces.size
  }

  center = mount(joint.center, parts, pieces) else fail :joint_off_mesh(index)
  if not (0 <= joint.other < parts.size) or joint.other == center.part {
    fail :bad_joint_partner(index)
  }

  if not is_magnitude(joint.radius) { fail :bad_joint_radius(index) }
  MountedJoint { center, other: joint.other, radius: joint.radius }
}

internal fn is_magnitude(number: F64) -> Bool { number.is_finite() and number >= 0.0 }

// Whether a pose says where each vertex of each part goes.
internal spec fn Rig.fits(self, pose: Pose) -> Bool {
  pose.vertices.size == @pieces.size
    and every part, piece in @pieces { pose.vertices[part].size == piece.vertices.size }
}

internal spec fn Rig.has_parts(self, order: [Int]) -> Bool {
  every part in order { 0 <= part < @pieces.size }
}

internal spec fn Mount.fits(self, pose: Pose) -> Bool {
  0 <= @part < pose.vertices.size and is_triangle(@anchor.vertices, pose.vertices[@part].size)
}

internal fn Mount.position(self, pose: Pose) -> Point {
  proved require @fits(pose)
  claim @anchor.is_at(result, pose.vertices[@part])

  @anchor.position(pose.vertices[@part])
}

// Returns a pose to start from. Each part lies as it does on its bitmap, with the first at the
// back.
pub fn Rig.rest_pose(self) -> Pose {
  claim @fits(result)

  Pose {
    vertices: @pieces.map(piece => piece.vertices.map(v => Point {
      subpixel_x: v.x,
      subpixel_y: v.y,
    })),
    order: List.filled_by(@pieces.size, i => i),
  }
}

// Whether this is another pose, moved by whole pixels.
pub spec fn Pose.is_moved(self, from: Pose, right: Int, down: Int) -> Bool {
  @has_moved_parts(from, right, down)
    and @waterline?.subpixel_y == from.waterline.map(line => line.subpixel_y + down * subpixels)
}

// The same, whatever the two waterlines are.
internal spec fn Pose.has_moved_parts(self, from: Pose, right: Int, down: Int) -> Bool {
  @order == from.order
    and identical(@joint_scale, from.joint_scale)
    and @vertices.size == from.vertices.size
    and every part, points in from.vertices {
      @vertices[part].size == points.size
        and every i, point in points { @vertices[part][i].is_moved(point, right, down) }
    }
}

// Returns the pose moved by whole pixels, with its waterline.
pub fn Pose.moved(self, right: Int, down: Int) -> Pose fails OutOfRange {
  claim if succeeds { result.is_moved(self, right, down) }

  Pose {
    ..self,
    vertices: @vertices.map(points => points.map(point => point.moved(right, down))),
    waterline: @waterline.map(line => line.moved(down)),
  }
}

internal proof fn mount_moves(pin: Mount, pose: Pose, moved: Pose, right: Int, down: Int) {
  require pin.fits(pose), moved.has_moved_parts(pose, right, down)
  claim pin.fits(moved) and pin.position(moved).is_moved(pin.position(pose), right, down)

  anchor_moves(pin.anchor, pose.vertices[pin.part], moved.vertices[pin.part], right, down)
}
