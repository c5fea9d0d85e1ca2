// Random figures that are built as real ones are: about a dozen limbs on hand-cut meshes, which
// hang from a few sockets, so that several meet at each.

import cutout { Bitmap, Color, Joint, Part, Pin, Point, Pose, Sampling, Style }
import random { Rng }
import ./cuts { any_spot, hand_cut }
import ./model
import ./scenes { Scene, any_color, any_scene, pick }

// A painting is up to `longest` pixels on a side, and the line is one of `line_widths`.
pub fn any_hero(seed: u32, longest: Int, line_widths: [Int]) -> Scene {
  var rng = random.new(seed)
  step = pick(edit rng, [1, 1, 64, 128])
  parts = List.filled_by(rng.between(9, 16), _ => any_limb(edit rng, longest, step))
  var order = List.filled_by(parts.size, i => i).filter(_ => rng.chance(0.95))
  rng.shuffle(edit order)
  var scene = Scene {
    foot: any_pin(edit rng, parts, rng.below(parts.size)),
    parts,
    joints: [],
    pose: Pose { vertices: [], order, joint_scale: pick(edit rng, [1.0, 1.0, 0.5, 2.0]) },
    style: Style {
      ink: any_color(edit rng, 0.7),
      line_width: pick(edit rng, line_widths),
      sampling: pick(edit rng, Sampling.all),
    },
  }

  // Each socket lists the pins that are at it, beginning with the one that the others hang from.
  var sockets = List<List<Pin>>()
  for index, part in scene.parts {
    pivot = any_pin(edit rng, scene.parts, index)
    var place = Point(0.0, 0.0)
    if index > 0 {
      if index == 1 or rng.chance(0.3) {
        sockets.push([any_pin(edit rng, scene.parts, rng.below(index))])
      }

      edit socket = sockets[rng.below(sockets.size)]
      place = model.position(scene, socket[0])
      socket.push(pivot)
    }

    scene.pose.vertices.push(any_swing(edit rng, part.mesh.vertices, pivot.at, place, step))
  }

  scene.joints = sockets.flat_map(pins => any_joints(edit rng, pins, longest))
  scene
}

// An oval with a soft edge and some specks, or else a bitmap that's painted right to its sides.
fn any_limb(edit rng: Rng, longest: Int, step: Int) -> Part {
  var sides = [rng.between(longest / 2, longest), rng.between(2, longest / 3)]
  rng.shuffle(edit sides)
  [width, height] = sides
  (is_oval, solid_share) = (rng.chance(0.7), pick(edit rng, [0.9, 1.0, 1.0]))
  bitmap = Bitmap.painted(width, height, (x, y) => {
    color = any_color(edit rng, solid_share)
    out = (F64(2 * x + 1) / F64(width) - 1.0).hypot(F64(2 * y + 1) / F64(height) - 1.0)
    opacity = if is_oval { ((1.1 - out) * 1000.0).to_int_clamped(0, 255) } else { 255 }
    Color { ..color, alpha: min(color.alpha, u8(opacity)) }
  })

  Part {
    mesh: hand_cut(edit rng, bitmap, pick(edit rng, [0, 40]), step),
    bitmap,
    solid_alpha: pick(edit rng, [u8(1), 128, 128, 255]),
  }
}

fn any_pin(edit rng: Rng, parts: [Part], part: Int) -> Pin {
  Pin { part, at: any_spot(edit rng, parts[part].mesh, 1).1 }
}

// Turns a mesh on its pivot, which goes to `place`. It may also be bent, scaled and mirrored.
fn any_swing(edit rng: Rng, points: [Point], pivot: Point, place: Point, step: Int) -> List<Point> {
  (angle, bend) = (rng.float() * 6.3, pick(edit rng, [0.0, 0.0, 0.02, -0.1]))
  (across, down) = (pick(edit rng, [1.0, 1.0, -1.0, 0.4]), pick(edit rng, [1.0, 1.0, 1.3]))
  points.map(point => {
    (x, y) = ((point.x() - pivot.x()) * across, (point.y() - pivot.y()) * down)
    turn = angle + bend * x.hypot(y)
    posed = Point(
      place.x() + x * turn.cos() - y * turn.sin(),
      place.y() + x * turn.sin() + y * turn.cos(),
    )
    Point {
      subpixel_x: posed.subpixel_x.round_down(step),
      subpixel_y: posed.subpixel_y.round_down(step),
    }
  })
}

// Each two parts at a socket get no joint, one, or one from each side.
fn any_joints(edit rng: Rng, pins: [Pin], longest: Int) -> List<Joint> {
  var joints = List<Joint>()
  for center in pins {
    for other in pins {
      if center.part != other.part and rng.chance(0.5) {
        joints.push(Joint { center, other: other.part, radius: F64(rng.below(longest)) / 4.0 })
      }
    }
  }

  joints
}

// A test that calls this runs once with each kind of figure.
pub fn scene_or_hero(seed: u32) -> Scene {
  if each(true, false) { any_scene(seed) } else { any_hero(seed, 20, [0, 1, 2, 7]) }
}

pub fn with_pen_or_brush(seed: u32) -> Scene {
  var rng = random.new(seed)
  scene = scene_or_hero(seed)
  if each(true, false) { scene } else { scene.brushed(edit rng, 4) }
}

pub fn any_wader(seed: u32) -> Scene {
  var rng = random.new(seed)
  scene = with_pen_or_brush(seed).flooded(edit rng)
  if rng.chance(0.3) { scene.faded(edit rng) } else { scene }
}
