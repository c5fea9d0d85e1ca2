// Random figures, with folds, mirrored and collapsed triangles, and clear and translucent paint.

import cutout {
  Bitmap, Brush, Color, Joint, Mesh, Part, Pin, Point, Pose, Rig, Sampling, Sprite, Style,
  Waterline,
}
import random { Rng }

pub data Scene {
  parts: List<Part>,
  foot: Pin,
  joints: List<Joint>,
  pose: Pose,
  style: Style,
  brush: BrushSettings? = none,
}

// What a brush is made from, for the plain renderer to read. The lengths are in subpixels.
pub data BrushSettings { outer: Int, inner: Int, taper: Int, lean: (Int, Int) }

pub fn Scene.draw(self) -> Sprite {
  var style = @style
  if @brush is some(BrushSettings { outer, inner, taper, lean }) {
    style.brush = Brush(F64(outer) / 256.0, F64(inner) / 256.0, F64(taper) / 256.0, lean)
  }

  cutout.draw(Rig(@parts, @foot, @joints), @pose, style)
}

pub fn any_scene(seed: u32) -> Scene {
  var rng = random.new(seed)
  parts = List.filled_by(1 + rng.below(4), _ => any_part(edit rng))

  // A coarse step puts many edges on the centers of pixels, and samples on the boundaries of
  // texels.
  step = pick(edit rng, [1, 64, 128, 256])
  vertices = parts.map(part => any_placement(edit rng, part.mesh, step))
  var order = List.filled_by(parts.size, i => i).filter(_ => rng.chance(0.9))
  rng.shuffle(edit order)
  style = Style {
    ink: any_color(edit rng, 0.7),
    line_width: pick(edit rng, [0, 1, 1, 2, 3, 5]),
    sampling: pick(edit rng, Sampling.all),
  }

  joints = List.filled_by(rng.below(3 * parts.size - 2), _ => any_joint(edit rng, parts))
  pose = Pose { vertices, order, joint_scale: pick(edit rng, [1.0, 1.0, 0.5, 2.0]) }
  Scene { foot: any_pin(edit rng, parts), parts, joints, pose, style }
}

pub fn pick<T: Copy>(edit rng: Rng, choices: [T]) -> T { choices[rng.below(choices.size)] }

pub fn any_color(edit rng: Rng, solid_share: F64) -> Color {
  [red, green, blue, alpha] = rng.bytes(4) else panic("there are four")
  Color {
    red,
    green,
    blue,
    alpha: if rng.chance(solid_share) { 255 } else { pick(edit rng, [0, 0, 127, 128, alpha]) },
  }
}

fn any_part(edit rng: Rng) -> Part {
  solid_share = pick(edit rng, [0.0, 0.7, 1.0])
  bitmap =
    Bitmap.painted(1 + rng.below(9), 1 + rng.below(9), (_, _) => any_color(edit rng, solid_share))
  var mesh = Mesh.grid(bitmap, 1 + rng.below(2), 1 + rng.below(2))
  for edit triangle in mesh.triangles { rng.shuffle(edit triangle) }
  Part { bitmap, mesh, solid_alpha: pick(edit rng, [u8(1), 128, 128, 255]) }
}

fn any_pin(edit rng: Rng, parts: [Part]) -> Pin {
  part = rng.below(parts.size)
  bitmap = parts[part].bitmap
  Pin {
    part,
    at: Point {
      subpixel_x: rng.below(bitmap.width * 256 + 1),
      subpixel_y: rng.below(bitmap.height * 256 + 1),
    },
  }
}

fn any_joint(edit rng: Rng, parts: [Part]) -> Joint {
  center = any_pin(edit rng, parts)
  other = (center.part + 1 + rng.below(parts.size - 1)) % parts.size
  Joint { center, other, radius: F64(rng.below(25)) / 2.0 }
}

// Turns, stretches and shears a mesh, and shakes its vertices. The result is near the origin.
fn any_placement(edit rng: Rng, mesh: Mesh, step: Int) -> List<Point> {
  matrix = List.filled_by(4, _ => rng.below(9) - 4)
  (x, y) = (rng.below(2048) - 1024, rng.below(2048) - 1024)
  shake = pick(edit rng, [1, 256, 1024])
  mesh.vertices.map(p => Point {
    subpixel_x: (
      (matrix[0] * p.subpixel_x + matrix[1] * p.subpixel_y) / 2 + x + rng.below(shake)
    ).round_down(step),
    subpixel_y: (
      (matrix[2] * p.subpixel_x + matrix[3] * p.subpixel_y) / 2 + y + rng.below(shake)
    ).round_down(step),
  })
}

// Returns the scene with its pose that many times as wide and as tall.
pub fn Scene.stretched(self, across: Int, down: Int) -> Scene {
  var scene = self
  for edit points in scene.pose.vertices {
    points =
      points.map(p => Point { subpixel_x: p.subpixel_x * across, subpixel_y: p.subpixel_y * down })
  }

  scene
}

// Returns the scene with a brush up to `widest` pixels wide, and other weights and inks for some
// parts. Round numbers come up often, since they make lines tie.
pub fn Scene.brushed(self, edit rng: Rng, widest: Int) -> Scene {
  var scene = self
  for edit part in scene.parts {
    part.weight = pick(edit rng, [100, 100, 100, 0, 50, 400, rng.below(401)])
    if rng.chance(0.7) { part.ink = any_color(edit rng, 0.6) }
  }

  step = pick(edit rng, [1, 128, 256])
  scene.brush = BrushSettings {
    outer: rng.between(256, widest * 256).round_up(step),
    inner: rng.between(256, widest * 256).round_up(step),
    taper: if rng.chance(0.6) { rng.below(4096) } else { pick(edit rng, [0, 1, 2048, 262_144]) },
    lean: any_lean(edit rng),
  }

  scene
}

// It's often as long as a lean can be.
fn any_lean(edit rng: Rng) -> (Int, Int) {
  right = pick(edit rng, [0, 0, 100, -100, 60, -80, rng.between(-100, 100)])
  most = (10_000 - right * right).isqrt()
  (right, pick(edit rng, [0, most, -most, rng.between(-most, most)]))
}

// Returns the scene with paint that's seldom solid by itself, but often is in two layers.
pub fn Scene.faded(self, edit rng: Rng) -> Scene {
  var scene = self
  for edit part in scene.parts {
    part.solid_alpha = pick(edit rng, [u8(128), 128, 100, 129, 255])
    rgba = List.filled_by(part.bitmap.rgba.size, i => {
      byte = part.bitmap.rgba[i]
      if i % 4 == 3 { min(byte, pick(edit rng, [u8(1), 63, 64, 64, 127, 140])) } else { byte }
    })

    part.bitmap = Bitmap(part.bitmap.width, part.bitmap.height, rgba)
  }

  scene
}

// Returns the scene with its vertices drawn to within a few subpixels of a coarse lattice of
// pixels' centers. So many triangles are slivers that have pixels in them, often in a thicker fold.
pub fn Scene.creased(self, edit rng: Rng) -> Scene {
  var scene = self
  (step, shake) = (256 * rng.between(1, 6), rng.between(1, 5))
  for edit points in scene.pose.vertices {
    points = points.map(p => Point {
      subpixel_x: p.subpixel_x.round_down(step) + 128 + rng.between(-shake, shake),
      subpixel_y: p.subpixel_y.round_down(step) + 128 + rng.between(-shake, shake),
    })
  }

  scene
}

// Returns the scene with each part on a grid of up to 288 triangles, and placed anew.
pub fn Scene.finely_cut(self, edit rng: Rng) -> Scene {
  var scene = self
  for index, edit part in scene.parts {
    part.mesh = Mesh.grid(part.bitmap, rng.between(4, 12), rng.between(4, 12))
    scene.pose.vertices[index] = any_placement(edit rng, part.mesh, 1)
  }

  scene
}

// Returns the scene with a waterline near one of its vertices, and often on a row's centers.
pub fn Scene.flooded(self, edit rng: Rng) -> Scene {
  vertex = pick(edit rng, pick(edit rng, @pose.vertices))
  row = vertex.subpixel_y.floor_div(256) + rng.between(-3, 3)
  fraction = pick(edit rng, [0, 127, 128, 129, rng.below(256)])
  Scene {
    ..self,
    pose: Pose { ..@pose, waterline: Waterline { subpixel_y: row * 256 + fraction } },
  }
}

// Returns the scene with a triangle added to some meshes, which the pose shrinks to a point or a
// line anywhere within 2^31 pixels. It covers half of its bitmap, but comes last, so it has no pin.
pub fn Scene.with_collapsed(self, edit rng: Rng) -> Scene {
  var scene = self
  for index, edit part in scene.parts {
    if rng.chance(0.3) { continue }
    (width, height) = (F64(part.bitmap.width), F64(part.bitmap.height))
    first = part.mesh.vertices.size
    part.mesh.vertices.extend([Point(0.0, 0.0), Point(width, 0.0), Point(0.0, height)])
    part.mesh.triangles.push([first, first + 1, first + 2])

    (x, y) = (any_distance(edit rng), any_distance(edit rng))
    (right, down) = (any_distance(edit rng), any_distance(edit rng))
    for _ in 0..3 {
      steps = pick(edit rng, [0, 0, 1, -2, 3])
      scene.pose.vertices[index].push(Point {
        subpixel_x: x + steps * right,
        subpixel_y: y + steps * down,
      })
    }
  }

  scene
}

// In subpixels. Each order of magnitude is as likely as the next.
fn any_distance(edit rng: Rng) -> Int {
  most = 1 << rng.below(38)
  rng.between(-most, most)
}
