// Takes a pose through each stage: checking, painting, inking and cropping.

import ./bitmap { Color }
import ./canvas { Brush, Canvas, Layer, background }
import ./ink { Pen }
import ./joins { Joins, max_radius }
import ./pixel { premultiplied }
import ./point { Point, Side, max_side, subpixels }
import ./rig { Pose, Rig, is_magnitude }
import ./spans { Vertex }
import ./sprite { Area, Sprite }
import ./texture { Sampling }

// `line_width` is in pixels, and 0 draws no lines.
pub data Style {
  ink: Color = Color { red: 0, green: 0, blue: 0 },
  line_width: Side = 2,
  sampling: Sampling = :smooth,
}

// Each number is the index of the part that's at fault.
pub type BadPose =
  | wrong_part_count
  | wrong_vertex_count(Int)
  | no_such_part(Int)
  | repeated_part(Int)
  | bad_joint_scale
  | too_large
  | foot_too_far

BadPose is Shown {
  fn text(self) -> Text {
    match self {
      :wrong_part_count => "a pose needs one list of vertices for each part of its rig"
      :wrong_vertex_count(part) =>
        "the pose and part {part}'s mesh have different numbers of vertices"
      :no_such_part(part) => "the pose's order has part {part}, which doesn't exist"
      :repeated_part(part) => "the pose's order has part {part} twice"
      :bad_joint_scale => "the pose's joint scale is negative or isn't finite"
      :too_large => "with its outline, the pose is more than {max_side} pixels across or down"
      :foot_too_far => "the foot is more than 2^32 pixels from the sprite"
    }
  }
}

pub fn draw(rig: Rig, pose: Pose, style: Style) -> Sprite fails BadPose {
  check_vertices(rig, pose)
  if not is_magnitude(pose.joint_scale) { fail :bad_joint_scale }
  layers = layer_of_each_part(rig, pose)
  foot = rig.foot.position(pose)
  area = canvas_area(rig, pose, style.line_width) else return sprite.empty(foot)
  (width, height) = (area.right - area.left, area.bottom - area.top)
  if width > max_side or height > max_side { fail :too_large }

  var canvas = Canvas(width, height)
  for part in pose.order {
    piece = rig.pieces[part]
    posed = pose.vertices[part]
    brush = Brush {
      texture: piece.texture,
      sampling: style.sampling,
      layer: layers[part],
      solid_alpha: piece.solid_alpha,
    }

    for [a, b, c] in piece.triangles {
      source = [piece.vertices[a], piece.vertices[b], piece.vertices[c]]
      canvas.paint(brush, source, [
        on_canvas(posed[a], area),
        on_canvas(posed[b], area),
        on_canvas(posed[c], area),
      ])
    }
  }

  if style.line_width > 0 {
    pen = Pen(premultiplied(style.ink), style.line_width)
    ink.outline(edit canvas, pen, posed_joins(rig, pose, layers, area))
  }

  sprite.crop(canvas, area.left, area.top, foot, pose.order) catch _ { fail :foot_too_far }
}

fn check_vertices(rig: Rig, pose: Pose) fails BadPose {
  claim succeeds == rig.fits(pose)

  if pose.vertices.size != rig.pieces.size { fail :wrong_part_count }
  for part, piece in rig.pieces {
    if pose.vertices[part].size != piece.vertices.size { fail :wrong_vertex_count(part) }
  }
}

// A part that the pose leaves out gets `background`.
fn layer_of_each_part(rig: Rig, pose: Pose) -> List<Layer> fails BadPose {
  var layers = List.filled(rig.pieces.size, background)
  for position, part in pose.order {
    edit layer = layers.get(part) else fail :no_such_part(part)
    if layer != background { fail :repeated_part(part) }
    layer = u16(position + 1)
  }

  layers
}

// Returns the pixels that hold every triangle to be drawn and a margin, or none if there are no
// triangles.
fn canvas_area(rig: Rig, pose: Pose, margin: Side) -> Area? {
  var left = Int.max_value()
  var top = Int.max_value()
  var right = Int.min_value()
  var bottom = Int.min_value()
  for part in pose.order {
    for triangle in rig.pieces[part].triangles {
      for index in triangle {
        point = pose.vertices[part][index]
        (left, right) = (min(left, point.subpixel_x), max(right, point.subpixel_x))
        (top, bottom) = (min(top, point.subpixel_y), max(bottom, point.subpixel_y))
      }
    }
  }

  if left > right { return none }
  Area {
    left: left.floor_div(subpixels) - margin,
    top: top.floor_div(subpixels) - margin,
    right: right.ceil_div(subpixels) + margin,
    bottom: bottom.ceil_div(subpixels) + margin,
  }
}

fn posed_joins(rig: Rig, pose: Pose, layers: [Layer], area: Area) -> Joins {
  proved require rig.fits(pose)

  var posed = Joins(pose.order.size)
  for joint in rig.joints {
    (a, b) = (layers[joint.center.part], layers[joint.other])
    if a == background or b == background { continue }

    radius =
      (joint.radius * pose.joint_scale * F64(subpixels)).round().to_int_clamped(0, max_radius)
    posed.add(a, b, on_canvas(joint.center.position(pose), area), radius)
  }

  posed
}

// The area moves with the pose, so after this nothing can tell where the pose was.
fn on_canvas(point: Point, area: Area) -> Vertex {
  Vertex { x: point.subpixel_x - area.left * subpixels, y: point.subpixel_y - area.top * subpixels }
}
