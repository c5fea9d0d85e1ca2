// Takes a pose through each stage: checking, painting, inking and cropping.

part rules/moving, rules/wading, proofs/render

import ./boxes { Area }
import ./brush { more_weight_needs_more_room, swell_of }
import ./canvas { Layer, background }
import ./layout {
  Layout, are_layers_of, area_moves, canvas_area, faces_are_no_heavier, heaviest_drawn,
  heaviest_stays, keeps_margin, layout_stays, layout_suits_rig, surrounds,
}
import ./picture
import ./pixel { clear }
import ./point { Side, Waterline, max_side }
import ./rig { Pose, Rig, is_magnitude, mount_moves }
import ./sprite { Sprite, crop_moves, cut_keeps_pixels, is_near }
import ./style { Style }

// Each number is the index of the part that's at fault.
pub type BadPose =
  | wrong_part_count
  | wrong_vertex_count(Int)
  | no_such_part(Int)
  | repeated_part(Int)
  | bad_joint_scale
  | too_large
  | foot_too_far
  | bad_line_width

BadPose is Shown {
  fn text(self) -> Text {
    match self {
      :wrong_part_count => "a pose needs one list of vertices for each part of its rig"
      :wrong_vertex_count(part) =>
        "the pose and part {part}'s mesh have different numbers of vertices"
      :no_such_part(part) => "the pose's order has part {part}, which doesn't exist"
      :repeated_part(part) => "the pose's order has part {part} twice"
      :bad_joint_scale => "the pose's joint scale is negative or isn't finite"
      :too_large => "with its outline, the pose is more than {max_side} pixels across or down"
      :foot_too_far => "the foot is more than 2^32 pixels from the sprite"
      :bad_line_width => "the style's line width has to be from 0 to {max_side} pixels"
    }
  }
}

pub fn draw(rig: Rig, pose: Pose, style: Style) -> Sprite fails BadPose {
  // It refuses a pose that's faulty or too large, or a bad line width, and nothing else unless the
  // foot is far away.
  claim if not is_pose_of(pose, rig) {
    fails
  } else if not style.is_usable() {
    fails :bad_line_width
  } else {
    match canvas_area(rig, pose, room_for_lines(rig, pose, style)) {
      none => succeeds
      some(area) => if area.right - area.left > max_side or area.bottom - area.top > max_side {
        fails :too_large
      } else {
        succeeds
          or (fails :foot_too_far and not is_near(rig.foot.position(pose), area.left, area.top))
      }
    }
  }

  // The sprite is cut from the picture that the pose calls for.
  claim if succeeds {
    match canvas_area(rig, pose, room_for_lines(rig, pose, style)) {
      none => result.image.width == 0 and result.image.height == 0
      some(area) => {
        spec layers = layer_of_each_part(rig, pose.order)
        spec placed = Layout(rig, pose, layers, area)
        spec drawn = picture.picture(rig, placed, style)
        placed.is_of(rig, pose, layers, area)
          and picture.is_picture(drawn, rig, placed, style)
          and result.is_cut_from(drawn, area.left, area.top, pose.order)
      }
    }
  }

  // The foot is where the mesh has carried it.
  claim if succeeds {
    result.stands_at(rig.foot.position(pose))
      and rig.foot.anchor.is_at(rig.foot.position(pose), pose.vertices[rig.foot.part])
  }

  check_vertices(rig, pose)
  if not is_magnitude(pose.joint_scale) { fail :bad_joint_scale }
  layers = layer_of_each_part(rig, pose.order)
  if style.brush is none and not (0 <= style.line_width <= max_side) { fail :bad_line_width }

  foot = rig.foot.position(pose)
  area = canvas_area(rig, pose, room_for_lines(rig, pose, style)) else return sprite.empty(foot)
  if area.right - area.left > max_side or area.bottom - area.top > max_side { fail :too_large }

  placed = Layout(rig, pose, layers, area)
  proof layout_has_room(placed, rig, pose, layers, area, style)
  canvas = picture.picture(rig, placed, style)
  proof picture.picture_is_sound(canvas, rig, placed, style)
  sprite.crop(canvas, area.left, area.top, foot, pose.order) catch _ { fail :foot_too_far }
}

// Returns how many pixels the outline needs on each side of a pose.
fn room_for_lines(rig: Rig, pose: Pose, style: Style) -> Side {
  proved require rig.fits(pose), rig.has_parts(pose.order), style.is_usable()
  claim if style.brush is some(brush) {
    result == (256 + 2 * swell_of(brush.outer, heaviest_drawn(rig, pose))).ceil_div(256)
  } else {
    result == style.line_width
  }

  if style.brush is some(brush) { brush.room(heaviest_drawn(rig, pose)) } else { style.line_width }
}

spec fn is_pose_of(pose: Pose, rig: Rig) -> Bool {
  rig.fits(pose)
    and is_order(pose.order, rig)
    and pose.joint_scale.is_finite()
    and pose.joint_scale >= 0.0
}

fn check_vertices(rig: Rig, pose: Pose) fails BadPose {
  claim succeeds == rig.fits(pose)
  claim if pose.vertices.size != rig.pieces.size {
    fails :wrong_part_count
  } else if fails reason {
    reason is :wrong_vertex_count(part)
      and 0 <= part < rig.pieces.size
      and pose.vertices[part].size != rig.pieces[part].vertices.size
      and every i in 0..part { pose.vertices[i].size == rig.pieces[i].vertices.size }
  }

  if pose.vertices.size != rig.pieces.size { fail :wrong_part_count }
  for part, piece in rig.pieces {
    if pose.vertices[part].size != piece.vertices.size { fail :wrong_vertex_count(part) }
  }
}

// Whether an order has only the rig's parts, and none of them twice.
spec fn is_order(order: [Int], rig: Rig) -> Bool {
  rig.has_parts(order) and every j in 0..order.size {
    every i in 0..j { order[i] != order[j] }
  }
}

// A part that the order leaves out gets `background`.
fn layer_of_each_part(rig: Rig, order: [Int]) -> List<Layer> fails BadPose {
  claim succeeds == is_order(order, rig)
  claim if succeeds {
    are_layers_of(result, rig, order) and order.size <= rig.pieces.size
  }

  var layers = List.filled(rig.pieces.size, background)
  for position, part in order {
    invariant are_layers_of(layers, rig, order[..position])

    // Each part is only given a layer once, so there are enough numbers.
    invariant layers.count(layer => layer != background) == position

    if not (0 <= part < layers.size) { fail :no_such_part(part) }
    if layers[part] != background { fail :repeated_part(part) }
    layers[part] = u16(position + 1)
  }

  layers
}
