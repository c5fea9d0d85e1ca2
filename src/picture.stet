// Paints and inks a pose that has been laid out.

part hairlines
part joint_paint
part proofs/joint_paint
part proofs/picture

import ./bitmap { Color }
import ./brush { Brush }
import ./brush_lines { Brushwork, brushed_pixel_is_sound, ink_with_brush }
import ./canvas { Canvas, Layer, LayerMap, Painter, background, is_in_margin, is_sound_pixel }
import ./joins { Center, Circle, Radius, is_in_circle, reaches }
import ./layout { Face, Layout, are_faces_of, keeps_margin, piece_of }
import ./mesh { run_length, run_range }
import ./patch { Patch, Window, around_circle, around_triangle, is_unclaimed, nowhere, unclaimed }
import ./pen_lines { ink_with_pen, with_pen }
import ./pixel { Pixel, alpha_of, clear, over, over_is_exact, premultiplied }
import ./point { Side }
import ./rig { Piece, Rig, max_parts }
import ./rim
import ./slivers { Place, grazed_by, grazes, is_sliver, is_thin, slivers_only_graze }
import ./spans { Vertex, covers, covers_within_box }
import ./texture { Sampling }

// `line_width` is from 0 to 16,384 pixels, and 0 draws no lines. A `brush` takes its place.
pub data Style {
  ink: Color = Color { red: 0, green: 0, blue: 0 },
  line_width: Int = 2,
  sampling: Sampling = :smooth,
  brush: Brush? = none,
}

internal spec fn Style.is_usable(self) -> Bool { @brush is not none or 0 <= @line_width <= 16_384 }

// What's at one pixel.
internal data Dot { color: Pixel, layer: Layer }

// A pixel once the first `count` parts of the order have been painted, from back to front.
internal spec fn painted(
  rig: Rig,
  layout: Layout,
  sampling: Sampling,
  count: Int,
  x: Int,
  y: Int,
) -> Dot {
  decreases max(count, 0)

  if count <= 0 or count > min(layout.order.size, max_parts) {
    return Dot { color: clear, layer: background }
  }

  spec behind = painted(rig, layout, sampling, count - 1, x, y)
  piece = rig.pieces.get(layout.order[count - 1]) else return behind
  mesh = layout.meshes.get(count - 1) else return behind
  with_triangles(behind, piece, mesh, sampling, u16(count), mesh.size, x, y)
}

// A pixel once the first `count` triangles of one part have been painted over it. Each that covers
// it blends its paint in once, and claims it for the part's layer if that paint is solid. But in a
// hairline fold, one stands for the others.
spec fn with_triangles(
  behind: Dot,
  piece: Piece,
  mesh: [Face],
  sampling: Sampling,
  layer: Layer,
  count: Int,
  x: Int,
  y: Int,
) -> Dot {
  decreases max(count, 0)

  if count <= 0 or count > mesh.size { return behind }

  spec dot = with_triangles(behind, piece, mesh, sampling, layer, count - 1, x, y)
  spec face = mesh[count - 1]
  spec work = Paintwork { piece, sampling, layer }
  if face.triangle >= piece.triangles.size or not work.blends(mesh, count - 1, x, y) { return dot }

  spec paint = painter_for(piece, sampling, layer)
    .paint_at(source_of(piece, face.triangle), face.corners, x, y)
  Dot {
    color: over(paint, dot.color),
    layer: if alpha_of(paint) >= piece.solid_alpha { layer } else { dot.layer },
  }
}

// A pixel before it's inked. One that's sunken has no paint, and belongs to no part.
internal spec fn uninked(rig: Rig, layout: Layout, sampling: Sampling, x: Int, y: Int) -> Dot {
  if layout.is_sunken(y) { return Dot { color: clear, layer: background } }
  Dot {
    color: painted(rig, layout, sampling, layout.order.size, x, y).color,
    layer: owner(rig, layout, sampling, layout.circles.size, x, y),
  }
}

spec fn is_uninked(canvas: Canvas, rig: Rig, layout: Layout, sampling: Sampling) -> Bool {
  canvas.width == layout.width and canvas.height == layout.height and every x: Int {
    every y: Int { dot_at(canvas, x, y) == uninked(rig, layout, sampling, x, y) }
  }
}

spec fn dot_at(canvas: Canvas, x: Int, y: Int) -> Dot {
  Dot { color: canvas.color_at(x, y), layer: canvas.layer_at(x, y) }
}

// A pixel's color in the end.
internal spec fn with_ink(
  paint: Pixel,
  map: LayerMap,
  rig: Rig,
  layout: Layout,
  style: Style,
  x: Int,
  y: Int,
) -> Pixel {
  if style.brush is some(brush) {
    spec work = Brushwork { brush, ink: style.ink, rig, layout }
    work.inked(paint, map, work.line_at(map, x, y), x, y)
  } else if style.line_width == 0 {
    paint
  } else {
    with_pen(paint, map, layout, style.ink, style.line_width, x, y)
  }
}

// Whether a canvas has exactly the paint, the part numbers and the ink that a layout calls for.
// That goes for the pixels outside it too, so nothing is cut off.
internal spec fn is_picture(canvas: Canvas, rig: Rig, layout: Layout, style: Style) -> Bool {
  every x: Int {
    every y: Int {
      spec dot = uninked(rig, layout, style.sampling, x, y)
      canvas.layer_at(x, y) == dot.layer
        and canvas.color_at(x, y)
          == with_ink(dot.color, canvas.layer_map(), rig, layout, style, x, y)
    }
  }
}

// Whether a layout can be drawn with a rig, and leaves room for a style's lines.
internal spec fn has_room_for(layout: Layout, rig: Rig, style: Style) -> Bool {
  brush = style.brush else return style.is_usable() and layout.suits(rig, style.line_width)
  layout.suits(rig, 0) and every position, mesh in layout.meshes {
    spec room = brush.room(rig.pieces[layout.order[position]].weight)
    keeps_margin(mesh, layout.width, layout.height, room)
  }
}

internal fn picture(rig: Rig, layout: Layout, style: Style) -> Canvas {
  proved require has_room_for(layout, rig, style)
  claim is_picture(result, rig, layout, style)

  var canvas = paint_parts(rig, layout, style.sampling)
  close_joints(edit canvas, rig, layout, style.sampling)

  // This comes before the ink, so that the outline closes along the waterline.
  if layout.first_sunken_row is some(row) { canvas.clear_from(row) }
  prove is_uninked(canvas, rig, layout, style.sampling)

  if style.brush is some(brush) {
    work = Brushwork { brush, ink: style.ink, rig, layout }
    proof brush_has_room(canvas, work, style)
    ink_with_brush(edit canvas, work)
  } else if style.line_width > 0 {
    proof pen_has_room(canvas, rig, layout, style)
    ink_with_pen(edit canvas, layout, style.ink, style.line_width)
  }

  canvas
}

fn paint_parts(rig: Rig, layout: Layout, sampling: Sampling) -> Canvas {
  proved require layout.suits(rig, 0)

  claim result.width == layout.width and result.height == layout.height
  claim every x: Int {
    every y: Int {
      dot_at(result, x, y) == painted(rig, layout, sampling, layout.order.size, x, y)
    }
  }

  var canvas = Canvas(layout.width, layout.height)
  for position, part in layout.order {
    // The parts behind this one have been painted.
    invariant every x: Int {
      every y: Int {
        dot_at(canvas, x, y) == painted(rig, layout, sampling, position, x, y)
      }
    }

    paint_part(edit canvas, rig.pieces[part], layout.meshes[position], sampling, u16(position + 1))
  }

  canvas
}

fn paint_part(edit canvas: Canvas, piece: Piece, mesh: [Face], sampling: Sampling, layer: Layer) {
  proved require are_faces_of(mesh, piece), keeps_margin(mesh, canvas.width, canvas.height, 0)

  claim canvas.width == old canvas.width and canvas.height == old canvas.height
  claim every x: Int {
    every y: Int {
      dot_at(canvas, x, y)
        == with_triangles(dot_at(old canvas, x, y), piece, mesh, sampling, layer, mesh.size, x, y)
    }
  }

  painter = painter_for(piece, sampling, layer)
  spared = Paintwork { piece, sampling, layer }.spared_places(mesh)
  for t, face in mesh {
    invariant every x: Int {
      every y: Int {
        dot_at(canvas, x, y)
          == with_triangles(dot_at(old canvas, x, y), piece, mesh, sampling, layer, t, x, y)
      }
    }

    source = source_of(piece, face.triangle)
    match spared {
      none => canvas.paint(painter, source, face.corners)
      some(places) => canvas.paint_around(places[t], painter, source, face.corners)
    }
  }
}

fn painter_for(piece: Piece, sampling: Sampling, layer: Layer) -> Painter {
  claim identical(result.texture, piece.texture) and result.solid_alpha == piece.solid_alpha
  claim result.sampling == sampling and result.layer == layer

  Painter { texture: piece.texture, sampling, layer, solid_alpha: piece.solid_alpha }
}

// Returns where a triangle is on its part's bitmap.
fn source_of(piece: Piece, triangle: Size) -> [Vertex; 3] {
  require triangle < piece.triangles.size
  claim every k in 0..3 { result[k] == piece.vertices[piece.triangles[triangle][k]] }

  [a, b, c] = piece.triangles[triangle]
  [piece.vertices[a], piece.vertices[b], piece.vertices[c]]
}

// Where a joint's paint is solid together, a pixel that isn't sunken is never background. It
// belongs to one of the two parts, or to one that's nearer than the farther of them.
internal proof fn solid_joints_are_closed(
  canvas: Canvas,
  rig: Rig,
  layout: Layout,
  style: Style,
  circle: Circle,
  x: Int,
  y: Int,
) {
  require is_picture(canvas, rig, layout, style), layout.joins_its_layers()
  require layout.circles.has(circle), is_solid_together(rig, layout, style.sampling, circle, x, y)
  require not layout.is_sunken(y)

  claim canvas.layer_at(x, y) >= min(circle.layer, circle.other) > background

  owner_is_nearest(rig, layout, style.sampling, layout.circles.size, x, y)
}
