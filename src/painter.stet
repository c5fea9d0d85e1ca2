// Paints one part's faces onto a canvas, a face at a time.

import cpu/simd
import ./canvas { Canvas, Layer }
import ./layout { Face }
import ./pixel { Pixel, alpha_of, clear, is_premultiplied, over }
import ./point { Side, subpixels }
import ./rig { Piece }
import ./sliver_geometry { Place }
import ./spans { Spans, Vertex, covers, covers_within_box, signed_area }
import ./texture { Lanes, Ramp, Sampling, lanes }

// What one part is painted with. A pixel is given the layer's number if the paint there is solid.
internal data Painter { piece: read Piece, sampling: Sampling, layer: Layer }

// Whether a face is one of this part's triangles.
internal spec fn Painter.has(self, face: Face) -> Bool { face.triangle < @piece.triangles.size }

// The paint that a face shows at a pixel, which is clear if it doesn't cover that. This is the rule
// that the code is checked against, so it doesn't share `ramps` with it.
internal spec fn Painter.paint_at(self, face: Face, x: Int, y: Int) -> Pixel {
  opaque

  claim is_premultiplied(result)

  spec area = signed_area(face.corners[0], face.corners[1], face.corners[2])
  if not @has(face) or area == 0 or not covers(face.corners, x, y) { return clear }

  spec source = @source_of(face)
  spec u = Ramp(face.corners, [source[0].x, source[1].x, source[2].x], @sampling)
  spec v = Ramp(face.corners, [source[0].y, source[1].y, source[2].y], @sampling)
  @piece.texture.paint_at(@sampling, u.at(x, y), v.at(x, y))
}

// Returns where a face is on its part's bitmap.
inline fn Painter.source_of(self, face: Face) -> [Vertex; 3] {
  proved require @has(face)
  claim every k in 0..3 {
    result[k] == @piece.vertices[@piece.triangles[face.triangle][k]]
  }

  [a, b, c] = @piece.triangles[face.triangle]
  [@piece.vertices[a], @piece.vertices[b], @piece.vertices[c]]
}

// Returns how the position on the bitmap changes across a face, in x and in y.
internal inline fn Painter.ramps(self, face: Face) -> (Ramp, Ramp) {
  proved require @has(face), not face.is_flat()

  [a, b, c] = @source_of(face)
  (Ramp(face.corners, [a.x, b.x, c.x], @sampling), Ramp(face.corners, [a.y, b.y, c.y], @sampling))
}

// Returns the paint at one pixel that a face covers.
internal fn Painter.sample(self, face: Face, x: Int, y: Int) -> Pixel {
  proved require @has(face), covers(face.corners, x, y)
  claim result == @paint_at(face, x, y)

  proof covers_within_box(face.corners, x, y)
  (u, v) = @ramps(face)
  @piece.texture.sample(@sampling, u.along(x, y, 1), v.along(x, y, 1))[0]
}

// Whether some paint has been blended into a pixel, just once.
spec fn has_gained(
  canvas: Canvas,
  before: Canvas,
  painter: Painter,
  paint: Pixel,
  x: Int,
  y: Int,
) -> Bool {
  canvas.color_at(x, y) == over(paint, before.color_at(x, y))
    and canvas.layer_at(x, y)
      == if alpha_of(paint) >= painter.piece.solid_alpha {
        painter.layer
      } else {
        before.layer_at(x, y)
      }
}

internal simd fn Painter.paint(self, edit canvas: Canvas, face: Face) {
  proved require @has(face)
  proved require every corner in face.corners {
    corner.x <= canvas.width * subpixels and corner.y <= canvas.height * subpixels
  }

  claim canvas.width == old canvas.width and canvas.height == old canvas.height

  // Each pixel that the triangle covers is blended once, and no other is touched.
  claim every x: Int {
    every y: Int {
      if covers(face.corners, x, y) {
        has_gained(canvas, old canvas, self, @paint_at(face, x, y), x, y)
      } else {
        canvas.matches_at(old canvas, x, y)
      }
    }
  }

  simd.enable_gathers()
  prove every x: Int {
    every y: Int {
      if covers(face.corners, x, y) { canvas.has(x, y) and not face.is_flat() }
    }
  } by {
    covers_within_box(face.corners, x, y)
  }

  if face.is_flat() { return }

  (u, v) = @ramps(face)

  var spans = Spans(face.corners) else return
  for row in spans.row..spans.end_row {
    invariant spans.row == row and spans.corners == face.corners
    invariant every x: Int {
      every y: Int {
        if y < row and covers(face.corners, x, y) {
          has_gained(canvas, old canvas, self, @paint_at(face, x, y), x, y)
        } else {
          canvas.matches_at(old canvas, x, y)
        }
      }
    }

    (from, to) = spans.next()
    if from < to { @paint_span(edit canvas, u, v, row, from, to) }
  }
}

// Paints a face, but leaves some of its pixels as they were. It paints those too, and then puts
// them back, since they're few, and so the vector loop that every face goes through needn't test
// for them.
internal fn Painter.paint_around(self, edit canvas: Canvas, face: Face, spared: [Place]) {
  proved require every place in spared { covers(face.corners, place.0, place.1) }
  proved require @has(face)
  proved require every corner in face.corners {
    corner.x <= canvas.width * subpixels and corner.y <= canvas.height * subpixels
  }

  claim canvas.width == old canvas.width and canvas.height == old canvas.height
  claim every x: Int {
    every y: Int {
      if covers(face.corners, x, y) and not spared.has((x, y)) {
        has_gained(canvas, old canvas, self, @paint_at(face, x, y), x, y)
      } else {
        canvas.matches_at(old canvas, x, y)
      }
    }
  }

  prove every place in spared { canvas.has(place.0, place.1) } by {
    covers_within_box(face.corners, place.0, place.1)
  }

  kept = spared.map(
    ((x, y)) => (canvas.colors[y * canvas.width + x], canvas.layers[y * canvas.width + x])
  )
  @paint(edit canvas, face)
  spec painted = canvas
  for i, (column, row) in spared {
    invariant canvas.width == old canvas.width
      and canvas.height == old canvas.height
      and every x: Int {
        every y: Int {
          if spared[..i].has((x, y)) {
            canvas.matches_at(old canvas, x, y)
          } else {
            canvas.matches_at(painted, x, y)
          }
        }
      }

    canvas.set(column, row, kept[i].0, kept[i].1)
  }
}

inline fn Painter.paint_span(
  self,
  edit canvas: Canvas,
  u: Ramp,
  v: Ramp,
  row: Side,
  from: Side,
  to: Side,
) {
  proved require row < canvas.height, from < to <= canvas.width
  proved require every x in from..to { @piece.texture.has(u.at(x, row), v.at(x, row)) }

  claim canvas.width == old canvas.width and canvas.height == old canvas.height
  claim every x: Int {
    every y: Int {
      if y == row and from <= x < to {
        has_gained(
          canvas,
          old canvas,
          self,
          @piece.texture.paint_at(@sampling, u.at(x, y), v.at(x, y)),
          x,
          y,
        )
      } else {
        canvas.matches_at(old canvas, x, y)
      }
    }
  }

  var column = from
  while column < to {
    invariant every x: Int {
      every y: Int {
        if y == row and from <= x < min(column, to) {
          has_gained(
            canvas,
            old canvas,
            self,
            @piece.texture.paint_at(@sampling, u.at(x, y), v.at(x, y)),
            x,
            y,
          )
        } else {
          canvas.matches_at(old canvas, x, y)
        }
      }
    }

    count = u32(min(to - column, lanes))
    paint =
      @piece.texture.sample(@sampling, u.along(column, row, count), v.along(column, row, count))
    @paint_block(edit canvas, paint, count, column, row)
    column += lanes
  }
}

inline fn Painter.paint_block(
  self,
  edit canvas: Canvas,
  paint: Lanes,
  count: u32,
  column: Side,
  row: Side,
) {
  proved require row < canvas.height, column + count <= canvas.width, count <= lanes

  claim canvas.width == old canvas.width and canvas.height == old canvas.height
  claim every x: Int {
    every y: Int {
      if y == row and column <= x < column + count {
        has_gained(canvas, old canvas, self, paint[x - column], x, y)
      } else {
        canvas.matches_at(old canvas, x, y)
      }
    }
  }

  at = row * canvas.width + column
  lay(paint, count, self, edit canvas.colors[at..at + lanes], edit canvas.layers[at..at + lanes])
}

// Blends the first `count` lanes into the buffers, and writes the others back as they were.
inline fn lay(
  paint: Lanes,
  count: u32,
  painter: Painter,
  edit colors: [Pixel],
  edit layers: [Layer],
) {
  require colors.size == lanes, layers.size == lanes

  claim every k in 0..lanes {
    colors[k] == if k < count { over(paint[k], (old colors)[k]) } else { (old colors)[k] }
  }

  claim every k in 0..lanes {
    layers[k]
      == if k < count and alpha_of(paint[k]) >= painter.piece.solid_alpha {
        painter.layer
      } else {
        (old layers)[k]
      }
  }

  var kept = paint
  for k in 0..lanes {
    kept[k] = if u32(k) < count { paint[k] } else { clear }
  }

  for k in 0..lanes { colors[k] = over(kept[k], colors[k]) }
  for k in 0..lanes {
    layers[k] = if alpha_of(kept[k]) >= painter.piece.solid_alpha {
      painter.layer
    } else {
      layers[k]
    }
  }
}
