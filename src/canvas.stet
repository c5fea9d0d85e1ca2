// The color buffer and the part-number buffer that a pose is painted into.

import cpu/simd
import ./pixel { Pixel, alpha_of, clear, over }
import ./point { Side }
import ./spans { Spans, Vertex, signed_area }
import ./texture { Lanes, Ramp, Sampling, Texture, lanes }

// Parts are numbered in the order they're painted, from 1, so that a nearer one has a larger
// number.
pub type Layer = u16

pub const background: Layer = 0

// The most pixels that any stage reads at once.
pub const block = 32

// Each buffer has spare room at its end, so that a block can start at any pixel.
pub data Canvas { width: Side, height: Side, colors: List<Pixel>, layers: List<Layer> }

pub fn Canvas.new(width: Side, height: Side) -> Canvas {
  size = width * height + block
  Canvas { width, height, colors: List.filled(size, clear), layers: List.filled(size, background) }
}

pub fn Canvas.layer_row(self, row: Int) -> [Layer] { @layers[row * @width..][..@width] }

// It's never 0, since clear paint mustn't claim a pixel.
pub type SolidAlpha = u8 where it > 0

// A pixel is given the layer's number if the paint there has at least `solid_alpha`.
pub data Brush { texture: read Texture, sampling: Sampling, layer: Layer, solid_alpha: SolidAlpha }

// Paints the triangle `source` of the brush's texture onto the triangle `corners` of the canvas.
pub simd fn Canvas.paint(edit self, brush: Brush, source: [Vertex; 3], corners: [Vertex; 3]) {
  proved require every corner in source { brush.texture.has(corner.x, corner.y) }

  simd.enable_gathers()
  if signed_area(corners[0], corners[1], corners[2]) == 0 { return }

  u = Ramp(corners, [source[0].x, source[1].x, source[2].x])
  v = Ramp(corners, [source[0].y, source[1].y, source[2].y])
  var spans = Spans(corners) else return
  for row in spans.row..spans.end_row {
    invariant spans.row == row and spans.corners == corners

    (from, to) = spans.next()
    for column in from..to by lanes {
      count = u32(min(to - column, lanes))
      paint = brush.texture.sample(
        brush.sampling,
        u.along(column, row, count),
        v.along(column, row, count),
      )
      at = row * @width + column
      lay(paint, count, brush, edit @colors[at..at + lanes], edit @layers[at..at + lanes])
    }
  }
}

// Blends the first `count` lanes into the buffers, and writes the others back as they were.
inline fn lay(paint: Lanes, count: u32, brush: Brush, edit colors: [Pixel], edit layers: [Layer]) {
  require colors.size == lanes, layers.size == lanes

  var kept = paint
  for k in 0..lanes {
    kept[k] = if u32(k) < count { paint[k] } else { clear }
  }

  for k in 0..lanes { colors[k] = over(kept[k], colors[k]) }
  for k in 0..lanes {
    layers[k] = if alpha_of(kept[k]) >= brush.solid_alpha { brush.layer } else { layers[k] }
  }
}
