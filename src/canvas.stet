// The color buffer and the part-number buffer that a pose is painted into.

import ./pixel { Pixel, alpha_of, clear, over }
import ./point { Side }
import ./spans { Vertex, each_span, signed_area }
import ./texture { Ramp, Sampling, Texture }

// Parts are numbered in the order they're painted, from 1, so that a nearer one has a larger
// number.
pub type Layer = u16

pub const background: Layer = 0

pub data Canvas { width: Side, height: Side, colors: List<Pixel>, layers: List<Layer> }

pub fn Canvas.new(width: Side, height: Side) -> Canvas {
  size = width * height
  Canvas { width, height, colors: List.filled(size, clear), layers: List.filled(size, background) }
}

pub fn Canvas.layer_row(self, row: Int) -> [Layer] { @layers[row * @width..][..@width] }

// A pixel is given the layer's number if the paint there has at least `solid_alpha`.
pub data Brush { texture: read Texture, sampling: Sampling, layer: Layer, solid_alpha: u8 }

// Paints the triangle `source` of the brush's texture onto the triangle `corners` of the canvas.
pub fn Canvas.paint(edit self, brush: Brush, source: [Vertex; 3], corners: [Vertex; 3]) {
  if signed_area(corners[0], corners[1], corners[2]) == 0 { return }

  u = Ramp(corners, [source[0].x, source[1].x, source[2].x])
  v = Ramp(corners, [source[0].y, source[1].y, source[2].y])
  each_span(corners, (row, from, to) => {
    for column in from..to {
      paint = brush.texture.sample(brush.sampling, u.at(column, row), v.at(column, row))
      at = row * @width + column
      @colors[at] = over(paint, @colors[at])
      if alpha_of(paint) >= brush.solid_alpha { @layers[at] = brush.layer }
    }
  })
}
