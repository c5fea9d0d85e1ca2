// The color buffer and the part-number buffer that a pose is painted into.

import cpu/simd
import ./pixel { Pixel, alpha_of, clear, is_premultiplied, over }
import ./point { Side, subpixels }
import ./sliver_geometry { Place }
import ./spans { Spans, Vertex, covers, covers_within_box, signed_area }
import ./texture { Lanes, Ramp, Sampling, Texture, lanes }

// Parts are numbered in the order they're painted, from 1, so that a nearer one has a larger
// number.
pub type Layer = u16

pub const background: Layer = 0

// The most pixels that any stage reads at once.
pub const block = 32

// Each buffer has spare room at its end, so that a block can start at any pixel.
pub data Canvas { width: Side, height: Side, colors: List<Pixel>, layers: List<Layer> }
  where colors.size == width * height + block and layers.size == colors.size

pub spec fn Canvas.has(self, x: Int, y: Int) -> Bool { 0 <= x < @width and 0 <= y < @height }

// Outside the canvas, all is clear background.
pub spec fn Canvas.color_at(self, x: Int, y: Int) -> Pixel {
  if @has(x, y) { @colors.get(y * @width + x) else clear } else { clear }
}

pub spec fn Canvas.layer_at(self, x: Int, y: Int) -> Layer { @layer_map().at(x, y) }

// The part-number buffer by itself, which inking reads and doesn't change.
pub spec data LayerMap { width: Int, height: Int, layers: [Layer] }

pub spec fn Canvas.layer_map(self) -> LayerMap {
  LayerMap { width: @width, height: @height, layers: @layers }
}

pub spec fn LayerMap.at(self, x: Int, y: Int) -> Layer {
  if 0 <= x < @width and 0 <= y < @height {
    @layers.get(y * @width + x) else background
  } else {
    background
  }
}

pub spec fn are_neighbors(x: Int, y: Int, next_x: Int, next_y: Int) -> Bool {
  (next_x - x).abs() + (next_y - y).abs() == 1
}

pub spec fn is_in_margin(width: Int, height: Int, margin: Int, x: Int, y: Int) -> Bool {
  margin <= x < width - margin and margin <= y < height - margin
}

// Whether no layer is past `last`, and there's a border of background that's `margin` wide.
pub spec fn LayerMap.is_within(self, last: Int, margin: Int) -> Bool {
  every x: Int {
    every y: Int {
      @at(x, y) == background
        or (@at(x, y) <= last and margin <= x < @width - margin and margin <= y < @height - margin)
    }
  }
}

// The same, whatever the layers are.
pub spec fn LayerMap.has_margin(self, margin: Int) -> Bool { @is_within(Layer.max_value(), margin) }

// Whether every color is premultiplied, and every pixel that has a part's number shows.
pub spec fn Canvas.is_sound(self) -> Bool {
  every x: Int {
    every y: Int { is_sound_pixel(@color_at(x, y), @layer_at(x, y)) }
  }
}

pub spec fn is_sound_pixel(color: Pixel, layer: Layer) -> Bool {
  is_premultiplied(color) and (layer == background or alpha_of(color) > 0)
}

pub fn Canvas.new(width: Side, height: Side) -> Canvas {
  claim result.width == width and result.height == height
  claim every x: Int {
    every y: Int {
      result.color_at(x, y) == clear and result.layer_at(x, y) == background
    }
  }

  size = width * height + block
  Canvas { width, height, colors: List.filled(size, clear), layers: List.filled(size, background) }
}

pub fn Canvas.layer_row(self, row: Int) -> [Layer] {
  require 0 <= row < @height
  claim result.size == @width
  claim every x in 0..@width { result[x] == @layer_at(x, row) }

  @layers[row * @width..][..@width]
}

// Makes a row and all those below it clear background. The row may be off the canvas.
pub fn Canvas.clear_from(edit self, row: Int) {
  claim @width == old @width and @height == old @height
  claim every x: Int {
    every y: Int {
      if y < row {
        @matches_at(old self, x, y)
      } else {
        @color_at(x, y) == clear and @layer_at(x, y) == background
      }
    }
  }

  start = row.clamp(0, @height) * @width
  @colors[start..].fill(clear)
  @layers[start..].fill(background)
}

// It's never 0, since clear paint mustn't claim a pixel.
pub type SolidAlpha = u8 where it > 0

// A pixel is given the layer's number if the paint there has at least `solid_alpha`.
pub data Painter {
  texture: read Texture,
  sampling: Sampling,
  layer: Layer,
  solid_alpha: SolidAlpha,
}

// The paint that the triangle `corners` shows at a pixel, which is clear if it doesn't cover that.
pub spec fn Painter.paint_at(
  self,
  source: [Vertex; 3],
  corners: [Vertex; 3],
  x: Int,
  y: Int,
) -> Pixel {
  opaque

  claim is_premultiplied(result)

  if signed_area(corners[0], corners[1], corners[2]) == 0 or not covers(corners, x, y) {
    return clear
  }

  spec u = Ramp(corners, [source[0].x, source[1].x, source[2].x], @sampling)
  spec v = Ramp(corners, [source[0].y, source[1].y, source[2].y], @sampling)
  @texture.paint_at(@sampling, u.at(x, y), v.at(x, y))
}

// Returns the paint at one pixel that the triangle covers.
pub fn Painter.sample(self, source: [Vertex; 3], corners: [Vertex; 3], x: Int, y: Int) -> Pixel {
  proved require covers(corners, x, y), every corner in source { @texture.has(corner.x, corner.y) }
  claim result == @paint_at(source, corners, x, y)

  proof covers_within_box(corners, x, y)
  u = Ramp(corners, [source[0].x, source[1].x, source[2].x], @sampling)
  v = Ramp(corners, [source[0].y, source[1].y, source[2].y], @sampling)
  @texture.sample(@sampling, u.along(x, y, 1), v.along(x, y, 1))[0]
}

// Whether some paint has been blended into a pixel, just once.
pub spec fn Canvas.has_gained(
  self,
  before: Canvas,
  painter: Painter,
  paint: Pixel,
  x: Int,
  y: Int,
) -> Bool {
  @color_at(x, y) == over(paint, before.color_at(x, y))
    and @layer_at(x, y)
      == if alpha_of(paint) >= painter.solid_alpha { painter.layer } else { before.layer_at(x, y) }
}

pub spec fn Canvas.matches_at(self, other: Canvas, x: Int, y: Int) -> Bool {
  @color_at(x, y) == other.color_at(x, y) and @layer_at(x, y) == other.layer_at(x, y)
}

// Paints the triangle `source` of the painter's texture onto the triangle `corners` of the canvas.
pub simd fn Canvas.paint(edit self, painter: Painter, source: [Vertex; 3], corners: [Vertex; 3]) {
  proved require every corner in source { painter.texture.has(corner.x, corner.y) }
  proved require every corner in corners {
    corner.x <= @width * subpixels and corner.y <= @height * subpixels
  }

  claim @width == old @width and @height == old @height

  // Each pixel that the triangle covers is blended once, and no other is touched.
  claim every x: Int {
    every y: Int {
      if covers(corners, x, y) {
        @has_gained(old self, painter, painter.paint_at(source, corners, x, y), x, y)
      } else {
        @matches_at(old self, x, y)
      }
    }
  }

  simd.enable_gathers()
  prove every x: Int {
    every y: Int {
      if covers(corners, x, y) {
        @has(x, y) and signed_area(corners[0], corners[1], corners[2]) != 0
      }
    }
  } by {
    covers_within_box(corners, x, y)
  }

  if signed_area(corners[0], corners[1], corners[2]) == 0 { return }

  u = Ramp(corners, [source[0].x, source[1].x, source[2].x], painter.sampling)
  v = Ramp(corners, [source[0].y, source[1].y, source[2].y], painter.sampling)

  var spans = Spans(corners) else return
  for row in spans.row..spans.end_row {
    invariant spans.row == row and spans.corners == corners
    invariant every x: Int {
      every y: Int {
        if y < row and covers(corners, x, y) {
          @has_gained(old self, painter, painter.paint_at(source, corners, x, y), x, y)
        } else {
          @matches_at(old self, x, y)
        }
      }
    }

    (from, to) = spans.next()
    if from < to { @paint_span(painter, u, v, row, from, to) }
  }
}

// Paints a triangle, but leaves some of its pixels as they were.
pub fn Canvas.paint_around(
  edit self,
  spared: [Place],
  painter: Painter,
  source: [Vertex; 3],
  corners: [Vertex; 3],
) {
  proved require every place in spared { covers(corners, place.0, place.1) }
  proved require every corner in source { painter.texture.has(corner.x, corner.y) }
  proved require every corner in corners {
    corner.x <= @width * subpixels and corner.y <= @height * subpixels
  }

  claim @width == old @width and @height == old @height
  claim every x: Int {
    every y: Int {
      if covers(corners, x, y) and not spared.has((x, y)) {
        @has_gained(old self, painter, painter.paint_at(source, corners, x, y), x, y)
      } else {
        @matches_at(old self, x, y)
      }
    }
  }

  prove every place in spared { @has(place.0, place.1) } by {
    covers_within_box(corners, place.0, place.1)
  }

  kept = spared.map(((x, y)) => (@colors[y * @width + x], @layers[y * @width + x]))
  @paint(painter, source, corners)
  spec painted = self
  for i, (column, row) in spared {
    invariant @width == old @width and @height == old @height and every x: Int {
      every y: Int {
        if spared[..i].has((x, y)) {
          @matches_at(old self, x, y)
        } else {
          @matches_at(painted, x, y)
        }
      }
    }

    @set(column, row, kept[i].0, kept[i].1)
  }
}

inline fn Canvas.set(edit self, column: Side, row: Side, color: Pixel, layer: Layer) {
  proved require @has(column, row)

  claim @width == old @width and @height == old @height
  claim @color_at(column, row) == color and @layer_at(column, row) == layer
  claim every x: Int {
    every y: Int { (x == column and y == row) or @matches_at(old self, x, y) }
  }

  @colors[row * @width + column] = color
  @layers[row * @width + column] = layer
}

inline fn Canvas.paint_span(
  edit self,
  painter: Painter,
  u: Ramp,
  v: Ramp,
  row: Side,
  from: Side,
  to: Side,
) {
  proved require row < @height, from < to <= @width
  proved require every x in from..to { painter.texture.has(u.at(x, row), v.at(x, row)) }

  claim @width == old @width and @height == old @height
  claim every x: Int {
    every y: Int {
      if y == row and from <= x < to {
        @has_gained(
          old self,
          painter,
          painter.texture.paint_at(painter.sampling, u.at(x, y), v.at(x, y)),
          x,
          y,
        )
      } else {
        @matches_at(old self, x, y)
      }
    }
  }

  var column = from
  while column < to {
    invariant every x: Int {
      every y: Int {
        if y == row and from <= x < min(column, to) {
          @has_gained(
            old self,
            painter,
            painter.texture.paint_at(painter.sampling, u.at(x, y), v.at(x, y)),
            x,
            y,
          )
        } else {
          @matches_at(old self, x, y)
        }
      }
    }

    count = u32(min(to - column, lanes))
    paint = painter.texture.sample(
      painter.sampling,
      u.along(column, row, count),
      v.along(column, row, count),
    )
    @paint_block(painter, paint, count, column, row)
    column += lanes
  }
}

inline fn Canvas.paint_block(
  edit self,
  painter: Painter,
  paint: Lanes,
  count: u32,
  column: Side,
  row: Side,
) {
  proved require row < @height, column + count <= @width, count <= lanes

  claim @width == old @width and @height == old @height
  claim every x: Int {
    every y: Int {
      if y == row and column <= x < column + count {
        @has_gained(old self, painter, paint[x - column], x, y)
      } else {
        @matches_at(old self, x, y)
      }
    }
  }

  at = row * @width + column
  lay(paint, count, painter, edit @colors[at..at + lanes], edit @layers[at..at + lanes])
}

// A run of pixels on one row has no place in the buffers in common with any other pixel.
pub proof fn places_are_apart(width: Int, x: Int, y: Int, column: Int, row: Int, count: Int) {
  claim if 0 <= x < width and 0 <= column and column + count <= width {
    (0 <= y * width + x - (row * width + column) < count)
      == (y == row and column <= x < column + count)
  }
}

// Blends the first `count` lanes into the buffers, and writes the others back as they were.
inline fn lay(
  paint: Lanes,
  count: u32,
  painter: Painter,
  edit colors: [Pixel],
  edit layers: [Layer],
) {
  require colors.size == lanes, layers.size == lanes

  claim every k in 0..lanes {
    colors[k] == if k < count { over(paint[k], (old colors)[k]) } else { (old colors)[k] }
  }

  claim every k in 0..lanes {
    layers[k]
      == if k < count and alpha_of(paint[k]) >= painter.solid_alpha {
        painter.layer
      } else {
        (old layers)[k]
      }
  }

  var kept = paint
  for k in 0..lanes {
    kept[k] = if u32(k) < count { paint[k] } else { clear }
  }

  for k in 0..lanes { colors[k] = over(kept[k], colors[k]) }
  for k in 0..lanes {
    layers[k] = if alpha_of(kept[k]) >= painter.solid_alpha { painter.layer } else { layers[k] }
  }
}
