// The color buffer and the part-number buffer that a pose is painted into.

import ./pixel { Pixel, alpha_of, clear, is_premultiplied }
import ./point { Side }

// Parts are numbered in the order they're painted, from 1, so that a nearer one has a larger
// number.
pub type Layer = u16

pub const background: Layer = 0

// The most pixels that any stage reads at once.
pub const block = 32

// Each buffer has spare room at its end, so that a block can start at any pixel.
pub data Canvas { width: Side, height: Side, colors: List<Pixel>, layers: List<Layer> }
  where colors.size == width * height + block and layers.size == colors.size

pub spec fn Canvas.has(self, x: Int, y: Int) -> Bool { 0 <= x < @width and 0 <= y < @height }

// Outside the canvas, all is clear background.
pub spec fn Canvas.color_at(self, x: Int, y: Int) -> Pixel {
  if @has(x, y) { @colors.get(y * @width + x) else clear } else { clear }
}

pub spec fn Canvas.layer_at(self, x: Int, y: Int) -> Layer { @layer_map().at(x, y) }

// The part-number buffer by itself, which inking reads and doesn't change.
pub spec data LayerMap { width: Int, height: Int, layers: [Layer] }

pub spec fn Canvas.layer_map(self) -> LayerMap {
  LayerMap { width: @width, height: @height, layers: @layers }
}

pub spec fn LayerMap.at(self, x: Int, y: Int) -> Layer {
  if 0 <= x < @width and 0 <= y < @height {
    @layers.get(y * @width + x) else background
  } else {
    background
  }
}

pub spec fn are_neighbors(x: Int, y: Int, next_x: Int, next_y: Int) -> Bool {
  (next_x - x).abs() + (next_y - y).abs() == 1
}

pub spec fn LayerMap.has_no_layer_past(self, last: Int) -> Bool {
  every x: Int {
    every y: Int { @at(x, y) == background or @at(x, y) <= last }
  }
}

// Whether a pixel is on a canvas, and at least `margin` pixels from its sides.
pub spec fn is_inside_margin(width: Int, height: Int, margin: Int, x: Int, y: Int) -> Bool {
  margin <= x < width - margin and margin <= y < height - margin
}

// Whether there's a border of background that's `margin` wide.
pub spec fn LayerMap.has_margin(self, margin: Int) -> Bool {
  every x: Int {
    every y: Int {
      @at(x, y) == background or is_inside_margin(@width, @height, margin, x, y)
    }
  }
}

// Whether every color is premultiplied, and every pixel that has a part's number shows.
pub spec fn Canvas.is_sound(self) -> Bool {
  every x: Int {
    every y: Int { is_sound_pixel(@color_at(x, y), @layer_at(x, y)) }
  }
}

pub spec fn is_sound_pixel(color: Pixel, layer: Layer) -> Bool {
  is_premultiplied(color) and (layer == background or alpha_of(color) > 0)
}

pub fn Canvas.new(width: Side, height: Side) -> Canvas {
  claim result.width == width and result.height == height
  claim every x: Int {
    every y: Int {
      result.color_at(x, y) == clear and result.layer_at(x, y) == background
    }
  }

  size = width * height + block
  Canvas { width, height, colors: List.filled(size, clear), layers: List.filled(size, background) }
}

pub fn Canvas.layer_row(self, row: Int) -> [Layer] {
  require 0 <= row < @height
  claim result.size == @width
  claim every x in 0..@width { result[x] == @layer_at(x, row) }

  @layers[row * @width..][..@width]
}

// Makes a row and all those below it clear background. The row may be off the canvas.
pub fn Canvas.clear_from(edit self, row: Int) {
  claim @width == old @width and @height == old @height
  claim every x: Int {
    every y: Int {
      if y < row {
        @matches_at(old self, x, y)
      } else {
        @color_at(x, y) == clear and @layer_at(x, y) == background
      }
    }
  }

  start = row.clamp(0, @height) * @width
  @colors[start..].fill(clear)
  @layers[start..].fill(background)
}

// It's never 0, since clear paint mustn't claim a pixel.
pub type SolidAlpha = u8 where it > 0

pub spec fn Canvas.matches_at(self, other: Canvas, x: Int, y: Int) -> Bool {
  @color_at(x, y) == other.color_at(x, y) and @layer_at(x, y) == other.layer_at(x, y)
}

pub inline fn Canvas.set(edit self, column: Side, row: Side, color: Pixel, layer: Layer) {
  proved require @has(column, row)

  claim @width == old @width and @height == old @height
  claim @color_at(column, row) == color and @layer_at(column, row) == layer
  claim every x: Int {
    every y: Int { (x == column and y == row) or @matches_at(old self, x, y) }
  }

  @colors[row * @width + column] = color
  @layers[row * @width + column] = layer
}

// A run of pixels on one row has no place in the buffers in common with any other pixel.
pub proof fn places_are_apart(width: Int, x: Int, y: Int, column: Int, row: Int, count: Int) {
  claim if 0 <= x < width and 0 <= column and column + count <= width {
    (0 <= y * width + x - (row * width + column) < count)
      == (y == row and column <= x < column + count)
  }
}
