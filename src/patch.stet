// Measures how opaque one part is, at chosen pixels of a small window on the canvas.

import masks
import cpu/simd
import ./boxes { Extent, Window }
import ./canvas { Canvas, Layer }
import ./joins { Center, Radius, circle_is_in_square, is_in_circle }
import ./layout { Face }
import ./painter { Painter }
import ./pixel { alpha_of, clear }
import ./point { Side, subpixels }
import ./spans { Spans, covers }
import ./texture { Lanes, Ramp, lanes }

// Leaves out what's off the canvas.
pub fn around_circle(center: Center, radius: Radius, canvas: Canvas) -> Window {
  claim result.right <= canvas.width and result.bottom <= canvas.height
  claim every x: Int {
    every y: Int {
      if canvas.has(x, y) and is_in_circle(center, radius, x, y) { result.has(x, y) }
    }
  } by {
    circle_is_in_square(center, radius, x, y)
  }

  Window {
    left: (center.x - radius).floor_div(subpixels).clamp(0, canvas.width),
    top: (center.y - radius).floor_div(subpixels).clamp(0, canvas.height),
    right: (center.x + radius).ceil_div(subpixels).clamp(0, canvas.width),
    bottom: (center.y + radius).ceil_div(subpixels).clamp(0, canvas.height),
  }
}

// A level for each pixel of a window. There's spare room at the end, so that a vector can start at
// any pixel.
pub type Patch { pub readonly window: Window, levels: List<u8> }
  claim not @window.is_empty()
  claim @levels.size == (@window.right - @window.left) * (@window.bottom - @window.top) + lanes

// It's 0 outside the window.
pub spec fn Patch.at(self, x: Int, y: Int) -> Int {
  if @window.has(x, y) { @levels.get(place_of(@window, x, y)) else 0 } else { 0 }
}

inline fn place_of(window: Window, column: Side, row: Side) -> Int {
  (row - window.top) * (window.right - window.left) + (column - window.left)
}

pub fn Patch.new(window: Window) -> Patch {
  proved require not window.is_empty()
  claim result.window == window and every x: Int {
    every y: Int { result.at(x, y) == 0 }
  }

  size = (window.right - window.left) * (window.bottom - window.top)
  Patch { window, levels: List.filled(size + lanes, u8(0)) }
}

pub inline fn Patch.row(self, y: Side) -> [u8] {
  proved require @window.top <= y < @window.bottom
  claim result.size == @window.right - @window.left
  claim every x in @window.left..@window.right { result[x - @window.left] == @at(x, y) }

  @levels[place_of(@window, @window.left, y)..][..@window.right - @window.left]
}

// It may look at each pixel of the window, but that costs far less than sampling the paint there.
pub inline fn Patch.is_zero_in(self, window: Window) -> Bool {
  claim if result {
    every x: Int {
      every y: Int {
        if window.has(x, y) { @at(x, y) == 0 }
      }
    }
  }

  within = window.intersection(@window)
  if within.is_empty() { return true }
  for row in within.top..within.bottom {
    var column = within.left
    while column < within.right {
      invariant within.left <= column and every x: Int {
        every y: Int {
          if within.has(x, y) and (y < row or (y == row and x < column)) { @at(x, y) == 0 }
        }
      }

      if not @is_run_zero(column, row, u32(min(within.right - column, lanes))) { return false }
      column += lanes
    }
  }

  true
}

// The same, for the pixels that a triangle in an extent may cover.
pub inline fn Patch.is_zero_under(self, extent: Extent) -> Bool {
  claim if result {
    every x: Int {
      every y: Int {
        if extent.window().has(x, y) { @at(x, y) == 0 }
      }
    }
  }

  extent.misses(@window) or @is_zero_in(extent.window())
}

inline fn Patch.is_run_zero(self, column: Side, row: Side, count: u32) -> Bool {
  proved require @window.has(column, row), column + count <= @window.right, count <= lanes
  claim if result {
    every x in column..column + count { @at(x, row) == 0 }
  }

  at = place_of(@window, column, row)
  levels = @levels[at..at + lanes]
  (masks.bitmask_x16(k => levels[k] != 0) & ((1 << count) - 1)) == 0
}

// Marks the pixels that have some paint, but none that's solid and as near as `layer`.
pub simd fn unclaimed(canvas: Canvas, window: Window, layer: Layer) -> Patch {
  proved require not window.is_empty(), window.right <= canvas.width, window.bottom <= canvas.height

  claim result.window == window
  claim every x: Int {
    every y: Int {
      (result.at(x, y) > 0) == (window.has(x, y) and is_unclaimed(canvas, layer, x, y))
    }
  }

  var patch = Patch(window)
  width = window.right - window.left
  for row in window.top..window.bottom {
    invariant patch.window == window and every x: Int {
      every y: Int {
        (patch.at(x, y) > 0) == (window.has(x, y) and y < row and is_unclaimed(canvas, layer, x, y))
      }
    }

    at = row * canvas.width + window.left
    (colors, layers) = (canvas.colors[at..at + width], canvas.layers[at..at + width])
    start = place_of(window, window.left, row)
    edit marks = patch.levels[start..start + width]
    for k in 0..width { marks[k] = u8((colors[k] != clear) & (layers[k] < layer)) }
  }

  patch
}

pub spec fn is_unclaimed(canvas: Canvas, layer: Layer, x: Int, y: Int) -> Bool {
  canvas.color_at(x, y) != clear and canvas.layer_at(x, y) < layer
}

// Raises the level to the opacity of a face's paint, at each pixel where `wanted` isn't 0.
internal simd fn Patch.measure(edit self, wanted: Patch, painter: Painter, face: Face) {
  proved require wanted.window == @window, painter.has(face)

  claim @window == old @window
  claim every x: Int {
    every y: Int {
      @at(x, y)
        == if wanted.at(x, y) > 0 and covers(face.corners, x, y) {
          max((old self).at(x, y), alpha_of(painter.paint_at(face, x, y)))
        } else {
          (old self).at(x, y)
        }
    }
  }

  simd.enable_gathers()

  if face.is_flat() { return }

  (u, v) = painter.ramps(face)

  var spans = Spans(face.corners) else return
  spans.skip_to(@window.top)
  for row in spans.row..min(spans.end_row, @window.bottom) {
    invariant spans.row == row and spans.corners == face.corners and @window == old @window
    invariant every x: Int {
      every y: Int {
        @at(x, y)
          == if y < row and wanted.at(x, y) > 0 and covers(face.corners, x, y) {
            max((old self).at(x, y), alpha_of(painter.paint_at(face, x, y)))
          } else {
            (old self).at(x, y)
          }
      }
    }

    (first, end) = spans.next()
    (from, to) = (max(first, @window.left), min(end, @window.right))
    if from < to { @measure_span(wanted, painter, u, v, row, from, to) }
  }
}

inline fn Patch.measure_span(
  edit self,
  wanted: Patch,
  painter: Painter,
  u: Ramp,
  v: Ramp,
  row: Side,
  from: Side,
  to: Side,
) {
  proved require wanted.window == @window, @window.has(from, row), from < to <= @window.right
  proved require every x in from..to { painter.piece.texture.has(u.at(x, row), v.at(x, row)) }

  claim @window == old @window
  claim every x: Int {
    every y: Int {
      @at(x, y)
        == if y == row and from <= x < to and wanted.at(x, y) > 0 {
          max(
            (old self).at(x, y),
            alpha_of(painter.piece.texture.paint_at(painter.sampling, u.at(x, y), v.at(x, y))),
          )
        } else {
          (old self).at(x, y)
        }
    }
  }

  var column = from
  while column < to {
    invariant every x: Int {
      every y: Int {
        @at(x, y)
          == if y == row and from <= x < min(column, to) and wanted.at(x, y) > 0 {
            max(
              (old self).at(x, y),
              alpha_of(painter.piece.texture.paint_at(painter.sampling, u.at(x, y), v.at(x, y))),
            )
          } else {
            (old self).at(x, y)
          }
      }
    }

    count = u32(min(to - column, lanes))
    if not wanted.is_run_zero(column, row, count) {
      paint = painter.piece.texture.sample(
        painter.sampling,
        u.along(column, row, count),
        v.along(column, row, count),
      )
      @measure_block(wanted, paint, count, column, row)
    }

    column += lanes
  }
}

inline fn Patch.measure_block(
  edit self,
  wanted: Patch,
  paint: Lanes,
  count: u32,
  column: Side,
  row: Side,
) {
  proved require wanted.window == @window, @window.has(column, row)
  proved require column + count <= @window.right, count <= lanes

  claim @window == old @window
  claim every x: Int {
    every y: Int {
      @at(x, y)
        == if y == row and column <= x < column + count and wanted.at(x, y) > 0 {
          max((old self).at(x, y), alpha_of(paint[x - column]))
        } else {
          (old self).at(x, y)
        }
    }
  }

  at = place_of(@window, column, row)
  raise(paint, count, wanted.levels[at..at + lanes], edit @levels[at..at + lanes])
}

inline fn raise(paint: Lanes, count: u32, wanted: [u8], edit levels: [u8]) {
  require wanted.size == lanes, levels.size == lanes
  claim every k in 0..lanes {
    levels[k]
      == if k < count and wanted[k] > 0 {
        max((old levels)[k], alpha_of(paint[k]))
      } else {
        (old levels)[k]
      }
  }

  for k in 0..lanes {
    alpha = if (u32(k) < count) & (wanted[k] > 0) { u8(alpha_of(paint[k])) } else { 0 }
    levels[k] = max(levels[k], alpha)
  }
}
