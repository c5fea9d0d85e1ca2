// There are three kinds of box, since each has its own unit or range. An Area is in pixels of the
// pose, so it can be negative or far away. A Window is in pixels of a canvas, and its small range
// shows that an index fits. An Extent is in subpixels, since it goes around vertices.

import ./point { PixelCoordinate, Side, first_pixel_from, max_side, subpixels }
import ./spans { Offset, Vertex, covers, covers_within_box }

// The columns left..right of the rows top..bottom, in the pose.
internal data Area {
  left: PixelCoordinate,
  top: PixelCoordinate,
  right: PixelCoordinate,
  bottom: PixelCoordinate,
}

internal spec fn Area.is_moved(self, from: Area, right: Int, down: Int) -> Bool {
  @left == from.left + right
    and @right == from.right + right
    and @top == from.top + down
    and @bottom == from.bottom + down
}

internal inline fn Area.union(self, other: Area) -> Area {
  Area {
    left: min(@left, other.left),
    top: min(@top, other.top),
    right: max(@right, other.right),
    bottom: max(@bottom, other.bottom),
  }
}

// The columns left..right of the rows top..bottom of a canvas, which may be none.
pub data Window { left: Side, top: Side, right: Side, bottom: Side }

pub spec fn Window.has(self, x: Int, y: Int) -> Bool { @left <= x < @right and @top <= y < @bottom }

pub inline fn Window.is_empty(self) -> Bool { @right <= @left or @bottom <= @top }

pub inline fn Window.intersection(self, other: Window) -> Window {
  Window {
    left: max(@left, other.left),
    top: max(@top, other.top),
    right: min(@right, other.right),
    bottom: min(@bottom, other.bottom),
  }
}

// A box on a bitmap or a canvas, in subpixels. Its sides are part of it.
pub data Extent { left: Offset, top: Offset, right: Offset, bottom: Offset }

pub const empty_extent = Extent {
  left: max_side * subpixels,
  top: max_side * subpixels,
  right: 0,
  bottom: 0,
}

pub spec fn Extent.has(self, vertex: Vertex) -> Bool {
  @left <= vertex.x <= @right and @top <= vertex.y <= @bottom
}

pub spec fn Extent.holds(self, corners: [Vertex; 3]) -> Bool {
  @has(corners[0]) and @has(corners[1]) and @has(corners[2])
}

pub inline fn Extent.around(corners: [Vertex; 3]) -> Extent {
  [a, b, c] = corners
  Extent {
    left: min(a.x, min(b.x, c.x)),
    top: min(a.y, min(b.y, c.y)),
    right: max(a.x, max(b.x, c.x)),
    bottom: max(a.y, max(b.y, c.y)),
  }
}

pub inline fn Extent.union(self, other: Extent) -> Extent {
  Extent {
    left: min(@left, other.left),
    top: min(@top, other.top),
    right: max(@right, other.right),
    bottom: max(@bottom, other.bottom),
  }
}

// Returns the pixels that a triangle in this extent may cover.
pub inline fn Extent.window(self) -> Window {
  claim every corners: [Vertex; 3] {
    every x: Int {
      every y: Int {
        if @holds(corners) and covers(corners, x, y) { result.has(x, y) }
      }
    }
  } by {
    covers_within_box(corners, x, y)
  }

  Window {
    left: first_pixel_from(@left),
    top: first_pixel_from(@top),
    right: first_pixel_from(@right),
    bottom: first_pixel_from(@bottom),
  }
}

// Whether this is wholly to one side of a window. That's quicker to tell than its own window is.
pub inline fn Extent.misses(self, window: Window) -> Bool {
  claim if result { @window().intersection(window).is_empty() }

  @bottom < window.top * subpixels
    or @top > window.bottom * subpixels
    or @right < window.left * subpixels
    or @left > window.right * subpixels
}
