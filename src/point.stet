// Positions, in fixed point. Adding whole pixels to a float can change its fraction, so a position
// is rounded once, as it comes in, and all that follows is exact.

pub const subpixels = 256  // to a pixel

// The most pixels across or down a bitmap. It keeps the rasterizer's products within 64 bits.
pub const max_side = 16_384

const max_coordinate = (1 << 32) * subpixels

pub type Coordinate = Int where -max_coordinate <= it <= max_coordinate

// The number of a row or a column of pixels. There's room for a margin around any Coordinate.
pub type PixelCoordinate = Int where -(1 << 33) <= it <= 1 << 33

pub type Side = Int where 0 <= it <= max_side

// x runs right and y runs down. The pixel (0, 0) has its center at (0.5, 0.5).
pub data Point { subpixel_x: Coordinate, subpixel_y: Coordinate }

pub data OutOfRange {}

OutOfRange is Shown {
  fn text(self) -> Text { "a coordinate isn't a number within 2^32 pixels of 0" }
}

// Takes a position in pixels, and rounds it to the nearest subpixel.
pub fn Point.new(x: F64, y: F64) -> Point fails OutOfRange {
  Point { subpixel_x: to_coordinate(x), subpixel_y: to_coordinate(y) }
}

// The fraction of a subpixel from which a position rounds up, on either side of 0. It isn't a half,
// since ordinary poses land there, give or take an error that's lost when whole pixels are added.
// It's short of a half by more than such a sum can lose, and no round number comes near it.
const rounds_up_from = 0.4996

internal fn to_coordinate(pixels: F64) -> Coordinate {
  exact = pixels * F64(subpixels)
  below = exact.floor()
  rounded = if exact - below < rounds_up_from { below } else { below + 1.0 }
  rounded.to_int(-max_coordinate, max_coordinate) else fail OutOfRange {}
}

pub fn Point.x(self) -> F64 { F64(@subpixel_x) / F64(subpixels) }
pub fn Point.y(self) -> F64 { F64(@subpixel_y) / F64(subpixels) }

// Returns the point moved by whole pixels.
pub fn Point.moved(self, right: Int, down: Int) -> Point fails OutOfRange {
  claim if succeeds {
    result.subpixel_x == @subpixel_x + right * subpixels
      and result.subpixel_y == @subpixel_y + down * subpixels
  }

  claim fails
    == (not is_in_range(@subpixel_x + right * subpixels)
      or not is_in_range(@subpixel_y + down * subpixels))

  Point { subpixel_x: shifted(@subpixel_x, right), subpixel_y: shifted(@subpixel_y, down) }
}

pub spec fn Point.is_moved(self, from: Point, right: Int, down: Int) -> Bool {
  @subpixel_x == from.subpixel_x + right * subpixels
    and @subpixel_y == from.subpixel_y + down * subpixels
}

// A y position. Each pixel whose center is on it or below it is sunken.
pub data Waterline { subpixel_y: Coordinate }

// Takes a position in pixels, and rounds it as a Point's is.
pub fn Waterline.new(y: F64) -> Waterline fails OutOfRange {
  Waterline { subpixel_y: to_coordinate(y) }
}

internal spec fn Waterline.sinks(self, row: Int) -> Bool {
  row * subpixels + subpixels / 2 >= @subpixel_y
}

internal fn Waterline.moved(self, down: Int) -> Waterline fails OutOfRange {
  Waterline { subpixel_y: shifted(@subpixel_y, down) }
}

spec fn is_in_range(coordinate: Int) -> Bool { -max_coordinate <= coordinate <= max_coordinate }

fn shifted(coordinate: Coordinate, pixels: Int) -> Coordinate {
  sum = i128(coordinate) + i128(pixels) * subpixels
  if not (-max_coordinate <= sum <= max_coordinate) { fail OutOfRange {} }
  Int(sum)
}

// Returns the first row or column of pixels whose centers are at or past a coordinate.
pub fn first_pixel_from(coordinate: Coordinate) -> Int {
  claim center_of(result - 1) < coordinate <= center_of(result)

  (coordinate + subpixels / 2 - 1).floor_div(subpixels)
}

// Returns the coordinate of the centers of a row or a column of pixels.
pub fn center_of(pixel: PixelCoordinate) -> Int { pixel * subpixels + subpixels / 2 }
