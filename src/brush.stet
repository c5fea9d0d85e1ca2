// How heavily a line is drawn. Lengths are in subpixels.

part proofs/brush

import ./point { subpixels, to_coordinate }

const max_width = 32             // pixels
const max_taper = 1024           // pixels
internal const max_weight = 400  // percent

type Width = Int where subpixels <= it <= max_width * subpixels
internal type Taper = Int where 0 <= it <= max_taper * subpixels
internal type Weight = Int where 0 <= it <= max_weight
type Percent = Int where -100 <= it <= 100

pub type Brush {
  internal readonly outer: Width,
  internal readonly inner: Width,
  internal readonly taper: Taper,
  internal readonly lean_right: Percent,
  internal readonly lean_down: Percent,
}
  // So a lean never takes more from a line than its swell has added.
  claim @lean_right * @lean_right + @lean_down * @lean_down <= 100 * 100

pub Brush is Equal

pub type BadBrush = bad_outer_width | bad_inner_width | bad_taper | bad_lean

BadBrush is Shown {
  fn text(self) -> Text {
    match self {
      :bad_outer_width => "a brush's outer width has to be from 1 to {max_width} pixels"
      :bad_inner_width => "a brush's inner width has to be from 1 to {max_width} pixels"
      :bad_taper => "a brush's taper has to be from 0 to {max_taper} pixels"
      :bad_lean => "the squares of a brush's lean have to add up to at most 10,000"
    }
  }
}

// `outer` is the width in pixels of lines on the background, and `inner` of those on a farther
// part. A line thins over the last `taper` pixels before a joint's circle. `lean` moves its weight
// toward the shadow, in percents right and down.
pub fn Brush.new(outer: F64, inner: F64, taper: F64 = 0.0, lean: (Int, Int) = (0, 0)) -> Brush
    fails BadBrush {
  claim if succeeds { (result.lean_right, result.lean_down) == lean }

  (right, down) = lean
  if not (-100 <= right <= 100 and -100 <= down <= 100) or right * right + down * down > 100 * 100 {
    fail :bad_lean
  }

  Brush {
    outer: to_width(outer) else fail :bad_outer_width,
    inner: to_width(inner) else fail :bad_inner_width,
    taper: to_taper(taper) else fail :bad_taper,
    lean_right: right,
    lean_down: down,
  }
}

fn to_width(pixels: F64) -> Width? {
  if not (1.0 <= pixels <= F64(max_width)) { return none }
  Width.of(to_coordinate(pixels) catch _ { return none })
}

fn to_taper(pixels: F64) -> Taper? {
  if not (0.0 <= pixels <= F64(max_taper)) { return none }
  Taper.of(to_coordinate(pixels) catch _ { return none })
}

// How much wider than one pixel a line is.
internal type Swell = Int where 0 <= it <= (max_width - 1) * subpixels * max_weight / 100

internal const full_strength = 256
internal type Strength = Int where 0 <= it <= full_strength

// A number of pixels from one that draws. No line reaches further.
internal type Reach = Int where 1 <= it <= 255
internal type Displacement = Int where -255 <= it <= 255

// The rule for a swell, before any taper.
internal spec fn swell_of(width: Width, weight: Weight) -> Int {
  claim 0 <= result <= 31 * 256 * 4

  (width - 256) * weight / 100
}

// The rule for a swell at `gap` from a joint's circle.
internal spec fn tapered_swell(swell: Int, gap: Int, taper: Int) -> Int {
  opaque

  claim if swell >= 0 { 0 <= result <= swell }

  if 0 <= gap < taper { swell * gap / taper } else { swell }
}

// The rule for how strongly a pixel draws on the one that's `right` and `down` from it.
internal spec fn strength_of(brush: Brush, swell: Int, right: Int, down: Int) -> Int {
  opaque

  claim 0 <= result <= 256

  spec x = right * 256 - shift(swell, brush.lean_right)
  spec y = down * 256 - shift(swell, brush.lean_down)
  max(0, min(512 + swell - root(x * x + y * y), 256))
}

// How far a lean moves the nib.
spec fn shift(swell: Int, lean: Int) -> Int { swell * lean / 100 }

// A square root, rounded down.
internal spec fn root(square: Int) -> Int {
  opaque

  decreases max(square, 0)
  claim result >= 0
  claim if square >= 0 { result * result <= square < (result + 1) * (result + 1) }

  if square <= 0 { return 0 }
  spec next = root(square - 1) + 1
  if next * next <= square { next } else { next - 1 }
}

internal inline fn Brush.swell(self, weight: Weight, is_outer: Bool) -> Swell {
  claim result == swell_of(if is_outer { @outer } else { @inner }, weight)

  ((if is_outer { @outer } else { @inner }) - subpixels) * weight / 100
}

internal inline fn Brush.tapered(self, swell: Swell, gap: Taper) -> Swell {
  claim result == tapered_swell(swell, gap, @taper)

  if gap < @taper { swell * gap / @taper } else { swell }
}

internal inline fn Brush.strength(
  self,
  swell: Swell,
  right: Displacement,
  down: Displacement,
) -> Strength {
  claim result == strength_of(self, swell, right, down)

  x = right * subpixels - swell * @lean_right / 100
  y = down * subpixels - swell * @lean_down / 100
  proof root_is_exact(x * x + y * y, (x * x + y * y).isqrt())
  (2 * subpixels + swell - (x * x + y * y).isqrt()).clamp(0, full_strength)
}

// How far a line can reach in one direction, if it leans that way by `lean`.
internal inline fn reach(swell: Swell, lean: Percent) -> Reach {
  1 + (swell + swell * lean / 100).ceil_div(subpixels)
}

// The pixels that a part's outline needs on each side, whichever way the brush leans.
internal fn Brush.room(self, weight: Weight) -> Reach {
  claim (result - 1) * 256 < 256 + 2 * swell_of(@outer, weight) <= result * 256

  1 + (2 * @swell(weight, true)).ceil_div(subpixels)
}
