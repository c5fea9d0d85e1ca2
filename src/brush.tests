test "a width or a taper that's out of range is refused, however slightly" {
  width = each(0.5, 33.0, F64.nan(), 0.9999, 32.0001, -1.0, F64.infinity())
  expect Brush(width, 1.0) fails :bad_outer_width
  expect Brush(1.0, width) fails :bad_inner_width
  expect Brush(1.0, 1.0, each(-1.0, 1025.0, F64.nan(), -0.0001, 1024.0001)) fails :bad_taper
}

test "a lean is refused just when it's longer than 100" {
  (right, down) = (each(-101..=101), each(-100, -80, 0, 1, 71, 101))
  if right * right + down * down > 10_000 {
    expect Brush(1.0, 1.0, lean: (right, down)) fails :bad_lean
    expect Brush(1.0, 1.0, lean: (down, right)) fails :bad_lean
  } else {
    brush = Brush(1.0, 1.0, lean: (right, down))
    expect (brush.lean_right, brush.lean_down) == (right, down)
  }
}

test "a lean that's too long to square is refused too" {
  huge = each(Int.min_value(), 1 << 32, Int.max_value())
  expect Brush(1.0, 1.0, lean: each((huge, 0), (0, huge))) fails :bad_lean
}

test "the widths and the taper are rounded as positions are" {
  expect Brush(1.0, 32.0)
    == Brush { outer: 256, inner: 8192, taper: 0, lean_right: 0, lean_down: 0 }
  brush = Brush(300.4997 / 256.0, 300.499 / 256.0, 0.4997 / 256.0)
  expect (brush.outer, brush.inner, brush.taper) == (301, 300, 1)
  expect Brush(1.0, 1.0, 1024.0).taper == 262_144
}
