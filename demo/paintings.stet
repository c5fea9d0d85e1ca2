// Stands in for a painter's files, so that the demo needs none. None of the parts has an outline.

import cutout { Bitmap, Color }

const indigo = Color { red: 44, green: 62, blue: 140 }
const cream = Color { red: 244, green: 232, blue: 204 }
const ochre = Color { red: 232, green: 156, blue: 40 }
const crimson = Color { red: 186, green: 48, blue: 42 }
const skin = Color { red: 142, green: 88, blue: 56 }
const wood = Color { red: 112, green: 66, blue: 36 }
const soot = Color { red: 36, green: 22, blue: 20 }
const glow = Color { red: 90, green: 225, blue: 200 }

pub fn torso() -> Bitmap {
  painting(60, 80, (x, y) => {
    from_neck = (x - 30.0).hypot(y - 8.0)
    color = if from_neck < 10.0 {
      skin
    } else if from_neck < 22.0 {
      beads(from_neck)
    } else {
      cloth(x, y)
    }

    shaded(
      color,
      x / 60.0,
      min(
        stroke(x, y, (30.0, 34.0, 25.0), (30.0, 60.0, 18.0)),
        stroke(x, y, (30.0, 8.0, 7.0), (30.0, 20.0, 7.0)),
      ),
    )
  })
}

pub fn robe() -> Bitmap {
  painting(88, 72, (x, y) => {
    hem = 70.0 - (x - 44.0).powi(2) / 260.0 - y
    color = if y < 10.0 {
      crimson
    } else if hem < 6.0 + (x.floor_mod(8.0) - 4.0).abs() * 1.5 {
      ochre
    } else {
      cloth(x + 2.0, y)
    }

    shaded(color, x / 88.0, max((x - 44.0).abs() - 20.0 - y * 0.34, max(-hem, 1.0 - y)))
  })
}

pub fn mask() -> Bitmap {
  painting(64, 84, (x, y) => {
    across = (x - 32.0).abs()
    face = stroke(x, y, (32.0, 46.0, 21.0), (32.0, 70.0, 11.0))
    horns = min(
      stroke(across, y, (13.0, 32.0, 6.0), (25.0, 18.0, 4.0)),
      stroke(across, y, (25.0, 18.0, 4.0), (19.0, 3.0, 1.5)),
    )
    shaded(
      if face < 0.0 { carving((x - 35.0).abs(), y, face) } else { cream },
      x / 64.0,
      min(face, horns),
    )
  })
}

fn carving(across: F64, y: F64, face: F64) -> Color {
  if stroke(across, y, (6.0, 49.0, 1.5), (12.0, 47.0, 2.5)) < 0.0 { return soot }
  if stroke(across, y, (0.0, 70.0, 3.0), (2.0, 70.0, 2.5)) < 0.0 { return soot }
  if stroke(across, y, (0.0, 30.0, 1.5), (0.0, 59.0, 3.0)) < 0.0 { return ochre }
  if face < -3.0 and stroke(across, y, (9.0, 47.0, 9.0), (1.0, 69.0, 7.0)) < 0.0 {
    cream
  } else {
    crimson
  }
}

pub fn upper_arm() -> Bitmap {
  painting(26, 56, (x, y) => {
    color = if y < 26.0 { cloth(x, y) } else if y < 30.0 { ochre } else { skin }
    shaded(color, x / 26.0, stroke(x, y, (13.0, 13.0, 11.0), (13.0, 46.0, 7.5)))
  })
}

pub fn forearm() -> Bitmap {
  painting(22, 58, (x, y) => {
    outside = min(
      stroke(x, y, (11.0, 9.0, 7.5), (11.0, 40.0, 5.0)),
      stroke(x, y, (11.0, 46.0, 7.0), (11.0, 49.0, 7.5)),
    )
    shaded(if 31.0 < y < 37.0 { ochre } else { skin }, x / 22.0, outside)
  })
}

pub fn thigh() -> Bitmap {
  painting(
    28,
    72,
    (x, y) => shaded(skin, x / 28.0, stroke(x, y, (14.0, 14.0, 12.0), (14.0, 61.0, 9.0))),
  )
}

pub fn shin() -> Bitmap {
  painting(44, 70, (x, y) => {
    outside = min(
      stroke(x, y, (12.0, 11.0, 9.0), (12.0, 58.0, 5.5)),
      stroke(x, y, (12.0, 62.0, 7.0), (37.0, 65.0, 4.0)),
    )
    shaded(if 44.0 < y < 53.0 { beads(y + 1.0) } else { skin }, min(x / 24.0, 1.0), outside)
  })
}

// The halo is too faint to count as solid, so it's blended over the outline's surroundings.
pub fn staff() -> Bitmap {
  painting(56, 210, (x, y) => {
    from_gem = (x - 28.0).hypot(y - 28.0)
    pole = stroke(x, y, (28.0, 36.0, 4.0), (28.0, 205.0, 2.5))
    if from_gem < 10.0 { return shaded(glow, (x - 18.0) / 20.0, -1.0) }
    if pole < 0.0 {
      return shaded(if y < 56.0 { beads(y) } else { wood }, x / 56.0, -1.0)
    }

    Color { ..glow, alpha: level(120.0 * (1.0 - (from_gem - 10.0) / 18.0)) }
  })
}

fn painting(width: Int, height: Int, color_at: fn(F64, F64) -> Color) -> Bitmap {
  Bitmap.painted(width, height, (x, y) => color_at(F64(x) + 0.5, F64(y) + 0.5))
}

// Returns how far (x, y) is outside a tapered stroke. Each end is an x, a y and a radius.
fn stroke(x: F64, y: F64, from: (F64, F64, F64), to: (F64, F64, F64)) -> F64 {
  (dx, dy) = (to.0 - from.0, to.1 - from.1)
  along = (((x - from.0) * dx + (y - from.1) * dy) / (dx * dx + dy * dy)).clamp(0.0, 1.0)
  (x - from.0 - dx * along).hypot(y - from.1 - dy * along) - from.2 - (to.2 - from.2) * along
}

// Indigo with pale diamonds, after ndop cloth.
fn cloth(x: F64, y: F64) -> Color {
  diamond = (x.floor_mod(20.0) - 10.0).abs() + (y.floor_mod(20.0) - 10.0).abs()
  if diamond < 2.0 or 6.0 < diamond < 8.0 { cream } else { indigo }
}

fn beads(distance: F64) -> Color {
  if distance.floor_mod(6.0) < 3.0 { crimson } else { ochre }
}

// Lights a color from the right, and fades it out over the last pixel of its shape.
fn shaded(color: Color, across: F64, outside: F64) -> Color {
  light = 0.78 + 0.34 * across
  Color {
    red: level(F64(color.red) * light),
    green: level(F64(color.green) * light),
    blue: level(F64(color.blue) * light),
    alpha: level((0.5 - outside) * 255.0),
  }
}

fn level(value: F64) -> u8 { u8(value.to_int_clamped(0, 255)) }
