// A slow, plain renderer to compare the package with. It works out each pixel by itself, in the
// pose's own coordinates and with exact fractions, and calls none of the package's drawing code.

import big { Integer }
import cutout { Bitmap, Color, Joint, Part, Pin, Point }
import ./scenes { BrushSettings, Scene }

// A pixel that shows, and the part that's solid there.
pub data Dot { color: Color, part: Int? }

type Place = (Int, Int)

// Red, green, blue and alpha, premultiplied.
type Paint = List<Int>

pub fn dots(scene: Scene) -> Map<Place, Dot> {
  var paints = Map<Place, Paint>(), owners = Map<Place, Int>()
  var opacities = List.filled(scene.parts.size, Map<Place, Int>())
  for index in scene.pose.order {
    for place, coats in coats_of(scene, index) {
      for paint in blended(coats, center(place)) {
        paints[place] = blend(paint, paints.get(place) else [0, 0, 0, 0])
        if paint[3] >= scene.parts[index].solid_alpha { owners[place] = index }
        opacities[index][place] = max(paint[3], opacities[index].get(place) else 0)
      }
    }
  }

  for joint in scene.joints { count_together(scene, joint, opacities, edit owners) }

  match scene.brush {
    none => ink_with_pen(scene, owners, edit paints)
    some(brush) => ink_with_brush(scene, brush, owners, edit paints)
  }

  var shown = Map<Place, Dot>()
  for place, paint in paints {
    if paint[3] > 0 {
      shown[place] = Dot { color: to_color(paint), part: owners.get(place) }
    }
  }

  shown
}

// The paint that one triangle carries to a pixel, and where that triangle is in the pose.
data Coat { paint: Paint, corners: List<Point> }

fn coats_of(scene: Scene, index: Int) -> Map<Place, List<Coat>> {
  part = scene.parts[index]
  var coats = Map<Place, List<Coat>>()
  for triangle in part.mesh.triangles {
    corners = triangle.map(i => scene.pose.vertices[index][i])
    if not has_area(corners) { continue }
    source = triangle.map(i => part.mesh.vertices[i])
    for place in places_around(corners) {
      if is_sunken(scene, place) or not covers(corners, center(place)) { continue }
      paint = match scene.style.sampling {
        :smooth => smooth(part.bitmap, source, weights(corners, center(place)))
        :nearest => nearest(part.bitmap, source, corners, place)
      }

      coats.get_or_insert(place, []).push(Coat { paint, corners })
    }
  }

  coats
}

// In a sliver, the coats with an edge that near count as one: the last that's as opaque as any.
fn blended(coats: [Coat], at: Point) -> List<Paint> {
  is_in_sliver =
    coats.any(coat => 3.any_below(k => is_by_side(coat.corners, k, coat.corners[(k + 2) % 3])))
  if not is_in_sliver { return coats.map(coat => coat.paint) }

  all = List.filled_by(coats.size, i => i)
  merged = all.filter(i => 3.any_below(k => is_by_side(coats[i].corners, k, at)))
  kept = merged.max_by(i => (coats[i].paint[3], i))
  all.filter(i => i == kept or not merged.has(i)).map(i => coats[i].paint)
}

// Whether a point is less than 1/64 of a pixel from the line through one side.
fn is_by_side(corners: [Point], side: Int, p: Point) -> Bool {
  (a, b) = (corners[side], corners[(side + 1) % 3])
  i128(cross(a, b, p)) * cross(a, b, p) < 16 * dot(offset(a, b), offset(a, b))
}

fn is_sunken(scene: Scene, place: Place) -> Bool {
  scene.pose.waterline is some(line) and center(place).subpixel_y >= line.subpixel_y
}

// Gives the farther part the pixels where the joint's paint is solid, unless a nearer one has them.
fn count_together(
  scene: Scene,
  joint: Joint,
  opacities: [Map<Place, Int>],
  edit owners: Map<Place, Int>,
) {
  [back, front] =
    scene.pose.order.filter(part => part == joint.center.part or part == joint.other) else return
  middle = position(scene, joint.center)
  for place in opacities[back].keys() + opacities[front].keys() {
    sum = [back, front].sum(part => opacities[part].get(place) else 0)
    is_solid = [back, front].all(part => sum >= scene.parts[part].solid_alpha)
    if not is_solid or not is_in_circle(scene, joint, middle, place) { continue }
    if owners.get(place) is some(owner) and is_behind(scene, back, owner) { continue }
    owners[place] = back
  }
}

fn ink_with_pen(scene: Scene, owners: Map<Place, Int>, edit paints: Map<Place, Paint>) {
  inked = inked_places(scene, owners)
  for place in inked {
    paints[place] = blend(to_paint(scene.style.ink), paints.get(place) else [0, 0, 0, 0])
  }

  for (x, y), _ in owners {
    if is_on_rim(owners, x, y) and scene.style.line_width > 0 and not inked.has((x, y)) {
      paints[(x, y)] = blend(paints[(x, y)], to_paint(scene.style.ink))
    }
  }
}

fn is_on_rim(owners: Map<Place, Int>, x: Int, y: Int) -> Bool {
  [(x - 1, y), (x + 1, y), (x, y - 1), (x, y + 1)].any(next => not owners.has(next))
}

// Presses the pen on every solid pixel, and keeps the marks that fall on what's behind it.
fn inked_places(scene: Scene, owners: Map<Place, Int>) -> Set<Place> {
  width = scene.style.line_width
  var inked = Set<Place>()
  for (x, y), front in owners {
    for dy in -width..=width {
      for dx in -width..=width {
        if dx * dx + dy * dy >= width * (width + 1) { continue }
        place = (x + dx, y + dy)
        has_line = match owners.get(place) {
          none => true
          some(back) => is_behind(scene, back, front) and not are_joined(scene, back, front, place)
        }

        if has_line { inked.add(place) }
      }
    }
  }

  inked
}

fn ink_with_brush(
  scene: Scene,
  brush: BrushSettings,
  owners: Map<Place, Int>,
  edit paints: Map<Place, Paint>,
) {
  inks = scene.parts.map(part => part.ink else scene.style.ink)
  outer_inks = inks.map(ink => if ink.alpha == 0 { scene.style.ink } else { ink })
  for (x, y), part in owners {
    if is_on_rim(owners, x, y) {
      paints[(x, y)] = blend(paints[(x, y)], to_paint(outer_inks[part]))
    }
  }

  // The parts draw from back to front, so a later one wins a tie. Clear ink loses to any other.
  var lines = Map<Place, (Int, Color)>()
  for part in scene.pose.order {
    for place, strength in strengths(scene, brush, owners, part) {
      color = if owners.has(place) { inks[part] } else { outer_inks[part] }
      if lines.get(place) is some((best, other))
          and (other.alpha > 0, best) > (color.alpha > 0, strength) {
        continue
      }

      lines[place] = (strength, color)
    }
  }

  for place, (strength, color) in lines {
    ink = Color { ..color, alpha: u8(rounded(strength * color.alpha, 256)) }
    paints[place] = blend(to_paint(ink), paints.get(place) else [0, 0, 0, 0])
  }
}

// Returns the most that any pixel of one part draws on each place around it.
fn strengths(
  scene: Scene,
  brush: BrushSettings,
  owners: Map<Place, Int>,
  part: Int,
) -> Map<Place, Int> {
  var found = Map<Place, Int>()
  pixels = owners.filter_map((place, owner) => if owner == part { place } else { none })
  if pixels.is_empty() { return found }
  outermost = pixels.filter(((x, y)) => is_on_rim(owners, x, y))

  // This is well past the furthest that a line could go.
  far = 4 + 2 * max(brush.outer, brush.inner) * scene.parts[part].weight / 100 / 256
  (xs, ys) = (pixels.map(pixel => pixel.0).sorted(), pixels.map(pixel => pixel.1).sorted())
  for y in ys[0] - far..=ys[ys.size - 1] + far {
    for x in xs[0] - far..=xs[xs.size - 1] + far {
      swell = swell_at(scene, brush, part, owners.get((x, y)), (x, y)) else continue
      var least = Int.max_value()
      for pixel in if owners.has((x, y)) { pixels[..] } else { outermost[..] } {
        right = (pixel.0 - x) * 256 + swell * brush.lean.0 / 100
        down = (pixel.1 - y) * 256 + swell * brush.lean.1 / 100
        least = min(least, right * right + down * down)
      }

      strength = (512 + swell - least.isqrt()).clamp(0, 256)
      if strength > 0 { found[(x, y)] = strength }
    }
  }

  found
}

// Returns none if `part` doesn't draw on the place.
fn swell_at(scene: Scene, brush: BrushSettings, part: Int, owner: Int?, place: Place) -> Int? {
  weight = scene.parts[part].weight
  back = owner else return (brush.outer - 256) * weight / 100
  if not is_behind(scene, back, part) or are_joined(scene, back, part, place) { return none }

  swell = (brush.inner - 256) * weight / 100
  gaps = scene.joints.filter(joint => is_between(joint, back, part)).map(joint => {
    (x, y) = offset(position(scene, joint.center), center(place))
    root(x * x + y * y) - radius_of(scene, joint)
  })

  if gaps.min() is some(gap) and gap < brush.taper { swell * gap / brush.taper } else { swell }
}

// A square root, rounded down, by Newton's method.
fn root(square: i128) -> Int {
  var guess = square
  while guess > 0 and guess > square / guess { guess = (guess + square / guess) / 2 }

  Int(guess)
}

fn is_behind(scene: Scene, part: Int, other: Int) -> Bool {
  part != other and scene.pose.order.first_where(each => each == part or each == other) == part
}

fn are_joined(scene: Scene, a: Int, b: Int, place: Place) -> Bool {
  scene.joints.any(joint => {
    is_between(joint, a, b) and is_in_circle(scene, joint, position(scene, joint.center), place)
  })
}

fn is_between(joint: Joint, a: Int, b: Int) -> Bool {
  [joint.center.part, joint.other].sorted() == [a, b].sorted()
}

fn is_in_circle(scene: Scene, joint: Joint, middle: Point, place: Place) -> Bool {
  (x, y) = offset(middle, center(place))
  radius = radius_of(scene, joint)
  x * x + y * y <= i128(radius) * radius
}

fn radius_of(scene: Scene, joint: Joint) -> Int {
  (joint.radius * scene.pose.joint_scale * 256.0).to_int() else panic("too wide")
}

// Returns where a pin is in the scene's pose.
pub fn position(scene: Scene, pin: Pin) -> Point {
  spot = spot_for(scene.parts[pin.part], pin.at) else panic("the pin is off its mesh")
  posed = spot.triangle.map(i => scene.pose.vertices[pin.part][i])
  Point {
    subpixel_x: mean(posed.map(p => p.subpixel_x), spot.shares),
    subpixel_y: mean(posed.map(p => p.subpixel_y), spot.shares),
  }
}

// A point of a mesh. The square of its distance from a pin is `gap`, over the square of the shares'
// sum.
pub data Spot { triangle: [Int; 3], shares: List<Int>, gap: Integer }

// Returns the point that a pin stands for, or none if the pin is to be refused.
pub fn spot_for(part: Part, at: Point) -> Spot? {
  if not (0.0 <= at.x() <= F64(part.bitmap.width) and 0.0 <= at.y() <= F64(part.bitmap.height)) {
    return none
  }

  var best: Spot? = none
  for triangle in part.mesh.triangles {
    corners = triangle.map(i => part.mesh.vertices[i])
    if not has_area(corners) { continue }
    inside = weights(corners, at)
    if inside.all(share => share >= 0) { return Spot { triangle, shares: inside, gap: squared(0) } }
    if not is_roughly_near(corners, at) { continue }
    for shares in border_shares(corners, at) {
      x = [0, 1, 2].sum(i => shares[i] * offset(at, corners[i]).0)
      y = [0, 1, 2].sum(i => shares[i] * offset(at, corners[i]).1)
      spot = Spot { triangle, shares, gap: squared(x).add(squared(y)) }
      if spot.gap.compare(squared(4 * shares.sum())) > 0 { continue }
      if best is some(other) and not is_nearer(spot, other) { continue }
      best = spot
    }
  }

  best
}

// Within a pixel of the triangle's box.
fn is_roughly_near(corners: [Point], at: Point) -> Bool {
  corners.any(p => p.x() <= at.x() + 1.0)
    and corners.any(p => p.x() >= at.x() - 1.0)
    and corners.any(p => p.y() <= at.y() + 1.0)
    and corners.any(p => p.y() >= at.y() - 1.0)
}

// The nearest point of a border is a corner, or else the foot of a perpendicular to a side.
fn border_shares(corners: [Point], at: Point) -> List<List<Int>> {
  var all: List<List<Int>> = [[1, 0, 0], [0, 1, 0], [0, 0, 1]]
  for (i, j) in [(0, 1), (1, 2), (2, 0)] {
    var shares: List<Int> = [0, 0, 0]
    shares[i] = dot(offset(corners[j], at), offset(corners[j], corners[i]))
    shares[j] = dot(offset(corners[i], at), offset(corners[i], corners[j]))
    if shares.all(share => share >= 0) { all.push(shares) }
  }

  all
}

fn dot(a: (i128, i128), b: (i128, i128)) -> Int { Int(a.0 * b.0 + a.1 * b.1) }

fn squared(n: i128) -> Integer { Integer.from_i128(n).pow(2) }

fn is_nearer(a: Spot, b: Spot) -> Bool {
  a.gap.mul(squared(b.shares.sum())).compare(b.gap.mul(squared(a.shares.sum()))) < 0
}

fn mean(values: [Int], shares: [Int]) -> Int {
  sum = [0, 1, 2].sum(i => i128(shares[i]) * values[i])
  Int((2 * sum + shares.sum()).floor_div(2 * shares.sum()))
}

fn offset(from: Point, to: Point) -> (i128, i128) {
  (i128(to.subpixel_x - from.subpixel_x), i128(to.subpixel_y - from.subpixel_y))
}

fn has_area(corners: [Point]) -> Bool {
  (a, b) = (offset(corners[0], corners[1]), offset(corners[0], corners[2]))
  a.0 * b.1 != a.1 * b.0
}

fn center(place: Place) -> Point {
  Point { subpixel_x: place.0 * 256 + 128, subpixel_y: place.1 * 256 + 128 }
}

fn places_around(corners: [Point]) -> List<Place> {
  xs = corners.map(p => p.subpixel_x.floor_div(256)).sorted()
  ys = corners.map(p => p.subpixel_y.floor_div(256)).sorted()
  var places = List<Place>()
  for y in ys[0]..=ys[2] {
    for x in xs[0]..=xs[2] { places.push((x, y)) }
  }

  places
}

fn cross(a: Point, b: Point, p: Point) -> Int {
  (b.subpixel_x - a.subpixel_x) * (p.subpixel_y - a.subpixel_y)
    - (b.subpixel_y - a.subpixel_y) * (p.subpixel_x - a.subpixel_x)
}

// The top-left rule: a point on an edge counts as a little to the right, and a very little down.
fn covers(corners: [Point], p: Point) -> Bool {
  var turns = 0
  for i, a in corners {
    b = corners[(i + 1) % 3]
    tests = [cross(a, b, p), a.subpixel_y - b.subpixel_y, b.subpixel_x - a.subpixel_x]
    turns += tests.first_where(n => n != 0)?.sign() else 0
  }

  turns.abs() == 3
}

// Barycentric coordinates, which are to be divided by their sum.
fn weights(corners: [Point], p: Point) -> List<Int> {
  direction = cross(corners[0], corners[1], corners[2]).sign()
  List.filled_by(3, i => direction * cross(corners[(i + 1) % 3], corners[(i + 2) % 3], p))
}

fn weighted_sum(points: [Point], shares: [Int]) -> (Int, Int) {
  (
    [0, 1, 2].sum(i => shares[i] * points[i].subpixel_x),
    [0, 1, 2].sum(i => shares[i] * points[i].subpixel_y),
  )
}

// As in `covers`, the center counts as a little to the right, and a very little down.
fn nearest(bitmap: Bitmap, source: [Point], corners: [Point], place: Place) -> Paint {
  (x, y) = place
  sums =
    [place, (x + 1, y), (x, y + 1)].map(at => weighted_sum(source, weights(corners, center(at))))
  size = weights(corners, center(place)).sum() * 256
  texel(bitmap, nudged(sums.map(sum => sum.0)) / size, nudged(sums.map(sum => sum.1)) / size)
}

// Returns the first number, less 1 if the next that differs is smaller.
fn nudged(numbers: [Int]) -> Int {
  next = numbers.first_where(n => n != numbers[0]) else numbers[0]
  numbers[0] - Int(next < numbers[0])
}

fn smooth(bitmap: Bitmap, source: [Point], shares: [Int]) -> Paint {
  (u, v) = weighted_sum(source, shares)

  // These are in 256ths of a texel, from the first texel's center.
  (x, y) = (u / shares.sum() - 128, v / shares.sum() - 128)
  (column, row) = (x.floor_div(256), y.floor_div(256))
  upper = between(texel(bitmap, column, row), texel(bitmap, column + 1, row), x.floor_mod(256))
  lower =
    between(texel(bitmap, column, row + 1), texel(bitmap, column + 1, row + 1), x.floor_mod(256))
  between(upper, lower, y.floor_mod(256))
}

fn between(a: Paint, b: Paint, share: Int) -> Paint {
  List.filled_by(4, i => a[i] + rounded((b[i] - a[i]) * share, 256))
}

fn texel(bitmap: Bitmap, x: Int, y: Int) -> Paint {
  to_paint(
    bitmap.get(x.clamp(0, bitmap.width - 1), y.clamp(0, bitmap.height - 1)) else panic("outside")
  )
}

fn rounded(numerator: Int, denominator: Int) -> Int {
  (2 * numerator + denominator).floor_div(2 * denominator)
}

fn to_paint(color: Color) -> Paint {
  [color.red, color.green, color.blue, 255].map(level => rounded(Int(level) * color.alpha, 255))
}

fn to_color(paint: Paint) -> Color {
  levels = paint.map(level => u8(rounded(level * 255, paint[3])))
  Color { red: levels[0], green: levels[1], blue: levels[2], alpha: u8(paint[3]) }
}

fn blend(front: Paint, back: Paint) -> Paint {
  List.filled_by(4, i => front[i] + rounded(back[i] * (255 - front[3]), 255))
}
