// Simple figures to draw, and ways to read a sprite. This isn't a .tests file, since the scripts in
// test/ use it too.

import cutout { Bitmap, Color, Mesh, Part, Pin, Point, Pose, Rig, Sprite, Style }

pub const red = Color { red: 255, green: 0, blue: 0 }
pub const green = Color { red: 0, green: 255, blue: 0 }
pub const blue = Color { red: 0, green: 0, blue: 255 }
pub const white = Color { red: 255, green: 255, blue: 255 }
pub const black = Color { red: 0, green: 0, blue: 0 }
pub const clear = Color { red: 0, green: 0, blue: 0, alpha: 0 }

pub const thin = Style { line_width: 1 }
pub const no_ink = Style { line_width: 0 }

pub fn whole(take bitmap: Bitmap) -> Part { Part { mesh: Mesh.grid(bitmap), bitmap } }

pub fn block(width: Int, height: Int, color: Color, cells: Int = 1) -> Part {
  bitmap = Bitmap.painted(width, height, (_, _) => color)
  Part { mesh: Mesh.grid(bitmap, cells, cells), bitmap }
}

pub fn pin(part: Int, x: F64, y: F64) -> Pin { Pin { part, at: Point(x, y) } }

pub fn corner(part: Int) -> Pin { pin(part, 0.0, 0.0) }

// Returns the rest pose, with each part moved to its place.
pub fn placed(rig: Rig, places: [(Int, Int)]) -> Pose {
  var pose = rig.rest_pose()
  for part, (x, y) in places {
    pose.vertices[part] = pose.vertices[part].map(p => p.moved(x, y))
  }

  pose
}

// Turns a position clockwise about (0, 0).
pub fn turned(x: F64, y: F64, degrees: F64) -> (F64, F64) {
  (cos, sin) = (degrees.to_radians().cos(), degrees.to_radians().sin())
  (x * cos - y * sin, x * sin + y * cos)
}

// The color at a pixel of the pose, which is clear if it's outside the sprite.
pub fn color_at(sprite: Sprite, x: Int, y: Int) -> Color {
  sprite.image.get(x - sprite.left, y - sprite.top) else clear
}

// The part at a pixel of the pose.
pub fn part_at(sprite: Sprite, x: Int, y: Int) -> Int? {
  sprite.part_at(x - sprite.left, y - sprite.top)
}

// The width, the height, and where the corner is.
pub fn box(sprite: Sprite) -> (Int, Int, Int, Int) {
  (sprite.image.width, sprite.image.height, sprite.left, sprite.top)
}

// Shows each pixel as a letter for its color, or # for black.
pub fn letters(sprite: Sprite) -> List<Text> {
  List.filled_by(sprite.image.height, y => {
    List
      .filled_by(sprite.image.width, x => letter(sprite.image.get(x, y) else panic("outside")))
      .join("")
  })
}

fn letter(color: Color) -> Text {
  match (color.red, color.green, color.blue, color.alpha) {
    (0, 0, 0, 0) => "."
    (0, 0, 0, 255) => "#"
    (255, 0, 0, 255) => "r"
    (0, 255, 0, 255) => "g"
    (0, 0, 255, 255) => "b"
    else => "?"
  }
}
