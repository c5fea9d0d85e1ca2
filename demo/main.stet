// Draws a hero in three poses, inked with a brush, and saves them side by side as hero.png.

import cutout { Bitmap, Brush, Color, Coordinate, Sprite, Style }
import io
import ./hero
import ./png_file

const paper = Color { red: 240, green: 224, blue: 190 }
const gap = 16

fn main() {
  rig = hero.rig()

  // The paintings are lit from the right, so the lines swell to the left and below.
  brush = Brush(outer: 3.5, inner: 2.5, taper: 24.0, lean: (-45, 35))
  style = Style { ink: Color { red: 30, green: 16, blue: 14 }, brush }
  sprites = hero.stances.map(stance => cutout.draw(rig, hero.pose(rig, stance, 1.5), style))
  for sprite in sprites {
    Console.print(
      "{sprite.image.width} by {sprite.image.height}, with its foot at {sprite.foot.x().to_fixed(1)}, {sprite.foot.y().to_fixed(1)}"
    )
  }

  io.save("hero.png", png_file.encode(line_up(sprites)))
}

// Stands the sprites in a row, with their feet on one line.
fn line_up(sprites: [Sprite]) -> Bitmap {
  ground: Coordinate = gap + (sprites.map(foot_row).max() else 0)
  var width = gap, height = ground, lefts = List<Int>()
  for sprite in sprites {
    lefts.push(width)
    width += sprite.image.width + gap
    height = max(height, ground - foot_row(sprite) + sprite.image.height + gap)
  }

  Bitmap.painted(width, height, (x, y) => {
    for i, sprite in sprites {
      if sprite.image.get(x - lefts[i], y - ground + foot_row(sprite)) is some(color) {
        return on_paper(color)
      }
    }

    paper
  })
}

fn foot_row(sprite: Sprite) -> Coordinate { (sprite.foot.subpixel_y + 128).floor_div(256) }

fn on_paper(color: Color) -> Color {
  Color {
    red: mix(color.red, paper.red, color.alpha),
    green: mix(color.green, paper.green, color.alpha),
    blue: mix(color.blue, paper.blue, color.alpha),
  }
}

fn mix(front: u8, back: u8, alpha: u8) -> u8 {
  u8((Int(front) * alpha + Int(back) * (255 - alpha) + 127) / 255)
}
