// Reads all of a sprite's pixels, in the form that the plain renderer gives them.

import cutout { Sprite }
import ./model { Dot }
import ./shapes

// Returns the pixels that show, by their places in the pose.
pub fn dots(sprite: Sprite) -> Map<(Int, Int), Dot> {
  var shown = Map<(Int, Int), Dot>()
  for y in 0..sprite.image.height {
    for x in 0..sprite.image.width {
      color = sprite.image.get(x, y) else panic("outside")
      dot = Dot { color, part: sprite.part_at(x, y) }
      if dot != Dot { color: shapes.clear, part: none } {
        shown[(sprite.left + x, sprite.top + y)] = dot
      }
    }
  }

  shown
}

// Returns the part at each pixel that has one.
pub fn owners(sprite: Sprite) -> List<((Int, Int), Int)> {
  dots(sprite).filter_map((place, dot) => (place, try dot.part))
}
