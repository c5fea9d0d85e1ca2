// How a pose is to be sampled and inked.

import ./bitmap { Color }
import ./brush { Brush, Weight }
import ./texture { Sampling }

// `line_width` is from 0 to 16,384 pixels, and 0 draws no lines. A `brush` takes its place.
pub data Style {
  ink: Color = Color { red: 0, green: 0, blue: 0 },
  line_width: Int = 2,
  sampling: Sampling = :smooth,
  brush: Brush? = none,
}

internal spec fn Style.is_usable(self) -> Bool { @brush is not none or 0 <= @line_width <= 16_384 }

// The pixels that a part's outline needs on each side.
internal spec fn Style.room(self, weight: Weight) -> Int {
  if @brush is some(brush) { brush.room(weight) } else { @line_width }
}
