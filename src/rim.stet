// The figure's outermost solid pixels, which both the pen and the brush put ink under.

import ./canvas { Canvas, LayerMap, background }
import ./point { Side }

// Whether a pixel is solid and next to the background. Ink goes under the paint there, or a soft
// edge would let the scenery show between the figure and its outline.
pub spec fn is_rim(map: LayerMap, x: Int, y: Int) -> Bool {
  map.at(x, y) != background
    and (map.at(x - 1, y) == background
      or map.at(x + 1, y) == background
      or map.at(x, y - 1) == background
      or map.at(x, y + 1) == background)
}

pub inline fn is_on_rim(canvas: Canvas, column: Side, row: Side) -> Bool {
  proved require canvas.has(column, row)
  proved require canvas.layer_at(column, row) == background
    or (0 < column < canvas.width - 1 and 0 < row < canvas.height - 1)
  claim result == is_rim(canvas.layer_map(), column, row)

  at = row * canvas.width + column
  canvas.layers[at] != background
    and [at - 1, at + 1, at - canvas.width, at + canvas.width].any(
      next => canvas.layers[next] == background
    )
}
