// The joint areas of one pose, where a line between two layers is left out.

import ./canvas { Layer }
import ./point { center_of, max_side, subpixels }
import ./spans { Vertex }

// A circle this large holds the whole canvas, wherever on it its center is.
pub const max_radius = 2 * max_side * subpixels

pub type Radius = Int where 0 <= it <= max_radius

type Join { front: Layer, center: Vertex, radius: Radius }

// Each join is listed under the layer that's behind, since that's where its line would fall.
pub type Joins { by_back_layer: List<List<Join>> }

pub fn Joins.new(layer_count: Size) -> Joins {
  Joins { by_back_layer: List.filled(layer_count + 1, []) }
}

pub fn Joins.add(edit self, a: Layer, b: Layer, center: Vertex, radius: Radius) {
  @by_back_layer[min(a, b)].push(Join { front: max(a, b), center, radius })
}

// Whether two layers are joined at the center of a pixel.
pub inline fn Joins.has(self, back: Layer, front: Layer, column: Int, row: Int) -> Bool {
  @by_back_layer[back].any(join => {
    (right, down) = (center_of(column) - join.center.x, center_of(row) - join.center.y)
    join.front == front and right * right + down * down <= join.radius * join.radius
  })
}
