import random

const side = 12

fn each_span(corners: [Vertex; 3], visit: fn(Int, Int, Int)) {
  var spans = Spans(corners) else return
  for row in spans.row..spans.end_row {
    (from, to) = spans.next()
    visit(row, from, to)
  }
}

// Returns how many times each pixel of a small canvas is covered.
fn coverage(triangles: [[Vertex; 3]]) -> List<Int> {
  var counts = List.filled(side * side, 0)
  for corners in triangles {
    each_span(corners, (row, from, to) => {
      for column in from..to { counts[row * side + column] += 1 }
    })
  }

  counts
}

// Nudges the pixel's center right, and by far less down, so that it's never on an edge.
fn is_inside(corners: [Vertex; 3], column: Int, row: Int) -> Bool {
  sides = [0, 1, 2].map(i => {
    (a, b) = (corners[i], corners[(i + 1) % 3])
    cross = (b.x - a.x) * (row * 256 + 128 - a.y) - (b.y - a.y) * (column * 256 + 128 - a.x)
    [cross, a.y - b.y, b.x - a.x].first_where(n => n != 0)?.sign() else 0
  })

  sides.sum().abs() == 3
}

// A coarse step puts many corners and edges exactly on the centers of pixels.
fn any_offset(edit rng: random.Rng, step: Int, pixels: Int) -> Offset {
  rng.below(pixels * 256 / step + 1) * step
}

test "a triangle covers the pixels whose centers are inside it" (seed: u32) {
  var rng = random.new(seed)
  for step in [1, 64, 128, 384] {
    points = List.filled_by(3, _ => Vertex {
      x: any_offset(edit rng, step, side),
      y: any_offset(edit rng, step, side),
    })

    corners = [points[0], points[1], points[2]]
    expected = List.filled_by(side * side, i => Int(is_inside(corners, i % side, i / side)))
    expect coverage([corners]) == expected
  }
}

test "a fan around any point covers each pixel of a square once" (seed: u32) {
  var rng = random.new(seed)
  end = side * 256
  for step in [1, 128] {
    hub = Vertex { x: any_offset(edit rng, step, side), y: any_offset(edit rng, step, side) }
    cuts = List.filled_by(4, _ => any_offset(edit rng, step, side))
    rim = [
      (0, 0),
      (cuts[0], 0),
      (end, 0),
      (end, cuts[1]),
      (end, end),
      (cuts[2], end),
      (0, end),
      (0, cuts[3]),
    ].map(((x, y)) => Vertex { x, y })

    fan = List.filled_by(8, i => {
      var corners = [hub, rim[i], rim[(i + 1) % 8]]
      rng.shuffle(edit corners)
      corners
    })

    expect coverage(fan).all(count => count == 1)
  }
}

test "the two halves of the largest canvas meet on every row" {
  end = max_side * 256
  (start, finish) = (Vertex { x: 0, y: 0 }, Vertex { x: end, y: end })
  var lower = List<(Int, Int)>(), upper = List<(Int, Int)>()
  each_span([start, finish, Vertex { x: 0, y: end }], (_, from, to) => lower.push((from, to)))
  each_span([start, finish, Vertex { x: end, y: 0 }], (_, from, to) => upper.push((from, to)))
  expect lower == List.filled_by(max_side, row => (0, row))
  expect upper == List.filled_by(max_side, row => (row, max_side))
}
