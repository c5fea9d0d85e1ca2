import ./bitmap { Bitmap, Color }
import ./canvas { background }
import ./mesh { Mesh }
import ./pixel { premultiplied }
import ./point { Point }
import ./rig { Part, Pin, Rig }

// Each texel's red and green are its x and y.
fn chart(width: Int, height: Int, alpha: u8 = 255) -> Bitmap {
  Bitmap.painted(width, height, (x, y) => Color {
    red: u8.wrap(x),
    green: u8.wrap(y),
    blue: 0,
    alpha,
  })
}

fn piece_from(bitmap: Bitmap, triangles: [[Int; 3]] = [[0, 1, 3], [0, 2, 3]]) -> Piece {
  mesh = Mesh { ..Mesh.grid(bitmap), triangles }
  Rig([Part { bitmap, mesh }], Pin { part: 0, at: Point(0.0, 0.0) }).pieces[0]
}

// Paints the whole bitmap onto a box, whose sides are in subpixels.
fn Painter.paint_box(self, edit canvas: Canvas, left: Int, top: Int, right: Int, bottom: Int) {
  for triangle, corner in [Vertex { x: right, y: top }, Vertex { x: left, y: bottom }] {
    corners = [Vertex { x: left, y: top }, corner, Vertex { x: right, y: bottom }]
    @paint(edit canvas, Face { triangle, corners })
  }
}

fn reds(canvas: Canvas) -> List<u32> {
  canvas.colors[..canvas.width * canvas.height].map(color => color & 255)
}

test "a texture is stretched and mirrored texel for texel" {
  piece = piece_from(chart(3, 1))
  painter = Painter { piece, sampling: :nearest, layer: 1 }
  var canvas = Canvas(6, 2)
  painter.paint_box(edit canvas, 0, 0, 1536, 256)
  painter.paint_box(edit canvas, 1536, 256, 0, 512)
  expect reds(canvas) == [0, 0, 1, 1, 2, 2, 2, 2, 1, 1, 0, 0]
}

// A third has no exact binary form, and every third sample is on the boundary of a texel.
test "rounding doesn't make texels uneven" {
  piece = piece_from(chart(100, 1))
  painter = Painter { piece, sampling: :nearest, layer: 1 }
  var canvas = Canvas(301, 1)
  painter.paint_box(edit canvas, 128, 0, 300 * 256 + 128, 256)
  expect reds(canvas)[..300] == List.filled_by(300, x => u32(x / 3))
}

test "translucent paint is blended once, and is numbered only if it's solid enough" {
  alpha = each(u8(127), u8(128))
  piece = piece_from(chart(1, 1, alpha))
  painter = Painter { piece, sampling: :nearest, layer: 7 }
  var canvas = Canvas(9, 9)
  painter.paint_box(edit canvas, 0, 0, 9 * 256, 9 * 256)
  expect canvas.colors[..81].all(
    color => color == premultiplied(Color { red: 0, green: 0, blue: 0, alpha })
  )
  expect canvas.layers[..81].all(layer => layer == if alpha == 128 { 7 } else { background })
}

test "a sliver can hold the widest texture, and be sampled on its far edge" {
  piece = piece_from(chart(16_384, 1))
  painter = Painter { piece, sampling: :nearest, layer: 1 }
  var canvas = Canvas(1, 3)
  painter.paint_box(edit canvas, 129, 0, 128, 768)
  expect reds(canvas) == [255, 255, 255]
}

// The pixel (400, 0) is 1/102,400 of a subpixel inside the edge where the texture begins.
test "a mirrored texture can be sampled a hair from its first edge" {
  piece = piece_from(chart(2, 1), [[0, 2, 1]])
  var canvas = Canvas(401, 401)
  (x, y) = (400 * 256 + 128, 127)
  corners = [Vertex { x, y }, Vertex { x: x + 1, y: y + 400 * 256 }, Vertex { x: 0, y }]
  Painter { piece, sampling: :nearest, layer: 1 }.paint(edit canvas, Face { triangle: 0, corners })
  expect canvas.layers[400] == 1 and reds(canvas)[400] == 0
}

test "smooth sampling shades between the centers of texels, and is flat beyond them" {
  piece = piece_from(Bitmap(2, 1, [0, 0, 0, 255, 200, 0, 0, 255]))
  painter = Painter { piece, sampling: :smooth, layer: 1 }
  var canvas = Canvas(8, 1)
  painter.paint_box(edit canvas, 0, 0, 8 * 256, 256)
  expect reds(canvas) == [0, 0, 25, 75, 125, 175, 200, 200]
}
