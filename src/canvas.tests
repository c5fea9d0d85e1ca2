import ./bitmap { Bitmap, Color }
import ./pixel { premultiplied }

// Each texel's red and green are its x and y.
fn chart(width: Int, height: Int, alpha: u8 = 255) -> Texture {
  Texture(Bitmap.painted(width, height, (x, y) => Color {
    red: u8.wrap(x),
    green: u8.wrap(y),
    blue: 0,
    alpha,
  }))
}

// The corners go clockwise from the top left, and are in subpixels.
fn box(left: Int, top: Int, right: Int, bottom: Int) -> [Vertex; 4] {
  [
    Vertex { x: left, y: top },
    Vertex { x: right, y: top },
    Vertex { x: right, y: bottom },
    Vertex { x: left, y: bottom },
  ]
}

fn Canvas.paint_box(edit self, painter: Painter, source: [Vertex; 4], target: [Vertex; 4]) {
  for i in [1, 3] {
    @paint(painter, [source[0], source[i], source[2]], [target[0], target[i], target[2]])
  }
}

fn Canvas.reds(self) -> List<u32> { @colors[..@width * @height].map(color => color & 255) }

test "a texture is stretched and mirrored texel for texel" {
  texture = chart(3, 1)
  painter = Painter { texture, sampling: :nearest, layer: 1, solid_alpha: 128 }
  var canvas = Canvas(6, 2)
  canvas.paint_box(painter, box(0, 0, 768, 256), box(0, 0, 1536, 256))
  canvas.paint_box(painter, box(0, 0, 768, 256), box(1536, 256, 0, 512))
  expect canvas.reds() == [0, 0, 1, 1, 2, 2, 2, 2, 1, 1, 0, 0]
}

// A third has no exact binary form, and every third sample is on the boundary of a texel.
test "rounding doesn't make texels uneven" {
  texture = chart(100, 1)
  var canvas = Canvas(301, 1)
  canvas.paint_box(
    Painter { texture, sampling: :nearest, layer: 1, solid_alpha: 128 },
    box(0, 0, 100 * 256, 256),
    box(128, 0, 300 * 256 + 128, 256),
  )
  expect canvas.reds()[..300] == List.filled_by(300, x => u32(x / 3))
}

test "translucent paint is blended once, and is numbered only if it's solid enough" {
  alpha = each(u8(127), u8(128))
  texture = chart(1, 1, alpha)
  var canvas = Canvas(9, 9)
  canvas.paint_box(
    Painter { texture, sampling: :nearest, layer: 7, solid_alpha: 128 },
    box(0, 0, 256, 256),
    box(0, 0, 9 * 256, 9 * 256),
  )
  expect canvas.colors[..81].all(
    color => color == premultiplied(Color { red: 0, green: 0, blue: 0, alpha })
  )
  expect canvas.layers[..81].all(layer => layer == if alpha == 128 { 7 } else { background })
}

test "a sliver can hold the widest texture, and be sampled on its far edge" {
  texture = chart(16_384, 1)
  var canvas = Canvas(1, 3)
  canvas.paint_box(
    Painter { texture, sampling: :nearest, layer: 1, solid_alpha: 128 },
    box(0, 0, 16_384 * 256, 256),
    box(129, 0, 128, 768),
  )
  expect canvas.reds() == [255, 255, 255]
}

// The pixel (400, 0) is 1/102,400 of a subpixel inside the edge where the texture begins.
test "a mirrored texture can be sampled a hair from its first edge" {
  texture = chart(2, 1)
  var canvas = Canvas(401, 401)
  (x, y) = (400 * 256 + 128, 127)
  canvas.paint(
    Painter { texture, sampling: :nearest, layer: 1, solid_alpha: 128 },
    [Vertex { x: 0, y: 0 }, Vertex { x: 0, y: 256 }, Vertex { x: 512, y: 0 }],
    [Vertex { x, y }, Vertex { x: x + 1, y: y + 400 * 256 }, Vertex { x: 0, y }],
  )
  expect canvas.layers[400] == 1 and canvas.reds()[400] == 0
}

test "smooth sampling shades between the centers of texels, and is flat beyond them" {
  texture = Texture(Bitmap(2, 1, [0, 0, 0, 255, 200, 0, 0, 255]))
  painter = Painter { texture, sampling: :smooth, layer: 1, solid_alpha: 128 }
  var canvas = Canvas(8, 1)
  canvas.paint_box(painter, box(0, 0, 512, 256), box(0, 0, 8 * 256, 256))
  expect canvas.reds() == [0, 0, 25, 75, 125, 175, 200, 200]
}
