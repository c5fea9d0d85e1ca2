// Draws a jointed character from painted parts, with its joins hidden and one ink outline.

pub module

must not panic

import ./src/bitmap
import ./src/brush
import ./src/canvas
import ./src/mesh
import ./src/point
import ./src/render
import ./src/rig
import ./src/sprite
import ./src/style
import ./src/texture

// Pictures and positions
pub type Side = point.Side
pub type Coordinate = point.Coordinate
pub type Point = point.Point
pub type OutOfRange = point.OutOfRange
pub type Color = bitmap.Color
pub type Bitmap = bitmap.Bitmap
pub type BadBitmap = bitmap.BadBitmap

// A character
pub type Mesh = mesh.Mesh
pub type BadGrid = mesh.BadGrid
pub type Part = rig.Part
pub type SolidAlpha = canvas.SolidAlpha
pub type Pin = rig.Pin
pub type Joint = rig.Joint
pub type Rig = rig.Rig
pub type BadRig = rig.BadRig

// Drawing it
pub type Pose = rig.Pose
pub type Waterline = point.Waterline
pub type Style = style.Style
pub type Brush = brush.Brush
pub type BadBrush = brush.BadBrush
pub type Sampling = texture.Sampling
pub type BadPose = render.BadPose
pub type Sprite = sprite.Sprite

// Paints a pose from back to front, inks it, and crops it to what shows.
pub fn draw(rig: Rig, pose: Pose, style: Style = Style {}) -> Sprite fails BadPose {
  claim same as render.draw
  claim terminates

  render.draw(rig, pose, style)
}
