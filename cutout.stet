// Draws a jointed character from painted parts, with its joins hidden and one ink outline.

pub module

import ./src/bitmap
import ./src/point

pub type Side = point.Side

pub type Coordinate = point.Coordinate

pub type Point = point.Point
pub type OutOfRange = point.OutOfRange
pub type Color = bitmap.Color
pub type Bitmap = bitmap.Bitmap
pub type BadBitmap = bitmap.BadBitmap
