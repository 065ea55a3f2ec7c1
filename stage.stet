// Sizes a gallery of equal tiles to fill a window.

pub module

import ./frame
import ./grid
import ./shape

pub type Pixels = shape.Pixels
pub type Length = shape.Length
pub type Extent = shape.Extent
pub type Rect = shape.Rect
pub type Ratio = shape.Ratio
pub type Rules = shape.Rules
pub type Grid = grid.Grid
