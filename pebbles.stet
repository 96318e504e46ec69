// Fills geological sections with whole symbols.

pub module

import ./bitmap
import ./symbol

pub type Bitmap = bitmap.Bitmap
pub type Extent = bitmap.Extent
pub type BadArt = bitmap.BadArt

pub type Symbol = symbol.Symbol
pub type Kind = symbol.Kind
pub type BlankSymbol = symbol.BlankSymbol
pub type Pose = symbol.Pose
pub type Sprite = symbol.Sprite
