// Fills geological sections with whole symbols.

pub module

import ./bitmap

pub type Extent = bitmap.Extent

pub type Bitmap = bitmap.Bitmap
pub type BadArt = bitmap.BadArt
