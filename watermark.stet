// Stamps previews with a mark whose strength adapts to the picture.

pub module

import ./src/image

pub type Side = image.Side

pub type Picture = image.Picture
pub type Mask = image.Mask
pub type WrongSize = image.WrongSize
