// What a caller can choose, with the defaults.

import ./pixel { Strength, Visibility }
import ./score { Percent }

pub type Count = Size where it >= 1

// It can't be 0, or a copy that's wholly hidden would count as legible.
pub type MinLegibility = Percent where it >= 1

// It can't be 0, or a subject with no mark on it would count as covered.
pub type MinCover = Percent where it >= 1

// The six spots for the credit line, in the order that settles a tie among them.
pub type CreditSpot = bottom_right | bottom_left | bottom_middle | top_right | top_left | top_middle

pub data Options {
  // How many of the 255 levels of brightness the mark should stand out by, on top of any texture.
  visibility: Visibility = 40,
  // The ceiling on opacity, where 255 is solid ink.
  max_opacity: u8 = 128,
  // The score that the credit line and each copy have to reach.
  min_legibility: MinLegibility = 60,
  // The copies are evenly spaced in a grid of this size.
  columns: Count = 1,
  rows: Count = 1,
  // How many copies have to be legible. The others are left out. By default, all of them have to
  // be.
  min_copies: Count? = none,
  // The pixels between the credit line and the picture's edge, as far as there's room for them.
  credit_margin: Size = 8,
  // The percentage of each subject that has to be legibly marked.
  min_cover: MinCover = 10,
  // Where the credit line goes, unless no placement with the line there would do.
  credit_spot: CreditSpot? = none,
} where (min_copies else 1) <= i128(columns) * i128(rows), "min_copies is more than the grid holds"

pub fn strength_of(options: Options) -> Strength {
  Strength { visibility: options.visibility, max_opacity: options.max_opacity }
}
