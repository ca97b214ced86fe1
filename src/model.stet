// What the claims mean by brightness, texture and the like, a pixel at a time and in exact
// arithmetic. None of this runs. It has to share none of the fast code's rules or constants.

import ./image { Picture }

// Rec. 601 luma, of the pixel whose three bytes start at `at`.
pub spec fn luma(rgb: [u8], at: Int) -> Int {
  claim 0 <= result <= 255

  if not (0 <= at <= rgb.size - 3) { return 0 }
  (77 * rgb[at] + 150 * rgb[at + 1] + 29 * rgb[at + 2] + 128) / 256
}

// The picture's edges are repeated outward.
pub spec fn nearest(position: Int, size: Int) -> Int { max(min(position, size - 1), 0) }

pub spec fn brightness(picture: Picture, x: Int, y: Int) -> Int {
  claim 0 <= result <= 255

  luma(picture.rgb, 3 * (nearest(y, picture.height) * picture.width + nearest(x, picture.width)))
}

// The mean of the 15 by 15 values around a pixel, to the nearest.
pub spec fn mean_around(x: Int, y: Int, value: fn(Int, Int) -> Int) -> Int {
  total = range_list(0, 15)
    .sum(across => range_list(0, 15).sum(down => value(x - 7 + across, y - 7 + down)))
  (total + 112) / 225
}

pub spec fn backdrop(picture: Picture, x: Int, y: Int) -> Int {
  opaque
  mean_around(x, y, (column, row) => brightness(picture, column, row))
}

pub spec fn deviation(picture: Picture, x: Int, y: Int) -> Int {
  (column, row) = (nearest(x, picture.width), nearest(y, picture.height))
  (brightness(picture, column, row) - backdrop(picture, column, row)).abs()
}

pub spec fn texture(picture: Picture, x: Int, y: Int) -> Int {
  opaque
  mean_around(x, y, (column, row) => deviation(picture, column, row))
}
