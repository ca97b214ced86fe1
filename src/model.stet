// What the claims mean by brightness, texture and the like, a pixel at a time and in exact
// arithmetic. None of this runs. It has to share none of the fast code's rules or constants.

// Rec. 601 luma, of the pixel whose three bytes start at `at`.
pub spec fn luma(rgb: [u8], at: Int) -> Int {
  claim 0 <= result <= 255

  if not (0 <= at <= rgb.size - 3) { return 0 }
  (77 * rgb[at] + 150 * rgb[at + 1] + 29 * rgb[at + 2] + 128) / 256
}
