import ./pixel

test "a vector of grays is as bright as they are" {
  gray = u8(each(0, 1, 254, 255))
  expect brightness_of([gray; 192], 0) == [gray; 64]
}

test "a vector's brightness is that of each of its pixels" (rgb: [u8; 192]) {
  expect brightness_of(rgb, 0)
    == vector_of(k => pixel.brightness(rgb[3 * k], rgb[3 * k + 1], rgb[3 * k + 2]))
}
