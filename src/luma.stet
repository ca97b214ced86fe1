// The brightness of 64 pixels at a time.

import ./vector { Sums, Vector, add_products, lanes, load, padded, store, sums_of, vector_of }

// Fills `row` with the brightness of the pixels from number `first` on. A row may run past either
// end of `rgb`, and its lanes there mean nothing.
pub inline fn find_brightness(edit row: [u8], rgb: [u8], first: Int) {
  if first >= 0 and 3 * (first + row.size) <= rgb.size {
    fill_with_brightness(edit row, rgb[3 * first..])
  } else {
    fill_with_brightness(edit row, padded(rgb, 3 * first, 3 * row.size))
  }
}

inline fn fill_with_brightness(edit row: [u8], rgb: [u8]) {
  require rgb.size >= 3 * row.size

  for index in 0..row.size / lanes {
    store(edit row, lanes * index, brightness_of(rgb, 3 * lanes * index))
  }
}

// `pixel.brightness` of the 64 pixels that start at byte `at`.
pub inline fn brightness_of(rgb: [u8], at: Size) -> Vector {
  require at + 3 * lanes <= rgb.size

  a = scaled_brightness<0>(load(rgb, at))
  b = scaled_brightness<0>(load(rgb, at + 48))
  c = scaled_brightness<0>(load(rgb, at + 96))
  d = scaled_brightness<16>(load(rgb, at + 128))

  // Each lane gets a pixel from the first, third, second and fourth sixteen.
  var packed = [u32(0); 16]
  for k in 0..16 {
    (front, back) = (a[k] | (b[k] << 16), c[k] | (d[k] << 16))
    packed[k] = ((front >> 8) & 0x00ff_00ff) | (back & 0xff00_ff00)
  }

  bytes = vector_of(k => u8((packed[k / 4] >> (8 * (k % 4))) % 256))
  vector_of(k => bytes[k % 16 * 4 + k / 32 + k / 16 % 2 * 2])
}

// 256 times the brightness of the 16 pixels that start `skip` bytes in. Green is taken twice at
// half its weight, which makes this one dot product of signed bytes.
inline fn scaled_brightness<skip>(bytes: Vector) -> [u32; 16] {
  claim every k in 0..16 { result[k] < 65_536 }

  spread = vector_of(k => bytes[skip + k / 4 * 3 + (k % 4 + 1) / 2])
  var sums = [u32(0); 16]
  for k in 0..16 {
    (red, green) = (i32(spread[4 * k]), i32(spread[4 * k + 1]))
    (green_again, blue) = (i32(spread[4 * k + 2]), i32(spread[4 * k + 3]))
    sums[k] = u32(128 + (red * 77 + green * 75 + green_again * 75 + blue * 29))
  }

  sums
}
