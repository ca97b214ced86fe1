// The brightness of 64 pixels at a time.

import ./vector { Sums, Vector, add_products, lanes, load, padded, store, sums_of, vector_of }

// Fills `row` with the brightness of the pixels from number `first` on. A row may run past either
// end of `rgb`, and its lanes there mean nothing.
pub inline fn find_brightness(edit row: [u8], rgb: [u8], first: Int) {
  if first >= 0 and 3 * (first + row.size) <= rgb.size {
    fill_with_brightness(edit row, rgb[3 * first..])
  } else {
    fill_with_brightness(edit row, padded(rgb, 3 * first, 3 * row.size))
  }
}

inline fn fill_with_brightness(edit row: [u8], rgb: [u8]) {
  require rgb.size >= 3 * row.size

  for index in 0..row.size / lanes {
    store(edit row, lanes * index, brightness_of(rgb, 3 * lanes * index))
  }
}

// `pixel.brightness` of the 64 pixels that start at byte `at`.
pub inline fn brightness_of(rgb: [u8], at: Size) -> Vector {
  require at + 3 * lanes <= rgb.size

  front = scaled_brightness<0>(load(rgb, at), load(rgb, at + 48))
  back = scaled_brightness<16>(load(rgb, at + 96), load(rgb, at + 128))

  var packed = [u32(0); 16]
  for k in 0..16 {
    packed[k] = ((front[k] >> 8) & 0x00ff_00ff) | (back[k] & 0xff00_ff00)
  }

  // Each lane now has a pixel from the first, third, second and fourth sixteen.
  bytes = vector_of(k => u8((packed[k / 4] >> (8 * (k % 4))) % 256))
  vector_of(k => bytes[k % 16 * 4 + k / 32 + k / 16 % 2 * 2])
}

// 256 times the brightness of 32 pixels, with the first 16 in the low halves of the lanes. The
// second 16 start `skip` bytes in.
inline fn scaled_brightness<skip>(first: Vector, second: Vector) -> [u32; 16] {
  // Each half starts at 128, to round, and stays below 65,536. The conversions only change the
  // sign.
  low = add_brightness<skip>([0x0080_0080; 16], second)
  both = add_brightness<0>(sums_of(k => i32.wrap(u32.wrap(low[k]).rotate_left(16))), first)
  var halves = [u32(0); 16]
  for k in 0..16 { halves[k] = u32.wrap(both[k]) }
  halves
}

// Green is taken twice at half its weight, which makes this one dot product of signed bytes.
inline fn add_brightness<skip>(sums: Sums, bytes: Vector) -> Sums {
  spread = vector_of(k => bytes[skip + k / 4 * 3 + (k % 4 + 1) / 2])
  add_products(sums, spread, k => if k % 4 == 0 { 77 } else if k % 4 == 3 { 29 } else { 75 })
}
