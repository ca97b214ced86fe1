// The brightness of 64 pixels at a time.

import ./model
import ./vector { Vector, lanes, load, padded, store, vector_of }

// Fills `row` with the brightness of the pixels from number `first` on. A row may run past either
// end of `rgb`, and its lanes there mean nothing.
pub inline fn find_brightness(edit row: [u8], rgb: [u8], first: Int) {
  proved require row.size % lanes == 0
  claim every lane in 0..row.size {
    if 0 <= first + lane < rgb.size / 3 { row[lane] == model.luma(rgb, 3 * (first + lane)) }
  }

  if first >= 0 and 3 * (first + row.size) <= rgb.size {
    fill_with_brightness(edit row, rgb[3 * first..])
  } else {
    fill_with_brightness(edit row, padded(rgb, 3 * first, 3 * row.size))
  }
}

inline fn fill_with_brightness(edit row: [u8], rgb: [u8]) {
  require rgb.size >= 3 * row.size
  proved require row.size % lanes == 0
  claim every lane in 0..row.size { row[lane] == model.luma(rgb, 3 * lane) }

  for index in 0..row.size / lanes {
    invariant every lane in 0..lanes * index { row[lane] == model.luma(rgb, 3 * lane) }

    store(edit row, lanes * index, brightness_of(rgb, 3 * lanes * index))
  }
}

// `pixel.brightness` of the 64 pixels that start at byte `at`.
pub inline fn brightness_of(rgb: [u8], at: Size) -> Vector {
  require at + 3 * lanes <= rgb.size
  claim every k in 0..64 { result[k] == model.luma(rgb, at + 3 * k) }

  a = scaled_brightness<0>(load(rgb, at))
  b = scaled_brightness<0>(load(rgb, at + 48))
  c = scaled_brightness<0>(load(rgb, at + 96))
  d = scaled_brightness<16>(load(rgb, at + 128))
  high_bytes(a, b, c, d)
}

// The high byte of each lane, from `a` through to `d`.
inline fn high_bytes(a: [u32; 16], b: [u32; 16], c: [u32; 16], d: [u32; 16]) -> Vector {
  proved require every k in 0..16 { max(max(a[k], b[k]), max(c[k], d[k])) < 65_536 }
  claim every k in 0..16 { result[k] == a[k] / 256 }
  claim every k in 16..32 { result[k] == b[k - 16] / 256 }
  claim every k in 32..48 { result[k] == c[k - 32] / 256 }
  claim every k in 48..64 { result[k] == d[k - 48] / 256 }

  // Each lane gets a pixel from the first, third, second and fourth sixteen.
  var packed = [u32(0); 16]
  for k in 0..16 { packed[k] = pack(a[k], c[k], b[k], d[k]) }

  bytes = vector_of(k => byte_of(packed[k / 4], k % 4))
  prove every k in 0..16 {
    bytes[4 * k] == a[k] / 256 and bytes[4 * k + 1] == c[k] / 256
  }

  prove every k in 0..16 {
    bytes[4 * k + 2] == b[k] / 256 and bytes[4 * k + 3] == d[k] / 256
  }

  vector_of(k => bytes[k % 16 * 4 + k / 32 + k / 16 % 2 * 2])
}

// The high bytes of four words, from the lowest byte up.
inline fn pack(a: u32, b: u32, c: u32, d: u32) -> u32 {
  proved require a < 65_536, b < 65_536, c < 65_536, d < 65_536
  claim byte_of(result, 0) == a / 256 and byte_of(result, 1) == b / 256
  claim byte_of(result, 2) == c / 256 and byte_of(result, 3) == d / 256

  (front, back) = (a | (c << 16), b | (d << 16))
  ((front >> 8) & 0x00ff_00ff) | (back & 0xff00_ff00)
}

inline fn byte_of(word: u32, index: Int) -> u8 {
  require 0 <= index < 4

  u8((word >> (8 * index)) % 256)
}

// 256 times the brightness of the 16 pixels that start `skip` bytes in. Green is taken twice at
// half its weight, which makes this one dot product of signed bytes.
inline fn scaled_brightness<skip>(bytes: Vector) -> [u32; 16] {
  claim every k in 0..16 { result[k] < 65_536 }
  claim every k in 0..16 {
    result[k]
      == 77 * bytes[skip + 3 * k]
        + 150 * bytes[skip + 3 * k + 1]
        + 29 * bytes[skip + 3 * k + 2]
        + 128
  }

  spread = vector_of(k => bytes[skip + k / 4 * 3 + (k % 4 + 1) / 2])
  var sums = [u32(0); 16]
  for k in 0..16 {
    (red, green) = (i32(spread[4 * k]), i32(spread[4 * k + 1]))
    (green_again, blue) = (i32(spread[4 * k + 2]), i32(spread[4 * k + 3]))
    sums[k] = u32(128 + (red * 77 + green * 75 + green_again * 75 + blue * 29))
  }

  sums
}
