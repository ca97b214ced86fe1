// A made-up photo and some lettering, so that the examples need no files.

import random
import watermark { Mask, Picture, Rect }

// A cabin in the snow, with a forest and a night sky behind it.
pub fn winter_night(width: Size, height: Size) -> Picture {
  var rng = random.new(1), rgb = List<u8>()
  for y in 0..height {
    for x in 0..width {
      (color, grain) = scene_at(F64(x) / F64(width), F64(y) / F64(height))
      noise = rng.below(2 * grain + 1) - grain
      for channel in color { rgb.push(u8((channel + F64(noise)).to_int_clamped(0, 255))) }
    }
  }

  Picture { width, height, rgb }
}

pub fn cabin_in(picture: Picture) -> Rect {
  (width, height) = (picture.width, picture.height)
  Rect {
    x: width * 41 / 100,
    y: height * 57 / 100,
    width: width * 18 / 100,
    height: height * 24 / 100,
  }
}

// The color at a point, and how grainy it is. `x` and `y` run from 0 to 1.
fn scene_at(x: F64, y: F64) -> ([F64; 3], Int) {
  off_center = (x - 0.5).abs()
  if off_center < 0.02 and 0.71 < y < 0.76 { return ([255.0, 205.0, 90.0], 3) }
  if off_center < 0.065 and 0.68 < y < 0.8 { return ([150.0, 40.0, 35.0], 8) }
  if 0.58 + 1.2 * off_center < y <= 0.68 { return ([85.0, 70.0, 70.0], 5) }

  if y > 0.63 + 0.03 * (5.0 * x).sin() {
    drift = 10.0 * (25.0 * y + 2.0 * (7.0 * x).sin()).sin()
    return ([230.0 + drift, 236.0 + drift, 250.0], 2)
  }

  if y > 0.44 + 0.03 * (9.0 * x).sin() + 0.06 * (110.0 * x).sin().abs() {
    return ([40.0, 70.0, 60.0], 40)
  }

  if (1.5 * (x - 0.8)).hypot(y - 0.16) < 0.07 { return ([245.0, 242.0, 220.0], 4) }
  ([5.0 + 110.0 * y, 8.0 + 130.0 * y, 25.0 + 220.0 * y], 2)
}

// Each word is one stroke of a pen, through points that are two digits each: x to 4, and y to 6.
table strokes(letter: u8) -> Str {
  'E'  => "40000646 0333"
  'H'  => "0006 4046 0343"
  'I'  => "1030 2026 1636"
  'N'  => "06004640"
  'O'  => "103041453616050110"
  'P'  => "06003041423303"
  'R'  => "06003041423303 2346"
  'T'  => "0040 2026"
  'V'  => "002640"
  'W'  => "0016223640"
  ':'  => "2222 2525"
  ' '  => ""
  else => panic("the examples don't use that letter")
}

// The mask of a line of text, with soft edges.
pub fn lettering(text: Str, height: Size) -> Mask {
  unit = F64(height) / 8.0
  letter_width = height * 6 / 8
  var values = List<u8>()
  for y in 0..height {
    for letter in text.bytes {
      for x in 0..letter_width {
        distance = distance_to_letter(letter, F64(x) / unit - 1.0, F64(y) / unit - 1.0)
        values.push(u8((255.0 * ((0.5 - distance) * unit + 0.5)).to_int_clamped(0, 255)))
      }
    }
  }

  Mask { width: letter_width * text.size, height, values }
}

fn distance_to_letter(letter: u8, x: F64, y: F64) -> F64 {
  var nearest = F64.infinity()
  for stroke in strokes(letter).words() {
    digits = stroke.bytes.map(digit => F64(digit - '0'))
    for at in 0..digits.size - 2 by 2 {
      (from_x, from_y) = (x - digits[at], y - digits[at + 1])
      (run, rise) = (digits[at + 2] - digits[at], digits[at + 3] - digits[at + 1])
      along = ((from_x * run + from_y * rise) / max(run * run + rise * rise, 1.0)).clamp(0.0, 1.0)
      nearest = min(nearest, (from_x - along * run).hypot(from_y - along * rise))
    }
  }

  nearest
}
