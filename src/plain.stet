// The plain version, which says what the package should do, a pixel at a time. It shares the fast
// code's types, and has to share none of its rules or constants.

import ./image { Mask, Picture, Plane }
import ./pixel { Strength }
import ./rect { Rect }
import ./survey { Survey }

fn plane_of(width: Int, height: Int, value: fn(Int, Int) -> Int) -> Plane {
  var values = List<u8>()
  for y in 0..height {
    for x in 0..width { values.push(u8(value(x, y))) }
  }

  Plane { width, height, values }
}

fn rounded(dividend: Int, divisor: Int) -> Int { (2 * dividend + divisor) / (2 * divisor) }

pub fn blur(plane: Plane) -> Plane {
  plane_of(plane.width, plane.height, (x, y) => {
    var total = 0
    for row in y - 7..=y + 7 {
      for column in x - 7..=x + 7 {
        total += plane.at(column.clamp(0, plane.width - 1), row.clamp(0, plane.height - 1))
      }
    }

    rounded(total, 15 * 15)
  })
}

fn brightness_at(picture: Picture, x: Int, y: Int) -> Int {
  [red, green, blue] = picture.at(x, y)
  rounded(77 * Int(red) + 150 * Int(green) + 29 * Int(blue), 256)
}

fn ink_on(backdrop: u8, pivot: u8) -> Int {
  if backdrop < pivot { 255 } else { 0 }
}

// The gray from 104 to 152 with the fewest samples near it. A tie goes to the one nearest to 128.
fn pivot_for(backdrop: Plane) -> u8 {
  var samples = List<Int>()
  for y in 0..backdrop.height by 8 {
    for x in 0..backdrop.width by 8 { samples.push(backdrop.at(x, y)) }
  }

  grays = List.filled_by(49, index => 104 + index).sorted_by(gray => {
    (samples.count(sample => gray - 4 <= sample < gray + 4), (gray - 128).abs())
  })

  u8(grays[0])
}

pub fn survey_of(picture: Picture, strength: Strength) -> Survey {
  (width, height) = (picture.width, picture.height)
  backdrop = blur(plane_of(width, height, (x, y) => brightness_at(picture, x, y)))
  pivot = pivot_for(backdrop)
  texture = blur(
    plane_of(width, height, (x, y) => (brightness_at(picture, x, y) - backdrop.at(x, y)).abs())
  )
  clarity = plane_of(width, height, (x, y) => {
    room = (ink_on(backdrop.at(x, y), pivot) - brightness_at(picture, x, y)).abs()
    (room * strength.max_opacity / 255 - texture.at(x, y)).clamp(0, strength.visibility)
  })

  Survey { strength, backdrop, pivot, texture, clarity }
}

fn is_inside(area: Rect, x: Int, y: Int) -> Bool {
  0 <= x - area.x < area.width and 0 <= y - area.y < area.height
}

pub fn legibility(surveyed: Survey, mask: Mask, area: Rect, hidden: [Rect]) -> Int {
  var reached = 0, wanted = 0
  for y in area.y..area.y + area.height {
    for x in area.x..area.x + area.width {
      coverage = Int(mask.at(x - area.x, y - area.y))
      wanted += coverage * surveyed.strength.visibility
      if not hidden.any(hole => is_inside(hole, x, y)) {
        reached += rounded(coverage * coverage, 255) * surveyed.clarity.at(x, y)
      }
    }
  }

  if wanted == 0 { 0 } else { 100 * reached / wanted }
}
