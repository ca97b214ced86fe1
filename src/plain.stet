// The plain version, which says what the package should do, a pixel at a time. It shares the fast
// code's types, and has to share none of its rules or constants.

import ./image { Plane }

fn plane_of(width: Int, height: Int, value: fn(Int, Int) -> Int) -> Plane {
  var values = List<u8>()
  for y in 0..height {
    for x in 0..width { values.push(u8(value(x, y))) }
  }

  Plane { width, height, values }
}

fn rounded(dividend: Int, divisor: Int) -> Int { (2 * dividend + divisor) / (2 * divisor) }

pub fn blur(plane: Plane) -> Plane {
  plane_of(plane.width, plane.height, (x, y) => {
    var total = 0
    for row in y - 7..=y + 7 {
      for column in x - 7..=x + 7 {
        total += plane.at(column.clamp(0, plane.width - 1), row.clamp(0, plane.height - 1))
      }
    }

    rounded(total, 15 * 15)
  })
}
