// Reads the brightness of 64 by 8 pixels, for the glance.

part lemmas/tile

import ./glance { cell }
import ./image { Picture }
import ./luma
import ./model
import ./pixel
import ./vector { Sums, Vector, add_products, add_sums, lanes, quad, sums_of, vector_of }

// The brightness of `count` pixels, from (`x`, `top`) down.
pub spec fn column_sum(picture: Picture, x: Int, top: Int, count: Int) -> Int {
  claim 0 <= result <= 255 * max(count, 0)

  range_list(0, count).sum(down => model.brightness(picture, x, top + down))
}

// The brightness of some rows of a tile, added up in groups of four columns.
pub data Totals {
  whole: Sums = [0; 16],
  trimmed: Sums = [0; 16],  // This leaves out the first column of each cell.
}

// They're the totals of `count` rows, from (`x`, `top`) down.
pub spec fn Totals.are_of(self, picture: Picture, x: Int, top: Int, count: Int) -> Bool {
  every k in 0..16 {
    @whole[k] == quad(k, lane => column_sum(picture, x + lane, top, count))
      and @trimmed[k]
        == @whole[k] - if k % 2 == 0 { column_sum(picture, x + 4 * k, top, count) } else { 0 }
  }
}

// Adds the row that's `count` rows below (`x`, `top`).
inline fn Totals.add(
  edit self,
  brightness: Vector,
  picture: Picture,
  x: Int,
  top: Int,
  count: Int,
) {
  proved require 0 <= count < cell, @are_of(picture, x, top, count)
  proved require every k in 0..64 {
    brightness[k] == model.brightness(picture, x + k, top + count)
  }

  claim @are_of(picture, x, top, count + 1)

  @whole = add_products(@whole, brightness, _ => 1)
  @trimmed = add_products(@trimmed, brightness, k => if k % cell == 0 { 0 } else { 1 })
}

// The brightness down each column of a tile of 8 rows.
pub data Tile { highest: Vector, lowest: Vector, top: Totals, rest: Totals }

// It has the first `count` rows of the tile whose corner is at (`x`, `top`).
pub spec fn Tile.is_of(self, picture: Picture, x: Int, top: Int, count: Int) -> Bool {
  @top.are_of(picture, x, top, 1)
    and @rest.are_of(picture, x, top + 1, count - 1)
    and every y in top..top + count {
      every k in 0..64 {
        @lowest[k] <= model.brightness(picture, x + k, y) <= @highest[k]
      }
    }
}

// `rgb` starts with the 8 rows from `top` down, and has room for the last tile to run over.
pub spec fn starts_with_rows(rgb: [u8], picture: Picture, top: Int) -> Bool {
  opaque
  rgb.size >= 3 * ((cell - 1) * picture.width + lanes * ((picture.width + lanes - 1) / lanes))
    and every y in 0..cell {
      every x in 0..picture.width {
        model.luma(rgb, 3 * (y * picture.width + x)) == model.brightness(picture, x, top + y)
      }
    }
}

// The 8 rows from `top` down, with the picture's first and last rows repeated outward, and room for
// the last tile to run over.
pub fn padded_rows(picture: Picture, top: Int) -> List<u8> {
  proved require -cell <= top < picture.height
  claim starts_with_rows(result, picture, top)

  var rgb = List<u8>()
  rgb.reserve_exact(3 * (cell * picture.width + lanes))
  for y in 0..cell {
    invariant rgb.size == 3 * y * picture.width
    invariant every done in 0..y {
      every x in 0..picture.width {
        model.luma(rgb, 3 * (done * picture.width + x)) == model.brightness(picture, x, top + done)
      }
    }

    row = picture.rgb.chunk((top + y).clamp(0, picture.height - 1), 3 * picture.width)

    rgb.extend(row)
  }

  rgb.grow_by(3 * lanes, 0)
  rgb
}

// `rgb` starts with the tile's rows. The picture's last column is repeated to its right.
pub inline fn read_tile(rgb: [u8], picture: Picture, tile: Size, top: Int) -> Tile {
  require lanes * tile < picture.width,
    rgb.size >= 3 * ((cell - 1) * picture.width + lanes * (tile + 1))
  proved require starts_with_rows(rgb, picture, top), -cell <= top < picture.height
  claim result.is_of(picture, lanes * tile, top, cell)

  if picture.width - lanes * tile >= lanes {
    sum_up<0>(rgb, picture, tile, top)
  } else {
    sum_up<1>(rgb, picture, tile, top)
  }
}

// `is_cut` is 1 if the picture ends inside the tile, and otherwise 0.
inline fn sum_up<is_cut>(rgb: [u8], picture: Picture, tile: Size, top: Int) -> Tile {
  require lanes * tile < picture.width,
    rgb.size >= 3 * ((cell - 1) * picture.width + lanes * (tile + 1))
  proved require starts_with_rows(rgb, picture, top),
    -cell <= top < picture.height,
    (is_cut == 1) == (picture.width - lanes * tile < lanes)
  claim result.is_of(picture, lanes * tile, top, cell)

  // The next 8 rows are fetched in the order that they lie in memory.
  (x, upcoming) = (lanes * tile, 3 * cell * (picture.width + lanes * tile))
  first = tile_row<is_cut>(rgb, picture, tile, top, 0)
  var seen = Tile { highest: first, lowest: first, top: Totals {}, rest: Totals {} }
  seen.top.add(first, picture, x, top, 0)
  fetch(rgb, upcoming)
  each_later_row(y => {
    fetch(rgb, upcoming + 3 * lanes * y)
    seen.add(tile_row<is_cut>(rgb, picture, tile, top, y), picture, x, top, y)
  })

  seen
}

inline fn Tile.add(edit self, brightness: Vector, picture: Picture, x: Int, top: Int, y: Int) {
  proved require 1 <= y < cell, -cell <= top < picture.height, @is_of(picture, x, top, y)
  proved require every k in 0..64 { brightness[k] == model.brightness(picture, x + k, top + y) }
  claim @is_of(picture, x, top, y + 1)

  @highest = vector_of(k => max(@highest[k], brightness[k]))
  @lowest = vector_of(k => min(@lowest[k], brightness[k]))
  @rest.add(brightness, picture, x, top + 1, y - 1)
}

inline fn tile_row<is_cut>(rgb: [u8], picture: Picture, tile: Size, top: Int, y: Size) -> Vector {
  require lanes * tile < picture.width,
    rgb.size >= 3 * ((cell - 1) * picture.width + lanes * (tile + 1)),
    y < cell
  proved require starts_with_rows(rgb, picture, top),
    (is_cut == 1) == (picture.width - lanes * tile < lanes)
  claim every k in 0..64 {
    result[k] == model.brightness(picture, lanes * tile + k, top + y)
  }

  width = picture.width

  brightness = luma.brightness_of(rgb, 3 * lanes * tile + 3 * width * y)
  if is_cut != 1 { return brightness }

  (kept, end) = (u8(width - lanes * tile), 3 * width * (y + 1))
  edge = pixel.brightness(rgb[end - 3], rgb[end - 2], rgb[end - 1])
  vector_of(k => if u8(k) < kept { brightness[k] } else { edge })
}

// This isn't a loop, so that the compiler can follow each sum's range, and needs no guards.
inline fn each_later_row(visit: fn(Int)) {
  visit(1)
  visit(2)
  visit(3)
  visit(4)
  visit(5)
  visit(6)
  visit(7)
}

inline fn fetch(rgb: [u8], at: Int) {
  rgb.prefetch(at)
  rgb.prefetch(at + lanes)
  rgb.prefetch(at + 2 * lanes)
}

// The brightness of the 15 pixels that are in one column of the window around row `y`.
pub spec fn window_column(picture: Picture, x: Int, y: Int) -> Int {
  opaque

  claim 0 <= result <= 15 * 255

  column_sum(picture, x, y - 7, 15)
}

// The 7 of those columns that are to the left of `x`.
pub spec fn left_columns(picture: Picture, x: Int, y: Int) -> Int {
  quad(0, lane => window_column(picture, x - 4 + lane, y))
    + quad(0, lane => window_column(picture, x - 8 + lane, y))
    - window_column(picture, x - 8, y)
}

// The first `count` columns of the window around a pixel.
spec fn window_columns(picture: Picture, x: Int, y: Int, count: Int) -> Int {
  opaque

  claim count > 0 or result == 0

  range_list(0, count).sum(across => window_column(picture, x - 7 + across, y))
}

// The total brightness of the window around the top left corner of each of the tile's 8 cells. A
// window is that cell and the three above and to the left, less their top row and left column.
// `above` is the tile above, and `left` carries the columns that the next tile needs.
pub inline fn Tile.windows(
  self,
  above: Totals,
  edit left: i32,
  picture: Picture,
  x: Size,
  y: Size,
) -> Sums {
  proved require @is_of(picture, x, y, cell), above.are_of(picture, x, y - 7, 7)
  proved require x == 0 or left == left_columns(picture, x, y)
  claim left == left_columns(picture, x + lanes, y)
  claim every k in 0..8 {
    result[k] >= 0 and (result[k] + 112) / 225 == model.backdrop(picture, x + cell * k, y)
  }

  prove every lane in 0..64 {
    window_column(picture, x + lane, y)
      == column_sum(picture, x + lane, y - 7, 7)
        + column_sum(picture, x + lane, y, 1)
        + column_sum(picture, x + lane, y + 1, 7)
  } by {
    columns_join(picture, x + lane, y - 7, 7, 8)
    columns_join(picture, x + lane, y, 1, 7)
  }

  whole = add_sums(add_sums(above.whole, @top.whole), @rest.whole)
  trimmed = add_sums(add_sums(above.trimmed, @top.trimmed), @rest.trimmed)
  prove every k in 0..16 {
    whole[k] == quad(k, lane => window_column(picture, x + lane, y))
  }

  prove every k in 0..16 {
    trimmed[k] == whole[k] - if k % 2 == 0 { window_column(picture, x + 4 * k, y) } else { 0 }
  }

  // The picture's first column is repeated to its left.
  prove every outside in -8..0 {
    window_column(picture, outside, y) == window_column(picture, 0, y)
  } by {
    prove every n in 0..=15 {
      column_sum(picture, outside, y - 7, n) == column_sum(picture, 0, y - 7, n)
    }
  }

  first = if x == 0 { 7 * (whole[0] - trimmed[0]) } else { left }
  prove first == left_columns(picture, x, y)

  before = sums_of(k => if k == 0 { first } else if k == 1 { 0 } else { trimmed[k - 2] })
  prove every k in 0..8 {
    before[2 * k] + before[2 * k + 1] == left_columns(picture, x + cell * k, y)
  }

  left = trimmed[14] + trimmed[15]
  found = vector.add_pairs(add_sums(whole, before), [0; 16])
  prove every k in 0..8 {
    found[k] >= 0 and (found[k] + 112) / 225 == model.backdrop(picture, x + cell * k, y)
  } by {
    window_is_backdrop(picture, x + cell * k, y)
  }

  found
}
