// The lemmas that ../glance.stet relies on.

part of glance

// The maps only changed after those rows, and then gained some more.
proof fn extremes_join(
  lightest: [u8],
  darkest: [u8],
  old_lightest: [u8],
  old_darkest: [u8],
  picture: Picture,
  first_row: Int,
  count: Int,
  more: Int,
) {
  spec size = count * stride_of(picture)

  require count >= 0,
    more >= 0,
    are_extremes(old_lightest, old_darkest, 0, picture, first_row, count)
  require every at in 0..size {
    entry(lightest, at) == entry(old_lightest, at) and entry(darkest, at) == entry(old_darkest, at)
  }

  require are_extremes(lightest, darkest, size, picture, first_row + count, more)

  claim are_extremes(lightest, darkest, 0, picture, first_row, count + more)
}

// The rows of a part of the maps are also in the whole of them.
proof fn extremes_in_part(
  lightest: [u8],
  darkest: [u8],
  start: Int,
  picture: Picture,
  first_row: Int,
  count: Int,
) {
  spec end = start + count * stride_of(picture)

  require 0 <= start <= end <= lightest.size, darkest.size == lightest.size
  require are_extremes(lightest[start..end], darkest[start..end], 0, picture, first_row, count)

  claim are_extremes(lightest, darkest, start, picture, first_row, count)
}

proof fn cell_is_bounded(
  light: u8,
  dark: u8,
  seen: Tile,
  picture: Picture,
  left: Int,
  column: Int,
  row: Int,
) {
  spec first = cell * column - left

  require 0 <= first <= lanes - cell, seen.is_of(picture, left, cell * row, cell)
  require every k in first..first + cell {
    seen.highest[k] <= light and 255 - seen.lowest[k] <= dark
  }

  claim are_cell_bounds(light, dark, picture, column, row)
}

proof fn tile_is_at(tiles: Int, tile: Int, row: Int) {
  require 0 <= tile < tiles, row >= 0
  claim (row * tiles + tile) % tiles == tile and (row * tiles + tile) / tiles == row
}

proof fn pixel_is_bounded(seen: Glance, x: Int, y: Int) {
  spec column = model.nearest(x, seen.picture.width)
  spec row = model.nearest(y, seen.picture.height)

  claim 255 - entry(seen.darkest, seen.cell_of(x, y))
    <= model.brightness(seen.picture, x, y)
    <= entry(seen.lightest, seen.cell_of(x, y))

  prove bounds_cell(
    seen.lightest,
    seen.darkest,
    seen.cell_of(x, y),
    seen.picture,
    column / cell,
    row / cell,
  )
  prove model.brightness(seen.picture, x, y) == model.brightness(seen.picture, column, row)
}

proof fn window_is_near(seen: Glance, x: Int, y: Int, column: Int, row: Int) {
  require seen.has_pixel(x, y), -7 <= column - x <= 7, -7 <= row - y <= 7
  claim is_near(seen.cell_of(column, row), seen.cell_of(x, y), seen.stride)
}

proof fn backdrop_is_bounded(seen: Glance, x: Int, y: Int) {
  spec low = 255 - highest_near(seen.darkest, seen.cell_of(x, y), seen.stride)
  spec high = highest_near(seen.lightest, seen.cell_of(x, y), seen.stride)

  require seen.has_pixel(x, y)

  claim low <= model.backdrop(seen.picture, x, y) <= high

  prove every row in y - 7..=y + 7 {
    every column in x - 7..=x + 7 { low <= model.brightness(seen.picture, column, row) <= high }
  } by {
    // A window only reaches into the 3 by 3 cells around its pixel.
    window_is_near(seen, x, y, column, row)
    pixel_is_bounded(seen, column, row)
  }

  mean_is_between(x, y, (column, row) => model.brightness(seen.picture, column, row), low, high)
}

proof fn mean_is_between(x: Int, y: Int, value: fn(Int, Int) -> Int, low: Int, high: Int) {
  require every row in y - 7..y + 8 {
    every column in x - 7..x + 8 { low <= value(column, row) <= high }
  }

  require low >= 0
  claim low <= model.mean_around(x, y, value) <= high

  prove every across in 0..15 {
    15 * low <= range_list(0, 15).sum(down => value(x - 7 + across, y - 7 + down)) <= 15 * high
  } by {
    sum_bounds(range_list(0, 15), down => value(x - 7 + across, y - 7 + down), low, high)
  }

  sum_bounds(
    range_list(0, 15),
    across => range_list(0, 15).sum(down => value(x - 7 + across, y - 7 + down)),
    15 * low,
    15 * high,
  )
}

proof fn deviation_is_bounded(seen: Glance, x: Int, y: Int) {
  claim model.deviation(seen.picture, x, y) <= seen.most_deviation(seen.cell_of(x, y))

  (column, row) = (model.nearest(x, seen.picture.width), model.nearest(y, seen.picture.height))
  backdrop_is_bounded(seen, column, row)
  pixel_is_bounded(seen, column, row)
}

// This is why a calm tile can be skipped.
proof fn calm_cell_is_clear(seen: Glance, strength: Strength, x: Int, y: Int) {
  spec at = seen.cell_of(x, y)
  spec spare = seen.spare_reach(at, strength)

  require seen.has_pixel(x, y), seen.is_calm(at, strength)

  claim seen.scene(strength).clarity(x, y) == strength.visibility

  prove every row in y - 7..=y + 7 {
    every column in x - 7..=x + 7 { 0 <= model.deviation(seen.picture, column, row) <= spare }
  } by {
    // A window only reaches into the 3 by 3 cells around its pixel.
    window_is_near(seen, x, y, column, row)
    deviation_is_bounded(seen, column, row)
  }

  mean_is_between(x, y, (column, row) => model.deviation(seen.picture, column, row), 0, spare)
  prove model.texture(seen.picture, x, y) <= spare
  prove seen.scene(strength).room(x, y) >= seen.least_room(at) >= 0 by {
    backdrop_is_bounded(seen, x, y)
    pixel_is_bounded(seen, x, y)
  }
}
