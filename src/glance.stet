// The one pass that reads all of a picture. It does so little that it runs at the speed of memory:
// it samples the backdrop to find the pivot, and notes the extremes of brightness in each cell of 8
// by 8 pixels. Those are enough to show that most of a picture is calm, and needs no closer look.

part lemmas/glance

import parallel
import ./image { Picture }
import ./model { Scene }
import ./pivot { Samples }
import ./pixel { Strength }
import ./tile as reader { Tile, Totals, read_tile }
import ./vector { Vector, lanes, load, store, vector_of }

pub const cell = 8

// A tile is one vector of pixels wide.
pub const cells_in_tile = lanes / cell

// Each map has a byte for each cell, in rows of `stride`. A border of zeros all round stands for
// the cells that aren't there.
pub type Glance {
  pub readonly pivot: u8,
  pub readonly tiles: Size,
  pub readonly rows: Size,
  stride: Size,
  lightest: List<u8>,  // The furthest that a pixel is from black.
  darkest: List<u8>,   // The furthest that one is from white.
  pub readonly picture: ProofOnly<Picture>,
}
  claim @tiles == @picture.width.ceil_div(lanes) and @rows == @picture.height.ceil_div(cell)
  claim @stride == cells_in_tile * (@tiles + 1)
  claim @lightest.size == @rows * @stride + 2 * border(@stride) and @darkest.size == @lightest.size
  claim are_extremes(@lightest, @darkest, border(@stride), @picture, 0, @rows)

// No pixel in the cell at that column and row is lighter or darker than the maps say at `at`.
spec fn bounds_cell(
  lightest: [u8],
  darkest: [u8],
  at: Int,
  picture: Picture,
  column: Int,
  row: Int,
) -> Bool {
  are_cell_bounds(entry(lightest, at), entry(darkest, at), picture, column, row)
}

spec fn are_cell_bounds(light: Int, dark: Int, picture: Picture, column: Int, row: Int) -> Bool {
  opaque
  every y in cell * row..cell * (row + 1) {
    every x in cell * column..cell * (column + 1) {
      255 - dark <= model.brightness(picture, x, y) <= light
    }
  }
}

spec fn entry(map: [u8], at: Int) -> Int {
  claim 0 <= result <= 255

  map.get(at) else 0
}

spec fn stride_of(picture: Picture) -> Int {
  cells_in_tile * ((picture.width + lanes - 1) / lanes + 1)
}

// From `start` on, the maps have `count` rows of cells, beginning with `first_row`.
spec fn are_extremes(
  lightest: [u8],
  darkest: [u8],
  start: Int,
  picture: Picture,
  first_row: Int,
  count: Int,
) -> Bool {
  opaque
  every row in 0..count {
    every column in 0..stride_of(picture) - cells_in_tile {
      bounds_cell(
        lightest,
        darkest,
        start + row * stride_of(picture) + column,
        picture,
        column,
        first_row + row,
      )
    }
  }
}

// The cells of the border above the first row, and below the last.
inline fn border(stride: Size) -> Size { 2 * (stride + lanes) }

pub fn Glance.new(picture: Picture) -> Glance {
  claim never panics
  claim result.picture == picture and result.pivot == model.pivot(picture)

  (tiles, rows) = (picture.width.ceil_div(lanes), picture.height.ceil_div(cell))
  stride = cells_in_tile * (tiles + 1)
  var lightest = List.filled(rows * stride + 2 * border(stride), u8(0)), darkest = copy lightest

  edit light = lightest[border(stride)..][..rows * stride]
  edit dark = darkest[border(stride)..][..rows * stride]
  samples = glance_at_bands(picture, rows, stride, edit light, edit dark)
  Glance {
    pivot: pivot.choose(samples, picture),
    tiles,
    rows,
    stride,
    lightest,
    darkest,
    picture: proof_only(picture),
  }
}

fn glance_at_bands(
  picture: Picture,
  rows: Size,
  stride: Size,
  edit lightest: [u8],
  edit darkest: [u8],
) -> List<Samples> {
  proved require stride == stride_of(picture), rows == picture.height.ceil_div(cell)
  proved require lightest.size == rows * stride, darkest.size == lightest.size
  claim are_extremes(lightest, darkest, 0, picture, 0, rows)
  claim pivot.are_bands_of(result, picture, rows)

  band_rows = max(rows.ceil_div(16), max(64 / picture.width.ceil_div(lanes), 6))
  var samples = List.filled(rows.ceil_div(band_rows), Samples {})
  spec bands = samples.size
  parallel.each_index(samples.size, index => {
    invariant are_extremes(lightest, darkest, 0, picture, 0, min(index * band_rows, rows))
    invariant samples.size == bands
      and pivot.are_bands_of(samples[..index], picture, min(index * band_rows, rows))

    spec earlier = samples[..index]
    spec old_lightest = lightest
    spec old_darkest = darkest
    spec count = min(band_rows, rows - index * band_rows)
    samples[index] = glance_at_band(
      picture,
      index * band_rows,
      min(band_rows, rows - index * band_rows),
      edit lightest.chunk_up_to(index, band_rows * stride),
      edit darkest.chunk_up_to(index, band_rows * stride),
    )

    // This band's maps and samples carry on from those of the bands above.
    proof extremes_join(
      lightest,
      darkest,
      old_lightest,
      old_darkest,
      picture,
      0,
      index * band_rows,
      count,
    )
    proof pivot.band_is_added(
      earlier,
      samples[index],
      picture,
      index * band_rows,
      index * band_rows + count,
    )
  })

  samples
}

simd fn glance_at_band(
  picture: Picture,
  first_row: Size,
  rows: Size,
  edit lightest: [u8],
  edit darkest: [u8],
) -> Samples {
  proved require lightest.size == rows * stride_of(picture), darkest.size == lightest.size
  proved require cell * (first_row + rows) < picture.height + cell
  claim are_extremes(lightest, darkest, 0, picture, first_row, rows)
  claim result.are_of(picture, first_row, first_row + rows, 0)

  tiles = picture.width.ceil_div(lanes)
  stride = cells_in_tile * (tiles + 1)
  var above = List.filled(tiles, Totals {}), samples = Samples {}, spare = List<u8>()
  for row in -1..rows {
    invariant row < 0 or are_above(above, picture, cell * (first_row + row))

    top = cell * (first_row + row)
    is_inside =
      top >= 0 and 3 * ((top + cell - 1) * picture.width + lanes * tiles) <= picture.rgb.size
    if not is_inside { spare = reader.padded_rows(picture, top) }
    rgb = if is_inside { picture.rgb[3 * top * picture.width..] } else { spare[..] }
    proof if is_inside { reader.rows_are_in_place(picture, top) }

    // The row of cells above the band is only read for its part of the first samples.
    if row < 0 {
      for index in 0..tiles {
        invariant above.size == tiles and are_above(above[..index], picture, top + cell)

        above[index] = read_tile(rgb, picture, index, top).rest
      }

      continue
    }

    spec old_lightest = lightest
    spec old_darkest = darkest
    edit light = lightest[row * stride..][..stride]
    edit dark = darkest[row * stride..][..stride]
    glance_at_row(
      rgb,
      picture,
      first_row,
      first_row + row,
      edit above,
      edit light,
      edit dark,
      edit samples,
    )
    proof extremes_in_part(lightest, darkest, row * stride, picture, first_row + row, 1)
    proof extremes_join(lightest, darkest, old_lightest, old_darkest, picture, first_row, row, 1)
  }

  samples
}

// Each tile's totals for the 7 rows above row `y`.
spec fn are_above(above: [Totals], picture: Picture, y: Int) -> Bool {
  every index in 0..above.size { above[index].are_of(picture, lanes * index, y - 7, 7) }
}

// `rgb` starts with that row of cells, and `samples` has those from `first_row` down to it.
inline fn glance_at_row(
  rgb: [u8],
  picture: Picture,
  first_row: Size,
  row: Size,
  edit above: [Totals],
  edit lightest: [u8],
  edit darkest: [u8],
  edit samples: Samples,
) {
  proved require reader.starts_with_rows(rgb, picture, cell * row),
    cell * row < picture.height,
    first_row <= row
  proved require above.size == picture.width.ceil_div(lanes), are_above(above, picture, cell * row)
  proved require lightest.size == stride_of(picture),
    darkest.size == lightest.size,
    samples.are_of(picture, first_row, row, 0)
  claim are_above(above, picture, cell * (row + 1))
  claim are_extremes(lightest, darkest, 0, picture, row, 1)
  claim samples.are_of(picture, first_row, row + 1, 0)

  (top, columns) = (cell * row, picture.width.ceil_div(cell))
  var left: i32 = 0
  for index in 0..above.size {
    invariant every each in 0..above.size {
      above[each].are_of(picture, lanes * each, if each < index { top + 1 } else { top - 7 }, 7)
    }

    invariant every column in 0..cells_in_tile * index {
      bounds_cell(lightest, darkest, column, picture, column, row)
    }

    invariant samples.are_of(picture, first_row, row, min(cells_in_tile * index, columns))

    seen = read_tile(rgb, picture, index, top)
    windows = seen.windows(above[index], edit left, picture, lanes * index, top)
    above[index] = seen.rest

    at = cells_in_tile * index
    store_highest(edit lightest[at..][..cells_in_tile], seen.highest)
    store_highest(edit darkest[at..][..cells_in_tile], vector_of(k => 255 - seen.lowest[k]))
    prove every column in at..at + cells_in_tile {
      bounds_cell(lightest, darkest, column, picture, column, row)
    } by {
      cell_is_bounded(lightest[column], darkest[column], seen, picture, lanes * index, column, row)
    }

    spec before = samples
    count = min(columns - at, cells_in_tile)
    samples.add(windows, count)
    proof pivot.cells_are_added(samples, before, windows, picture, first_row, row, at, count)
  }

  proof pivot.row_is_done(samples, picture, first_row, row)
}

// Stores the highest lane of each cell.
inline fn store_highest(edit cells: [u8], values: Vector) {
  require cells.size == cells_in_tile
  claim every k in 0..64 { values[k] <= cells[k / cell] }

  halves = vector_of(k => max(values[k], values[k ^ 4]))
  quarters = vector_of(k => max(halves[k], halves[k ^ 2]))
  highest = vector_of(k => max(quarters[k], quarters[k ^ 1]))
  prove every k in 0..64 { values[k] <= highest[k / cell * cell] }
  for k in 0..cells_in_tile { cells[k] = highest[cell * k] }
}

// A thread takes about this many cells at a time.
const cells_in_batch = 8000

// Which tiles might have a pixel where the visibility can't be reached, for each row of cells.
pub fn Glance.busy_tiles(self, strength: Strength) -> List<Bool> {
  claim never panics
  claim result.size == @rows * @tiles

  // All of the visibility can be reached at every pixel of the other tiles.
  claim every y in 0..@picture.height {
    every x in 0..@picture.width {
      result.get(y / cell * @tiles + x / lanes) == true
        or @scene(strength).clarity(x, y) == strength.visibility
    }
  } by {
    prove @tile_is_calm(y / cell * @tiles + x / lanes, strength)
        == @is_calm_tile(x / lanes, y / cell, strength) by {
      tile_is_at(@tiles, x / lanes, y / cell)
    }

    if @is_calm_tile(x / lanes, y / cell, strength) { calm_cell_is_clear(self, strength, x, y) }
  }

  var busy = List.filled(@rows * @tiles, false)
  batch_rows = max(cells_in_batch / @stride, 16)
  parallel.each_index(@rows.ceil_div(batch_rows), index => {
    invariant every at in 0..min(index * batch_rows * @tiles, busy.size) {
      busy[at] or @tile_is_calm(at, strength)
    }

    (first, rows) = (index * batch_rows, min(batch_rows, @rows - index * batch_rows))
    prove 0 <= first < @rows
    @find_busy(edit busy.chunk_up_to(index, batch_rows * @tiles), first, rows, strength)
  })

  busy
}

pub spec fn Glance.scene(self, strength: Strength) -> Scene {
  pixel.scene_of(@picture, @pivot, strength)
}

// Where the maps have the cell at that column and row.
spec fn Glance.place(self, column: Int, row: Int) -> Int {
  2 * (@stride + lanes) + row * @stride + column
}

// A pixel's backdrop is between the extremes of the cells around it, which limits its deviation.
spec fn Glance.most_deviation(self, at: Int) -> Int {
  opaque
  below = entry(@lightest, at) - (255 - highest_near(@darkest, at, @stride))
  above = entry(@darkest, at) - (255 - highest_near(@lightest, at, @stride))
  max(max(below, above), 0)
}

// It also says which inks the pixel might get.
spec fn Glance.least_room(self, at: Int) -> Int {
  opaque
  to_white = if 255 - highest_near(@darkest, at, @stride) < @pivot {
    255 - entry(@lightest, at)
  } else {
    255
  }

  if highest_near(@lightest, at, @stride) < @pivot {
    to_white
  } else {
    min(to_white, 255 - entry(@darkest, at))
  }
}

// How deep a texture the cell can take, and still reach the visibility.
spec fn Glance.spare_reach(self, at: Int, strength: Strength) -> Int {
  @least_room(at) * strength.max_opacity / 255 - strength.visibility
}

// A pixel's texture is no more than the highest deviation around it.
spec fn Glance.is_calm(self, at: Int, strength: Strength) -> Bool {
  opaque
  highest_of(at, @stride, near => @most_deviation(near)) <= @spare_reach(at, strength)
}

spec fn Glance.is_calm_tile(self, tile: Int, row: Int, strength: Strength) -> Bool {
  every column in cells_in_tile * tile..cells_in_tile * (tile + 1) {
    @is_calm(@place(column, row), strength)
  }
}

// The same, by the tile's number.
spec fn Glance.tile_is_calm(self, number: Int, strength: Strength) -> Bool {
  opaque
  @is_calm_tile(number % max(@tiles, 1), number / max(@tiles, 1), strength)
}

// The highest of the 3 by 3 cells around one.
spec fn highest_of(at: Int, stride: Int, value: fn(Int) -> Int) -> Int {
  above = max(max(value(at - stride - 1), value(at - stride)), value(at - stride + 1))
  beside = max(max(value(at - 1), value(at)), value(at + 1))
  below = max(max(value(at + stride - 1), value(at + stride)), value(at + stride + 1))
  max(max(above, beside), below)
}

spec fn highest_near(map: [u8], at: Int, stride: Int) -> Int {
  opaque

  claim 0 <= result <= 255

  highest_of(at, stride, near => entry(map, near))
}

// `near` is one of the 3 by 3 cells around `at`.
spec fn is_near(near: Int, at: Int, stride: Int) -> Bool {
  -1 <= near - (at - stride) <= 1 or -1 <= near - at <= 1 or -1 <= near - (at + stride) <= 1
}

spec fn Glance.has_pixel(self, x: Int, y: Int) -> Bool {
  0 <= x < @picture.width and 0 <= y < @picture.height
}

// The cell of a pixel, or of the one at the edge that's repeated there.
spec fn Glance.cell_of(self, x: Int, y: Int) -> Int {
  @place(model.nearest(x, @picture.width) / cell, model.nearest(y, @picture.height) / cell)
}

simd fn Glance.find_busy(self, edit busy: [Bool], first_row: Size, rows: Size, strength: Strength) {
  proved require busy.size == rows * @tiles, first_row + rows <= @rows
  claim every at in 0..busy.size { busy[at] or @tile_is_calm(first_row * @tiles + at, strength) }

  shortfall = @most_shortfall(border(@stride) + first_row * @stride, rows * @stride, strength)
  for row in 0..rows {
    cells = shortfall[row * @stride..][..cells_in_tile * @tiles]
    for tile in 0..@tiles {
      // Each tile so far is flagged, unless it's calm.
      invariant every at in 0..row * @tiles + tile {
        busy[at] or @tile_is_calm(first_row * @tiles + at, strength)
      }

      is_busy = cells.load_le64(cells_in_tile * tile) != 0
      proof tile_is_at(@tiles, tile, first_row + row)
      busy[row * @tiles + tile] = is_busy
    }
  }
}

// The most that a pixel might fall short by, in each of the `count` cells from `start` on.
inline fn Glance.most_shortfall(self, start: Size, count: Size, strength: Strength) -> List<u8> {
  proved require border(@stride) <= start, start + count + border(@stride) <= @lightest.size
  claim result.size >= count
  claim every at in 0..count { result[at] != 0 or @is_calm(start + at, strength) }

  // These two maps also have the ring of cells around the batch.
  stride = @stride
  (skipped, size) = (start - stride - 1, count + 2 * stride + 2)
  var deviation = List.filled(count + 2 * stride + 2 * lanes, u8(0)), room = copy deviation
  for index in 0..size.ceil_div(lanes) {
    invariant every at in 0..lanes * index {
      deviation[at] == @most_deviation(skipped + at) and room[at] == @least_room(skipped + at)
    }

    (most, least) = @limits_at(skipped + lanes * index)
    store(edit deviation, lanes * index, most)
    store(edit room, lanes * index, least)
  }

  var shortfall = List.filled(count + lanes, u8(0))
  for index in 0..count.ceil_div(lanes) {
    invariant every at in 0..min(lanes * index, count) {
      shortfall[at] != 0 or @is_calm(start + at, strength)
    }

    at = lanes * index
    (least, texture) =
      (load(room, stride + 1 + at), highest_around(deviation, stride + 1 + at, stride))
    reach = vector.widened(k => pixel.reach(least[k], strength.max_opacity))
    short = vector_of(k => pixel.shortfall(reach[k], texture[k], strength.visibility))
    prove every k in 0..min(lanes, count - at) {
      short[k] != 0 or @is_calm(start + at + k, strength)
    } by {
      prove texture[k] == highest_of(start + at + k, stride, near => @most_deviation(near)) by {
        unfold highest_near(deviation, stride + 1 + at + k, stride)
      }

      prove reach[k] - strength.visibility == @spare_reach(start + at + k, strength)
    }

    store(edit shortfall, at, short)
  }

  shortfall
}

// The most deviation and the least room in each of 64 cells.
inline fn Glance.limits_at(self, at: Size) -> (Vector, Vector) {
  proved require @stride < at <= @lightest.size - @stride - 1 - lanes
  claim every k in 0..64 { result.0[k] == @most_deviation(at + k) }
  claim every k in 0..64 { result.1[k] == @least_room(at + k) }

  (light, dark) = (load(@lightest, at), load(@darkest, at))
  light_near = highest_around(@lightest, at, @stride)
  dark_near = highest_around(@darkest, at, @stride)
  deviation = vector_of(k => {
    max(light[k].saturating_sub(255 - dark_near[k]), dark[k].saturating_sub(255 - light_near[k]))
  })

  room = vector_of(k => {
    to_white = if 255 - dark_near[k] < @pivot { 255 - light[k] } else { 255 }
    if light_near[k] < @pivot { to_white } else { min(to_white, 255 - dark[k]) }
  })

  (deviation, room)
}

// The highest of the 3 by 3 cells around each of 64.
inline fn highest_around(map: [u8], at: Size, stride: Size) -> Vector {
  proved require stride < at <= map.size - stride - 1 - lanes
  claim every k in 0..64 { result[k] == highest_near(map, at + k, stride) }

  (above, beside) = (highest_beside(map, at - stride), highest_beside(map, at))
  below = highest_beside(map, at + stride)
  vector_of(k => max(max(above[k], beside[k]), below[k]))
}

inline fn highest_beside(map: [u8], at: Size) -> Vector {
  proved require 0 < at <= map.size - 1 - lanes
  claim every k in 0..64 {
    result[k] == max(max(entry(map, at + k - 1), entry(map, at + k)), entry(map, at + k + 1))
  }

  (left, middle, right) = (load(map, at - 1), load(map, at), load(map, at + 1))
  vector_of(k => max(max(left[k], middle[k]), right[k]))
}
