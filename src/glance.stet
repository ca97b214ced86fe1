// The one pass that reads all of a picture. It does so little that it runs at the speed of memory:
// it samples the backdrop to find the pivot, and notes the extremes of brightness in each cell of 8
// by 8 pixels. Those are enough to show that most of a picture is calm, and needs no closer look.

import parallel
import ./image { Picture, Side }
import ./luma
import ./pivot { Samples }
import ./pixel { Strength }
import ./vector { Sums, Vector, add_products, add_sums, lanes, load, store, sums_of, vector_of }

pub const cell = 8

// A tile is one vector of pixels wide.
pub const cells_in_tile = lanes / cell

// Each map has a byte for each cell, in rows of `stride`. A border of zeros all round stands for
// the cells that aren't there.
pub type Glance {
  pub readonly pivot: u8,
  pub readonly tiles: Size,
  pub readonly rows: Size,
  stride: Size,
  lightest: List<u8>,  // The furthest that a pixel is from black.
  darkest: List<u8>,   // The furthest that one is from white.
}

// The cells of the border above the first row, and below the last.
inline fn border(stride: Size) -> Size { 2 * (stride + lanes) }

pub fn Glance.new(picture: Picture) -> Glance {
  claim result.tiles == picture.width.ceil_div(lanes)
    and result.rows == picture.height.ceil_div(cell)

  (tiles, rows) = (picture.width.ceil_div(lanes), picture.height.ceil_div(cell))
  stride = cells_in_tile * (tiles + 1)
  var lightest = List.filled(rows * stride + 2 * border(stride), u8(0)), darkest = copy lightest

  band_rows = max(rows.ceil_div(16), max(64 / tiles, 6))
  var samples = List.filled(rows.ceil_div(band_rows), Samples {})
  edit light = lightest[border(stride)..][..rows * stride]
  edit dark = darkest[border(stride)..][..rows * stride]
  parallel.each_index(samples.size, index => {
    samples[index] = glance_at_band(
      picture,
      index * band_rows,
      edit light.chunk_up_to(index, band_rows * stride),
      edit dark.chunk_up_to(index, band_rows * stride),
    )
  })

  Glance { pivot: pivot.choose(samples), tiles, rows, stride, lightest, darkest }
}

// The brightness of some rows of a tile, added up in groups of four columns.
type Totals {
  whole: Sums = [0; 16],
  trimmed: Sums = [0; 16],  // This leaves out the first column of each cell.
}

inline fn Totals.add(edit self, brightness: Vector) {
  @whole = add_products(@whole, brightness, _ => 1)
  @trimmed = add_products(@trimmed, brightness, k => if k % cell == 0 { 0 } else { 1 })
}

// A sample is at the top left corner of each cell. Its window is that cell and the three above and
// to the left, less their top row and left column.
simd fn glance_at_band(
  picture: Picture,
  first_row: Size,
  edit lightest: [u8],
  edit darkest: [u8],
) -> Samples {
  tiles = picture.width.ceil_div(lanes)
  stride = cells_in_tile * (tiles + 1)

  // The row of cells above the band is only read for its part of the first samples.
  var above = List.filled(tiles, Totals {}), samples = Samples {}, spare = List<u8>()
  for row in -1..lightest.size / stride {
    top = cell * (first_row + row)
    is_inside =
      top >= 0 and 3 * ((top + cell - 1) * picture.width + lanes * tiles) <= picture.rgb.size
    if not is_inside { spare = padded_rows(picture, top) }
    rgb = if is_inside { picture.rgb[3 * top * picture.width..] } else { spare[..] }

    var left: i32 = 0
    for tile, edit totals in above {
      seen = read_tile(rgb, picture.width, tile)
      whole = add_sums(add_sums(totals.whole, seen.top.whole), seen.rest.whole)
      trimmed = add_sums(add_sums(totals.trimmed, seen.top.trimmed), seen.rest.trimmed)
      totals = seen.rest
      if row < 0 { continue }

      at = row * stride + cells_in_tile * tile
      store_highest(edit lightest[at..][..cells_in_tile], seen.highest)
      store_highest(edit darkest[at..][..cells_in_tile], vector_of(k => 255 - seen.lowest[k]))

      // The picture's first column is repeated to its left.
      if tile == 0 { left = 7 * (whole[0] - trimmed[0]) }

      before = sums_of(k => if k == 0 { left } else if k == 1 { 0 } else { trimmed[k - 2] })
      left = trimmed[14] + trimmed[15]
      count = min((picture.width - lanes * tile).ceil_div(cell), cells_in_tile)
      samples.add(vector.add_pairs(add_sums(whole, before), [0; 16]), count)
    }
  }

  samples
}

// The 8 rows from `top` down, with the picture's first and last rows repeated outward, and room for
// the last tile to run over.
fn padded_rows(picture: Picture, top: Int) -> List<u8> {
  var rgb = List<u8>()
  rgb.reserve_exact(3 * (cell * picture.width + lanes))
  for y in top..top + cell {
    rgb.extend(picture.rgb.chunk(y.clamp(0, picture.height - 1), 3 * picture.width))
  }

  rgb.grow_by(3 * lanes, 0)
  rgb
}

// The brightness down each column of a tile of 8 rows.
type Tile { highest: Vector, lowest: Vector, top: Totals, rest: Totals }

// `rgb` starts with the tile's rows. The picture's last column is repeated to its right.
inline fn read_tile(rgb: [u8], width: Side, tile: Size) -> Tile {
  require lanes * tile < width, rgb.size >= 3 * ((cell - 1) * width + lanes * (tile + 1))

  // The next 8 rows are fetched in the order that they lie in memory.
  upcoming = 3 * cell * (width + lanes * tile)
  (start, inside) = (3 * lanes * tile, width - lanes * tile)
  if inside >= lanes {
    return sum_up(rgb, upcoming, y => luma.brightness_of(rgb, start + 3 * width * y))
  }

  kept = u8(inside)
  sum_up(rgb, upcoming, y => {
    brightness = luma.brightness_of(rgb, start + 3 * width * y)
    end = 3 * width * (y + 1)
    edge = pixel.brightness(rgb[end - 3], rgb[end - 2], rgb[end - 1])
    vector_of(k => if u8(k) < kept { brightness[k] } else { edge })
  })
}

inline fn sum_up(rgb: [u8], upcoming: Size, brightness_at: fn(Size) -> Vector) -> Tile {
  first = brightness_at(0)
  var tile = Tile { highest: first, lowest: first, top: Totals {}, rest: Totals {} }
  tile.top.add(first)
  fetch(rgb, upcoming)
  each_later_row(y => {
    fetch(rgb, upcoming + 3 * lanes * y)
    brightness = brightness_at(y)
    tile.highest = vector_of(k => max(tile.highest[k], brightness[k]))
    tile.lowest = vector_of(k => min(tile.lowest[k], brightness[k]))
    tile.rest.add(brightness)
  })

  tile
}

// This isn't a loop, so that the compiler can follow each sum's range, and needs no guards.
inline fn each_later_row(visit: fn(Size)) {
  visit(1)
  visit(2)
  visit(3)
  visit(4)
  visit(5)
  visit(6)
  visit(7)
}

inline fn fetch(rgb: [u8], at: Int) {
  rgb.prefetch(at)
  rgb.prefetch(at + lanes)
  rgb.prefetch(at + 2 * lanes)
}

// Stores the highest lane of each cell.
inline fn store_highest(edit cells: [u8], values: Vector) {
  require cells.size == cells_in_tile

  halves = vector_of(k => max(values[k], values[k ^ 4]))
  quarters = vector_of(k => max(halves[k], halves[k ^ 2]))
  highest = vector_of(k => max(quarters[k], quarters[k ^ 1]))
  for k in 0..cells_in_tile { cells[k] = highest[cell * k] }
}

// A thread takes about this many cells at a time.
const cells_in_batch = 8000

// Which tiles might have a pixel where the visibility can't be reached, for each row of cells.
pub fn Glance.busy_tiles(self, strength: Strength) -> List<Bool> {
  claim result.size == @rows * @tiles

  var busy = List.filled(@rows * @tiles, false)
  batch_rows = max(cells_in_batch / @stride, 16)
  busy.parallel_chunks(batch_rows * @tiles, (first, edit batch) => {
    @find_busy(edit batch, first / @tiles, strength)
  })

  busy
}

simd fn Glance.find_busy(self, edit busy: [Bool], first_row: Size, strength: Strength) {
  (stride, rows) = (@stride, busy.size / @tiles)
  start = border(stride) + first_row * stride

  // A pixel's backdrop is between the extremes of the cells around it, which limits its deviation.
  // These two maps also have the ring of cells around the batch.
  skipped = start - stride - 1
  var deviation = List.filled((rows + 2) * stride + 2 * lanes, u8(0)), room = copy deviation
  for at in 0..(rows + 2) * stride + 2 by lanes {
    (light, dark) = (load(@lightest, skipped + at), load(@darkest, skipped + at))
    light_near = highest_around(@lightest, skipped + at, stride)
    dark_near = highest_around(@darkest, skipped + at, stride)
    store(edit deviation, at, vector_of(k => {
      max(light[k].saturating_sub(255 - dark_near[k]), dark[k].saturating_sub(255 - light_near[k]))
    }))

    store(edit room, at, vector_of(k => {
      to_white = if 255 - dark_near[k] < @pivot { 255 - light[k] } else { 255 }
      if light_near[k] < @pivot { to_white } else { min(to_white, 255 - dark[k]) }
    }))
  }

  // Its texture is no more than the highest deviation around it.
  var shortfall = List.filled(rows * stride + lanes, u8(0))
  for at in 0..rows * stride by lanes {
    (least, texture) =
      (load(room, stride + 1 + at), highest_around(deviation, stride + 1 + at, stride))
    reach = vector.widened(k => pixel.reach(least[k], strength.max_opacity))
    store(
      edit shortfall,
      at,
      vector_of(k => pixel.shortfall(reach[k], texture[k], strength.visibility)),
    )
  }

  for row in 0..rows {
    cells = shortfall[row * stride..][..cells_in_tile * @tiles]
    for tile, edit is_busy in busy.chunk(row, @tiles) {
      is_busy = cells.load_le64(cells_in_tile * tile) != 0
    }
  }
}

// The highest of the 3 by 3 cells around each of 64.
inline fn highest_around(map: [u8], at: Size, stride: Size) -> Vector {
  var highest = [u8(0); 64]
  for row in 0..3 {
    for column in 0..3 {
      values = load(map, at + (row - 1) * stride + column - 1)
      highest = vector_of(k => max(highest[k], values[k]))
    }
  }

  highest
}
