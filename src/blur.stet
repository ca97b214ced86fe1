// A box blur, by running sums in 16-bit lanes.

import ./image { Plane }

const radius = 7
const window = 2 * radius + 1

// Each thread takes this many rows at a time, and has to sum a window's height of rows to start.
const band_height = 64

// The mean of the 15 by 15 values around each value. The plane's edges are repeated outward.
pub fn blur(plane: Plane) -> Plane {
  claim result.width == plane.width and result.height == plane.height

  var values = List.filled(plane.values.size, u8(0))
  values.parallel_chunks(band_height * plane.width, (start, edit band) => {
    blur_band(plane, start / plane.width, edit band)
  })

  Plane { width: plane.width, height: plane.height, values }
}

fn blur_band(plane: Plane, top: Size, edit band: [u8]) {
  width = plane.width

  // The sum down each column of the window, with room to repeat the first and last.
  var columns = List.filled(width + 2 * radius, u16(0))
  var triples = List.filled(columns.size - 2, u16(0))
  for y in top - radius..=top + radius {
    add_row(edit columns[radius..radius + width], nearest_row(plane, y))
  }

  for index in 0..band.size / width {
    (first, last) = (columns[radius], columns[radius + width - 1])
    columns[..radius].fill(first)
    columns[radius + width..].fill(last)
    average_across(columns, edit triples, edit band.chunk(index, width))

    y = top + index
    entering = nearest_row(plane, y + radius + 1)
    slide_down(edit columns[radius..radius + width], entering, nearest_row(plane, y - radius))
  }
}

fn nearest_row(plane: Plane, y: Int) -> [u8] { plane.row(y.clamp(0, plane.height - 1)) }

// A whole window adds up to at most 225 * 255, so no sum below wraps. `+%` only spares the guards.

simd fn add_row(edit columns: [u16], row: [u8]) {
  require row.size == columns.size

  for x in 0..columns.size { columns[x] = columns[x] +% u16(row[x]) }
}

simd fn slide_down(edit columns: [u16], entering: [u8], leaving: [u8]) {
  require entering.size == columns.size, leaving.size == columns.size

  for x in 0..columns.size {
    columns[x] = columns[x] +% u16(entering[x]) -% u16(leaving[x])
  }
}

// Adds 15 columns as five sums of three, which takes 8 loads in place of 15.
simd fn average_across(columns: [u16], edit triples: [u16], edit means: [u8]) {
  require columns.size == means.size + window - 1, triples.size == means.size + 12

  for x in 0..triples.size { triples[x] = columns[x] +% columns[x + 1] +% columns[x + 2] }

  area = u16(window * window)
  for x in 0..means.size {
    total = triples[x] +% triples[x + 3] +% triples[x + 6] +% triples[x + 9] +% triples[x + 12]
    means[x] = u8.wrap((total +% area / 2) / area)
  }
}
