// Works out the brightness, the backdrop and the texture of part of a picture, a row at a time. It
// only keeps the rows that its two blurs still need, so they stay in the cache.

import ./blur { Columns, radius, ring_rows, slide, slot, start_sums }
import ./image { Side }
import ./luma
import ./pixel
import ./rect { Rect }
import ./vector { Vector, lanes, load, store, vector_of }

// A pixel's texture depends on the pixels up to this far away.
pub const halo = 2 * radius

// The rows of a picture from `top` up to `bottom`. If a scan needs rows above or below them, their
// brightness has to have been saved.
pub data Source { rgb: [u8], top: Size, bottom: Size, above: [u8] = [], below: [u8] = [] }

// A blur's window starts at its own lane, so each stage's rows start 7 pixels to the right of the
// last one's, and the texture's start where the area does.
pub type Scan {
  width: Side,
  height: Side,
  area: Rect,
  vectors: Side,  // In each row.
  brightness: List<u8>,
  brightness_sums: List<Columns>,
  backdrop: List<u8>,   // The mean brightness around each pixel.
  deviation: List<u8>,  // How far each pixel's brightness is from its backdrop.
  deviation_sums: List<Columns>,
  next_brightness: Size,
  next_backdrop: Size,
  next_y: Size,
}

// 64 pixels of a row, from `at` pixels into the area. Any lanes beyond the area mean nothing. The
// texture is the mean deviation around each pixel.
pub data Pixels { at: Size, brightness: Vector, backdrop: Vector, texture: Vector }

// The size of the rows of brightness that a scan of `area` asks for. They start `halo` pixels to
// its left.
pub fn stride_for(area: Rect) -> Size { (area.width + 2 * halo).round_up(lanes) }

// About how many pixels' worth of work it is to scan `area`, which includes warming up.
pub fn cost(area: Rect) -> Size { (area.height + 16) * stride_for(area) }

// How many bands to share a scan of this many pixels among. Each band costs a halo above and below,
// so there are few, and a multiple of four keeps common processors evenly loaded.
pub fn band_count(pixels: Size) -> Size {
  if pixels < 20_000 { 1 } else { 4 * (1 + (pixels / 2_000_000).isqrt()) }
}

// `width` and `height` are the picture's, whose edges are repeated outward.
pub fn Scan.new(width: Side, height: Side, area: Rect) -> Scan {
  vectors = stride_for(area) / lanes

  // A row is also read from a few lanes in, which runs past its end.
  ring_size = lanes * (min(ring_rows, height) * vectors + 1)
  Scan {
    width,
    height,
    area,
    vectors,
    brightness: List.filled(ring_size, u8(0)),
    brightness_sums: List.filled(vectors, Columns {}),
    backdrop: List.filled(ring_size, u8(0)),
    deviation: List.filled(ring_size, u8(0)),
    deviation_sums: List.filled(vectors, Columns {}),
    next_brightness: max(area.y - halo, 0),
    next_backdrop: max(area.y - radius, 0),
    next_y: area.y,
  }
}

// Visits the area's next row, from right to left. The scan reads each row of the source once,
// `halo` rows ahead, so the caller may change the rows that it has visited.
pub inline fn Scan.advance(edit self, source: Source, visit: fn(Pixels)) {
  (y, last, vectors) = (@next_y, @height - 1, @vectors)
  while @next_backdrop <= min(y + radius, last) {
    while @next_brightness <= min(@next_backdrop + radius, last) { @add_brightness(source) }
    @add_backdrop(source)
  }

  (width, upcoming) = (@area.width, @upcoming(source) + lanes * (3 * vectors - 2))
  edit sums = @deviation_sums[..vectors]
  if y == @area.y { start_sums(edit sums, @deviation, y, last) }

  brightness = @brightness[slot(y, vectors) + halo..][..lanes * vectors]
  backdrop = @backdrop[slot(y, vectors) + radius..][..lanes * vectors]
  slide(edit sums, @deviation, y, last, (at, texture) => {
    source.rgb.prefetch(upcoming - 2 * at)
    source.rgb.prefetch(upcoming - 2 * at + lanes)
    if at < width {
      visit(Pixels { at, brightness: load(brightness, at), backdrop: load(backdrop, at), texture })
    }
  })

  @next_y += 1
}

// Where a row starts that will soon be read. Fetching it during the blurs hides the wait for it.
inline fn Scan.upcoming(self, source: Source) -> Int {
  rows_ahead = if @vectors < 16 { 2 } else { 0 }
  3 * ((@next_brightness + rows_ahead - source.top) * @width + @area.x - halo)
}

inline fn Scan.add_brightness(edit self, source: Source) {
  (y, x) = (@next_brightness, @area.x - halo)
  edit row = @brightness[slot(y, @vectors)..][..lanes * @vectors]
  if y < source.top {
    row.copy_from(source.above.chunk(y - max(@area.y - halo, 0), row.size))
  } else if y >= source.bottom {
    row.copy_from(source.below.chunk(y - source.bottom, row.size))
  } else {
    luma.find_brightness(edit row, source.rgb, (y - source.top) * @width + x)
  }

  repeat_edges(edit row, x, @width)
  @next_brightness += 1
}

inline fn Scan.add_backdrop(edit self, source: Source) {
  (y, last, vectors) = (@next_backdrop, @height - 1, @vectors)
  upcoming = @upcoming(source) + lanes * (vectors - 1)
  edit sums = @brightness_sums[..vectors]
  if y == max(@area.y - radius, 0) { start_sums(edit sums, @brightness, y, last) }

  centers = @brightness[slot(y, vectors) + radius..][..lanes * vectors]
  edit backdrop = @backdrop[slot(y, vectors)..][..lanes * vectors]
  edit deviation = @deviation[slot(y, vectors)..][..lanes * vectors]
  slide(edit sums, @brightness, y, last, (at, means) => {
    source.rgb.prefetch(upcoming - at)
    center = load(centers, at)
    store(edit backdrop, at, means)
    store(edit deviation, at, vector_of(k => pixel.distance(center[k], means[k])))
  })

  repeat_edges(edit deviation, @area.x - radius, @width)
  @next_backdrop += 1
}

// Gives the lanes that are outside the picture the value at its edge. The row starts at `x`.
inline fn repeat_edges(edit row: [u8], x: Int, width: Side) {
  if x < 0 {
    (first, vector) = (u8(-x), load(row, 0))
    edge = row[first]
    store(edit row, 0, vector_of(k => if u8(k) < first { edge } else { vector[k] }))
  }

  last = width - 1 - x
  if last < row.size {
    edge = row[last]
    for at in last.round_down(lanes)..row.size by lanes {
      (kept, vector) = (u8(max(last - at, 0)), load(row, at))
      store(edit row, at, vector_of(k => if u8(k) < kept { vector[k] } else { edge }))
    }
  }
}
