// Works out the brightness, the backdrop and the texture of part of a picture, a row at a time. It
// only keeps the rows that its two blurs still need, so they stay in the cache.

import ./image { Side }
import ./luma
import ./pixel
import ./rect { Rect }
import ./vector { Vector, Words, evens, interleave, lanes, load, odds, store, vector_of, words_of }

const radius = 7
const window = 2 * radius + 1

// A pixel's texture depends on the pixels up to this far away.
pub const halo = 2 * radius

// The sums down 64 columns of a window.
type Columns { even: Words = [0; 32], odd: Words = [0; 32] }

// The latest rows of a stage are kept in a ring, where row `y` replaces row `y - 16`.
const ring_rows = window + 1

// The rows of a picture from `top` up to `bottom`. If a scan needs rows above or below them, their
// brightness has to have been saved.
pub data Source { rgb: [u8], top: Size, bottom: Size, above: [u8] = [], below: [u8] = [] }

// A blur's window starts at its own lane, so each stage's rows start 7 pixels to the right of the
// last one's, and the texture's start where the area does.
pub type Scan {
  width: Side,
  height: Side,
  area: Rect,
  vectors: Side,  // In each row.
  brightness: List<u8>,
  brightness_sums: List<Columns>,
  backdrop: List<u8>,   // The mean brightness around each pixel.
  deviation: List<u8>,  // How far each pixel's brightness is from its backdrop.
  deviation_sums: List<Columns>,
  next_brightness: Size,
  next_backdrop: Size,
  next_y: Size,
}

// 64 pixels of a row, from `at` pixels into the area. Any lanes beyond the area mean nothing. The
// texture is the mean deviation around each pixel.
pub data Pixels { at: Size, brightness: Vector, backdrop: Vector, texture: Vector }

// The size of the rows of brightness that a scan of `area` asks for. They start `halo` pixels to
// its left.
pub fn stride_for(area: Rect) -> Size { (area.width + 2 * halo).round_up(lanes) }

// About how many pixels' worth of work it is to scan `area`, which includes warming up.
pub fn cost(area: Rect) -> Size { (area.height + 16) * stride_for(area) }

// How many bands to share a scan of this many pixels among. Each band costs a halo above and below,
// so there are few, and a multiple of four keeps common processors evenly loaded.
pub fn band_count(pixels: Size) -> Size {
  if pixels < 20_000 { 1 } else { 4 * (1 + (pixels / 2_000_000).isqrt()) }
}

// `width` and `height` are the picture's, whose edges are repeated outward.
pub fn Scan.new(width: Side, height: Side, area: Rect) -> Scan {
  vectors = stride_for(area) / lanes

  // A row is also read from a few lanes in, which runs past its end.
  ring_size = lanes * (min(ring_rows, height) * vectors + 1)
  Scan {
    width,
    height,
    area,
    vectors,
    brightness: List.filled(ring_size, u8(0)),
    brightness_sums: List.filled(vectors, Columns {}),
    backdrop: List.filled(ring_size, u8(0)),
    deviation: List.filled(ring_size, u8(0)),
    deviation_sums: List.filled(vectors, Columns {}),
    next_brightness: max(area.y - halo, 0),
    next_backdrop: max(area.y - radius, 0),
    next_y: area.y,
  }
}

// Visits the area's next row, from right to left. The scan reads each row of the source once,
// `halo` rows ahead, so the caller may change the rows that it has visited.
pub inline fn Scan.advance(edit self, source: Source, visit: fn(Pixels)) {
  (y, last, vectors) = (@next_y, @height - 1, @vectors)
  while @next_backdrop <= min(y + radius, last) {
    while @next_brightness <= min(@next_backdrop + radius, last) { @add_brightness(source) }
    @add_backdrop(source)
  }

  (width, upcoming) = (@area.width, @upcoming(source) + lanes * (3 * vectors - 2))
  edit sums = @deviation_sums[..vectors]
  if y == @area.y { start_sums(edit sums, @deviation, y, last) }

  brightness = @brightness[slot(y, vectors) + halo..][..lanes * vectors]
  backdrop = @backdrop[slot(y, vectors) + radius..][..lanes * vectors]
  blur(edit sums, @deviation, y, last, (at, texture) => {
    source.rgb.prefetch(upcoming - 2 * at)
    source.rgb.prefetch(upcoming - 2 * at + lanes)
    if at < width {
      visit(Pixels { at, brightness: load(brightness, at), backdrop: load(backdrop, at), texture })
    }
  })

  @next_y += 1
}

inline fn slot(y: Size, vectors: Side) -> Size { y % ring_rows * lanes * vectors }

// Where a row starts that will soon be read. Fetching it during the blurs hides the wait for it.
inline fn Scan.upcoming(self, source: Source) -> Int {
  rows_ahead = if @vectors < 16 { 2 } else { 0 }
  3 * ((@next_brightness + rows_ahead - source.top) * @width + @area.x - halo)
}

inline fn Scan.add_brightness(edit self, source: Source) {
  (y, x) = (@next_brightness, @area.x - halo)
  edit row = @brightness[slot(y, @vectors)..][..lanes * @vectors]
  if y < source.top {
    row.copy_from(source.above.chunk(y - max(@area.y - halo, 0), row.size))
  } else if y >= source.bottom {
    row.copy_from(source.below.chunk(y - source.bottom, row.size))
  } else {
    luma.find_brightness(edit row, source.rgb, (y - source.top) * @width + x)
  }

  repeat_edges(edit row, x, @width)
  @next_brightness += 1
}

inline fn Scan.add_backdrop(edit self, source: Source) {
  (y, last, vectors) = (@next_backdrop, @height - 1, @vectors)
  upcoming = @upcoming(source) + lanes * (vectors - 1)
  edit sums = @brightness_sums[..vectors]
  if y == max(@area.y - radius, 0) { start_sums(edit sums, @brightness, y, last) }

  centers = @brightness[slot(y, vectors) + radius..][..lanes * vectors]
  edit backdrop = @backdrop[slot(y, vectors)..][..lanes * vectors]
  edit deviation = @deviation[slot(y, vectors)..][..lanes * vectors]
  blur(edit sums, @brightness, y, last, (at, means) => {
    source.rgb.prefetch(upcoming - at)
    center = load(centers, at)
    store(edit backdrop, at, means)
    store(edit deviation, at, vector_of(k => pixel.distance(center[k], means[k])))
  })

  repeat_edges(edit deviation, @area.x - radius, @width)
  @next_backdrop += 1
}

// Gives the lanes that are outside the picture the value at its edge. The row starts at `x`.
inline fn repeat_edges(edit row: [u8], x: Int, width: Side) {
  if x < 0 {
    (first, vector) = (u8(-x), load(row, 0))
    edge = row[first]
    store(edit row, 0, vector_of(k => if u8(k) < first { edge } else { vector[k] }))
  }

  last = width - 1 - x
  if last < row.size {
    edge = row[last]
    for at in last.round_down(lanes)..row.size by lanes {
      (kept, vector) = (u8(max(last - at, 0)), load(row, at))
      store(edit row, at, vector_of(k => if u8(k) < kept { vector[k] } else { edge }))
    }
  }
}

// Sums the window of the row above `y`. Its top row may never have been filled, but whatever it
// holds is taken away again as the window slides down to `y`.
inline fn start_sums(edit sums: [Columns], ring: [u8], y: Size, last: Size) {
  for row in y - radius - 1..y + radius {
    values = ring[slot(row.clamp(0, last), sums.size)..][..lanes * sums.size]
    for index, edit sum in sums {
      vector = load(values, lanes * index)
      sum = Columns {
        even: add_words(sum.even, evens(vector)),
        odd: add_words(sum.odd, odds(vector)),
      }
    }
  }
}

// Slides the window down to row `y`, and emits the means of each 15 columns, from right to left.
inline fn blur(edit sums: [Columns], ring: [u8], y: Size, last: Size, emit: fn(Size, Vector)) {
  entering = ring[slot(min(y + radius, last), sums.size)..][..lanes * sums.size]
  leaving = ring[slot(max(y - radius - 1, 0), sums.size)..][..lanes * sums.size]

  // What the vector to the right held, for the windows that run into it.
  var right_odd = [u16(0); 32], right_twos = right_odd, right_fours = right_odd
  var right_eights = right_odd
  for index in reverse 0..sums.size {
    (below, above) = (load(entering, lanes * index), load(leaving, lanes * index))
    even = subtract_words(add_words(sums[index].even, evens(below)), evens(above))
    odd = subtract_words(add_words(sums[index].odd, odds(below)), odds(above))
    sums[index] = Columns { even, odd }

    // Two neighboring windows are the same 16 columns, less the last or the first.
    twos = add_words(even, odd)
    fours = add_words(twos, from_lane<1>(twos, right_twos))
    eights = add_words(fours, from_lane<2>(fours, right_fours))
    sixteens =
      add_words(add_words(eights, from_lane<4>(eights, right_eights)), [window * window / 2; 32])
    even_totals = subtract_words(sixteens, from_lane<7>(odd, right_odd))
    odd_totals = subtract_words(sixteens, even)
    (right_odd, right_twos, right_fours, right_eights) = (odd, twos, fours, eights)

    emit(lanes * index, interleave(means_of(even_totals), means_of(odd_totals)))
  }
}

// A whole window adds up to at most 225 * 255, so no sum wraps. `+%` only spares the guards.
inline fn add_words(a: Words, b: Words) -> Words { words_of(k => a[k] +% b[k]) }
inline fn subtract_words(a: Words, b: Words) -> Words { words_of(k => a[k] -% b[k]) }

inline fn from_lane<n>(words: Words, following: Words) -> Words {
  words_of(k => if k + n < 32 { words[k + n] } else { following[k + n - 32] })
}

// A window holds 225 bytes, so its mean fits in one.
inline fn means_of(totals: Words) -> Words { words_of(k => totals[k] / (window * window)) }
