// How much each pixel of a mask counts toward its score, laid out for the loops that add it up.

import ./image { Mask }
import ./patch
import ./pixel
import ./vector {
  Sums, Vector, add_products, add_sums, lanes, load, padded, sums_of, vector_of, words_of,
}

// 64 of a mask's columns, from the top down. There's a margin of zeros above and below, so that the
// mask can be weighed at two heights in one pass over a patch.
pub type Strip {
  margin: Size,
  weights: List<Vector> = [],
  pub readonly total_coverage: Int = 0,
  pub readonly total_weight: Int = 0,
}

pub fn strips_of(mask: Mask) -> List<Strip> {
  count = mask.width.ceil_div(lanes)
  var strips = List.filled(count, Strip { margin: min(mask.height, patch.max_rows) })

  // A thread takes neighboring strips, since they share cache lines. A small mask is one batch.
  batch = if mask.values.size < 100_000 { count } else { count.ceil_div(4) }
  strips.parallel_chunks(batch, (first, edit part) => fill_strips(edit part, mask, lanes * first))
  strips
}

// The rows may run into the margins.
pub inline fn Strip.rows(self, top: Int, count: Size) -> [Vector] {
  @weights[@margin + top..][..count]
}

// A half-covered pixel matters half as much, and is also stamped half as strongly. Without the
// second factor, a mask that's too faint to see would score as well as a solid one.
inline fn weights_of(coverage: Vector) -> Vector {
  vector.widened(k => pixel.fade(coverage[k], coverage[k]))
}

// The first strip starts at column `left`.
simd fn fill_strips(edit strips: [Strip], mask: Mask, left: Size) {
  for edit strip in strips {
    strip.weights.reserve_exact(mask.height + 2 * strip.margin)
    strip.weights.grow_by(strip.margin, [0; 64])
  }

  var spare = List<u8>()
  for top in 0..mask.height by block_rows {
    rows = min(mask.height - top, block_rows)
    for index, edit strip in strips {
      x = left + lanes * index
      (start, size) = (top * mask.width + x, (rows - 1) * mask.width + lanes)
      is_inside = start + size <= mask.values.size
      if not is_inside { spare = padded(mask.values, start, size) }
      coverage = if is_inside { mask.values[start..] } else { spare[..] }
      strip.add_rows(coverage, mask.width, rows, u8(min(mask.width - x, lanes)))
    }
  }

  for edit strip in strips { strip.weights.grow_by(strip.margin, [0; 64]) }
}

const block_rows = 16

// Only the first `width` lanes of each row of `coverage` are in the strip.
inline fn Strip.add_rows(edit self, coverage: [u8], stride: Size, rows: Size, width: u8) {
  require rows <= block_rows, coverage.size + stride >= rows * stride + lanes

  @weights.grow_by(rows, [0; 64])
  edit added = @weights[@weights.size - rows..]
  var coverage_sums = [i32(0); 16], weight_sums = [i32(0); 16]
  for row in 0..rows {
    coverage.prefetch((row + block_rows) * stride)
    loaded = load(coverage, row * stride)
    kept = vector_of(k => if u8(k) < width { loaded[k] } else { 0 })
    weights = weights_of(kept)
    added[row] = weights
    coverage_sums = add_products(coverage_sums, kept, _ => 1)
    weight_sums = add_products(weight_sums, weights, _ => 1)
  }

  @total_coverage += coverage_sums.sum(sum => Int(sum))
  @total_weight += weight_sums.sum(sum => Int(sum))
}

// The weights of some rows, added up from the left: all those before a strip, and then those up to
// each of its columns.
pub data Running { before: Int = 0, within: [i32; 64] = [0; 64] }

// The total of the columns to the left of `x`.
pub inline fn weight_before(running: [Running], x: Size) -> Int {
  if x == 0 {
    0
  } else {
    running[(x - 1) / lanes].before + running[(x - 1) / lanes].within[(x - 1) % lanes]
  }
}

// A word holds the sum of this many bytes.
pub const rows_in_words = 256

// Adds up `count` rows of the strips, from `top` down.
pub inline fn add_up(edit running: [Running], strips: [Strip], top: Size, count: Size) {
  var before = 0
  for index, strip in strips {
    running[index] = Running { before, within: running_totals(strip.rows(top, count)) }
    before += running[index].within[lanes - 1]
  }
}

inline fn running_totals(rows: [Vector]) -> [i32; 64] {
  require rows.size <= rows_in_words

  var even = [u16(0); 32], odd = [u16(0); 32]
  for row in rows {
    even = words_of(k => even[k] + u16(row[2 * k]))
    odd = words_of(k => odd[k] + u16(row[2 * k + 1]))
  }

  var totals = [i32(0); 64], carried: i32 = 0
  for quarter in 0..4 {
    columns =
      sums_of(k => if k % 2 == 0 { even[8 * quarter + k / 2] } else { odd[8 * quarter + k / 2] })
    sums = add_sums(
      with_earlier<8>(with_earlier<4>(with_earlier<2>(with_earlier<1>(columns)))),
      [carried; 16],
    )
    for k in 0..16 { totals[16 * quarter + k] = sums[k] }
    carried = sums[15]
  }

  totals
}

inline fn with_earlier<n>(sums: Sums) -> Sums {
  add_sums(sums, sums_of(k => if k < n { 0 } else { sums[k - n] }))
}
