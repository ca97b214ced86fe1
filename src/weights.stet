// How much each pixel of a mask counts toward its score, laid out for the loops that add it up.

part lemmas/weights

import ./image { Mask }
import ./model { mask_at, weight }
import ./patch
import ./pixel
import ./vector {
  Sums, Vector, add_products, add_sums, lanes, load, padded, quad, sums_of, total_of, vector_of,
  words_of,
}

// 64 of a mask's columns, from the top down. There's a margin of zeros above and below, so that the
// mask can be weighed at two heights in one pass over a patch.
pub type Strip {
  margin: Size,
  weights: List<Vector> = [],
  pub readonly total_coverage: Int = 0,
  pub readonly total_weight: Int = 0,
}

// The weights in one column, from row `top` up to `bottom`.
pub spec fn column_weight(mask: Mask, across: Int, top: Int, bottom: Int) -> Int {
  claim 0 <= result <= 255 * max(bottom - top, 0)

  range_list(top, bottom).sum(down => weight(mask, across, down))
}

pub spec fn column_coverage(mask: Mask, across: Int, top: Int, bottom: Int) -> Int {
  claim 0 <= result <= 255 * max(bottom - top, 0)

  range_list(top, bottom).sum(down => mask_at(mask, across, down))
}

// The same for the columns from `left` up to `right`.
pub spec fn block_weight(mask: Mask, left: Int, right: Int, top: Int, bottom: Int) -> Int {
  claim 0 <= result <= 255 * max(right - left, 0) * max(bottom - top, 0)

  range_list(left, right).sum(across => column_weight(mask, across, top, bottom))
}

pub spec fn block_coverage(mask: Mask, left: Int, right: Int, top: Int, bottom: Int) -> Int {
  claim 0 <= result <= 255 * max(right - left, 0) * max(bottom - top, 0)

  range_list(left, right).sum(across => column_coverage(mask, across, top, bottom))
}

// The strip has the mask's columns from `left` on, down to row `bottom`, and then `below` rows of
// margin.
spec fn Strip.has_rows(self, mask: Mask, left: Int, bottom: Int, below: Int) -> Bool {
  opaque
  @margin == min(mask.height, patch.max_rows)
    and @weights.size == @margin + bottom + below
    and (every row in 0..@weights.size {
      every k in 0..64 { @weights[row][k] == weight(mask, left + k, row - @margin) }
    })
    and @total_coverage == block_coverage(mask, left, left + lanes, 0, bottom)
    and @total_weight == block_weight(mask, left, left + lanes, 0, bottom)
}

pub spec fn Strip.is_of(self, mask: Mask, left: Int) -> Bool {
  @has_rows(mask, left, mask.height, min(mask.height, patch.max_rows))
}

// They're the mask's strips from column `left` on.
pub spec fn are_strips_of(strips: [Strip], mask: Mask, left: Int) -> Bool {
  every index in 0..strips.size { strips[index].is_of(mask, left + lanes * index) }
}

pub fn strips_of(mask: Mask) -> List<Strip> {
  claim never panics
  claim result.size == mask.width.ceil_div(lanes) and are_strips_of(result, mask, 0)

  count = mask.width.ceil_div(lanes)
  var strips = List.filled(count, Strip { margin: 0 })

  // A thread takes neighboring strips, since they share cache lines. A small mask is one batch.
  batch = if mask.values.size < 100_000 { count } else { count.ceil_div(4) }
  strips.parallel_chunks(batch, (first, edit part) => {
    invariant every index in 0..min(first, count) { strips[index].is_of(mask, lanes * index) }

    fill_strips(edit part, mask, lanes * first)
  })

  strips
}

// The total coverage and the total weight of a mask.
pub fn totals_of(strips: [Strip], mask: ProofOnly<Mask>) -> (Int, Int) {
  proved require strips.size == mask.width.ceil_div(lanes), are_strips_of(strips, mask, 0)
  claim never panics
  claim result.0 == model.total_coverage(mask)
  claim result.1 == block_weight(mask, 0, mask.width, 0, mask.height)

  var coverage = 0, total = 0
  for index, strip in strips {
    invariant coverage == block_coverage(mask, 0, lanes * index, 0, mask.height)
    invariant total == block_weight(mask, 0, lanes * index, 0, mask.height)

    prove strip.is_of(mask, lanes * index)
    prove lanes * (index + 1) * mask.height <= lanes * mask.values.size
    prove coverage + strip.total_coverage
      == block_coverage(mask, 0, lanes * (index + 1), 0, mask.height)
    prove total + strip.total_weight == block_weight(mask, 0, lanes * (index + 1), 0, mask.height)
    coverage += strip.total_coverage
    total += strip.total_weight
  }

  proof nothing_is_beyond(mask, lanes * strips.size)
  (coverage, total)
}

// The rows may run into the margins.
pub inline fn Strip.rows(
  self,
  top: Int,
  count: Size,
  mask: ProofOnly<Mask>,
  left: ProofOnly<Size>,
) -> [Vector] {
  spec margin = min(mask.height, patch.max_rows)

  proved require @is_of(mask, left), -margin <= top <= mask.height + margin - count
  claim result.size == count
  claim every row in 0..count {
    every k in 0..64 { result[row][k] == weight(mask, left + k, top + row) }
  }

  @weights[@margin + top..][..count]
}

// A half-covered pixel matters half as much, and is also stamped half as strongly. Without the
// second factor, a mask that's too faint to see would score as well as a solid one.
inline fn weights_of(coverage: Vector) -> Vector {
  claim every k in 0..64 { result[k] == model.scaled(coverage[k], coverage[k]) }

  vector.widened(k => pixel.fade(coverage[k], coverage[k]))
}

// The first strip starts at column `left`.
simd fn fill_strips(edit strips: [Strip], mask: Mask, left: Size) {
  proved require left + lanes * strips.size < mask.width + lanes
  claim are_strips_of(strips, mask, left)

  margin = min(mask.height, patch.max_rows)
  for index in 0..strips.size {
    strips[index] = Strip { margin }
    strips[index].weights.reserve_exact(mask.height + 2 * margin)
    strips[index].weights.grow_by(margin, [0; 64])
  }

  var spare = List<u8>(), top: Size = 0
  while top < mask.height {
    invariant every each in 0..strips.size {
      strips[each].has_rows(mask, left + lanes * each, top, 0)
    }

    rows = min(mask.height - top, block_rows)
    for index in 0..strips.size {
      invariant every each in 0..strips.size {
        strips[each].has_rows(
          mask,
          left + lanes * each,
          if each < index { top + rows } else { top },
          0,
        )
      }

      x = left + lanes * index
      (start, size) = (top * mask.width + x, (rows - 1) * mask.width + lanes)
      is_inside = start + size <= mask.values.size
      if not is_inside { spare = padded(mask.values, start, size) }
      coverage = if is_inside { mask.values[start..] } else { spare[..] }

      strips[index].add_rows(coverage, mask, x, top, rows)
    }

    top += rows
  }

  for index in 0..strips.size { strips[index].weights.grow_by(margin, [0; 64]) }
}

const block_rows = 16

// `coverage` has the mask's rows from (`x`, `top`) on, with room for the last to run over.
inline fn Strip.add_rows(edit self, coverage: [u8], mask: Mask, x: Size, top: Size, rows: Size) {
  require rows <= block_rows,
    x < mask.width,
    coverage.size + mask.width >= rows * mask.width + lanes
  proved require @has_rows(mask, x, top, 0), top + rows <= mask.height
  proved require every row in 0..rows {
    every k in 0..min(mask.width - x, lanes) {
      (coverage.get(row * mask.width + k) else 0) == mask_at(mask, x + k, top + row)
    }
  }

  claim @has_rows(mask, x, top + rows, 0)

  (stride, width) = (mask.width, u8(min(mask.width - x, lanes)))
  @weights.grow_by(rows, [0; 64])
  edit added = @weights[@weights.size - rows..]
  var coverage_sums = [i32(0); 16], weight_sums = [i32(0); 16]
  for row in 0..rows {
    invariant every done in 0..row {
      every k in 0..64 { added[done][k] == weight(mask, x + k, top + done) }
    }

    invariant every k in 0..16 {
      coverage_sums[k] == quad(k, lane => column_coverage(mask, x + lane, top, top + row))
    }

    invariant every k in 0..16 {
      weight_sums[k] == quad(k, lane => column_weight(mask, x + lane, top, top + row))
    }

    coverage.prefetch((row + block_rows) * stride)
    loaded = load(coverage, row * stride)
    kept = vector_of(k => if u8(k) < width { loaded[k] } else { 0 })
    weights = weights_of(kept)
    prove every k in 0..64 { kept[k] == mask_at(mask, x + k, top + row) }
    prove every k in 0..64 { weights[k] == weight(mask, x + k, top + row) }
    prove every k in 0..64 {
      column_coverage(mask, x + k, top, top + row + 1)
        == column_coverage(mask, x + k, top, top + row) + kept[k]
    }

    prove every k in 0..64 {
      column_weight(mask, x + k, top, top + row + 1)
        == column_weight(mask, x + k, top, top + row) + weights[k]
    }

    added[row] = weights
    coverage_sums = add_products(coverage_sums, kept, _ => 1)
    weight_sums = add_products(weight_sums, weights, _ => 1)
  }

  proof vector.quads_add_up(
    coverage_sums,
    0,
    coverage_sums,
    lane => column_coverage(mask, x + lane, top, top + rows),
  )
  proof vector.quads_add_up(
    weight_sums,
    0,
    weight_sums,
    lane => column_weight(mask, x + lane, top, top + rows),
  )
  proof strip_is_block(mask, x, top, top + rows)
  proof blocks_stack(mask, x, x + lanes, 0, top, top + rows)
  @total_coverage += total_of(coverage_sums)
  @total_weight += total_of(weight_sums)
}

// The weights of some rows, added up from the left: all those before a strip, and then those up to
// each of its columns.
pub data Running { before: Int = 0, within: [i32; 64] = [0; 64] }

// The totals are those of the mask's rows from `top` up to `bottom`, starting at column `left`.
pub spec fn are_running(running: [Running], mask: Mask, left: Int, top: Int, bottom: Int) -> Bool {
  every index in 0..running.size {
    every k in 0..64 {
      running[index].before + running[index].within[k]
        == block_weight(mask, left, left + lanes * index + k + 1, top, bottom)
    }
  }
}

// The total of the columns to the left of `x`.
pub inline fn weight_before(running: [Running], x: Size) -> Int {
  if x == 0 {
    0
  } else {
    running[(x - 1) / lanes].before + running[(x - 1) / lanes].within[(x - 1) % lanes]
  }
}

// A word holds the sum of this many bytes.
pub const rows_in_words = 256

// Adds up `count` rows of the strips, from `top` down. The first strip starts at column `left`.
pub inline fn add_up(
  edit running: [Running],
  strips: [Strip],
  top: Size,
  count: Size,
  mask: ProofOnly<Mask>,
  left: Size,
) {
  proved require running.size == strips.size,
    are_strips_of(strips, mask, left),
    left + lanes * strips.size < mask.width + lanes
  proved require count <= rows_in_words, top + count <= mask.height
  claim are_running(running, mask, left, top, top + count)

  var before = 0
  for index, strip in strips {
    invariant before == block_weight(mask, left, left + lanes * index, top, top + count)

    spec x = left + lanes * index
    rows = strip.rows(top, count, mask, proof_only(x))
    within = running_totals(rows)
    prove every k in 0..64 {
      lane_sum(rows, k, count) == column_weight(mask, x + k, top, top + count)
    } by {
      prove every n in 0..=count {
        lane_sum(rows, k, n) == column_weight(mask, x + k, top, top + n)
      }
    }

    prove every k in 0..64 {
      before + within[k] == block_weight(mask, left, x + k + 1, top, top + count)
    }

    running[index] = Running { before, within }
    before += within[lanes - 1]
  }
}

// The total of one lane of the first `count` rows.
spec fn lane_sum(rows: [Vector], lane: Int, count: Int) -> Int {
  claim 0 <= result <= 255 * max(count, 0)

  if not (0 < count <= rows.size and 0 <= lane < 64) { return 0 }
  lane_sum(rows, lane, count - 1) + rows[count - 1][lane]
}

inline fn running_totals(rows: [Vector]) -> [i32; 64] {
  require rows.size <= rows_in_words
  claim every k in 0..64 {
    result[k] == (if k == 0 { 0 } else { result[k - 1] }) + lane_sum(rows, k, rows.size)
  }

  var even = [u16(0); 32], odd = [u16(0); 32]
  for index, row in rows {
    invariant every k in 0..32 {
      even[k] == lane_sum(rows, 2 * k, index) and odd[k] == lane_sum(rows, 2 * k + 1, index)
    }

    even = words_of(k => even[k] + u16(row[2 * k]))
    odd = words_of(k => odd[k] + u16(row[2 * k + 1]))
  }

  var totals = [i32(0); 64], carried: i32 = 0
  for quarter in 0..4 {
    invariant carried == if quarter == 0 { 0 } else { totals[16 * quarter - 1] }
    invariant 0 <= carried <= quarter * 16 * 65_535
    invariant every k in 0..16 * quarter {
      totals[k] == (if k == 0 { 0 } else { totals[k - 1] }) + lane_sum(rows, k, rows.size)
    }

    columns =
      sums_of(k => if k % 2 == 0 { even[8 * quarter + k / 2] } else { odd[8 * quarter + k / 2] })
    prove every k in 0..16 { columns[k] == lane_sum(rows, 16 * quarter + k, rows.size) }
    sums = add_sums(with_all_earlier(columns), [carried; 16])
    for k in 0..16 { totals[16 * quarter + k] = sums[k] }
    carried = sums[15]
  }

  totals
}

inline fn with_all_earlier(sums: Sums) -> Sums {
  proved require every k in 0..16 { 0 <= sums[k] <= 65_535 }
  claim every k in 0..16 {
    result[k] == (if k == 0 { 0 } else { result[k - 1] }) + sums[k]
  } by {
    cases k
  }

  claim every k in 0..16 { 0 <= result[k] <= 16 * 65_535 }

  with_earlier<8>(with_earlier<4>(with_earlier<2>(with_earlier<1>(sums))))
}

inline fn with_earlier<n>(sums: Sums) -> Sums {
  claim every k in 0..16 {
    result[k] == sums[k] + if k < n { 0 } else { sums[k - n] }
  }

  add_sums(sums, sums_of(k => if k < n { 0 } else { sums[k - n] }))
}
