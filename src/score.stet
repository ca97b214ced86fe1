// Legibility: the share of the chosen visibility that a mask reaches, averaged over its ink. It's
// counted in points, which unlike percentages can be added and subtracted exactly. A pixel's points
// are its clarity times the mask's weight there.

import parallel
import ./image { Mask }
import ./layout { Grid, steps }
import ./patch { Patch, Rows }
import ./pixel { Visibility }
import ./vector { Sums, Vector, add_products, lanes, load, vector_of }

pub type Percent = Int where 0 <= it <= 100

// Scores one mask anywhere on one picture.
pub type Scorer {
  mask: read Mask,
  visibility: Visibility,
  // The mask's last few columns, filled out to a vector with zeros.
  right_edge: List<u8>,
  // The points that would score 100, and those that the mask earns where all of it is clear.
  full_points: Int,
  pub readonly best_points: Int,
}

// A thread sums about this many of a mask's pixels at a time.
const batch_size = 1 << 17

pub fn Scorer.new(mask: Mask, visibility: Visibility) -> Scorer {
  sums = parallel.filled_by(mask.values.size.ceil_div(batch_size), index => {
    coverage_and_weight(mask.values.chunk_up_to(index, batch_size))
  })

  Scorer {
    mask,
    visibility,
    right_edge: right_edge_of(mask),
    full_points: sums.sum(sum => sum.0) * visibility,
    best_points: sums.sum(sum => sum.1) * visibility,
  }
}

// Rounds down. A blank mask has nothing to read, so it scores 0.
pub fn Scorer.legibility(self, points: Int) -> Percent {
  if @full_points == 0 { 0 } else { 100 * points / @full_points }
}

// A half-covered pixel matters half as much, and is also stamped half as strongly. Without the
// second factor, a mask that's too faint to see would score as well as a solid one.
inline fn weight_of(coverage: u8) -> u8 { pixel.fade(coverage, coverage) }

inline fn weights_of(coverage: Vector) -> Vector { vector.widened(k => weight_of(coverage[k])) }

simd fn coverage_and_weight(values: [u8]) -> (Int, Int) {
  require values.size <= batch_size

  var sums = [[i32(0); 16]; 2]
  for index in 0..values.size / lanes {
    vector = load(values, lanes * index)
    sums[0] = add_products(sums[0], vector, _ => 1)
    sums[1] = add_products(sums[1], weights_of(vector), _ => 1)
  }

  rest = values[values.size.round_down(lanes)..]
  (
    Int(sums[0].sum()) + rest.sum(value => Int(value)),
    Int(sums[1].sum()) + rest.sum(value => Int(weight_of(value))),
  )
}

fn right_edge_of(mask: Mask) -> List<u8> {
  start = mask.width.round_down(lanes)
  if start == mask.width { return [] }

  var edge = List.filled(lanes * mask.height, u8(0))
  for y in 0..mask.height {
    edge[lanes * y..][..mask.width - start].copy_from(mask.row(y)[start..])
  }

  edge
}

// Points for each place that a copy can be in. There's a line for each of the grid's rows at each
// step down, which has a number for each of its columns at each step across. A line stays empty
// while its numbers are all 0.
pub data Tally { lines: List<List<Int>> }

pub fn Tally.new(grid: Grid) -> Tally { Tally { lines: List.filled(steps * grid.down.count, []) } }

// The points that a patch holds for the mask, if the mask is at (`x`, `y`).
pub simd fn Scorer.points_in(self, patch: Patch, x: Int, y: Int) -> Int {
  var total = 0
  for strip in 0..@mask.width.ceil_div(lanes) {
    total += @weigh(strip, y, patch, [patch.offset_of(x + lanes * strip)])[0].sum(sum => Int(sum))
  }

  total
}

// Adds the points that a patch holds for each copy of the mask, wherever the grid has slid to.
pub simd fn Scorer.tally(self, grid: Grid, patch: Patch, edit tally: Tally) {
  if patch.is_empty() { return }

  var lines = List<(Size, Size)>()
  (first_row, end_row) = grid.down.reaching(patch.y, patch.y + patch.rows)
  for line in steps * first_row..steps * end_row {
    y = grid.down.start(line / steps, line % steps)
    if y < patch.y + patch.rows and y + @mask.height > patch.y {
      lines.push((line, y))
      tally.lines[line].grow_to(steps * grid.across.count, 0)
    }
  }

  (first_column, end_column) = grid.across.reaching(patch.x, patch.area().right())
  for column in first_column..end_column {
    for strip in 0..@mask.width.ceil_div(lanes) {
      var offsets = [Size(0); steps], is_live = false
      for step in 0..steps {
        offsets[step] = patch.offset_of(grid.across.start(column, step) + lanes * strip)
        is_live |= patch.is_live_at(offsets[step])
      }

      if not is_live { continue }
      for (line, y) in lines {
        points = totals_of(@weigh(strip, y, patch, offsets))
        edit totals = tally.lines[line][steps * column..][..steps]
        for step in 0..steps { totals[step] += points[step] }
      }
    }
  }
}

// Weighs one strip of the mask, a vector wide, against the patch at several offsets. The top of the
// mask is at `y`.
inline fn Scorer.weigh<n>(
  self,
  strip: Size,
  y: Int,
  patch: Patch,
  offsets: [Size; n],
) -> [Sums; n] {
  (top, bottom) = (max(y, patch.y), min(y + @mask.height, patch.y + patch.rows))
  is_whole = lanes * (strip + 1) <= @mask.width
  stride = if is_whole { @mask.width } else { lanes }
  column = if is_whole { @mask.values[lanes * strip..] } else { @right_edge[..] }
  coverage = column[(top - y) * stride..]
  values = patch.values[(top - patch.y) * patch.stride()..]

  // No value is more than the visibility, and the dot product is twice as fast on signed bytes.
  if @visibility <= 127 {
    weigh_rows(coverage, stride, values, patch.stride(), offsets, bottom - top, v => i8.wrap(v))
  } else {
    weigh_rows(coverage, stride, values, patch.stride(), offsets, bottom - top, v => v)
  }
}

inline fn weigh_rows<n>(
  coverage: [u8],
  coverage_stride: Size,
  values: [u8],
  stride: Size,
  offsets: [Size; n],
  rows: Rows,
  widen: fn(u8) -> i32,
) -> [Sums; n] {
  require every index in 0..n { offsets[index] <= stride }

  var sums = [[i32(0); 16]; n]
  for row in 0..rows {
    weights = weights_of(load(coverage, row * coverage_stride))
    coverage.prefetch(row * coverage_stride + 2 * lanes)
    line = values[row * stride..][..stride + lanes]
    for index in 0..n {
      vector = load(line, offsets[index])
      sums[index] = add_products(sums[index], weights, k => widen(vector[k]))
    }
  }

  sums
}

// Lane `k` is the total of `sums[k]`.
inline fn totals_of(sums: [Sums; steps]) -> Sums {
  nothing = [i32(0); 16]
  low = add_pairs(add_pairs(sums[0], sums[1]), add_pairs(sums[2], sums[3]))
  high = add_pairs(add_pairs(sums[4], sums[5]), add_pairs(sums[6], sums[7]))
  last = add_pairs(add_pairs(sums[8], nothing), nothing)
  add_pairs(add_pairs(low, high), add_pairs(last, nothing))
}

inline fn add_pairs(a: Sums, b: Sums) -> Sums {
  var even = a, odd = a
  for k in 0..16 {
    even[k] = if k < 8 { a[2 * k] } else { b[2 * k - 16] }
  }

  for k in 0..16 {
    odd[k] = if k < 8 { a[2 * k + 1] } else { b[2 * k - 15] }
  }

  vector.add_sums(even, odd)
}
