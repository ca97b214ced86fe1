// Legibility: the share of the chosen visibility that a mask reaches, averaged over its ink. It's
// counted in points, which unlike percentages can be added and subtracted exactly. A pixel's points
// are its clarity times the mask's weight there.

import ./image { Mask, Side }
import ./layout { Eighths, Grid, steps }
import ./model
import ./patch { Patch, Rows, bias, max_rows, read_from }
import ./pixel { Visibility }
import ./rect { Rect }
import ./tally { Points, Tally, slots }
import ./vector { Sums, Vector, add_pairs, add_products, lanes, sums_of }
import ./weights { Running, Strip, weight_before }

pub type Percent = Int where 0 <= it <= 100

// One copy's legibility at each shift.
pub type Levels = [u8; slots]

// Scores one mask anywhere on one picture.
pub type Scorer {
  height: Side,
  pub readonly visibility: Visibility,
  strips: List<Strip>,
  // The points that would score 100, and those that the mask earns where all of it is clear.
  pub readonly full_points: Int,
  pub readonly best_points: Int,
  pub readonly mask: ProofOnly<Mask>,
}
  claim @height == @mask.height
  claim @strips.size == @mask.width.ceil_div(lanes) and weights.are_strips_of(@strips, @mask, 0)
  claim @full_points == @visibility * model.total_coverage(@mask)
  claim @best_points == @visibility * weights.block_weight(@mask, 0, @mask.width, 0, @mask.height)

pub fn Scorer.new(mask: Mask, visibility: Visibility) -> Scorer {
  claim result.mask == mask and result.visibility == visibility

  strips = weights.strips_of(mask)
  (coverage, weight) = weights.totals_of(strips, proof_only(mask))
  Scorer {
    height: mask.height,
    visibility,
    full_points: coverage * visibility,
    best_points: weight * visibility,
    strips,
    mask: proof_only(mask),
  }
}

// Rounds down. A blank mask has nothing to read, so it scores 0.
pub fn Scorer.legibility(self, points: Int) -> Percent {
  claim if 0 <= points <= @full_points { result == model.percent(points, @full_points) }

  if @full_points == 0 { 0 } else { 100 * points / @full_points }
}

// The legibility at each shift.
pub inline fn Scorer.levels(self, points: Points) -> Levels {
  claim every at in 0..slots {
    if 0 <= points[at] <= @full_points { result[at] == model.percent(points[at], @full_points) }
  }

  var levels = [u8(0); slots]
  if @full_points == 0 { return levels }

  for at in 0..slots {
    levels[at] = percent_of(Size(points[at]), Size(@full_points))
  }

  levels
}

// This is long division, which unlike `/` can be done on vectors.
inline fn percent_of(part: Size, whole: Size) -> u8 {
  claim if 0 < whole and part <= whole { result == model.percent(part, whole) }

  var rest = 100 * part, level = 0
  for bit in reverse 0..7 {
    invariant 0 <= level <= 128 - (1 << bit)
    invariant rest + level * whole == 100 * part and rest >= 0
    invariant if 0 < whole and part <= whole { rest < whole << bit }

    fits = rest >= whole << bit
    rest = if fits { rest - (whole << bit) } else { rest }
    level = if fits { level + (1 << bit) } else { level }
  }

  u8(level)
}

// The points that a patch holds for the mask, if the mask is at (`x`, `y`) and spans the patch's
// rows.
pub simd fn Scorer.points_in(self, patch: Patch, x: Int, y: Int) -> Int {
  var total = 0
  for index, strip in @strips {
    (weights, offset) = (
      strip.rows(patch.y - y, patch.rows, @mask, proof_only(lanes * index)),
      patch.offset_of(x + lanes * index),
    )
    var sums = [i32(0); 16]
    for row in 0..patch.rows {
      values = read_from(patch.biased, row * patch.stride() + offset)
      sums = add_products(sums, weights[row], k => values[k])
    }

    total += sums.sum(sum => Int(sum))
  }

  total
}

// Adds the points that a patch holds for each copy of the mask, wherever the grid has slid to.
pub simd fn Scorer.tally(self, grid: Grid, patch: Patch, edit tally: Tally) {
  proved require patch.is_sound()

  if patch.is_empty() { return }

  lines = grid.lines_reaching(patch.y, patch.y + patch.rows)
  if lines.is_empty() { return }

  for column in tally.first_column..tally.end_column {
    var starts = [Size(0); steps]
    for step in 0..steps { starts[step] = grid.across.start(column, step) }

    for index, strip in @strips {
      var offsets = [Size(0); steps], is_live = false
      for step in 0..steps {
        offsets[step] = patch.offset_of(starts[step] + lanes * index)
        is_live |= patch.is_live_at(starts[step] + lanes * index)
      }

      if not is_live { continue }

      // Loading the patch takes longer than multiplying it, so each load serves two lines.
      var next: Size = 0
      while next < lines.size {
        upper = lines[next]
        if lines.get(next + 1) is some(lower) and (lower.y - upper.y).abs() <= @height {
          totals = @weigh(strip, [upper.y, lower.y], patch, offsets)
          add_totals(edit tally.at(column, upper.row), upper.step, totals.0)
          add_totals(edit tally.at(column, lower.row), lower.step, totals.1)
          next += 2
        } else {
          totals = @weigh(strip, [upper.y], patch, offsets)
          add_totals(edit tally.at(column, upper.row), upper.step, totals.0)
          next += 1
        }
      }
    }
  }
}

// The points that each copy would earn in `area`, if all of the visibility were reached there.
pub simd fn Scorer.tally_clear(self, grid: Grid, area: Rect) -> Tally {
  var tally = Tally.new(grid, area)
  if tally.first_column == tally.end_column { return tally }

  // Only these of the mask's columns can be in the area.
  first_x = max(area.x - grid.across.start(tally.end_column - 1, 8), 0)
  end_x = min(area.right() - grid.across.start(tally.first_column, 0), grid.across.length)
  strips = @strips[first_x / lanes..end_x.ceil_div(lanes)]
  left = first_x.round_down(lanes)

  // Where the area starts and ends among those columns, for each copy at each step across.
  var spans = List<(Size, Size)>()
  for column in tally.first_column..tally.end_column {
    for step in 0..steps {
      x = grid.across.start(column, step) + left
      spans.push(((area.x - x).clamp(0, end_x - left), (area.right() - x).clamp(0, end_x - left)))
    }
  }

  var running = List.filled(strips.size, Running {})
  for line in grid.lines_reaching(area.y, area.bottom()) {
    (top, bottom) = (max(area.y - line.y, 0), min(area.bottom() - line.y, @height))
    for y in top..bottom by weights.rows_in_words {
      weights.add_up(edit running, strips, y, min(bottom - y, weights.rows_in_words), @mask, left)
      for index, span in spans.chunks(steps) {
        edit points = tally.at(tally.first_column + index, line.row)[steps * line.step..][..steps]
        for across, (from, to) in span {
          points[across] += @visibility
            * (weight_before(running, to) - weight_before(running, from))
        }
      }
    }
  }

  tally
}

// Weighs a strip against the patch at each offset, with the top of the mask at one or two `tops`.
// The mask has to reach the patch from both. Each total is in the lane of its offset.
inline fn Scorer.weigh<n>(
  self,
  strip: Strip,
  tops: [Int; n],
  patch: Patch,
  offsets: [Size; steps],
) -> (Sums, Sums) {
  top = max(min(tops[0], tops[n - 1]), patch.y)
  rows: Rows = min(max(tops[0], tops[n - 1]) + @height, patch.y + patch.rows) - top
  (upper, lower) = (
    strip.rows(top - tops[0], rows, @mask, proof_only(0)),
    strip.rows(top - tops[n - 1], rows, @mask, proof_only(0)),
  )
  biased = patch.biased[(top - patch.y) * patch.stride()..]
  weigh_rows<n>(upper, lower, biased, patch.stride(), offsets)
}

simd fn weigh_rows<n>(
  upper: [Vector],
  lower: [Vector],
  biased: [i8],
  stride: Size,
  offsets: [Size; steps],
) -> (Sums, Sums) {
  require lower.size == upper.size, upper.size <= max_rows
  require biased.size >= upper.size * stride + lanes
  require every step in 0..steps { offsets[step] <= stride }

  var first = [[i32(0); 16]; steps], second = [[i32(0); 16]; steps]
  var first_weight = [i32(0); 16], second_weight = [i32(0); 16]
  for row in 0..upper.size {
    line = biased[row * stride..][..stride + lanes]
    (above, below) = (upper[row], lower[row])
    first = at_each_step(step => add_products(first[step], above, k => line[offsets[step] + k]))
    first_weight = add_products(first_weight, above, _ => 1)
    if n > 1 {
      second = at_each_step(step => add_products(second[step], below, k => line[offsets[step] + k]))
      second_weight = add_products(second_weight, below, _ => 1)
    }
  }

  (totals_of(first, first_weight), totals_of(second, second_weight))
}

// This isn't a loop, so that the compiler can follow each sum's range, and needs no guards.
inline fn at_each_step<T: Plain>(item: fn(Int) -> T) -> [T; steps] {
  [item(0), item(1), item(2), item(3), item(4), item(5), item(6), item(7), item(8)]
}

// Lane `k` is the total of `sums[k]`, once the bias is put back.
inline fn totals_of(sums: [Sums; steps], weight: Sums) -> Sums {
  nothing = [i32(0); 16]
  low = add_pairs(add_pairs(sums[0], sums[1]), add_pairs(sums[2], sums[3]))
  high = add_pairs(add_pairs(sums[4], sums[5]), add_pairs(sums[6], sums[7]))
  last = add_pairs(add_pairs(sums[8], weight), nothing)
  totals = add_pairs(add_pairs(low, high), add_pairs(last, nothing))
  sums_of(k => totals[k] + bias * totals[steps])
}

inline fn add_totals(edit points: Points, down: Eighths, totals: Sums) {
  for across in 0..steps { points[steps * down + across] += totals[across] }
}
