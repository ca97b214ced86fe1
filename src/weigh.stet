// Multiplies a patch's values by a mask's weights, a strip at a time, and adds them up.

part lemmas/weigh

import ./image { Mask }
import ./layout { steps }
import ./model { weight }
import ./patch { Patch, Rows, bias, max_rows }
import ./vector { Sums, Vector, add_pairs, add_products, lane_total, lanes, quad, sums_of }
import ./weights { Strip }

// The points that a patch holds for a mask whose corner is at (`left`, `top`).
pub spec fn patch_points(mask: Mask, left: Int, top: Int, values: Patch) -> Int {
  opaque
  model.weighed(mask, left, top, (x, y) => values.value(x, y))
}

// The part of those that's in one of the mask's columns, from its row `from` up to `to`.
spec fn column_points(
  mask: Mask,
  left: Int,
  top: Int,
  values: Patch,
  across: Int,
  from: Int,
  to: Int,
) -> Int {
  claim 0 <= result <= 255 * 255 * max(to - from, 0)

  range_list(from, to)
    .sum(down => weight(mask, across, down) * values.value(left + across, top + down))
}

// The part that's in one strip, and in the first `count` strips.
pub spec fn strip_points(mask: Mask, left: Int, top: Int, values: Patch, index: Int) -> Int {
  opaque

  claim 0 <= result <= 255 * 255 * lanes * mask.height by {
    sum_bounds(
      range_list(0, 64),
      lane => column_points(mask, left, top, values, lanes * index + lane, 0, mask.height),
      0,
      255 * 255 * mask.height,
    )
  }

  range_list(0, 64)
    .sum(lane => column_points(mask, left, top, values, lanes * index + lane, 0, mask.height))
}

pub spec fn first_points(mask: Mask, left: Int, top: Int, values: Patch, count: Int) -> Int {
  claim 0 <= result <= 255 * 255 * lanes * mask.height * max(count, 0)

  if count <= 0 { return 0 }
  first_points(mask, left, top, values, count - 1)
    + strip_points(mask, left, top, values, count - 1)
}

// The strip's pixels all have the value 0, or the mask misses the patch's rows.
pub spec fn misses(mask: Mask, left: Int, top: Int, values: Patch, index: Int) -> Bool {
  top >= values.y + values.rows
    or top + mask.height <= values.y
    or every y in values.y..values.y + values.rows {
      every k in 0..64 { values.value(left + lanes * index + k, y) == 0 }
    }
}

// Weighs strip `index` of a mask at each of the `lefts`, with its top at one or two `tops`. The
// mask has to reach the patch from both. The `offsets` are where the strip then is in the patch.
pub inline fn at_each_place<n>(
  strip: Strip,
  height: Size,
  tops: [Size; n],
  offsets: [Size; steps],
  values: Patch,
  mask: ProofOnly<Mask>,
  index: Size,
  lefts: [Size; steps],
) -> (Sums, Sums) {
  proved require strip.is_of(mask, lanes * index),
    height == mask.height,
    values.is_sound(),
    1 <= n <= 2
  proved require every top in tops { values.y - height < top < values.y + values.rows }
  proved require -height <= tops[0] - tops[n - 1] <= height, lanes * index < mask.width
  proved require every step in 0..steps {
    offsets[step] == values.offset(lefts[step] + lanes * index)
  }

  claim every step in 0..steps {
    result.0[step] == strip_points(mask, lefts[step], tops[0], values, index)
  }

  claim n == 1 or every step in 0..steps {
    result.1[step] == strip_points(mask, lefts[step], tops[n - 1], values, index)
  }

  top = max(min(tops[0], tops[n - 1]), values.y)
  rows: Rows = min(max(tops[0], tops[n - 1]) + height, values.y + values.rows) - top
  upper = strip.rows(top - tops[0], rows, mask, proof_only(lanes * index))
  lower = strip.rows(top - tops[n - 1], rows, mask, proof_only(lanes * index))
  biased = values.biased[(top - values.y) * values.stride()..]
  prove every step in 0..steps {
    strip_dot(upper, biased, values.stride(), offsets[step])
      == strip_points(mask, lefts[step], tops[0], values, index)
  } by {
    dot_is_points(upper, biased, top, mask, lefts[step], tops[0], values, index)
  }

  prove every step in 0..steps {
    strip_dot(lower, biased, values.stride(), offsets[step])
      == strip_points(mask, lefts[step], tops[n - 1], values, index)
  } by {
    dot_is_points(lower, biased, top, mask, lefts[step], tops[n - 1], values, index)
  }

  weigh_rows<n>(upper, lower, biased, values.stride(), offsets)
}

// One lane of the first `count` rows of weights, times the values from `offset` on.
spec fn dot(rows: [Vector], biased: [i8], stride: Int, offset: Int, lane: Int, count: Int) -> Int {
  claim 0 <= result <= 255 * 255 * max(count, 0)

  if not (0 < count <= rows.size and 0 <= lane < 64) { return 0 }
  value = if biased.get((count - 1) * stride + offset + lane) is some(each) {
    Int(each) + bias
  } else {
    0
  }

  dot(rows, biased, stride, offset, lane, count - 1) + rows[count - 1][lane] * value
}

spec fn strip_dot(rows: [Vector], biased: [i8], stride: Int, offset: Int) -> Int {
  opaque
  range_list(0, 64).sum(lane => dot(rows, biased, stride, offset, lane, rows.size))
}

// With the bias put back, the sums are those of the first `count` rows at each offset.
spec fn are_dots(
  sums: [Sums; steps],
  total_weight: Sums,
  rows: [Vector],
  biased: [i8],
  stride: Int,
  offsets: [Size; steps],
  count: Int,
) -> Bool {
  every step in 0..steps {
    every k in 0..16 {
      sums[step][k] + bias * total_weight[k]
        == quad(k, lane => dot(rows, biased, stride, offsets[step], lane, count))
    }
  }
}

// The sums are no more than `count` rows can make.
spec fn are_small(sums: [Sums; steps], total_weight: Sums, count: Int) -> Bool {
  every k in 0..16 {
    0 <= total_weight[k] <= 4 * 255 * count and every step in 0..steps {
      -4 * 255 * bias * count <= sums[step][k] <= 4 * 255 * bias * count
    }
  }
}

// Each total is in the lane of its offset.
simd fn weigh_rows<n>(
  upper: [Vector],
  lower: [Vector],
  biased: [i8],
  stride: Size,
  offsets: [Size; steps],
) -> (Sums, Sums) {
  require lower.size == upper.size, upper.size <= max_rows
  require biased.size >= upper.size * stride + lanes
  require every step in 0..steps { offsets[step] <= stride }
  claim every step in 0..steps {
    result.0[step] == strip_dot(upper, biased, stride, offsets[step])
  }

  claim n <= 1 or every step in 0..steps {
    result.1[step] == strip_dot(lower, biased, stride, offsets[step])
  }

  var first = [[i32(0); 16]; steps], second = [[i32(0); 16]; steps]
  var first_weight = [i32(0); 16], second_weight = [i32(0); 16]
  for row in 0..upper.size {
    // A patch has few enough rows that the sums fit in 32 bits.
    invariant are_small(first, first_weight, row) and are_small(second, second_weight, row)
    invariant are_dots(first, first_weight, upper, biased, stride, offsets, row)
    invariant n <= 1 or are_dots(second, second_weight, lower, biased, stride, offsets, row)

    patch_row = biased[row * stride..][..stride + lanes]
    (above, below) = (upper[row], lower[row])
    (first, first_weight) = with_row(first, first_weight, above, patch_row, offsets, row)
    if n > 1 {
      (second, second_weight) = with_row(second, second_weight, below, patch_row, offsets, row)
    }
  }

  prove every step in 0..steps {
    lane_total(first[step]) + bias * lane_total(first_weight)
      == strip_dot(upper, biased, stride, offsets[step])
  } by {
    quads_are_dot(first[step], first_weight, upper, biased, stride, offsets[step])
  }

  prove every step in 0..steps {
    n <= 1
      or lane_total(second[step]) + bias * lane_total(second_weight)
        == strip_dot(lower, biased, stride, offsets[step])
  } by {
    if n > 1 {
      quads_are_dot(second[step], second_weight, lower, biased, stride, offsets[step])
    }
  }

  (totals_of(first, first_weight), totals_of(second, second_weight))
}

// Adds one row of weights, times a row of the patch at each offset, to the sums of `count` rows.
inline fn with_row(
  sums: [Sums; steps],
  total_weight: Sums,
  row: Vector,
  patch_row: [i8],
  offsets: [Size; steps],
  count: Size,
) -> ([Sums; steps], Sums) {
  proved require every step in 0..steps { offsets[step] + lanes <= patch_row.size }
  proved require count < max_rows, are_small(sums, total_weight, count)
  claim never panics
  claim are_small(result.0, result.1, count + 1)
  claim every step in 0..steps {
    every k in 0..16 {
      result.0[step][k] + bias * result.1[k]
        == sums[step][k]
          + bias * total_weight[k]
          + quad(k, lane => row[lane] * (patch_row[offsets[step] + lane] + bias))
    }
  } by {
    cases step
  }

  (
    at_each_step(step => add_products(sums[step], row, k => patch_row[offsets[step] + k])),
    add_products(total_weight, row, _ => 1),
  )
}

// This isn't a loop, so that the compiler can follow each sum's range, and needs no guards.
pub inline fn at_each_step<T: Plain>(item: fn(Int) -> T) -> [T; steps] {
  [item(0), item(1), item(2), item(3), item(4), item(5), item(6), item(7), item(8)]
}

// Lane `k` is the total of `sums[k]`, once the bias is put back.
inline fn totals_of(sums: [Sums; steps], total_weight: Sums) -> Sums {
  proved require are_small(sums, total_weight, max_rows)
  claim never panics
  claim every step in 0..steps {
    result[step] == lane_total(sums[step]) + bias * lane_total(total_weight)
  } by {
    cases step
  }

  nothing = [i32(0); 16]
  low = add_pairs(add_pairs(sums[0], sums[1]), add_pairs(sums[2], sums[3]))
  high = add_pairs(add_pairs(sums[4], sums[5]), add_pairs(sums[6], sums[7]))
  last = add_pairs(add_pairs(sums[8], total_weight), nothing)
  totals = add_pairs(add_pairs(low, high), add_pairs(last, nothing))
  sums_of(k => totals[k] + bias * totals[steps])
}
