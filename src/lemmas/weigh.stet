// The lemmas that ../weigh.stet relies on.

part of weigh

pub proof fn strips_add_up(mask: Mask, left: Int, top: Int, values: Patch, count: Int) {
  require lanes * count >= mask.width
  claim first_points(mask, left, top, values, count) == patch_points(mask, left, top, values)

  prove every n in 0..=count {
    first_points(mask, left, top, values, n) == range_list(0, lanes * n)
      .sum(across => column_points(mask, left, top, values, across, 0, mask.height))
  } by {
    if n > 0 { strip_is_columns(mask, left, top, values, n - 1) }
  }

  prove every across in mask.width..lanes * count {
    column_points(mask, left, top, values, across, 0, mask.height) == 0
  } by {
    prove every down in 0..mask.height { weight(mask, across, down) == 0 }
  }

  prove range_list(0, mask.width)
      .sum(across => column_points(mask, left, top, values, across, 0, mask.height))
    == patch_points(mask, left, top, values)
}

proof fn strip_is_columns(mask: Mask, left: Int, top: Int, values: Patch, index: Int) {
  claim strip_points(mask, left, top, values, index)
    == range_list(lanes * index, lanes * index + 64)
      .sum(across => column_points(mask, left, top, values, across, 0, mask.height))
}

pub proof fn miss_has_no_points(mask: Mask, left: Int, top: Int, values: Patch, index: Int) {
  require misses(mask, left, top, values, index)
  claim strip_points(mask, left, top, values, index) == 0

  prove every lane in 0..64 {
    column_points(mask, left, top, values, lanes * index + lane, 0, mask.height) == 0
  }
}

// Only the rows that are in both the mask and the patch have any points.
proof fn rows_have_all_points(
  mask: Mask,
  left: Int,
  top: Int,
  values: Patch,
  across: Int,
  from: Int,
  to: Int,
) {
  require from <= to,
    from <= max(values.y - top, 0),
    to >= min(values.y + values.rows - top, mask.height)
  claim column_points(mask, left, top, values, across, from, to)
    == column_points(mask, left, top, values, across, 0, mask.height)

  (first, end) = (min(from, 0), max(to, mask.height))

  sum_is_within(
    first,
    from,
    to,
    end,
    down => weight(mask, across, down) * values.value(left + across, top + down),
  )
  sum_is_within(
    first,
    0,
    mask.height,
    end,
    down => weight(mask, across, down) * values.value(left + across, top + down),
  )
}

proof fn sum_is_within(first: Int, from: Int, to: Int, end: Int, value: fn(Int) -> Int) {
  require first <= from <= to <= end, every at in first..end { from <= at < to or value(at) == 0 }
  claim range_list(first, end).sum(value) == range_list(from, to).sum(value)

  prove every n in first..=end {
    range_list(first, n).sum(value) == range_list(from, max(min(n, to), from)).sum(value)
  }
}

// `rows` and `biased` both start at the picture's row `y`.
proof fn dot_is_points(
  rows: [Vector],
  biased: [i8],
  y: Int,
  mask: Mask,
  left: Int,
  top: Int,
  values: Patch,
  index: Int,
) {
  spec stride = lanes * (values.tiles + 1)
  spec offset = values.offset(left + lanes * index)

  require values.is_sound(), values.y <= y <= max(values.y, top)
  require min(values.y + values.rows, top + mask.height) <= y + rows.size <= values.y + values.rows
  require 0 <= (y - values.y) * stride <= values.biased.size,
    biased == values.biased[(y - values.y) * stride..]
  require every row in 0..rows.size {
    every k in 0..64 {
      rows[row][k] == weight(mask, lanes * index + k, y - top + row)
    }
  }

  claim strip_dot(rows, biased, stride, offset) == strip_points(mask, left, top, values, index)

  prove every lane in 0..64 {
    dot(rows, biased, stride, offset, lane, rows.size)
      == column_points(mask, left, top, values, lanes * index + lane, 0, mask.height)
  } by {
    prove every row in 0..rows.size {
      dot(rows, biased, stride, offset, lane, row + 1)
        == dot(rows, biased, stride, offset, lane, row)
          + weight(mask, lanes * index + lane, y - top + row) * values.value(
            left + lanes * index + lane,
            y + row,
          )
    } by {
      patch.cell_is_value(values, left + lanes * index, y - values.y + row, lane)
    }

    prove every count in 0..=rows.size {
      dot(rows, biased, stride, offset, lane, count)
        == column_points(mask, left, top, values, lanes * index + lane, y - top, y - top + count)
    }

    rows_have_all_points(
      mask,
      left,
      top,
      values,
      lanes * index + lane,
      y - top,
      y - top + rows.size,
    )
  }
}

proof fn quads_are_dot(
  sums: Sums,
  total_weight: Sums,
  rows: [Vector],
  biased: [i8],
  stride: Int,
  offset: Int,
) {
  require every k in 0..16 {
    sums[k] + bias * total_weight[k]
      == quad(k, lane => dot(rows, biased, stride, offset, lane, rows.size))
  }

  claim lane_total(sums) + bias * lane_total(total_weight)
    == strip_dot(rows, biased, stride, offset)

  vector.quads_add_up(
    sums,
    bias,
    total_weight,
    lane => dot(rows, biased, stride, offset, lane, rows.size),
  )
}
