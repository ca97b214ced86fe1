// General facts about sums.

import ../model { is_inside }
import ../rect { Rect }
import ./accounting

pub proof fn sum_has_term(from: Int, at: Int, to: Int, value: fn(Int) -> Int) {
  require from <= at < to, every each in from..to { value(each) >= 0 }
  claim range_list(from, to).sum(value) >= value(at)
}

pub spec fn total(width: Int, height: Int, value: fn(Int, Int) -> Int) -> Int {
  range_list(0, width).sum(across => range_list(0, height).sum(down => value(across, down)))
}

// `whole` has the values of `part` at `inner`, and none that's negative around them.
pub proof fn block_is_inside(
  inner: Rect,
  width: Int,
  height: Int,
  whole: fn(Int, Int) -> Int,
  part: fn(Int, Int) -> Int,
) {
  spec is_zero_around = every x in 0..width {
    every y in 0..height { is_inside(inner, x, y) or whole(x, y) == 0 }
  }

  require inner.is_within(width, height)
  require every x in 0..width {
    every y in 0..height {
      if is_inside(inner, x, y) {
        whole(x, y) == part(x - inner.x, y - inner.y)
      } else {
        whole(x, y) >= 0
      }
    }
  }

  claim total(width, height, whole) >= total(inner.width, inner.height, part)
  claim if is_zero_around {
    total(width, height, whole) == total(inner.width, inner.height, part)
  }

  prove every x in 0..width {
    spec column = range_list(0, height).sum(y => whole(x, y))
    spec within = if inner.x <= x < inner.x + inner.width {
      range_list(0, inner.height).sum(y => part(x - inner.x, y))
    } else {
      0
    }

    column >= within and if is_zero_around { column == within }
  } by {
    if inner.x <= x < inner.x + inner.width {
      run_is_inside(
        inner.y,
        inner.height,
        height,
        y => whole(x, y),
        y => part(x - inner.x, y),
        is_zero_around,
      )
    }
  }

  run_is_inside(
    inner.x,
    inner.width,
    width,
    x => range_list(0, height).sum(y => whole(x, y)),
    x => range_list(0, inner.height).sum(y => part(x, y)),
    is_zero_around,
  )
}

proof fn run_is_inside(
  from: Int,
  length: Int,
  end: Int,
  whole: fn(Int) -> Int,
  part: fn(Int) -> Int,
  is_exact: Bool,
) {
  require from >= 0, length >= 0, from + length <= end
  require every at in 0..end {
    spec least = if from <= at < from + length { part(at - from) } else { 0 }
    whole(at) >= least and if is_exact { whole(at) == least }
  }

  claim range_list(0, end).sum(whole) >= range_list(0, length).sum(part)
  claim if is_exact {
    range_list(0, end).sum(whole) == range_list(0, length).sum(part)
  }

  prove every count in 0..=end {
    spec least = range_list(0, accounting.within(count - from, length)).sum(part)
    range_list(0, count).sum(whole) >= least
      and if is_exact { range_list(0, count).sum(whole) == least }
  }
}
