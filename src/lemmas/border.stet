// The lemmas that ../../proved.stet relies on, about a mark with a clear border.

import ../gaps
import ../image { Mask, Slices }
import ../model { has_weight, is_inside, mask_at, total_coverage, weighed, weight }
import ../promises
import ../rect { Rect }
import ./accounting
import ./sums

// `outer` has `mark` at `inner`, and no weight anywhere else.
pub spec fn is_bordered(outer: Mask, mark: Mask, inner: Rect) -> Bool {
  promises.fits(inner, mark, outer.width, outer.height) and every across in 0..outer.width {
    every down in 0..outer.height {
      if is_inside(inner, across, down) {
        mask_at(outer, across, down) == mask_at(mark, across - inner.x, down - inner.y)
      } else {
        weight(outer, across, down) == 0
      }
    }
  }
}

pub proof fn border_adds_no_span(outer: Mask, mark: Mask, inner: Rect, slices: Slices) {
  require is_bordered(outer, mark, inner)
  claim model.ink_span(outer, slices) == model.ink_span(mark, slices)

  prove every across in 0..outer.width {
    every down in 0..outer.height {
      weight(outer, across, down) == weight(mark, across - inner.x, down - inner.y)
    }
  }

  offset = if slices is :columns { inner.x } else { inner.y }
  prove every at in 0..model.count_of(outer, slices) {
    has_weight(outer, slices, at)
      == (0 <= at - offset < model.count_of(mark, slices) and has_weight(mark, slices, at - offset))
  }

  flags = range_list(0, model.count_of(mark, slices)).map(at => has_weight(mark, slices, at))
  prove every at in 0..flags.size { flags[at] == has_weight(mark, slices, at) }
  if flags.find(true) is some(first) and flags.find_last_where(flag => flag) is some(last) {
    // Both ends of the ink move by the same amount.
    gaps.ink_runs_between(mark, slices, first, last)
    gaps.ink_runs_between(outer, slices, first + offset, last + offset)
  }
}

pub proof fn blank_has_no_ink(mask: Mask) {
  claim total_coverage(mask) > 0 or (total_coverage(mask) == 0 and model.ink_area(mask) == 0)

  accounting.weight_is_within_coverage(mask)
  if total_coverage(mask) == 0 {
    prove every across in 0..mask.width {
      every down in 0..mask.height { weight(mask, across, down) == 0 }
    } by {
      sums.sum_has_term(0, down, mask.height, row => weight(mask, across, row))
    }

    prove model.ink_span(mask, :columns) == 0
  }
}

pub proof fn border_weighs_nothing(
  outer: Mask,
  mark: Mask,
  inner: Rect,
  left: Int,
  top: Int,
  value: fn(Int, Int) -> Int,
) {
  require is_bordered(outer, mark, inner)
  claim weighed(outer, left - inner.x, top - inner.y, value) == weighed(mark, left, top, value)

  sums.block_is_inside(
    inner,
    outer.width,
    outer.height,
    (across, down) => weight(outer, across, down)
      * value(left - inner.x + across, top - inner.y + down),
    (across, down) => weight(mark, across, down) * value(left + across, top + down),
  )
}

pub proof fn border_adds_coverage(outer: Mask, mark: Mask, inner: Rect) {
  require is_bordered(outer, mark, inner)
  claim total_coverage(outer) >= total_coverage(mark)

  sums.block_is_inside(
    inner,
    outer.width,
    outer.height,
    (across, down) => mask_at(outer, across, down),
    (across, down) => mask_at(mark, across, down),
  )
}

pub proof fn share_falls(part: Int, factor: Int, small: Int, large: Int) {
  require part >= 0, factor >= 0, 0 <= small <= large, small > 0 or part == 0
  claim model.percent(part, factor * large) <= model.percent(part, factor * small)
}
