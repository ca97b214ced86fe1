// Why a clear border never raises a cover. This is only for proofs.

import ./gaps
import ./image { Mask, Slices }
import ./lemmas/accounting
import ./lemmas/sums
import ./model { Scene, has_weight, is_inside, mask_at, total_coverage, weighed, weight }
import ./promises
import ./rect { Rect }

// `outer` has `mark` at `inner`, and no weight anywhere else.
pub spec fn is_bordered(outer: Mask, mark: Mask, inner: Rect) -> Bool {
  promises.fits(inner, mark, outer.width, outer.height) and every across in 0..outer.width {
    every down in 0..outer.height {
      if is_inside(inner, across, down) {
        mask_at(outer, across, down) == mask_at(mark, across - inner.x, down - inner.y)
      } else {
        weight(outer, across, down) == 0
      }
    }
  }
}

// With its ink at (`left`, `top`), a copy that has a border earns the same points on a subject, and
// is no likelier to be stamped.
pub proof fn border_earns_nothing(
  scene: Scene,
  outer: Mask,
  mark: Mask,
  inner: Rect,
  left: Int,
  top: Int,
  subject: Rect,
  hidden: [Rect],
) {
  require is_bordered(outer, mark, inner)
  claim scene.points_on(subject, outer, left - inner.x, top - inner.y, hidden)
    == scene.points_on(subject, mark, left, top, hidden)
  claim scene.legibility(outer, left - inner.x, top - inner.y, hidden)
    <= scene.legibility(mark, left, top, hidden)

  accounting.points_on_are_bounded(scene, subject, outer, left - inner.x, top - inner.y, hidden)
  accounting.points_on_are_bounded(scene, subject, mark, left, top, hidden)
  border_weighs_nothing(
    outer,
    mark,
    inner,
    left,
    top,
    (x, y) => accounting.shown_on(scene, subject, hidden, x, y),
  )

  accounting.points_are_shown(scene, hidden, outer, left - inner.x, top - inner.y)
  accounting.points_are_shown(scene, hidden, mark, left, top)
  border_weighs_nothing(
    outer,
    mark,
    inner,
    left,
    top,
    (x, y) => accounting.shown(scene, hidden, x, y),
  )
  border_adds_coverage(outer, mark, inner)
  accounting.weight_is_within_coverage(mark)
}

// Nor do the points of all its copies give a higher cover.
pub proof fn border_never_raises_cover(
  scene: Scene,
  outer: Mask,
  mark: Mask,
  inner: Rect,
  subject: Rect,
  earned: Int,
) {
  require is_bordered(outer, mark, inner), earned >= 0
  claim scene.cover(subject, outer, earned) <= scene.cover(subject, mark, earned)

  border_adds_coverage(outer, mark, inner)

  // The ink has the same width and height.
  border_adds_no_span(outer, mark, inner, :columns)
  border_adds_no_span(outer, mark, inner, :rows)

  blank_has_no_ink(mark)
  share_falls(
    earned * model.ink_area(mark),
    scene.visibility * model.pixels_in(scene.picture, subject),
    total_coverage(mark),
    total_coverage(outer),
  )
}

proof fn border_adds_no_span(outer: Mask, mark: Mask, inner: Rect, slices: Slices) {
  require is_bordered(outer, mark, inner)
  claim model.ink_span(outer, slices) == model.ink_span(mark, slices)

  prove every across in 0..outer.width {
    every down in 0..outer.height {
      weight(outer, across, down) == weight(mark, across - inner.x, down - inner.y)
    }
  }

  offset = if slices is :columns { inner.x } else { inner.y }
  prove every at in 0..model.count_of(outer, slices) {
    has_weight(outer, slices, at)
      == (0 <= at - offset < model.count_of(mark, slices) and has_weight(mark, slices, at - offset))
  }

  flags = range_list(0, model.count_of(mark, slices)).map(at => has_weight(mark, slices, at))
  prove every at in 0..flags.size { flags[at] == has_weight(mark, slices, at) }
  if flags.find(true) is some(first) and flags.find_last_where(flag => flag) is some(last) {
    // Both ends of the ink move by the same amount.
    gaps.ink_runs_between(mark, slices, first, last)
    gaps.ink_runs_between(outer, slices, first + offset, last + offset)
  }
}

proof fn blank_has_no_ink(mask: Mask) {
  claim total_coverage(mask) > 0 or (total_coverage(mask) == 0 and model.ink_area(mask) == 0)

  accounting.weight_is_within_coverage(mask)
  if total_coverage(mask) == 0 {
    prove every across in 0..mask.width {
      every down in 0..mask.height { weight(mask, across, down) == 0 }
    } by {
      sums.sum_has_term(0, down, mask.height, row => weight(mask, across, row))
    }

    prove model.ink_span(mask, :columns) == 0
  }
}

proof fn border_weighs_nothing(
  outer: Mask,
  mark: Mask,
  inner: Rect,
  left: Int,
  top: Int,
  value: fn(Int, Int) -> Int,
) {
  require is_bordered(outer, mark, inner)
  claim weighed(outer, left - inner.x, top - inner.y, value) == weighed(mark, left, top, value)

  block_is_inside(
    inner,
    outer.width,
    outer.height,
    (across, down) => weight(outer, across, down)
      * value(left - inner.x + across, top - inner.y + down),
    (across, down) => weight(mark, across, down) * value(left + across, top + down),
  )
}

proof fn border_adds_coverage(outer: Mask, mark: Mask, inner: Rect) {
  require is_bordered(outer, mark, inner)
  claim total_coverage(outer) >= total_coverage(mark)

  block_is_inside(
    inner,
    outer.width,
    outer.height,
    (across, down) => mask_at(outer, across, down),
    (across, down) => mask_at(mark, across, down),
  )
}

proof fn share_falls(part: Int, factor: Int, small: Int, large: Int) {
  require part >= 0, factor >= 0, 0 <= small <= large, small > 0 or part == 0
  claim model.percent(part, factor * large) <= model.percent(part, factor * small)
}

spec fn total(width: Int, height: Int, value: fn(Int, Int) -> Int) -> Int {
  range_list(0, width).sum(across => range_list(0, height).sum(down => value(across, down)))
}

// `whole` has the values of `part` at `inner`, and none that's negative around them.
proof fn block_is_inside(
  inner: Rect,
  width: Int,
  height: Int,
  whole: fn(Int, Int) -> Int,
  part: fn(Int, Int) -> Int,
) {
  spec is_zero_around = every x in 0..width {
    every y in 0..height { is_inside(inner, x, y) or whole(x, y) == 0 }
  }

  require inner.is_within(width, height)
  require every x in 0..width {
    every y in 0..height {
      if is_inside(inner, x, y) {
        whole(x, y) == part(x - inner.x, y - inner.y)
      } else {
        whole(x, y) >= 0
      }
    }
  }

  claim total(width, height, whole) >= total(inner.width, inner.height, part)
  claim if is_zero_around {
    total(width, height, whole) == total(inner.width, inner.height, part)
  }

  prove every x in 0..width {
    spec column = range_list(0, height).sum(y => whole(x, y))
    spec within = if inner.x <= x < inner.x + inner.width {
      range_list(0, inner.height).sum(y => part(x - inner.x, y))
    } else {
      0
    }

    column >= within and if is_zero_around { column == within }
  } by {
    if inner.x <= x < inner.x + inner.width {
      run_is_inside(
        inner.y,
        inner.height,
        height,
        y => whole(x, y),
        y => part(x - inner.x, y),
        is_zero_around,
      )
    }
  }

  run_is_inside(
    inner.x,
    inner.width,
    width,
    x => range_list(0, height).sum(y => whole(x, y)),
    x => range_list(0, inner.height).sum(y => part(x, y)),
    is_zero_around,
  )
}

proof fn run_is_inside(
  from: Int,
  length: Int,
  end: Int,
  whole: fn(Int) -> Int,
  part: fn(Int) -> Int,
  is_exact: Bool,
) {
  require from >= 0, length >= 0, from + length <= end
  require every at in 0..end {
    spec least = if from <= at < from + length { part(at - from) } else { 0 }
    whole(at) >= least and if is_exact { whole(at) == least }
  }

  claim range_list(0, end).sum(whole) >= range_list(0, length).sum(part)
  claim if is_exact {
    range_list(0, end).sum(whole) == range_list(0, length).sum(part)
  }

  prove every count in 0..=end {
    spec least = range_list(0, accounting.within(count - from, length)).sum(part)
    range_list(0, count).sum(whole) >= least
      and if is_exact { range_list(0, count).sum(whole) == least }
  }
}
