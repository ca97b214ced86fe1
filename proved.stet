// Proves that a clear border never raises a cover. That rule compares two marks, so it can't be a
// claim about one call of `stamp`. These claims are about the model, whose scores and covers are
// the ones that `stamp` gives. Nothing imports this file, but `stet prove` always proves it.

import ./src/image { Mask }
import ./src/lemmas/accounting
import ./src/lemmas/border { is_bordered }
import ./src/model { Scene, total_coverage }
import ./src/rect { Rect }

// With its ink at (`left`, `top`), a copy that has a border earns the same points on a subject, and
// is no likelier to be stamped.
pub proof fn border_earns_nothing(
  scene: Scene,
  outer: Mask,
  mark: Mask,
  inner: Rect,
  left: Int,
  top: Int,
  subject: Rect,
  hidden: [Rect],
) {
  require is_bordered(outer, mark, inner)
  claim scene.points_on(subject, outer, left - inner.x, top - inner.y, hidden)
    == scene.points_on(subject, mark, left, top, hidden)
  claim scene.legibility(outer, left - inner.x, top - inner.y, hidden)
    <= scene.legibility(mark, left, top, hidden)

  accounting.points_on_are_bounded(scene, subject, outer, left - inner.x, top - inner.y, hidden)
  accounting.points_on_are_bounded(scene, subject, mark, left, top, hidden)
  border.border_weighs_nothing(
    outer,
    mark,
    inner,
    left,
    top,
    (x, y) => accounting.shown_on(scene, subject, hidden, x, y),
  )

  accounting.points_are_shown(scene, hidden, outer, left - inner.x, top - inner.y)
  accounting.points_are_shown(scene, hidden, mark, left, top)
  border.border_weighs_nothing(
    outer,
    mark,
    inner,
    left,
    top,
    (x, y) => accounting.shown(scene, hidden, x, y),
  )
  border.border_adds_coverage(outer, mark, inner)
  accounting.weight_is_within_coverage(mark)
}

// Nor do the points of all its copies give a higher cover.
pub proof fn border_never_raises_cover(
  scene: Scene,
  outer: Mask,
  mark: Mask,
  inner: Rect,
  subject: Rect,
  earned: Int,
) {
  require is_bordered(outer, mark, inner), earned >= 0
  claim scene.cover(subject, outer, earned) <= scene.cover(subject, mark, earned)

  border.border_adds_coverage(outer, mark, inner)

  // The ink has the same width and height.
  border.border_adds_no_span(outer, mark, inner, :columns)
  border.border_adds_no_span(outer, mark, inner, :rows)

  border.blank_has_no_ink(mark)
  border.share_falls(
    earned * model.ink_area(mark),
    scene.visibility * model.pixels_in(scene.picture, subject),
    total_coverage(mark),
    total_coverage(outer),
  )
}
