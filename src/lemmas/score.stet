// The lemmas that ../score.stet relies on.

part of score

proof fn first_points_are_few(scorer: Scorer, left: Int, top: Int, patch: Patch, count: Int) {
  require 0 <= count <= scorer.strips.size
  claim 0 <= weigh.first_points(scorer.mask, left, top, patch, count) <= 1 << 62
}

proof fn rows_add(
  scorer: Scorer,
  grid: Grid,
  area: Rect,
  track: Track,
  column: Int,
  step: Int,
  top: Int,
  bottom: Int,
  added: Int,
) {
  spec from = accounting.within(area.x - grid.across.position(column, step), scorer.mask.width)
  spec to =
    accounting.within(area.x + area.width - grid.across.position(column, step), scorer.mask.width)
  spec first = accounting.within(area.y - track.y, scorer.mask.height)

  require first <= top <= bottom, added == weights.block_weight(scorer.mask, from, to, top, bottom)

  claim scorer.visibility * added
    == scorer.rows_gain(grid, area, track, column, step, bottom)
      - scorer.rows_gain(grid, area, track, column, step, top)

  weights.blocks_stack(scorer.mask, from, to, first, top, bottom)
}
