// Legibility: the share of the chosen visibility that a mask reaches, averaged over its ink. It's
// counted in points, which unlike percentages can be added and subtracted exactly. A pixel's points
// are its clarity times the mask's weight there.

part lemmas/score

import ./image { Mask, Side }
import ./layout { Grid, Track, steps }
import ./lemmas/accounting
import ./model
import ./patch { Patch }
import ./pixel { Visibility }
import ./rect { Rect }
import ./tally { Points, Tally, slots }
import ./vector { Sums, lanes }
import ./weigh
import ./weights { Running, Strip, weight_before }

pub type Percent = Int where 0 <= it <= 100

// One copy's legibility at each shift.
pub type Levels = [u8; slots]

// Scores one mask anywhere on one picture.
pub type Scorer {
  pub readonly width: Side,
  pub readonly height: Side,
  pub readonly visibility: Visibility,
  pub readonly strips: List<Strip>,
  // The points that would score 100, and those that the mask earns where all of it is clear.
  pub readonly full_points: Int,
  pub readonly best_points: Int,
  pub readonly mask: ProofOnly<Mask>,
}
  claim @width == @mask.width and @height == @mask.height
  claim @strips.size == @mask.width.ceil_div(lanes) and weights.are_strips_of(@strips, @mask, 0)
  claim @full_points == @visibility * model.total_coverage(@mask)
  claim @best_points == @visibility * accounting.total_weight(@mask)
  claim 0 <= @best_points <= @full_points <= 255 * 255 * image.most_in_mask
  claim @mask.values.size <= image.most_in_mask

pub fn Scorer.new(mask: Mask, visibility: Visibility) -> Scorer {
  proved require mask.values.size <= image.most_in_mask
  claim never panics
  claim result.mask == mask and result.visibility == visibility

  proof accounting.weight_is_within_coverage(mask)
  strips = weights.strips_of(mask)
  (coverage, weight) = weights.totals_of(strips, proof_only(mask))
  Scorer {
    width: mask.width,
    height: mask.height,
    visibility,
    full_points: coverage * visibility,
    best_points: weight * visibility,
    strips,
    mask: proof_only(mask),
  }
}

// Rounds down. A blank mask has nothing to read, so it scores 0.
pub fn Scorer.legibility(self, points: Int) -> Percent {
  proved require 0 <= points <= @full_points
  claim result == model.percent(points, @full_points)

  if @full_points == 0 { 0 } else { 100 * points / @full_points }
}

// The legibility at each shift.
pub inline fn Scorer.levels(self, points: Points) -> Levels {
  claim every at in 0..slots {
    if 0 <= points[at] <= @full_points { result[at] == model.percent(points[at], @full_points) }
  }

  var levels = [u8(0); slots]
  if @full_points == 0 { return levels }

  for at in 0..slots {
    levels[at] = percent_of(Size(points[at]), Size(@full_points))
  }

  levels
}

// This is long division, which unlike `/` can be done on vectors.
inline fn percent_of(part: Size, whole: Size) -> u8 {
  claim if 0 < whole and part <= whole { result == model.percent(part, whole) }

  var rest = 100 * part, level = 0
  for bit in reverse 0..7 {
    invariant 0 <= level <= 128 - (1 << bit)
    invariant rest + level * whole == 100 * part and rest >= 0
    invariant if 0 < whole and part <= whole { rest < whole << bit }

    fits = rest >= whole << bit
    rest = if fits { rest - (whole << bit) } else { rest }
    level = if fits { level + (1 << bit) } else { level }
  }

  u8(level)
}

pub spec fn Scorer.is_on(self, grid: Grid) -> Bool {
  grid.across.length == @mask.width and grid.down.length == @mask.height and grid.is_small()
}

// What the patch's first `count` strips add to one copy's points, at the shift numbered `at`.
spec fn Scorer.gain(
  self,
  grid: Grid,
  patch: Patch,
  column: Int,
  row: Int,
  at: Int,
  count: Int,
) -> Int {
  if at >= steps * steps {
    0
  } else {
    weigh.first_points(@mask, grid.left(column, at), grid.top(row, at), patch, count)
  }
}

// The tally has all the rows of copies that can reach the patch.
spec fn has_rows_for(tally: Tally, grid: Grid, patch: Patch) -> Bool {
  tally.end_column <= grid.across.count
    and grid.down.are_all_reaching(tally.first_row, tally.end_row, patch.y, patch.y + patch.rows)
}

// Adds the points that a patch holds for each copy of the mask, wherever the grid has slid to.
pub simd fn Scorer.tally(self, grid: Grid, patch: Patch, edit tally: Tally) {
  proved require patch.is_sound(),
    @is_on(grid),
    has_rows_for(tally, grid, patch),
    patch.y + patch.rows <= 1 << 56
  proved require tally.is_below(1 << 56)
  claim never panics
  claim tally.has_copies_of(old tally)
  claim every column in tally.first_column..tally.end_column {
    every row in tally.first_row..tally.end_row {
      every at in 0..slots {
        tally.points(column, row, at)
          == (old tally).points(column, row, at)
            + if at >= steps * steps {
              0
            } else {
              weigh.patch_points(@mask, grid.left(column, at), grid.top(row, at), patch)
            }
      }
    }
  } by {
    weigh.strips_add_up(@mask, grid.left(column, at), grid.top(row, at), patch, @strips.size)
  }

  if patch.is_empty() {
    prove every column in tally.first_column..tally.end_column {
      every row in tally.first_row..tally.end_row {
        every at in 0..slots { @gain(grid, patch, column, row, at, @strips.size) == 0 }
      }
    } by {
      prove every count in 0..=@strips.size {
        weigh.first_points(@mask, grid.left(column, at), grid.top(row, at), patch, count) == 0
      } by {
        weigh.miss_has_no_points(@mask, grid.left(column, at), grid.top(row, at), patch, count - 1)
      }
    }

    return
  }

  tracks = grid.tracks_reaching(patch.y, patch.y + patch.rows)
  for column in tally.first_column..tally.end_column {
    invariant every each in tally.first_column..tally.end_column {
      every row in tally.first_row..tally.end_row {
        every at in 0..slots {
          tally.points(each, row, at)
            == (old tally).points(each, row, at)
              + @gain(grid, patch, each, row, at, if each < column { @strips.size } else { 0 })
        }
      }
    }

    lefts = weigh.at_each_step(step => grid.across.start(column, step))

    for index in 0..@strips.size {
      invariant every each in tally.first_column..tally.end_column {
        every row in tally.first_row..tally.end_row {
          every at in 0..slots {
            tally.points(each, row, at)
              == (old tally).points(each, row, at) + @gain(
                grid,
                patch,
                each,
                row,
                at,
                if each < column { @strips.size } else if each == column { index } else { 0 },
              )
          }
        }
      }

      prove tally.is_below(5 << 60) by {
        prove every each in tally.first_column..tally.end_column {
          every row in tally.first_row..tally.end_row {
            every at in 0..slots {
              0
                <= @gain(
                  grid,
                  patch,
                  each,
                  row,
                  at,
                  if each < column { @strips.size } else if each == column { index } else { 0 },
                )
                <= 1 << 62
            }
          }
        } by {
          first_points_are_few(
            self,
            grid.left(each, at),
            grid.top(row, at),
            patch,
            if each < column { @strips.size } else if each == column { index } else { 0 },
          )
        }
      }

      @tally_strip(grid, tracks, patch, column, lefts, index, edit tally)
    }
  }
}

// What one strip adds to a copy's points.
spec fn Scorer.strip_gain(
  self,
  grid: Grid,
  patch: Patch,
  column: Int,
  row: Int,
  at: Int,
  index: Int,
) -> Int {
  if at >= steps * steps {
    0
  } else {
    weigh.strip_points(@mask, grid.left(column, at), grid.top(row, at), patch, index)
  }
}

// Does that for one strip of the copies in one column, which slide to each of the `lefts`.
inline fn Scorer.tally_strip(
  self,
  grid: Grid,
  tracks: [Track],
  patch: Patch,
  column: Size,
  lefts: [Size; steps],
  index: Size,
  edit tally: Tally,
) {
  proved require patch.is_sound(),
    @is_on(grid),
    has_rows_for(tally, grid, patch),
    index < @strips.size
  proved require tally.first_column <= column < tally.end_column
  proved require grid.are_tracks_reaching(tracks, patch.y, patch.y + patch.rows)
  proved require every step in 0..steps { lefts[step] == grid.across.position(column, step) }
  proved require tally.is_below(5 << 60)
  claim never panics
  claim tally.has_copies_of(old tally)
  claim every each in tally.first_column..tally.end_column {
    every row in tally.first_row..tally.end_row {
      every at in 0..slots {
        tally.points(each, row, at)
          == (old tally).points(each, row, at)
            + if each == column { @strip_gain(grid, patch, column, row, at, index) } else { 0 }
      }
    }
  } by {
    if at < steps * steps
        and weigh.misses(@mask, grid.left(column, at), grid.top(row, at), patch, index) {
      weigh.miss_has_no_points(@mask, grid.left(column, at), grid.top(row, at), patch, index)
    }
  }

  var offsets = [Size(0); steps], is_live = false
  for step in 0..steps {
    invariant every done in 0..step { offsets[done] == patch.offset(lefts[done] + lanes * index) }
    invariant is_live or every done in 0..step {
      every y in patch.y..patch.y + patch.rows {
        every k in 0..64 { patch.value(lefts[done] + lanes * index + k, y) == 0 }
      }
    }

    offsets[step] = patch.offset_of(lefts[step] + lanes * index)
    is_live |= patch.is_live_at(lefts[step] + lanes * index)
  }

  if not is_live { return }

  // Loading the patch takes longer than multiplying it, so each load serves two tracks.
  strip = @strips[index]
  var next: Size = 0
  while next < tracks.size {
    invariant next <= tracks.size and tally.has_copies_of(old tally)
    invariant every each in tally.first_column..tally.end_column {
      every row in tally.first_row..tally.end_row {
        every at in 0..slots {
          tally.points(each, row, at)
            == (old tally).points(each, row, at)
              + if each == column and layout.is_listed(tracks[..next], row, at / steps) {
                @strip_gain(grid, patch, column, row, at, index)
              } else {
                0
              }
        }
      }
    }

    upper = tracks[next]
    prove not layout.is_listed(tracks[..next], upper.row, upper.step)
    if tracks.get(next + 1) is some(lower) and (lower.y - upper.y).abs() <= @height {
      prove not layout.is_listed(tracks[..next + 1], lower.row, lower.step)
      totals =
        weigh.at_each_place(strip, @height, [upper.y, lower.y], offsets, patch, @mask, index, lefts)
      tally.add(column, upper.row, upper.step, gains_of(totals.0))
      tally.add(column, lower.row, lower.step, gains_of(totals.1))
      next += 2
    } else {
      totals = weigh.at_each_place(strip, @height, [upper.y], offsets, patch, @mask, index, lefts)
      tally.add(column, upper.row, upper.step, gains_of(totals.0))
      next += 1
    }
  }
}

inline fn gains_of(totals: Sums) -> [Int; steps] {
  claim every step in 0..steps { result[step] == totals[step] }

  weigh.at_each_step(step => Int(totals[step]))
}

// The points that each copy would earn in `area`, if all of the visibility were reached there.
pub simd fn Scorer.tally_clear(self, grid: Grid, area: Rect) -> Tally {
  proved require @is_on(grid), area.is_part_of(grid.across.span(), grid.down.span())
  claim never panics
  claim result.is_for(grid, area)
  claim every column in result.first_column..result.end_column {
    every row in result.first_row..result.end_row {
      every at in 0..slots {
        result.points(column, row, at) == @clear_gain(grid, area, column, row, at)
      }
    }
  }

  var tally = Tally.new(grid, area)
  if tally.first_column == tally.end_column { return tally }

  // Only these of the mask's columns can be in the area.
  first_x = max(area.x - grid.across.start(tally.end_column - 1, 8), 0)
  end_x = min(area.right() - grid.across.start(tally.first_column, 0), grid.across.length)
  strips = @strips[first_x / lanes..end_x.ceil_div(lanes)]
  left = first_x.round_down(lanes)
  prove weights.are_strips_of(strips, @mask, left)

  // Where the area starts and ends among those columns, for each copy at each step across.
  var spans = List<Spans>()
  for column in tally.first_column..tally.end_column {
    invariant spans.size == column - tally.first_column
    invariant @are_spans(spans, grid, area, tally.first_column, left, strips.size)

    var found = [Span { from: 0, to: 0 }; steps]
    for step in 0..steps {
      invariant every done in 0..step {
        @is_span(found[done], area, grid.across.position(column, done), left, strips.size)
      }

      x = grid.across.start(column, step) + left
      prove grid.across.position(tally.first_column, 0)
        <= x - left
        <= grid.across.position(tally.end_column - 1, 8)
      found[step] = Span {
        from: (area.x - x).clamp(0, end_x - left),
        to: (area.right() - x).clamp(0, end_x - left),
      }
    }

    spans.push(found)
  }

  var running = List.filled(strips.size, Running {})
  tracks = grid.tracks_reaching(area.y, area.bottom())
  for index, track in tracks {
    invariant every column in tally.first_column..tally.end_column {
      every row in tally.first_row..tally.end_row {
        every at in 0..slots {
          tally.points(column, row, at)
            == if layout.is_listed(tracks[..index], row, at / steps) {
              @clear_gain(grid, area, column, row, at)
            } else {
              0
            }
        }
      }
    }

    prove not layout.is_listed(tracks[..index], track.row, track.step)
    @tally_clear_track(grid, area, track, strips, left, spans, edit running, edit tally)
  }

  prove every column in tally.first_column..tally.end_column {
    every row in tally.first_row..tally.end_row {
      every at in 0..steps * steps {
        layout.is_listed(tracks, row, at / steps) or @clear_gain(grid, area, column, row, at) == 0
      }
    }
  } by {
    if not layout.is_listed(tracks, row, at / steps) {
      // A track that isn't listed has none of its rows in the area.
      accounting.no_rows_have_no_weight(area, @mask, grid.left(column, at), grid.top(row, at))
    }
  }

  tally
}

pub spec fn Scorer.clear_gain(self, grid: Grid, area: Rect, column: Int, row: Int, at: Int) -> Int {
  claim 0 <= result <= 1 << 56 by {
    accounting.weight_in_is_bounded(
      area,
      @mask,
      grid.left(column, at),
      grid.top(row, at),
      accounting.within(area.y + area.height - grid.top(row, at), @mask.height),
    )
  }

  if at >= steps * steps {
    0
  } else {
    @visibility * accounting.clear_weight(area, @mask, grid.left(column, at), grid.top(row, at))
  }
}

// Some of a mask's columns, counted from the start of a strip.
type Span { from: Size, to: Size }
type Spans = [Span; steps]

// The span has the columns that are in `area` if the mask is at `x`. They're in the `count` strips
// from column `left` on.
spec fn Scorer.is_span(self, span: Span, area: Rect, x: Int, left: Int, count: Int) -> Bool {
  left + span.from == accounting.within(area.x - x, @mask.width)
    and left + span.to == accounting.within(area.x + area.width - x, @mask.width)
    and span.from <= span.to <= lanes * count
}

spec fn Scorer.are_spans(
  self,
  spans: [Spans],
  grid: Grid,
  area: Rect,
  first_column: Int,
  left: Int,
  count: Int,
) -> Bool {
  every index in 0..spans.size {
    every step in 0..steps {
      @is_span(
        spans[index][step],
        area,
        grid.across.position(first_column + index, step),
        left,
        count,
      )
    }
  }
}

// Adds those points for one track of copies. `running` is only scratch.
inline fn Scorer.tally_clear_track(
  self,
  grid: Grid,
  area: Rect,
  track: Track,
  strips: [Strip],
  left: Size,
  spans: [Spans],
  edit running: [Running],
  edit tally: Tally,
) {
  proved require tally.has_row(track.row), track.y == grid.down.position(track.row, track.step)
  proved require track.y < area.y + area.height,
    area.y < track.y + @height,
    area.is_within(1 << 56, 1 << 56)
  proved require weights.are_strips_of(strips, @mask, left),
    left + lanes * strips.size < @mask.width + lanes,
    running.size == strips.size
  proved require spans.size == tally.end_column - tally.first_column,
    @are_spans(spans, grid, area, tally.first_column, left, strips.size)
  proved require tally.is_below(1 << 56)
  claim never panics
  claim tally.has_copies_of(old tally)
  claim every column in tally.first_column..tally.end_column {
    every row in tally.first_row..tally.end_row {
      every at in 0..slots {
        tally.points(column, row, at)
          == (old tally).points(column, row, at)
            + if row == track.row and at / steps == track.step {
              @clear_gain(grid, area, column, row, at)
            } else {
              0
            }
      }
    }
  }

  (top, bottom) = (max(area.y - track.y, 0), min(area.bottom() - track.y, @height))
  prove every column in tally.first_column..tally.end_column {
    every step in 0..steps { @rows_gain(grid, area, track, column, step, top) == 0 }
  }

  var y = top
  while y < bottom {
    invariant top <= y <= bottom and tally.has_copies_of(old tally)
    invariant every column in tally.first_column..tally.end_column {
      every row in tally.first_row..tally.end_row {
        every at in 0..slots {
          tally.points(column, row, at)
            == (old tally).points(column, row, at)
              + if row == track.row and at / steps == track.step {
                @rows_gain(grid, area, track, column, at % steps, y)
              } else {
                0
              }
        }
      }
    }

    count = min(bottom - y, weights.rows_in_words)
    weights.add_up(edit running, strips, y, count, @mask, left)
    for index, span in spans {
      invariant every column in tally.first_column..tally.end_column {
        every row in tally.first_row..tally.end_row {
          every at in 0..slots {
            tally.points(column, row, at)
              == (old tally).points(column, row, at)
                + if row == track.row and at / steps == track.step {
                  @rows_gain(
                    grid,
                    area,
                    track,
                    column,
                    at % steps,
                    if column < tally.first_column + index { y + count } else { y },
                  )
                } else {
                  0
                }
          }
        }
      }

      each = tally.first_column + index
      var gains = [0; steps]
      for step in 0..steps {
        invariant every done in 0..step {
          gains[done]
            == @rows_gain(grid, area, track, each, done, y + count)
              - @rows_gain(grid, area, track, each, done, y)
        }

        (from, to) = (span[step].from, span[step].to)
        prove @is_span(span[step], area, grid.across.position(each, step), left, strips.size)
        proof weights.running_gives_block(running, @mask, left, from, to, y, y + count)
        added = weight_before(running, to) - weight_before(running, from)
        proof rows_add(self, grid, area, track, each, step, y, y + count, added)
        gains[step] = @visibility * added
      }

      tally.add(each, track.row, track.step, gains)
    }

    y += count
  }
}

// The part of a copy's `clear_gain` that's above the mask's row `bottom`.
spec fn Scorer.rows_gain(
  self,
  grid: Grid,
  area: Rect,
  track: Track,
  column: Int,
  step: Int,
  bottom: Int,
) -> Int {
  opaque

  claim if bottom <= @mask.height { 0 <= result <= 1 << 56 } by {
    accounting.weight_in_is_bounded(
      area,
      @mask,
      grid.across.position(column, step),
      track.y,
      bottom,
    )
  }

  @visibility
    * accounting.weight_in(area, @mask, grid.across.position(column, step), track.y, bottom)
}
