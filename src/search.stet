// Compares every grid with every spot for the credit line, and picks the best pair.

import parallel
import ./image { Mask, Side }
import ./layout { Grid, Shift }
import ./levels as scoring { RowLevels, Scores, Spot }
import ./model
import ./options { Options }
import ./rect { Rect }
import ./score { Levels, Percent }
import ./tally { slots }

// One copy of the mark, or the credit line.
pub data Imprint { area: Rect, legibility: Percent }

pub data Placement { copies: List<Imprint>, credit: Imprint }

pub type Refusal =
  | mark_too_large            // The grid of copies doesn't fit in the picture.
  | credit_too_large          // The credit line is wider or taller than the picture.
  | credit_blocked            // Every spot for the credit line touches a protected area.
  | illegible(best: Percent)  // `best` is the highest min_legibility that some placement reaches.

pub Refusal is Shown {
  fn text(self) -> LogLine {
    match self {
      :mark_too_large => "the copies of the mark don't fit in the picture"
      :credit_too_large => "the credit line doesn't fit in the picture"
      :credit_blocked => "every spot for the credit line touches a protected area"
      :illegible(best) => "no placement is legible enough: the best scores {best} out of 100"
    }
  }
}

// `area` is the mask's size, and inside the picture.
pub spec fn fits(area: Rect, mask: Mask, width: Int, height: Int) -> Bool {
  area.width == mask.width and area.height == mask.height and area.is_within(width, height)
}

// `area` holds all of the mask, inside the picture and clear of every protected area.
pub spec fn is_whole(area: Rect, mask: Mask, width: Int, height: Int, protected: [Rect]) -> Bool {
  fits(area, mask, width, height) and every other in protected { other.is_clear_of(area) }
}

// The copies are in reading order, so no two of them overlap.
pub spec fn are_in_order(copies: [Imprint]) -> Bool {
  every later in 0..copies.size {
    every earlier in 0..later { copies[earlier].area.comes_before(copies[later].area) }
  }
}

pub spec fn is_legible_enough(copies: [Imprint], credit: Imprint, options: Options) -> Bool {
  credit.legibility >= options.min_legibility
    and copies.size
      >= (if options.min_copies is some(count) { count } else { options.columns * options.rows })
    and every each in copies { each.legibility >= options.min_legibility }
}

// The credit line and `needed` copies reach `level` in this placement.
spec fn is_legible(
  rows: [RowLevels],
  spots: [Spot],
  choice: Choice,
  needed: Int,
  level: Int,
) -> Bool {
  choice.spot < spots.size
    and spots[choice.spot].line.legibility >= level
    and rows.sum(row => row.count(choice.spot, choice.shift.index(), level)) >= needed
}

// At each shift, how many copies are legible, and the sum of their scores.
type Counts { copies: [Int; slots] = [0; slots], total: [Int; slots] = [0; slots] }

type Choice { shift: Shift, spot: Size }

// The spots where the credit line would be whole.
pub fn credit_spots(
  width: Side,
  height: Side,
  credit: Mask,
  protected: [Rect],
  margin: Size,
) -> List<Rect> fails Refusal {
  spec open = model.edge_spots(width, height, credit, margin)
    .filter(area => model.is_unprotected(area, protected))

  claim if succeeds {
    every area in result { is_whole(area, credit, width, height, protected) }
  }

  claim (fails :credit_too_large) == (credit.width > width or credit.height > height)
  claim (fails :credit_blocked)
    == (credit.width <= width and credit.height <= height and open.is_empty())
  claim fails :credit_too_large or fails :credit_blocked or (succeeds and result == open)

  if credit.width > width or credit.height > height { fail :credit_too_large }

  edges = layout.credit_spots(width, height, credit, margin)
  var spots = List<Rect>()
  for index, spot in edges {
    invariant spots == edges[..index].filter(area => model.is_unprotected(area, protected))
    invariant every area in spots { is_whole(area, credit, width, height, protected) }

    if is_unprotected(spot, protected) { spots.push(spot) }
  }

  if spots.is_empty() { fail :credit_blocked }
  spots
}

fn is_unprotected(spot: Rect, protected: [Rect]) -> Bool {
  claim result == model.is_unprotected(spot, protected)
  claim if result {
    every area in protected { area.is_clear_of(spot) }
  }

  for area in protected {
    if area.overlap(spot) is some(both) {
      prove model.is_in_any(protected, both.x, both.y)
      return false
    }
  }

  true
}

pub fn best_placement(scores: Scores, options: Options) -> Placement fails Refusal {
  proved require scores.are_true(), scores.task.options == options
  claim if succeeds { is_legible_enough(result.copies, result.credit, options) }
  claim if succeeds {
    any spot in scores.spots { spot.line == result.credit }
  }

  claim if succeeds {
    are_in_order(result.copies) and every each in result.copies { scores.grid.holds(each.area) }
  }

  needed = options.min_copies else (options.columns * options.rows)

  // A few copies aren't worth sharing among threads.
  rows = if options.columns * options.rows < 32 {
    List.filled_by(options.rows, row => scores.levels_on(row))
  } else {
    parallel.filled_by(options.rows, row => scores.levels_on(row))
  }

  choice = best_choice(rows, scores.spots, needed, options.min_legibility)
    else fail :illegible(best_level(rows, scores.spots, needed, options.min_legibility))

  copies = legible_copies(scores.grid, rows, choice, options.min_legibility)
  Placement { copies, credit: scores.spots[choice.spot].line }
}

// The copies that reach `level` in the chosen placement.
fn legible_copies(grid: Grid, rows: [RowLevels], choice: Choice, level: Percent) -> List<Imprint> {
  spec shift = choice.shift
  spec spot = choice.spot

  proved require grid.is_spaced(), rows.size == grid.down.count
  proved require every row in rows { row.copies.size == grid.across.count }
  claim result.size == rows.sum(row => row.count(spot, shift.index(), level))
  claim every each in result { each.legibility >= level and grid.holds(each.area) }
  claim are_in_order(result)

  at = choice.shift.index()
  var copies = List<Imprint>()
  for row, levels in rows {
    invariant copies.size == rows[..row].sum(done => done.count(spot, at, level))
    invariant every each in copies { each.legibility >= level and grid.holds(each.area) }
    invariant every each in copies { each.area.bottom() <= grid.down.position(row, shift.down) }
    invariant are_in_order(copies)

    hidden = levels.hidden[choice.spot]
    spec first = copies.size
    for column, bare in levels.copies {
      invariant copies.size
        == first + range_list(0, column).count(done => levels.level(spot, done, at) >= level)
      invariant every each in copies { each.legibility >= level and grid.holds(each.area) }
      invariant every each in copies {
        each.area.bottom() <= grid.down.position(row, shift.down)
          or (each.area.y == grid.down.position(row, shift.down)
            and each.area.right() <= grid.across.position(column, shift.across))
      }

      invariant are_in_order(copies)

      legibility = if hidden.levels.get(column - hidden.first_column) is some(left) {
        left[at]
      } else {
        bare[at]
      }

      prove legibility == levels.level(spot, column, at)
      if legibility >= level {
        copies.push(Imprint { area: grid.area(column, row, choice.shift), legibility })
      }
    }
  }

  copies
}

// The highest level that some placement reaches, given that none reaches `refused`.
fn best_level(rows: [RowLevels], spots: [Spot], needed: Int, refused: Percent) -> Percent {
  var low: Percent = 0, high = refused
  while low + 1 < high {
    middle = (low + high) / 2
    if best_choice(rows, spots, needed, middle) is none { high = middle } else { low = middle }
  }

  low
}

// The best placement in which the credit line and `needed` copies reach `level`. More legible
// copies win, and then higher scores.
simd fn best_choice(rows: [RowLevels], spots: [Spot], needed: Int, level: Percent) -> Choice? {
  proved require level >= 1
  claim if result is some(choice) { is_legible(rows, spots, choice, needed, level) }

  if spots.all(spot => spot.line.legibility < level) { return none }

  whole = bare_counts(rows, u8(level))
  var best: Choice? = none, best_rank = (needed, 0, 0)
  for index, spot in spots {
    invariant best_rank.0 >= needed
    invariant if best is some(choice) { is_legible(rows, spots, choice, needed, level) }

    if spot.line.legibility < level { continue }

    counts = counts_with(whole, rows, index, u8(level))
    for order, shift in layout.shifts {
      invariant best_rank.0 >= needed
      invariant if best is some(choice) { is_legible(rows, spots, choice, needed, level) }

      at = shift.index()
      if counts.copies[at] < best_rank.0 { continue }

      // A tie goes to the more central grid, and then to the earlier spot.
      rank = (counts.copies[at], counts.total[at] + spot.line.legibility, -order)
      if best is none or rank > best_rank {
        (best, best_rank) = (Choice { shift, spot: index }, rank)
      }
    }
  }

  best
}

// The counts without the credit line.
inline fn bare_counts(rows: [RowLevels], level: u8) -> Counts {
  proved require level >= 1
  claim every at in 0..slots {
    result.copies[at] == rows.sum(row => row.bare_count(at, level))
  }

  var counts = Counts {}
  for index, row in rows {
    invariant every at in 0..slots {
      counts.copies[at] == rows[..index].sum(done => done.bare_count(at, level))
    }

    spec before = counts
    for column, levels in row.copies {
      invariant every at in 0..slots {
        counts.copies[at]
          == before.copies[at]
            + range_list(0, column).count(done => row.bare_level(done, at) >= level)
      }

      counts.replace([0; slots], levels, level)
    }
  }

  counts
}

// The counts once the credit line is at `spot`.
inline fn counts_with(bare: Counts, rows: [RowLevels], spot: Size, level: u8) -> Counts {
  claim every at in 0..slots {
    result.copies[at] - bare.copies[at]
      == rows.sum(row => row.count(spot, at, level)) - rows.sum(row => row.bare_count(at, level))
  }

  var counts = bare
  for index, row in rows {
    invariant every at in 0..slots {
      counts.copies[at] - bare.copies[at]
        == rows[..index].sum(done => done.count(spot, at, level))
          - rows[..index].sum(done => done.bare_count(at, level))
    }

    counts.hide(row, spot, level)
  }

  counts
}

inline fn Counts.hide(edit self, row: RowLevels, spot: Size, level: u8) {
  claim every at in 0..slots {
    @copies[at] == old @copies[at] + row.count(spot, at, level) - row.bare_count(at, level)
  }

  hidden = row.hidden[spot]
  for offset, levels in hidden.levels {
    invariant offset == 0 or hidden.first_column + offset <= row.copies.size
    invariant every at in 0..slots {
      @copies[at] - old @copies[at]
        == range_list(hidden.first_column, hidden.first_column + offset)
            .count(column => row.level(spot, column, at) >= level)
          - range_list(hidden.first_column, hidden.first_column + offset)
            .count(column => row.bare_level(column, at) >= level)
    }

    @replace(row.copies[hidden.first_column + offset], levels, level)
  }

  prove every at in 0..slots {
    @copies[at] == old @copies[at] + row.count(spot, at, level) - row.bare_count(at, level)
  } by {
    only_hidden_copies_differ(row, spot, at, level)
  }
}

// Changes one copy's levels. It only counts at the shifts where it reaches `level`.
inline fn Counts.replace(edit self, before: Levels, after: Levels, level: u8) {
  claim every at in 0..slots {
    @copies[at] == old @copies[at] + Int(after[at] >= level) - Int(before[at] >= level)
  }

  for at in 0..slots {
    (was, now) = (i16(before[at]), i16(after[at]))
    (was_counted, is_counted) = (i16(was >= level), i16(now >= level))
    @copies[at] += is_counted - was_counted
    @total[at] += is_counted * now - was_counted * was
  }
}

proof fn only_hidden_copies_differ(row: RowLevels, spot: Int, at: Int, level: Int) {
  spec from = row.hidden[spot].first_column
  spec to = from + row.hidden[spot].levels.size

  require 0 <= spot < row.hidden.size, 0 <= at < slots, from == to or to <= row.copies.size

  claim row.count(spot, at, level) - row.bare_count(at, level)
    == range_list(from, to).count(column => row.level(spot, column, at) >= level)
      - range_list(from, to).count(column => row.bare_level(column, at) >= level)

  prove every n in 0..=row.copies.size {
    range_list(0, n).count(column => row.level(spot, column, at) >= level)
        - range_list(0, n).count(column => row.bare_level(column, at) >= level)
      == range_list(from, n.clamp(from, to)).count(column => row.level(spot, column, at) >= level)
        - range_list(from, n.clamp(from, to)).count(column => row.bare_level(column, at) >= level)
  }
}
