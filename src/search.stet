// Compares every grid with every spot for the credit line, and picks the best pair.

import parallel
import ./image { Mask, Side }
import ./layout { Grid, Shift, steps }
import ./options { Options }
import ./rect { Rect }
import ./score { Levels, Percent, Scorer }
import ./tally { Points, Tally, slots }

// One copy of the mark, or the credit line.
pub data Imprint { area: Rect, legibility: Percent }

pub data Placement { copies: List<Imprint>, credit: Imprint }

pub type Refusal =
  | mark_too_large            // The grid of copies doesn't fit in the picture.
  | credit_too_large          // The credit line is wider or taller than the picture.
  | credit_blocked            // Every spot for the credit line touches a protected area.
  | illegible(best: Percent)  // `best` is the highest min_legibility that some placement reaches.

pub Refusal is Shown {
  fn text(self) -> LogLine {
    match self {
      :mark_too_large => "the copies of the mark don't fit in the picture"
      :credit_too_large => "the credit line doesn't fit in the picture"
      :credit_blocked => "every spot for the credit line touches a protected area"
      :illegible(best) => "no placement is legible enough: the best scores {best} out of 100"
    }
  }
}

// `area` holds all of the mask, inside the picture and clear of every protected area.
pub spec fn is_whole(area: Rect, mask: Mask, width: Int, height: Int, protected: [Rect]) -> Bool {
  area.width == mask.width
    and area.height == mask.height
    and area.is_within(width, height)
    and every other in protected { other.is_clear_of(area) }
}

pub spec fn is_legible_enough(copies: [Imprint], credit: Imprint, options: Options) -> Bool {
  credit.legibility >= options.min_legibility
    and copies.size
      >= (if options.min_copies is some(count) { count } else { options.columns * options.rows })
    and every each in copies { each.legibility >= options.min_legibility }
}

// A spot where the credit line would be whole, with its score, and the points that it would hide.
pub data Spot { line: Imprint, hidden: Tally }

// All that's known of the placements. A copy has the mark's best points, less those in each tally
// of `lost`, and less those that the credit line hides.
pub data Scores { grid: Grid, mark: read Scorer, lost: [Tally], spots: [Spot] }

// The levels of one row of the grid, without the credit line, and then of the copies that it can
// hide.
type RowLevels { copies: List<Levels>, hidden: List<Hidden> }
type Hidden { spot: Size, column: Size, levels: Levels }

// At each shift, how many copies are legible, and the sum of their scores.
type Counts { copies: [Int; slots] = [0; slots], total: [Int; slots] = [0; slots] }

type Choice { shift: Shift, spot: Size }

// The spots where the credit line would be whole.
pub fn credit_spots(
  width: Side,
  height: Side,
  credit: Mask,
  protected: [Rect],
  margin: Size,
) -> List<Rect> fails Refusal {
  claim if succeeds {
    every area in result { is_whole(area, credit, width, height, protected) }
  }

  if credit.width > width or credit.height > height { fail :credit_too_large }

  spots = layout.credit_spots(width, height, credit, margin)
    .filter(spot => protected.all(area => area.overlap(spot) is none))
  if spots.is_empty() { fail :credit_blocked }
  spots
}

pub fn best_placement(scores: Scores, options: Options) -> Placement fails Refusal {
  needed = options.min_copies else (options.columns * options.rows)

  // A few copies aren't worth sharing among threads.
  rows = if options.columns * options.rows < 32 {
    List.filled_by(options.rows, row => scores.levels_on(row))
  } else {
    parallel.filled_by(options.rows, row => scores.levels_on(row))
  }

  choice = best_choice(rows, scores.spots, needed, options.min_legibility)
    else fail :illegible(best_level(rows, scores.spots, needed, options.min_legibility))

  at = choice.shift.index()
  var copies = List<Imprint>()
  for row, levels in rows {
    var shown = levels.copies.map(each => each[at])
    for hidden in levels.hidden {
      if hidden.spot == choice.spot { shown[hidden.column] = hidden.levels[at] }
    }

    for column, legibility in shown {
      if legibility >= options.min_legibility {
        copies.push(Imprint { area: scores.grid.area(column, row, choice.shift), legibility })
      }
    }
  }

  Placement { copies, credit: scores.spots[choice.spot].line }
}

simd fn Scores.levels_on(self, row: Size) -> RowLevels {
  var points = List.filled(@grid.across.count, [@mark.best_points; slots])
  for lost in @lost {
    if not lost.has_row(row) { continue }
    for column in lost.first_column..lost.end_column {
      subtract(edit points[column], lost.at(column, row))
    }
  }

  var hidden = List<Hidden>()
  for index, spot in @spots {
    if not spot.hidden.has_row(row) { continue }
    for column in spot.hidden.first_column..spot.hidden.end_column {
      var left = copy points[column]
      subtract(edit left, spot.hidden.at(column, row))
      hidden.push(Hidden { spot: index, column, levels: @mark.levels(left) })
    }
  }

  RowLevels { copies: points.map(each => @mark.levels(each)), hidden }
}

inline fn subtract(edit points: Points, lost: Points) {
  for at in 0..slots { points[at] -= lost[at] }
}

// The highest level that some placement reaches, given that none reaches `refused`.
fn best_level(rows: [RowLevels], spots: [Spot], needed: Int, refused: Percent) -> Percent {
  var low: Percent = 0, high = refused
  while low + 1 < high {
    middle = (low + high) / 2
    if best_choice(rows, spots, needed, middle) is none { high = middle } else { low = middle }
  }

  low
}

// The best placement in which the credit line and `needed` copies reach `level`. More legible
// copies win, and then higher scores.
simd fn best_choice(rows: [RowLevels], spots: [Spot], needed: Int, level: Percent) -> Choice? {
  if spots.all(spot => spot.line.legibility < level) { return none }

  var whole = Counts {}
  for row in rows {
    for levels in row.copies { whole.add(levels, u8(level)) }
  }

  var counts = List.filled(spots.size, whole)
  for row in rows {
    for hidden in row.hidden {
      counts[hidden.spot].replace(row.copies[hidden.column], hidden.levels, u8(level))
    }
  }

  var best: Choice? = none, best_rank = (needed, 0, 0)
  for index, spot in spots {
    if spot.line.legibility < level { continue }
    for order, shift in layout.shifts {
      at = shift.index()
      if counts[index].copies[at] < best_rank.0 { continue }

      // A tie goes to the more central grid, and then to the earlier spot.
      rank = (counts[index].copies[at], counts[index].total[at] + spot.line.legibility, -order)
      if rank > best_rank { (best, best_rank) = (Choice { shift, spot: index }, rank) }
    }
  }

  best
}

inline fn Counts.add(edit self, levels: Levels, level: u8) { @replace([0; slots], levels, level) }

// Changes one copy's levels. It only counts at the shifts where it reaches `level`.
inline fn Counts.replace(edit self, before: Levels, after: Levels, level: u8) {
  for at in 0..slots {
    (was, now) = (i16(before[at]), i16(after[at]))
    (was_legible, is_legible) = (i16(was >= level), i16(now >= level))
    @copies[at] += is_legible - was_legible
    @total[at] += is_legible * now - was_legible * was
  }
}
