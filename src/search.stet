// Compares every grid with every spot for the credit line, and picks the best pair.

import parallel
import ./image { Mask, Side }
import ./layout { Grid, Shift, steps }
import ./options { Options }
import ./rect { Rect }
import ./score { Percent, Scorer, Tally }

// One copy of the mark, or the credit line.
pub data Imprint { area: Rect, legibility: Percent }

pub data Placement { copies: List<Imprint>, credit: Imprint }

pub type Refusal =
  | mark_too_large            // The grid of copies doesn't fit in the picture.
  | credit_too_large          // The credit line is wider or taller than the picture.
  | credit_blocked            // Every spot for the credit line touches a protected area.
  | illegible(best: Percent)  // `best` is the highest min_legibility that some placement reaches.

pub Refusal is Shown {
  fn text(self) -> LogLine {
    match self {
      :mark_too_large => "the copies of the mark don't fit in the picture"
      :credit_too_large => "the credit line doesn't fit in the picture"
      :credit_blocked => "every spot for the credit line touches a protected area"
      :illegible(best) => "no placement is legible enough: the best scores {best} out of 100"
    }
  }
}

// `area` holds all of the mask, inside the picture and clear of every protected area.
pub spec fn is_whole(area: Rect, mask: Mask, width: Int, height: Int, protected: [Rect]) -> Bool {
  area.width == mask.width
    and area.height == mask.height
    and area.is_within(width, height)
    and every other in protected { other.is_clear_of(area) }
}

pub spec fn is_legible_enough(copies: [Imprint], credit: Imprint, options: Options) -> Bool {
  credit.legibility >= options.min_legibility
    and copies.size
      >= (if options.min_copies is some(count) { count } else { options.columns * options.rows })
    and every each in copies { each.legibility >= options.min_legibility }
}

// A spot where the credit line would be whole, with its score, and the points that it would hide.
pub data Spot { line: Imprint, hidden: Tally }

// All that's known of the placements. A copy has the mark's best points, less those in each tally
// of `lost`, and less those that the credit line hides.
pub data Scores { grid: Grid, mark: read Scorer, lost: [Tally], spots: [Spot] }

// More legible copies win, and then higher scores.
type Rank { copies: Int = 0, total: Int = 0 }

Rank is Ordered

type Choice { shift: Shift, spot: Size, rank: Rank }

// The spots where the credit line would be whole.
pub fn credit_spots(
  width: Side,
  height: Side,
  credit: Mask,
  protected: [Rect],
  margin: Size,
) -> List<Rect> fails Refusal {
  claim if succeeds {
    every area in result { is_whole(area, credit, width, height, protected) }
  }

  if credit.width > width or credit.height > height { fail :credit_too_large }

  spots = layout.credit_spots(width, height, credit, margin)
    .filter(spot => protected.all(area => area.overlap(spot) is none))
  if spots.is_empty() { fail :credit_blocked }
  spots
}

pub fn best_placement(scores: Scores, options: Options) -> Placement fails Refusal {
  needed = options.min_copies else (options.columns * options.rows)
  choice = best_choice(scores, needed, options.min_legibility)
    else fail :illegible(best_level(scores, needed, options.min_legibility))

  spot = scores.spots[choice.spot]
  var copies = List<Imprint>()
  for row in 0..options.rows {
    line = steps * row + choice.shift.down
    (points, hidden) = (scores.points_on(line), spot.hidden.lines[line])
    for column in 0..options.columns {
      at = steps * column + choice.shift.across
      legibility =
        scores.mark.legibility(points[at] - if hidden.is_empty() { 0 } else { hidden[at] })
      if legibility >= options.min_legibility {
        copies.push(Imprint { area: scores.grid.area(column, row, choice.shift), legibility })
      }
    }
  }

  Placement { copies, credit: spot.line }
}

// The highest level that some placement reaches, given that none reaches `refused`.
fn best_level(scores: Scores, needed: Int, refused: Percent) -> Percent {
  var low: Percent = 0, high = refused
  while low + 1 < high {
    middle = (low + high) / 2
    if best_choice(scores, needed, middle) is none { high = middle } else { low = middle }
  }

  low
}

// The best placement in which the credit line and `needed` copies reach `level`.
fn best_choice(scores: Scores, needed: Int, level: Percent) -> Choice? {
  if scores.spots.all(spot => spot.line.legibility < level) { return none }

  ranks = parallel.filled_by(steps, down => scores.ranks_at(down, level))
  var best: Choice? = none
  for shift in layout.shifts {
    for index, spot in scores.spots {
      copies = ranks[shift.down][index][shift.across]
      if copies.copies < needed or spot.line.legibility < level { continue }

      rank = Rank { ..copies, total: copies.total + spot.line.legibility }
      if best is some(leader) and leader.rank >= rank { continue }
      best = Choice { shift, spot: index, rank }
    }
  }

  best
}

// The rank of the copies for each spot and each step across, once the grid has slid `down`.
fn Scores.ranks_at(self, down: Size, level: Percent) -> List<[Rank; steps]> {
  var ranks = List.filled(@spots.size, [Rank {}; steps]), shared = [Rank {}; steps]
  best = @mark.legibility(@mark.best_points)
  for row in 0..@grid.down.count {
    line = steps * row + down
    points = @points_on(line)
    levels =
      points.map(each => if each == @mark.best_points { best } else { @mark.legibility(each) })
    for column in levels.chunks(steps) {
      for step, each in column { shared[step].add(1, each, level) }
    }

    for index, spot in @spots {
      for at, hidden in spot.hidden.lines[line] {
        if hidden == 0 { continue }
        ranks[index][at % steps].add(-1, levels[at], level)
        ranks[index][at % steps].add(1, @mark.legibility(points[at] - hidden), level)
      }
    }
  }

  for edit across in ranks {
    for step, edit rank in across {
      rank = Rank {
        copies: rank.copies + shared[step].copies,
        total: rank.total + shared[step].total,
      }
    }
  }

  ranks
}

// Counts a copy in, or back out if `times` is -1. One that's below `level` doesn't count.
inline fn Rank.add(edit self, times: Int, legibility: Percent, level: Percent) {
  counted = if legibility >= level { times } else { 0 }
  @copies += counted
  @total += counted * legibility
}

// The points of the copies on one line of a tally, as if there were no credit line.
fn Scores.points_on(self, line: Size) -> List<Int> {
  var points = List.filled(steps * @grid.across.count, @mark.best_points)
  for tally in @lost {
    for at, lost in tally.lines[line] { points[at] -= lost }
  }

  points
}
