// Compares every grid with every spot for the credit line, and picks the best pair.

part lemmas/search

import parallel
import ./answer { Imprint, Placement, Refusal }
import ./counts
import ./cover as covering { Subjects }
import ./layout { Grid, Shift, steps }
import ./levels as scoring { RowLevels, Scores, Spot }
import ./model { Task }
import ./options { Options }
import ./promises
import ./rect { Rect }
import ./score { Percent }

// `cover` is that of the least covered subject.
type Choice { shift: Shift, spot: Size, cover: Percent }

// `named` is the spot that the options name for the credit line, if any.
pub fn best_placement(
  scores: Scores,
  subjects: Subjects,
  options: Options,
  named: Rect?,
) -> Placement fails Refusal {
  proved require scores.are_true(), scores.task.options == options, subjects.task == scores.task
  proved require named == scores.task.named_spot()
  claim never panics
  claim succeeds == scores.task.can_cover(options.min_legibility, options.min_cover)
  claim (fails :illegible(_)) == not scores.task.can_reach(options.min_legibility)
  claim succeeds
    or (fails :illegible(best) and promises.is_out_of_reach(scores.task, best))
    or (fails :uncovered(cover, level)
      and promises.is_highest_cover(scores.task, cover)
      and promises.is_out_of_reach(scores.task, level))
  claim if succeeds {
    promises.is_best_placement(result.copies, result.credit, result.covers, scores.task)
  }

  claim if succeeds {
    promises.is_legible_enough(result.copies, result.credit, options)
  }

  claim if succeeds {
    promises.is_covered_enough(result.covers, scores.task.subjects, options)
  }

  claim if succeeds { scores.task.spots().has(result.credit.area) }
  claim if succeeds {
    promises.are_in_order(result.copies)
      and every each in result.copies { scores.grid.holds(each.area) }
  }

  needed = options.min_copies else (options.columns * options.rows)

  // A few copies aren't worth sharing among threads.
  rows = if options.columns * options.rows < 32 {
    List.filled_by(options.rows, row => scores.levels_on(row))
  } else {
    parallel.filled_by(options.rows, row => scores.levels_on(row))
  }

  search = Search { rows, spots: scores.spots, subjects, needed, task: scores.task }
  choice = search.choice_at(named, options)
    else search.best_choice(options.min_legibility)
    else fail :illegible(search.best_level(options.min_legibility, options.min_cover))
  if choice.cover < options.min_cover {
    fail :uncovered(choice.cover, search.best_level(options.min_legibility, options.min_cover))
  }

  copies = search.legible_copies(scores.grid, choice, options.min_legibility)
  credit = scores.spots[choice.spot].line
  prove promises.is_placed(copies, credit, scores.task, choice.spot, choice.shift.index())
  covers = subjects.covers(rows, choice.spot, choice.shift.index(), u8(options.min_legibility))
  Placement { copies, credit, covers }
}

// Every placement's true scores and covers, and how many copies have to be legible.
type Search {
  rows: [RowLevels],
  spots: [Spot],
  subjects: read Subjects,
  needed: Int,
  task: ProofOnly<Task>,
}
  claim counts.are_rows_of(@rows, @task) and scoring.are_spots_of(@spots, @task)
  claim @needed == @task.needed() and @subjects.task == @task

// The best placement with the credit line at the named spot, if there's one that would do.
fn Search.choice_at(self, named: Rect?, options: Options) -> Choice? {
  proved require options == @task.options, named == @task.named_spot()
  claim (result is none) == (@task.kept_spot() is none)
  claim if result is some(choice) {
    @is_best(choice, options.min_legibility, @task.kept_spot())
      and choice.cover >= options.min_cover
  }

  if named is none { return none }

  choice = try @best_choice(options.min_legibility, only_at: named)
  if choice.cover >= options.min_cover { choice } else { none }
}

// The copies that reach `level` in the chosen placement.
fn Search.legible_copies(self, grid: Grid, choice: Choice, level: Percent) -> List<Imprint> {
  spec shift = choice.shift
  spec spot = choice.spot

  proved require scoring.is_grid_of(grid, @task), spot < @spots.size
  claim result.size == @task.total(:copies, spot, shift.index(), level)
  claim every each in result {
    each.legibility >= level
      and grid.holds(each.area)
      and promises.is_copy(each, @task, spot, shift.index())
  }

  claim promises.are_in_order(result)
  claim promises.has_legible_before(
    result,
    @task,
    spot,
    shift.index(),
    level,
    0,
    @task.options.rows,
  )

  at = choice.shift.index()
  var copies = List<Imprint>()
  for row, levels in @rows {
    // The legible copies of the rows above are all listed, in order.
    invariant promises.are_in_order(copies)
      and promises.has_legible_before(copies, @task, spot, at, level, 0, row)

    spec first = copies.size
    for column in 0..levels.copies.size {
      invariant promises.has_legible_before(copies, @task, spot, at, level, column, row)
      invariant copies.size == first + counts.row_total(levels, column, spot, :copies, at, level)
      invariant every each in copies {
        each.legibility >= level
          and grid.holds(each.area)
          and promises.is_copy(each, @task, spot, at)
      }

      invariant every each in copies {
        each.area.bottom() <= grid.down.position(row, shift.down)
          or (each.area.y == grid.down.position(row, shift.down)
            and each.area.right() <= grid.across.position(column, shift.across))
      }

      legibility = levels.with_line(choice.spot, column)[at]
      prove legibility == levels.level(spot, column, at) == @task.copy_score(spot, at, column, row)
      if legibility >= level {
        found = Imprint { area: grid.area(column, row, choice.shift), legibility }
        prove promises.is_copy_at(found, @task, spot, at, column, row)
        copies.push(found)
      }
    }
  }

  proof counts.totals_are_true(@rows, @task, spot, :copies, at, level)
  copies
}

// The highest level at which some placement is legible and has that cover, given that none does at
// `refused`. A lower level leaves out fewer copies, so it never has less cover.
fn Search.best_level(self, refused: Percent, cover: Percent) -> Percent {
  proved require refused >= 1, not @task.can_cover(refused, cover)
  claim result < refused and (result == 0 or @task.can_cover(result, cover))
  claim every level in result + 1..101 { not @task.can_cover(level, cover) } by {
    lower_is_reached(@task, result + 1, level, cover)
  }

  var low: Percent = 0, high = refused
  while low + 1 < high {
    invariant low < high <= refused
      and (low == 0 or @task.can_cover(low, cover))
      and not @task.can_cover(high, cover)

    middle = (low + high) / 2
    if @best_choice(middle) is some(choice) and choice.cover >= cover {
      low = middle
    } else {
      high = middle
    }
  }

  low
}

spec fn Search.is_best(self, choice: Choice, level: Int, only_at: Rect?) -> Bool {
  @task.is_best(choice.spot, choice.shift.index(), level, only_at)
    and choice.cover == @task.least_cover(choice.spot, choice.shift.index(), level)
}

// How good a placement is. Ranks are compared field by field, and the greater one wins.
type Rank {
  cover: Int = 0,       // That of the least covered subject.
  copies: Int = 0,      // How many are legible.
  score: Int = 0,       // Their scores and the credit line's, less the shift's penalty.
  centrality: Int = 0,  // The more central grid has the greater number.
  preference: Int = 0,  // So does the earlier spot.
}

Rank is Ordered

// The model settles a tie with one number, which has room for all six spots at each shift.
spec fn Rank.in_model(self) -> (Int, Int, Int, Int) {
  (@cover, @copies, @score, 6 * @centrality + @preference)
}

// `best` is the best of the placements before that spot and shift, if any of those competes.
spec fn Search.is_best_so_far(
  self,
  best: Choice?,
  rank: Rank,
  level: Int,
  only_at: Rect?,
  end_spot: Int,
  end_shift: Int,
) -> Bool {
  (if best is some(choice) {
    choice.spot < @spots.size
      and @task.competes(choice.spot, choice.shift.index(), level, only_at)
      and rank.in_model() == @task.rank(choice.spot, choice.shift.index(), level)
      and rank.preference == -choice.spot
      and choice.cover == rank.cover
  } else {
    rank.cover == 0 and rank.copies == 0
  })
    and every spot in 0..@spots.size {
      every shift in 0..81 {
        if (spot < end_spot or (spot == end_spot and shift < end_shift))
            and @task.competes(spot, shift, level, only_at) {
          best is not none and @task.rank(spot, shift, level) <= rank.in_model()
        }
      }
    }
}

// The best placement in which the credit line and enough copies reach `level`. With `only_at`, the
// line has to be there.
simd fn Search.best_choice(self, level: Percent, only_at: Rect? = none) -> Choice? {
  proved require level >= 1
  claim (result is not none) == any spot in 0..@spots.size {
    any shift in 0..81 { @task.competes(spot, shift, level, only_at) }
  }

  claim if result is some(choice) { @is_best(choice, level, only_at) }

  if @spots.all(spot => spot.line.legibility < level) { return none }

  bare = counts.bare_counts(@rows, u8(level), @task)
  var best: Choice? = none, best_rank = Rank {}
  for index, spot in @spots {
    // Every shift has been tried with the earlier spots.
    invariant @is_best_so_far(best, best_rank, level, only_at, index, 0)

    if spot.line.legibility < level { continue }
    if only_at is some(area) and spot.line.area != area { continue }

    found = bare.with_line(@rows, index, u8(level), @task)
    covers = @subjects.least_covers(@rows, index, u8(level))
    for at in 0..steps * steps {
      invariant @is_best_so_far(best, best_rank, level, only_at, index, at)

      (cover, copies) = (covers[at], found.copies[at])
      if copies < @needed or (cover, copies) < (best_rank.cover, best_rank.copies) { continue }

      shift = Shift { across: at % steps, down: at / steps }
      rank = Rank {
        cover,
        copies,
        score: found.total[at] + spot.line.legibility - shift.penalty(),
        centrality: -shift.order(),
        preference: -index,
      }

      if best is none or rank > best_rank {
        (best, best_rank) = (Choice { shift, spot: index, cover }, rank)
      }
    }
  }

  best
}
