// Turns the survey's points into each copy's legibility, in every placement.

import ./answer { Imprint }
import ./layout { Grid }
import ./model { Task }
import ./score { Levels, Scorer }
import ./tally { Points, Tally, slots, total_points }

// A spot where the credit line would be whole, with its score, and the points that it would hide.
pub data Spot { line: Imprint, hidden: Tally }

// All that's known of the placements. A copy has the mark's best points, less those in each tally
// of `lost`, and less those that the credit line hides.
pub data Scores {
  grid: Grid,
  mark: read Scorer,
  lost: [Tally],
  spots: [Spot],
  task: ProofOnly<Task>,
}

spec fn Scores.bare_points(self, column: Int, row: Int, at: Int) -> Int {
  @mark.best_points - total_points(@lost, column, row, at)
}

spec fn Scores.points(self, spot: Spot, column: Int, row: Int, at: Int) -> Int {
  @bare_points(column, row, at) - spot.hidden.points(column, row, at)
}

// The grid is the task's.
pub spec fn is_grid_of(grid: Grid, task: Task) -> Bool {
  task.mark_fits()
    and grid.is_spaced()
    and grid.is_small()
    and grid.across.count == task.options.columns
    and grid.down.count == task.options.rows
    and grid.across.span() == task.picture.width
    and grid.down.span() == task.picture.height
    and grid.across.length == task.mark.width
    and grid.down.length == task.mark.height
    and grid.across.pitch == task.picture.width / task.options.columns
    and grid.down.pitch == task.picture.height / task.options.rows
}

// The spots are the task's, with their true scores.
pub spec fn are_spots_of(spots: [Spot], task: Task) -> Bool {
  spots.size == task.spots().size and 1 <= spots.size <= 6 and every index, spot in spots {
    spot.line.area == task.spots()[index] and spot.line.legibility == task.credit_score(index)
  }
}

// The points give every copy its true score, in every placement.
pub spec fn Scores.are_true(self) -> Bool {
  is_grid_of(@grid, @task)
    and are_spots_of(@spots, @task)
    and (every lost in @lost { lost.is_within(@grid) })
    and (every spot in @spots { spot.hidden.is_within(@grid) })
    and every index in 0..@spots.size {
      every column in 0..@grid.across.count {
        every row in 0..@grid.down.count {
          every at in 0..slots { @is_true(index, column, row, at) }
        }
      }
    }
}

pub spec fn Scores.is_true(self, spot: Int, column: Int, row: Int, at: Int) -> Bool {
  if not (0 <= spot < @spots.size) { return false }

  points = @points(@spots[spot], column, row, at)
  0 <= points <= @bare_points(column, row, at) <= @mark.best_points
    and (at >= 81
      or model.percent(points, @mark.full_points) == @task.copy_score(spot, at, column, row))
}

// The levels of one row of the grid, without the credit line, and then of the copies that it can
// hide from each spot.
pub data RowLevels { copies: List<Levels>, hidden: List<Hidden> }
pub data Hidden { first_column: Size = 0, levels: List<Levels> = [] }

// One copy's level at the shift numbered `at`, without the credit line, and then with it at `spot`.
pub spec fn RowLevels.bare_level(self, column: Int, at: Int) -> Int {
  claim 0 <= result <= 255

  if 0 <= column < @copies.size and 0 <= at < slots { @copies[column][at] } else { 0 }
}

pub spec fn RowLevels.level(self, spot: Int, column: Int, at: Int) -> Int {
  claim 0 <= result <= 255

  if not (0 <= spot < @hidden.size and 0 <= at < slots) { return 0 }

  (levels, offset) = (@hidden[spot].levels, column - @hidden[spot].first_column)
  if 0 <= offset < levels.size { levels[offset][at] } else { @bare_level(column, at) }
}

// One copy's levels, with the credit line at `spot`.
pub inline fn RowLevels.with_line(self, spot: Size, column: Size) -> read Levels {
  proved require spot < @hidden.size, column < @copies.size
  claim every at in 0..slots { result[at] == @level(spot, column, at) }

  hidden = @hidden[spot]
  if hidden.levels.get(column - hidden.first_column) is some(left) { left } else { @copies[column] }
}

// Each spot's hidden copies are among the row's `columns`.
pub spec fn RowLevels.has_shape(self, columns: Int, spots: Int) -> Bool {
  @copies.size == columns
    and @hidden.size == spots
    and every hidden in @hidden { hidden.first_column + hidden.levels.size <= columns }
}

// These are the true scores of that row of the task's grid.
pub spec fn RowLevels.are_of(self, task: Task, row: Int) -> Bool {
  opaque
  @has_shape(task.options.columns, task.spots().size) and every spot in 0..@hidden.size {
    every column in 0..@copies.size {
      every at in 0..81 {
        @level(spot, column, at) == task.copy_score(spot, at, column, row) <= 100
      }
    }
  }
}

pub simd fn Scores.levels_on(self, row: Size) -> RowLevels {
  proved require @are_true(), row < @grid.down.count
  claim result.are_of(@task, row) and result.has_shape(@grid.across.count, @spots.size)

  points = @bare_points_on(row)
  var hidden = List<Hidden>()
  for index, spot in @spots {
    invariant hidden.size == index
      and every done in 0..index { @is_hidden_by(hidden[done], @spots[done], row) }

    hidden.push(@hidden_by(index, row, points))
  }

  var copies = List<Levels>()
  for column, each in points {
    invariant copies.size == column
    invariant every done in 0..column {
      every at in 0..slots { copies[done][at] == @percent(points[done][at]) }
    }

    prove every at in 0..slots { 0 <= each[at] <= @mark.best_points } by {
      prove @is_true(0, column, row, at)
    }

    copies.push(@mark.levels(each))
  }

  found = RowLevels { copies, hidden }
  prove every spot in 0..@spots.size {
    every column in 0..points.size {
      every at in 0..81 {
        found.level(spot, column, at) == @task.copy_score(spot, at, column, row) <= 100
      }
    }
  } by {
    prove @is_true(spot, column, row, at)
    prove @is_hidden_by(found.hidden[spot], @spots[spot], row)
    prove found.level(spot, column, at) == @percent(@points(@spots[spot], column, row, at))
  }

  found
}

spec fn Scores.percent(self, points: Int) -> Int {
  opaque

  claim if 0 <= points <= @mark.full_points { 0 <= result <= 100 }

  model.percent(points, @mark.full_points)
}

// The points of the row's copies, without the credit line.
inline fn Scores.bare_points_on(self, row: Size) -> List<Points> {
  proved require @are_true(), row < @grid.down.count
  claim result.size == @grid.across.count
  claim every column in 0..result.size {
    every at in 0..slots { result[column][at] == @bare_points(column, row, at) }
  }

  var points = List.filled(@grid.across.count, [@mark.best_points; slots])
  for index, lost in @lost {
    invariant every column in 0..points.size {
      every at in 0..slots {
        points[column][at] == @mark.best_points - total_points(@lost[..index], column, row, at)
      }
    }

    if not lost.has_row(row) { continue }

    spec before = points
    for column in lost.first_column..lost.end_column {
      invariant every each in 0..points.size {
        every at in 0..slots {
          points[each][at]
            == before[each][at] - if each < column { lost.points(each, row, at) } else { 0 }
        }
      }

      prove every at in 0..slots { 0 <= lost.points(column, row, at) <= points[column][at] } by {
        prove @is_true(0, column, row, at)
        prove every each in @lost { each.points(column, row, at) >= 0 }
        prove total_points(@lost[..index], column, row, at) + lost.points(column, row, at)
          <= total_points(@lost, column, row, at)
      }

      subtract(edit points[column], lost.at(column, row))
    }
  }

  points
}

// `hidden` has the levels of all the row's copies that lose any points to that spot.
spec fn Scores.is_hidden_by(self, hidden: Hidden, spot: Spot, row: Int) -> Bool {
  hidden.first_column + hidden.levels.size <= @grid.across.count
    and every column in 0..@grid.across.count {
      every at in 0..slots {
        if 0 <= column - hidden.first_column < hidden.levels.size {
          hidden.levels[column - hidden.first_column][at]
            == @percent(@points(spot, column, row, at))
        } else {
          spot.hidden.points(column, row, at) == 0
        }
      }
    }
}

// `points` are the row's without the credit line.
inline fn Scores.hidden_by(self, spot: Size, row: Size, points: [Points]) -> Hidden {
  proved require @are_true(),
    row < @grid.down.count,
    spot < @spots.size,
    points.size == @grid.across.count
  proved require every column in 0..points.size {
    every at in 0..slots { points[column][at] == @bare_points(column, row, at) }
  }

  claim @is_hidden_by(result, @spots[spot], row)

  tally = @spots[spot].hidden
  if not tally.has_row(row) { return Hidden {} }

  var levels = List<Levels>()
  for column in tally.first_column..tally.end_column {
    invariant levels.size == column - tally.first_column
    invariant every done in tally.first_column..column {
      every at in 0..slots {
        levels[done - tally.first_column][at] == @percent(@points(@spots[spot], done, row, at))
      }
    }

    prove every at in 0..slots {
      0 <= @points(@spots[spot], column, row, at) <= points[column][at] <= @mark.best_points
    } by {
      prove @is_true(spot, column, row, at)
    }

    var left = copy points[column]
    subtract(edit left, tally.at(column, row))
    levels.push(@mark.levels(left))
  }

  Hidden { first_column: tally.first_column, levels }
}

inline fn subtract(edit points: Points, lost: Points) {
  proved require every at in 0..slots { 0 <= lost[at] <= points[at] }
  claim every at in 0..slots { points[at] == (old points)[at] - lost[at] }

  for at in 0..slots { points[at] -= lost[at] }
}
