// Counts the copies that reach a level, and adds up their scores, at all the shifts at once.

part lemmas/counts

import ./levels { RowLevels }
import ./model { Figure, Task, worth }
import ./score { Levels }
import ./tally { slots }

// At each shift, how many copies are legible, and the sum of their scores.
pub data Counts { copies: [Int; slots] = [0; slots], total: [Int; slots] = [0; slots] }

pub spec fn Counts.get(self, figure: Figure, at: Int) -> Int {
  if not (0 <= at < slots) { 0 } else if figure is :copies { @copies[at] } else { @total[at] }
}

// A figure for the row's first `count` copies, without the credit line, and then with it at `spot`.
spec fn bare_total(row: RowLevels, count: Int, figure: Figure, at: Int, level: Int) -> Int {
  claim 0 <= result <= 255 * max(count, 0)

  range_list(0, count).sum(column => worth(figure, row.bare_level(column, at), level))
}

pub spec fn row_total(
  row: RowLevels,
  count: Int,
  spot: Int,
  figure: Figure,
  at: Int,
  level: Int,
) -> Int {
  claim 0 <= result <= 255 * max(count, 0)

  range_list(0, count).sum(column => worth(figure, row.level(spot, column, at), level))
}

// The same for the first `count` rows.
spec fn bare_totals(rows: [RowLevels], count: Int, figure: Figure, at: Int, level: Int) -> Int {
  if not (0 < count <= rows.size) { return 0 }
  bare_totals(rows, count - 1, figure, at, level)
    + bare_total(rows[count - 1], rows[count - 1].copies.size, figure, at, level)
}

pub spec fn row_totals(
  rows: [RowLevels],
  count: Int,
  spot: Int,
  figure: Figure,
  at: Int,
  level: Int,
) -> Int {
  if not (0 < count <= rows.size) { return 0 }
  row_totals(rows, count - 1, spot, figure, at, level)
    + row_total(rows[count - 1], rows[count - 1].copies.size, spot, figure, at, level)
}

pub spec fn are_rows_of(rows: [RowLevels], task: Task) -> Bool {
  task.mark_fits() and rows.size == task.options.rows and every index, row in rows {
    row.are_of(task, index) and row.has_shape(task.options.columns, task.spots().size)
  }
}

pub spec fn Counts.are_within(self, limit: Int) -> Bool {
  every figure: Figure {
    every at in 0..slots { -limit <= @get(figure, at) <= limit }
  }
}

pub spec fn Counts.are_bare(self, rows: [RowLevels], count: Int, level: Int) -> Bool {
  every figure: Figure {
    every at in 0..slots {
      @get(figure, at) == bare_totals(rows, count, figure, at, level)
    }
  }
}

// The counts without the credit line.
pub inline fn bare_counts(rows: [RowLevels], level: u8, task: ProofOnly<Task>) -> Counts {
  proved require level >= 1, are_rows_of(rows, task)
  claim result.are_bare(rows, rows.size, level)

  var counts = Counts {}
  for index, row in rows {
    prove every figure: Figure {
      every at in 0..slots { 0 <= bare_totals(rows, index, figure, at, level) <= 1 << 56 }
    } by {
      totals_are_small(rows, task, index, 0, figure, at, level)
    }

    for column, each in row.copies {
      invariant every figure: Figure {
        every at in 0..slots {
          counts.get(figure, at)
            == bare_totals(rows, index, figure, at, level)
              + bare_total(row, column, figure, at, level)
        }
      }

      counts.replace([0; slots], each, level)
    }
  }

  counts
}

// The counts once the credit line is at `spot`.
pub inline fn Counts.with_line(
  self,
  rows: [RowLevels],
  spot: Size,
  level: u8,
  task: ProofOnly<Task>,
) -> Counts {
  proved require are_rows_of(rows, task),
    spot < task.spots().size,
    @are_bare(rows, rows.size, level)
  claim every at in 0..81 { 0 <= result.total[at] <= 1 << 56 } by {
    totals_are_small(rows, task, rows.size, spot, :scores, at, level)
  }

  claim every at in 0..81 { result.copies[at] == task.total(:copies, spot, at, level) } by {
    totals_are_true(rows, task, spot, :copies, at, level)
  }

  claim every at in 0..81 { result.total[at] == task.total(:scores, spot, at, level) } by {
    totals_are_true(rows, task, spot, :scores, at, level)
  }

  var counts = self
  for index, row in rows {
    invariant every figure: Figure {
      every at in 0..slots {
        counts.get(figure, at)
          == @get(figure, at)
            + row_totals(rows, index, spot, figure, at, level)
            - bare_totals(rows, index, figure, at, level)
      }
    }

    prove every figure: Figure {
      every at in 0..slots { -(1 << 58) <= counts.get(figure, at) <= 1 << 58 }
    } by {
      totals_are_small(rows, task, index, spot, figure, at, level)
      totals_are_small(rows, task, rows.size, spot, figure, at, level)
    }

    counts.hide(row, spot, level)
  }

  counts
}

// What hiding them changes in a figure for the row's first `count` copies.
spec fn change(row: RowLevels, count: Int, spot: Int, figure: Figure, at: Int, level: Int) -> Int {
  row_total(row, count, spot, figure, at, level) - bare_total(row, count, figure, at, level)
}

inline fn Counts.hide(edit self, row: RowLevels, spot: Size, level: u8) {
  spec first = row.hidden[spot].first_column

  proved require spot < row.hidden.size, first + row.hidden[spot].levels.size <= row.copies.size
  proved require @are_within(1 << 58)
  claim every figure: Figure {
    every at in 0..slots {
      @get(figure, at)
        == (old self).get(figure, at) + change(row, row.copies.size, spot, figure, at, level)
    }
  } by {
    others_stay(row, first + row.hidden[spot].levels.size, row.copies.size, spot, figure, at, level)
  }

  prove every figure: Figure {
    every at in 0..slots { change(row, first, spot, figure, at, level) == 0 }
  } by {
    others_stay(row, 0, first, spot, figure, at, level)
  }

  hidden = row.hidden[spot]
  for offset, each in hidden.levels {
    invariant every figure: Figure {
      every at in 0..slots {
        @get(figure, at)
          == (old self).get(figure, at) + change(row, first + offset, spot, figure, at, level)
      }
    }

    @replace(row.copies[hidden.first_column + offset], each, level)
  }
}

// Changes one copy's levels. It only counts at the shifts where it reaches `level`.
inline fn Counts.replace(edit self, before: Levels, after: Levels, level: u8) {
  proved require @are_within(1 << 60)
  claim never panics
  claim every figure: Figure {
    every at in 0..slots {
      @get(figure, at)
        == (old self).get(figure, at)
          + worth(figure, after[at], level)
          - worth(figure, before[at], level)
    }
  }

  for at in 0..slots {
    (was, now) = (i16(before[at]), i16(after[at]))
    (was_counted, is_counted) = (i16(was >= level), i16(now >= level))
    @copies[at] += is_counted - was_counted
    @total[at] += is_counted * now - was_counted * was
  }
}
