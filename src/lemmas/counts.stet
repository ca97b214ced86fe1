// The lemmas that ../counts.stet relies on.

part of counts

pub proof fn totals_are_true(
  rows: [RowLevels],
  task: Task,
  spot: Int,
  figure: Figure,
  at: Int,
  level: Int,
) {
  require are_rows_of(rows, task), 0 <= spot < task.spots().size, 0 <= at < 81
  claim row_totals(rows, rows.size, spot, figure, at, level) == task.total(figure, spot, at, level)

  prove every row in 0..rows.size {
    row_total(rows[row], task.options.columns, spot, figure, at, level)
      == range_list(0, task.options.columns)
        .sum(column => worth(figure, task.copy_score(spot, at, column, row), level))
  } by {
    prove every column in 0..task.options.columns {
      rows[row].level(spot, column, at) == task.copy_score(spot, at, column, row)
    }
  }
}

proof fn totals_are_small(
  rows: [RowLevels],
  task: Task,
  count: Int,
  spot: Int,
  figure: Figure,
  at: Int,
  level: Int,
) {
  require are_rows_of(rows, task), 0 <= count <= rows.size
  claim 0 <= bare_totals(rows, count, figure, at, level) <= 1 << 56
  claim 0 <= row_totals(rows, count, spot, figure, at, level) <= 1 << 56

  prove every done in 0..=count {
    0 <= bare_totals(rows, done, figure, at, level) <= 255 * done * task.options.columns
  }

  prove every done in 0..=count {
    0 <= row_totals(rows, done, spot, figure, at, level) <= 255 * done * task.options.columns
  }

  prove count * task.options.columns <= task.picture.width * task.picture.height
}

proof fn others_stay(
  row: RowLevels,
  from: Int,
  to: Int,
  spot: Int,
  figure: Figure,
  at: Int,
  level: Int,
) {
  require 0 <= from <= to,
    every column in from..to { row.level(spot, column, at) == row.bare_level(column, at) }
  claim change(row, to, spot, figure, at, level) == change(row, from, spot, figure, at, level)

  prove every count in from..=to {
    change(row, count, spot, figure, at, level) == change(row, from, spot, figure, at, level)
  }
}
