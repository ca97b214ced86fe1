// Points for the copies near one part of a picture, at each of the grid's shifts.

import ./layout { Grid, steps }
import ./rect { Rect }

// One copy's points at each shift, by `Shift.index`. The last few only fill out a vector.
pub const slots = 96
pub type Points = [Int; slots]

// It has the copies that can slide onto its area, in reading order.
pub type Tally {
  pub readonly first_column: Size,
  pub readonly end_column: Size,
  pub readonly first_row: Size,
  pub readonly end_row: Size,
  copies: List<Points>,
}

pub fn Tally.new(grid: Grid, area: Rect) -> Tally {
  (first_column, end_column) = grid.across.reaching(area.x, area.right())
  (first_row, end_row) = grid.down.reaching(area.y, area.bottom())
  copies = List.filled((end_column - first_column) * (end_row - first_row), [0; slots])
  Tally { first_column, end_column, first_row, end_row, copies }
}

pub inline fn Tally.has_row(self, row: Size) -> Bool { @first_row <= row < @end_row }

pub inline fn Tally.at(self, column: Size, row: Size) -> edit Points {
  require @first_column <= column < @end_column, @has_row(row)

  @copies[(row - @first_row) * (@end_column - @first_column) + column - @first_column]
}
