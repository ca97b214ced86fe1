// Points for the copies near one part of a picture, at each of the grid's shifts.

import ./layout { Eighths, Grid, steps }
import ./rect { Rect }

// One copy's points at each shift, by `Shift.index`. The last few only fill out a vector.
pub const slots = 96
pub type Points = [Int; slots]

// What a tally can count at each pixel. A pixel's loss is its shortfall, or the whole visibility if
// it's in a hole. The other measures leave the holes out.
pub type Measure = shortfall | loss | clarity | visibility

// It has the copies that can slide onto its area, in reading order.
pub type Tally {
  pub readonly first_column: Size,
  pub readonly end_column: Size,
  pub readonly first_row: Size,
  pub readonly end_row: Size,
  copies: List<Points>,
}
  claim @first_column <= @end_column and @first_row <= @end_row
  claim @copies.size == (@end_column - @first_column) * (@end_row - @first_row)

pub spec fn Tally.has(self, column: Int, row: Int) -> Bool {
  @first_column <= column < @end_column and @first_row <= row < @end_row
}

spec fn Tally.place(self, column: Int, row: Int) -> Int {
  (row - @first_row) * (@end_column - @first_column) + column - @first_column
}

// A copy that the tally doesn't have has no points.
pub spec fn Tally.points(self, column: Int, row: Int, at: Int) -> Int {
  opaque

  claim @has(column, row) or result == 0

  if @has(column, row) and @copies.get(@place(column, row)) is some(each) {
    each.get(at) else 0
  } else {
    0
  }
}

pub spec fn Tally.has_copies_of(self, other: Tally) -> Bool {
  @first_column == other.first_column
    and @end_column == other.end_column
    and @first_row == other.first_row
    and @end_row == other.end_row
}

// It has every copy that can slide onto `area`.
pub spec fn Tally.is_for(self, grid: Grid, area: Rect) -> Bool {
  grid.across.are_all_reaching(@first_column, @end_column, area.x, area.x + area.width)
    and grid.down.are_all_reaching(@first_row, @end_row, area.y, area.y + area.height)
}

// It has no columns beyond the grid's, and no negative points.
pub spec fn Tally.is_within(self, grid: Grid) -> Bool {
  @end_column <= grid.across.count and every column in 0..grid.across.count {
    every row in 0..grid.down.count {
      every at in 0..slots { @points(column, row, at) >= 0 }
    }
  }
}

pub spec fn Tally.is_below(self, limit: Int) -> Bool {
  every column in @first_column..@end_column {
    every row in @first_row..@end_row {
      every at in 0..slots { 0 <= @points(column, row, at) <= limit }
    }
  }
}

pub spec fn total_points(tallies: [Tally], column: Int, row: Int, at: Int) -> Int {
  tallies.sum(tally => tally.points(column, row, at))
}

pub fn Tally.new(grid: Grid, area: Rect) -> Tally {
  proved require area.is_within(1 << 56, 1 << 56)
  proved require grid.is_small()
  claim never panics
  claim result.is_for(grid, area)
  claim every column in result.first_column..result.end_column {
    grid.across.position(column, 0) < area.x + area.width
      and grid.across.position(column, 8) + grid.across.length > area.x
  }

  claim every column in 0..grid.across.count {
    every row in 0..grid.down.count {
      every at in 0..slots { result.points(column, row, at) == 0 }
    }
  }

  (first_column, end_column) = grid.across.reaching(area.x, area.right())
  (first_row, end_row) = grid.down.reaching(area.y, area.bottom())
  copies = List.filled((end_column - first_column) * (end_row - first_row), [0; slots])
  Tally { first_column, end_column, first_row, end_row, copies }
}

// Tallies for all these areas would take no more than a few kilobytes for each copy, and a few
// megabytes besides.
pub fn are_small(grid: Grid, areas: [Rect]) -> Bool {
  proved require grid.is_small(), every area in areas { area.is_within(1 << 56, 1 << 56) }

  var room = 4 * grid.across.count * grid.down.count + 4096
  for area in areas {
    (first_column, end_column) = grid.across.reaching(area.x, area.right())
    (first_row, end_row) = grid.down.reaching(area.y, area.bottom())
    room -= (end_column - first_column) * (end_row - first_row)
    if room < 0 { return false }
  }

  true
}

pub inline fn Tally.has_row(self, row: Size) -> Bool { @first_row <= row < @end_row }

pub inline fn Tally.at(self, column: Size, row: Size) -> read Points {
  require @first_column <= column < @end_column, @has_row(row)
  claim every at in 0..slots { result[at] == @points(column, row, at) }

  @copies[@index_of(column, row)]
}

// The same for any copy. One that the tally doesn't have has no points.
pub inline fn Tally.points_of(self, column: Size, row: Size) -> Points {
  claim every at in 0..slots { result[at] == @points(column, row, at) }

  if @first_column <= column < @end_column and @has_row(row) {
    @at(column, row)
  } else {
    [0; slots]
  }
}

inline fn Tally.index_of(self, column: Size, row: Size) -> Size {
  proved require @has(column, row)
  claim result == @place(column, row) < @copies.size

  (row - @first_row) * (@end_column - @first_column) + column - @first_column
}

// Adds to one copy's points at each step across, once the grid has slid `down`.
pub inline fn Tally.add(edit self, column: Size, row: Size, down: Eighths, gains: [Int; steps]) {
  proved require @has(column, row)
  proved require every across in 0..steps {
    -(7 << 60) <= @points(column, row, steps * down + across) + gains[across] <= 7 << 60
  }

  claim never panics
  claim @has_copies_of(old self)
  claim every each_column in @first_column..@end_column {
    every each_row in @first_row..@end_row {
      every at in 0..slots {
        @points(each_column, each_row, at)
          == (old self).points(each_column, each_row, at)
            + if each_column == column and each_row == row and at / steps == down {
              gains[at % steps]
            } else {
              0
            }
      }
    }
  }

  edit points = @copies[@index_of(column, row)]
  for across in 0..steps { points[steps * down + across] += gains[across] }
}
