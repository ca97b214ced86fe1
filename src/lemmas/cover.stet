// The lemmas that ../cover.stet relies on.

part of cover

proof fn subject_is_true(subject: Subject, request: Request, area: Rect, pivot: u8, task: Task) {
  require is_request_for(request, pivot, task), request.is_earned_in(subject.earned, area, pivot)
  require subject.pixels == model.pixels_in(task.picture, area),
    subject.hidden.size == request.spots.size
  require every spot, line in request.spots {
    request.is_earned_in(subject.hidden[spot], area.shared_with(line), pivot)
  }

  claim subject.is_of(area, task)

  prove every spot in 0..subject.hidden.size {
    every column in 0..task.options.columns {
      every row in 0..task.options.rows {
        every at in 0..shifts { subject.is_true(area, task, spot, column, row, at) }
      }
    }
  } by {
    (line, left, top) =
      (request.spots[spot], request.grid.left(column, at), request.grid.top(row, at))
    prove left == task.left(at, column) and top == task.top(at, row)
    accounting.line_hides_points_on(task.scene(), area, task.protected, line, task.mark, left, top)
    accounting.points_on_are_bounded(
      task.scene(),
      area.shared_with(line),
      task.mark,
      left,
      top,
      task.protected,
    )
    accounting.points_on_are_bounded(
      task.scene(),
      area,
      task.mark,
      left,
      top,
      task.protected + [line],
    )
  }
}

// The model's `stamped_points`, a copy at a time.
spec data Sum { task: Task, area: Rect, spot: Int, level: Int }

spec fn Sum.of_copy(self, at: Int, column: Int, row: Int) -> Int {
  @task.added_points(@area, @spot, at, @level, column, row)
}

// For the row's first `count` copies.
spec fn Sum.along(self, at: Int, row: Int, count: Int) -> Int {
  @task.row_points(@area, @spot, at, @level, row, count)
}

// For the first `count` rows.
spec fn Sum.above(self, at: Int, count: Int) -> Int {
  range_list(0, count).sum(row => @along(at, row, @task.options.columns))
}

proof fn sum_is_whole(sum: Sum, at: Int) {
  spec task = sum.task

  claim sum.above(at, task.options.rows) == task.stamped_points(sum.area, sum.spot, at, sum.level)
}

proof fn copy_is_small(sum: Sum, at: Int, column: Int, row: Int) {
  spec task = sum.task

  claim 0 <= sum.of_copy(at, column, row) <= 255 * 255 * task.mark.values.size

  if task.spots().get(sum.spot) is some(line) {
    accounting.points_on_are_bounded(
      task.scene(),
      sum.area,
      task.mark,
      task.left(at, column),
      task.top(at, row),
      task.protected + [line],
    )
  }
}

// The copies have no more pixels than the picture does, so their points fit in an Int.
proof fn sum_is_small(sum: Sum, at: Int, row: Int, count: Int) {
  spec task = sum.task

  require task.mark_fits(), 0 <= row < task.options.rows, 0 <= count <= task.options.columns

  claim 0 <= sum.above(at, row) + sum.along(at, row, count) <= 7 << 60

  (most, columns, rows) =
    (255 * 255 * task.mark.values.size, task.options.columns, task.options.rows)
  prove every each in 0..rows {
    every column in 0..columns { 0 <= sum.of_copy(at, column, each) <= most }
  } by {
    copy_is_small(sum, at, column, each)
  }

  prove every each in 0..rows {
    every done in 0..=columns { 0 <= sum.along(at, each, done) <= done * most }
  }

  prove every done in 0..=rows { 0 <= sum.above(at, done) <= done * (columns * most) }
  prove (columns * task.mark.width) * (rows * task.mark.height)
    <= task.picture.width * task.picture.height
}

// The copies that can't slide onto the subject add nothing.
proof fn others_add_nothing(subject: Subject, sum: Sum, at: Int, row: Int, from: Int, to: Int) {
  require subject.is_of(sum.area, sum.task), 0 <= sum.spot < sum.task.spots().size, 0 <= at < shifts
  require 0 <= row < sum.task.options.rows, 0 <= from <= to <= sum.task.options.columns
  require every column in from..to { not subject.earned.has(column, row) }
  claim sum.along(at, row, to) == sum.along(at, row, from)

  prove every column in from..to { sum.of_copy(at, column, row) == 0 } by {
    prove subject.is_true(sum.area, sum.task, sum.spot, column, row, at)
  }

  prove every count in from..=to { sum.along(at, row, count) == sum.along(at, row, from) }
}

// A lower level leaves out fewer copies.
pub proof fn lower_covers_more(task: Task, spot: Int, at: Int, low: Int, high: Int) {
  require low <= high
  claim task.least_cover(spot, at, high) <= task.least_cover(spot, at, low)

  prove every area in task.subjects {
    task.cover(area, spot, at, high) <= task.cover(area, spot, at, low)
  } by {
    lower_adds_more(Sum { task, area, spot, level: low }, at, high)
  }
}

proof fn lower_adds_more(low: Sum, at: Int, level: Int) {
  spec task = low.task
  spec high = Sum { ..low, level }

  require low.level <= level

  claim task.stamped_points(low.area, low.spot, at, level)
    <= task.stamped_points(low.area, low.spot, at, low.level)

  prove every row in 0..task.options.rows {
    high.along(at, row, task.options.columns) <= low.along(at, row, task.options.columns)
  } by {
    prove every column in 0..task.options.columns {
      high.of_copy(at, column, row) <= low.of_copy(at, column, row)
    } by {
      copy_is_small(low, at, column, row)
    }
  }

  sum_is_whole(low, at)
  sum_is_whole(high, at)
}
