// A subject's cover: the percentage of it that's legibly marked, in each placement.

part lemmas/cover

import parallel
import ./counts { are_rows_of }
import ./gaps
import ./image
import ./layout { steps }
import ./lemmas/accounting
import ./levels { RowLevels }
import ./measuring { Request }
import ./model { Task }
import ./rect { Rect }
import ./score { Percent }
import ./tally { Tally }

const shifts = steps * steps

// A cover at each shift.
pub type Covers = [Percent; shifts]

// How many of a subject's pixels are in the picture, the points that each copy earns on it, and
// those of them that the credit line would hide from each spot.
type Subject { pixels: Size, earned: Tally, hidden: List<Tally> }

// It's true of `area`, in every placement.
spec fn Subject.is_of(self, area: Rect, task: Task) -> Bool {
  opaque
  @pixels == model.pixels_in(task.picture, area)
    and @hidden.size == task.spots().size
    and @earned.end_column <= task.options.columns
    and every spot in 0..@hidden.size {
      every column in 0..task.options.columns {
        every row in 0..task.options.rows {
          every at in 0..shifts { @is_true(area, task, spot, column, row, at) }
        }
      }
    }
}

spec fn Subject.is_true(
  self,
  area: Rect,
  task: Task,
  spot: Int,
  column: Int,
  row: Int,
  at: Int,
) -> Bool {
  if not (0 <= spot < @hidden.size) { return false }

  (earned, hidden) = (@earned.points(column, row, at), @hidden[spot].points(column, row, at))
  0 <= hidden <= earned and earned - hidden == task.points_on(area, spot, at, column, row)
}

// The subjects, in the caller's order.
pub type Subjects {
  all: List<Subject>,
  ink_area: Size,  // Of the mark. It isn't looked for unless there's a subject.
  full_points: Int,
  pub readonly task: ProofOnly<Task>,
}
  claim @all.size == @task.subjects.size
    and every index, subject in @all { subject.is_of(@task.subjects[index], @task) }
  claim @all.is_empty() or @ink_area == model.ink_area(@task.mark) <= image.most_in_mask
  claim @full_points == @task.options.visibility * model.total_coverage(@task.mark) >= 0

// The request is for the task.
pub spec fn is_request_for(request: Request, pivot: u8, task: Task) -> Bool {
  request.is_sound()
    and levels.is_grid_of(request.grid, task)
    and request.mark.mask == task.mark
    and request.protected == task.protected
    and request.spots == task.spots()
    and request.scene(pivot) == task.scene()
}

pub fn Subjects.new(request: Request, areas: [Rect], pivot: u8, task: ProofOnly<Task>) -> Subjects {
  proved require is_request_for(request, pivot, task), areas == task.subjects
  claim result.task == task

  Subjects {
    all: parallel.filled_by(areas.size, index => Subject.new(request, areas[index], pivot, task)),
    ink_area: if areas.is_empty() { 0 } else { gaps.ink_area(request.mark) },
    full_points: request.mark.full_points,
    task,
  }
}

fn Subject.new(request: Request, area: Rect, pivot: u8, task: ProofOnly<Task>) -> Subject {
  proved require is_request_for(request, pivot, task)
  claim result.is_of(area, task)

  var hidden = List<Tally>()
  for index, line in request.spots {
    invariant hidden.size == index and every done in 0..index {
      request.is_earned_in(hidden[done], area.shared_with(request.spots[done]), pivot)
    }

    hidden.push(request.earned_in(area.shared_with(line), pivot))
  }

  inside = area.shared_with(Rect {
    x: 0,
    y: 0,
    width: request.picture.width,
    height: request.picture.height,
  })

  subject = Subject {
    pixels: inside.width * inside.height,
    earned: request.earned_in(area, pivot),
    hidden,
  }

  proof subject_is_true(subject, request, area, pivot, task)
  subject
}

// Each subject's cover in one placement, if the copies that reach `level` are stamped.
pub fn Subjects.covers(self, rows: [RowLevels], spot: Size, at: Size, level: u8) -> List<Percent> {
  proved require are_rows_of(rows, @task), spot < @task.spots().size, at < shifts
  claim result.size == @task.subjects.size
  claim every index, subject in @task.subjects {
    result[index] == @task.cover(subject, spot, at, level)
  }

  List.filled_by(@all.size, index => @covers_of(index, rows, spot, level)[at])
}

// The cover of the least covered subject, which is 100 if there's none.
pub fn Subjects.least_covers(self, rows: [RowLevels], spot: Size, level: u8) -> Covers {
  proved require are_rows_of(rows, @task), spot < @task.spots().size
  claim every at in 0..shifts { result[at] == @task.least_cover(spot, at, level) }

  var least: Covers = [100; shifts]
  for index in 0..@all.size {
    invariant every at in 0..shifts { least[at] == @task.lowest_cover(spot, at, level, index) }

    covers = @covers_of(index, rows, spot, level)
    for at in 0..shifts { least[at] = min(least[at], covers[at]) }
  }

  least
}

fn Subjects.covers_of(self, index: Size, rows: [RowLevels], spot: Size, level: u8) -> Covers {
  spec area = @task.subjects[index]

  proved require are_rows_of(rows, @task), spot < @task.spots().size, index < @all.size
  claim every at in 0..shifts { result[at] == @task.cover(area, spot, at, level) }

  subject = @all[index]
  stamped = subject.stamped_points(rows, spot, level, proof_only(area), @task)
  var covers: Covers = [0; shifts]
  for at in 0..shifts { covers[at] = @cover(stamped[at], subject.pixels) }

  covers
}

// The cover that those points give a subject of that many pixels.
fn Subjects.cover(self, stamped: Int, pixels: Size) -> Percent {
  proved require stamped >= 0, not @all.is_empty()
  claim result == min(model.percent(stamped * @ink_area, @full_points * pixels), 100)

  whole = i128(@full_points) * i128(pixels)
  if whole == 0 { return 0 }
  Int(min(100 * (i128(stamped) * i128(@ink_area)) / whole, 100))
}

// At each shift, the points on the subject of all the copies that reach `level`.
simd fn Subject.stamped_points(
  self,
  rows: [RowLevels],
  spot: Size,
  level: u8,
  area: ProofOnly<Rect>,
  task: ProofOnly<Task>,
) -> [Int; shifts] {
  spec sum = Sum { task, area, spot, level }

  proved require @is_of(area, task), are_rows_of(rows, task), spot < task.spots().size
  claim every at in 0..shifts {
    result[at] == task.stamped_points(area, spot, at, level) >= 0
  } by {
    sum_is_whole(sum, at)
    sum_is_small(sum, at, task.options.rows - 1, task.options.columns)
  }

  var total = [0; shifts]
  for row, scores in rows {
    // The total has the copies in the rows above.
    invariant every at in 0..shifts { total[at] == sum.above(at, row) }

    @add_row(edit total, scores, row, spot, level, proof_only(sum))
  }

  total
}

inline fn Subject.add_row(
  self,
  edit total: [Int; shifts],
  scores: RowLevels,
  row: Size,
  spot: Size,
  level: u8,
  sum: ProofOnly<Sum>,
) {
  spec task = sum.task

  proved require @is_of(sum.area, task), sum.spot == spot < task.spots().size, sum.level == level
  proved require task.mark_fits(), row < task.options.rows, scores.are_of(task, row)
  proved require every at in 0..shifts { total[at] == sum.above(at, row) }
  claim every at in 0..shifts { total[at] == sum.above(at, row + 1) } by {
    others_add_nothing(
      self,
      sum,
      at,
      row,
      if @earned.has_row(row) { @earned.end_column } else { 0 },
      task.options.columns,
    )
  }

  if not @earned.has_row(row) { return }

  prove every at in 0..shifts { sum.along(at, row, @earned.first_column) == 0 } by {
    others_add_nothing(self, sum, at, row, 0, @earned.first_column)
  }

  for column in @earned.first_column..@earned.end_column {
    invariant every at in 0..shifts { total[at] == sum.above(at, row) + sum.along(at, row, column) }

    prove every at in 0..shifts { 0 <= total[at] + sum.of_copy(at, column, row) <= 7 << 60 } by {
      sum_is_small(sum, at, row, column + 1)
    }

    (legibility, earned) = (scores.with_line(spot, column), @earned.at(column, row))
    hidden = @hidden[spot].points_of(column, row)
    prove every at in 0..shifts {
      0 <= hidden[at] <= earned[at]
        and sum.of_copy(at, column, row)
          == if legibility[at] >= level { earned[at] - hidden[at] } else { 0 }
    } by {
      prove @is_true(sum.area, task, spot, column, row, at)
    }

    for at in 0..shifts {
      total[at] += if legibility[at] >= level { earned[at] - hidden[at] } else { 0 }
    }
  }
}
