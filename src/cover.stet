// A subject's cover: the percentage of it that's legibly marked, in each placement.

import parallel
import ./layout { steps }
import ./levels { RowLevels }
import ./model { Task }
import ./rect { Rect }
import ./score { Percent }
import ./survey { Request }
import ./tally { Tally }

const shifts = steps * steps

// A cover at each shift.
pub type Covers = [Percent; shifts]

// How many of a subject's pixels are in the picture, the points that each copy earns on it, and
// those of them that the credit line would hide from each spot.
type Subject { pixels: Size, earned: Tally, hidden: List<Tally> }

// The subjects, in the caller's order.
pub type Subjects {
  all: List<Subject>,
  mark_pixels: Size,
  full_points: Int,
  pub readonly task: ProofOnly<Task>,
}

pub fn Subjects.new(request: Request, areas: [Rect], pivot: u8, task: ProofOnly<Task>) -> Subjects {
  Subjects {
    all: parallel.filled_by(areas.size, index => Subject.new(request, areas[index], pivot)),
    mark_pixels: request.grid.across.length * request.grid.down.length,
    full_points: request.mark.full_points,
    task,
  }
}

fn Subject.new(request: Request, area: Rect, pivot: u8) -> Subject {
  whole = Rect { x: 0, y: 0, width: request.picture.width, height: request.picture.height }
  inside = area.overlap(whole) else rect.nowhere
  Subject {
    pixels: inside.width * inside.height,
    earned: request.earned_in(area, pivot),
    hidden: request.spots.map(
      line => request.earned_in(area.overlap(line) else rect.nowhere, pivot)
    ),
  }
}

// Each subject's cover in one placement, if the copies that reach `level` are stamped.
pub fn Subjects.covers(self, rows: [RowLevels], spot: Size, at: Size, level: u8) -> List<Percent> {
  @all.map(subject => @cover(subject, subject.stamped_points(rows, spot, level)[at]))
}

// The cover of the least covered subject, which is 100 if there's none.
pub fn Subjects.least_covers(self, rows: [RowLevels], spot: Size, level: u8) -> Covers {
  var least: Covers = [100; shifts]
  for subject in @all {
    points = subject.stamped_points(rows, spot, level)
    for at in 0..shifts { least[at] = min(least[at], @cover(subject, points[at])) }
  }

  least
}

fn Subjects.cover(self, subject: Subject, points: Int) -> Percent {
  whole = i128(@full_points) * i128(subject.pixels)
  if whole == 0 { return 0 }
  Int(min(100 * i128(points) * i128(@mark_pixels) / whole, 100))
}

// At each shift, the points on the subject of all the copies that reach `level`.
simd fn Subject.stamped_points(self, rows: [RowLevels], spot: Size, level: u8) -> [Int; shifts] {
  hidden = @hidden[spot]
  var total = [0; shifts]
  for row, levels in rows {
    if not @earned.has_row(row) { continue }

    for column in @earned.first_column..@earned.end_column {
      (scores, earned) = (levels.with_line(spot, column), @earned.at(column, row))
      lost = hidden.points_of(column, row)
      for at in 0..shifts {
        total[at] += if scores[at] >= level { earned[at] - lost[at] } else { 0 }
      }
    }
  }

  total
}
