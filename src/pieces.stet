// Scores the credit line, which is only as legible as its worst piece. A piece may start or end
// anywhere in a vector, so the line is first added up column by column.

import ./image { Mask }
import ./model { Scene, weight }
import ./patch { Patch }
import ./rect { Rect }
import ./score { Percent, Scorer }
import ./vector { Vector, lanes }
import ./weights { column_weight }

pub data Column { weight: Int = 0, points: Int = 0 }

// The points in the first `rows` rows of one of the line's columns.
spec fn column_points(scene: Scene, mask: Mask, line: Rect, across: Int, rows: Int) -> Int {
  range_list(0, rows)
    .sum(down => weight(mask, across, down) * scene.clarity(line.x + across, line.y + down))
}

spec fn Column.is_of(self, scene: Scene, mask: Mask, line: Rect, across: Int, rows: Int) -> Bool {
  @weight == column_weight(mask, across, 0, rows)
    and @points == column_points(scene, mask, line, across, rows)
}

// The columns have the totals of the line's first `rows` rows.
pub spec fn are_columns_of(
  columns: [Column],
  scene: Scene,
  mask: Mask,
  line: Rect,
  rows: Int,
) -> Bool {
  columns.size == mask.width
    and every across, column in columns { column.is_of(scene, mask, line, across, rows) }
}

// Adds the line's next rows, whose clarity is in `block`.
pub simd fn add_block(
  edit columns: [Column],
  credit: Scorer,
  line: Rect,
  block: Patch,
  scene: ProofOnly<Scene>,
) {
  top = block.y - line.y
  for index, strip in credit.strips {
    left = lanes * index
    rows = strip.rows(top, block.rows, credit.mask, proof_only(left))
    (weights, points) = lane_totals(rows, block, line.x + left)
    for k in 0..min(columns.size - left, lanes) {
      columns[left + k].weight += weights[k]
      columns[left + k].points += points[k]
    }
  }
}

// The weight and the points in each lane of the rows, if they start at the picture's `x`.
inline fn lane_totals(rows: [Vector], block: Patch, x: Size) -> ([i32; 64], [i32; 64]) {
  offset = block.offset_of(x)
  var weights = [i32(0); 64], points = [i32(0); 64]
  for row in 0..block.rows {
    (weighing, clarity) = (rows[row], block.vector_at(row, offset))
    for k in 0..64 { weights[k] += weighing[k] }
    for k in 0..64 { points[k] += u16(weighing[k]) * u16(clarity[k]) }
  }

  (weights, points)
}

// The lowest of the whole line's score and its pieces' scores.
pub fn line_score(
  columns: [Column],
  credit: Scorer,
  line: Rect,
  scene: ProofOnly<Scene>,
) -> Percent {
  var lowest = credit.legibility(total_of(columns).points)
  for index in 0..line.width.ceil_div(line.height) {
    piece = total_of(columns[index * line.height..].first_items(line.height))
    if piece.weight > 0 {
      lowest = min(lowest, 100 * piece.points / (credit.visibility * piece.weight))
    }
  }

  lowest
}

fn total_of(columns: [Column]) -> Column {
  Column { weight: columns.sum(each => each.weight), points: columns.sum(each => each.points) }
}
