// Scores the credit line, which is only as legible as its worst piece. A piece may start or end
// anywhere in a vector, so the line is first added up column by column.

part lemmas/pieces

import ./image { Mask }
import ./inked { stands_out }
import ./model { Scene, piece_count, piece_weight, weight }
import ./patch { Patch }
import ./points as parts
import ./rect { Rect }
import ./score { Percent, Scorer }
import ./vector { lanes }
import ./weights { Strip, block_weight, column_weight }

pub data Column { weight: Int = 0, points: Int = 0 }

// The credit line's mask, at one spot in a scene.
pub spec data Lettering { scene: Scene, mask: Mask, area: Rect }

spec fn Lettering.clarity(self, across: Int, down: Int) -> Int {
  @scene.clarity(@area.x + across, @area.y + down)
}

// The points in the first `rows` rows of one column.
spec fn Lettering.column_points(self, across: Int, rows: Int) -> Int {
  claim 0 <= result <= 255 * 255 * max(rows, 0)

  range_list(0, rows).sum(down => weight(@mask, across, down) * @clarity(across, down))
}

// The points in all of the columns from `left` up to `right`.
spec fn Lettering.block_points(self, left: Int, right: Int) -> Int {
  claim 0 <= result <= 255 * 255 * @mask.height * max(right - left, 0)

  range_list(left, right).sum(across => @column_points(across, @mask.height))
}

spec fn Lettering.has_column(self, column: Column, across: Int, rows: Int) -> Bool {
  column.weight == column_weight(@mask, across, 0, rows)
    and column.points == @column_points(across, rows)
}

// The columns have the totals of its first `rows` rows.
pub spec fn Lettering.has_columns(self, columns: [Column], rows: Int) -> Bool {
  columns.size == @mask.width
    and every across, column in columns { @has_column(column, across, rows) }
}

// The block has the clarity of some of its rows.
pub spec fn Lettering.has_block(self, block: Patch) -> Bool {
  block.is_sound()
    and @area.y <= block.y <= @area.y + @mask.height - block.rows
    and every y in block.y..block.y + block.rows {
      every x in @area.x..@area.x + @mask.width { block.value(x, y) == @scene.clarity(x, y) }
    }
}

// Adds the next rows of the line at `area`, whose clarity is in `block`.
pub simd fn add_block(
  edit columns: [Column],
  credit: Scorer,
  area: Rect,
  block: Patch,
  line: ProofOnly<Lettering>,
) {
  spec top = block.y - area.y

  proved require line.mask == credit.mask,
    line.area == area,
    line.has_block(block),
    line.has_columns(columns, top)
  claim never panics
  claim line.has_columns(columns, top + block.rows)

  for index, strip in credit.strips {
    invariant every across, column in columns {
      line.has_column(column, across, if across < lanes * index { top + block.rows } else { top })
    }

    left = lanes * index
    (weights, points) = strip_totals(strip, left, area, block, line)
    for k in 0..min(columns.size - left, lanes) {
      invariant every across, column in columns {
        line.has_column(column, across, if across < left + k { top + block.rows } else { top })
      }

      columns[left + k].weight += weights[k]
      columns[left + k].points += points[k]
    }
  }
}

// The weight and the points that the block adds to each of the 64 columns from `left` on.
inline fn strip_totals(
  strip: Strip,
  left: Size,
  area: Rect,
  block: Patch,
  line: ProofOnly<Lettering>,
) -> ([i32; 64], [i32; 64]) {
  spec top = block.y - area.y

  proved require strip.is_of(line.mask, left), line.area == area, line.has_block(block)
  claim never panics
  claim line.are_gains(result.0, result.1, left, top, top + block.rows)

  rows = strip.rows(block.y - area.y, block.rows, proof_only(line.mask), proof_only(left))
  offset = block.offset_of(area.x + left)
  var weights = [i32(0); 64], points = [i32(0); 64]
  for row in 0..block.rows {
    invariant every k in 0..64 {
      0 <= weights[k] <= 255 * row and 0 <= points[k] <= 255 * 255 * row
    }

    invariant line.are_gains(weights, points, left, top, top + row)

    (factors, clarity) = (rows[row], block.vector_at(row, offset))
    prove every k in 0..64 {
      column_weight(line.mask, left + k, 0, top + row + 1)
        == column_weight(line.mask, left + k, 0, top + row) + factors[k]
    }

    prove every k in 0..64 {
      line.column_points(left + k, top + row + 1)
        == line.column_points(left + k, top + row) + factors[k] * clarity[k]
    } by {
      patch.cell_is_value(block, area.x + left, row, k)
    }

    for k in 0..64 { weights[k] += factors[k] }
    for k in 0..64 { points[k] += u16(factors[k]) * u16(clarity[k]) }
  }

  (weights, points)
}

// They're what the rows from `top` up to `bottom` add to the 64 columns from `left` on.
spec fn Lettering.are_gains(
  self,
  weights: [i32; 64],
  points: [i32; 64],
  left: Int,
  top: Int,
  bottom: Int,
) -> Bool {
  every k in 0..64 {
    weights[k] == column_weight(@mask, left + k, 0, bottom) - column_weight(@mask, left + k, 0, top)
      and points[k] == @column_points(left + k, bottom) - @column_points(left + k, top)
  }
}

// The lowest of the whole line's score and its pieces' scores.
pub fn line_score(columns: [Column], credit: Scorer, line: ProofOnly<Lettering>) -> Percent {
  proved require line.mask == credit.mask,
    line.scene.visibility == credit.visibility,
    line.has_columns(columns, line.mask.height)
  claim never panics
  claim result == line.scene.line_score(line.mask, line.area.x, line.area.y)

  proof columns_make_line(line)
  var lowest = credit.legibility(total_of(columns, 0, columns.size, line).points)
  for index in 0..columns.size.ceil_div(credit.height) {
    invariant lowest == line.scene.lowest_score(line.mask, line.area.x, line.area.y, index)

    left = index * credit.height
    piece = total_of(columns, left, min(left + credit.height, columns.size), line)
    proof columns_make_piece(line, index)
    if piece.weight > 0 {
      lowest = min(lowest, 100 * piece.points / (credit.visibility * piece.weight))
    }
  }

  lowest
}

fn total_of(columns: [Column], left: Size, right: Size, line: ProofOnly<Lettering>) -> Column {
  proved require line.has_columns(columns, line.mask.height),
    left <= right <= columns.size,
    line.mask.values.size <= image.most_in_mask
  claim never panics
  claim result.weight == block_weight(line.mask, left, right, 0, line.mask.height)
  claim result.points == line.block_points(left, right)
  claim result.weight <= 255 * image.most_in_mask
    and result.points <= 255 * 255 * image.most_in_mask

  var total = Column {}
  for across in left..right {
    invariant total.weight == block_weight(line.mask, left, across, 0, line.mask.height)
    invariant total.points == line.block_points(left, across)

    total.weight += columns[across].weight
    total.points += columns[across].points
  }

  total
}
