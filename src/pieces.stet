// Scores the credit line, which is only as legible as its worst piece. The line is read from the
// top down, a tier of pieces at a time. A piece may start or end anywhere in a vector, so each tier
// is first added up column by column.

part lemmas/pieces

import ./gaps
import ./image { Mask, Slices }
import ./lemmas/accounting
import ./model {
  Piece, Scene, count_of, cuts, is_cut, piece_at, piece_weight, pieces_in_tier, tier_count, weight,
}
import ./patch { Patch }
import ./rect { Rect }
import ./score { Percent, Scorer }
import ./vector { lanes }
import ./weights { Strip, block_weight, column_weight }

type Column { weight: Int = 0, points: Int = 0 }

// The credit line's mask, at one spot in a scene.
pub spec data Lettering { scene: Scene, mask: Mask, area: Rect }

spec fn Lettering.clarity(self, across: Int, down: Int) -> Int {
  @scene.clarity(@area.x + across, @area.y + down)
}

// The points in one column, from row `top` up to `bottom`.
spec fn Lettering.column_points(self, across: Int, top: Int, bottom: Int) -> Int {
  claim 0 <= result <= 255 * 255 * max(bottom - top, 0)

  range_list(top, bottom).sum(down => weight(@mask, across, down) * @clarity(across, down))
}

// The same for the columns from `left` up to `right`.
spec fn Lettering.block_points(self, left: Int, right: Int, top: Int, bottom: Int) -> Int {
  claim 0 <= result <= 255 * 255 * max(bottom - top, 0) * max(right - left, 0)

  range_list(left, right).sum(across => @column_points(across, top, bottom))
}

spec fn Lettering.has_column(self, column: Column, across: Int, top: Int, bottom: Int) -> Bool {
  column.weight == column_weight(@mask, across, top, bottom)
    and column.points == @column_points(across, top, bottom)
}

// The columns have the totals of its rows from `top` up to `bottom`.
spec fn Lettering.has_columns(self, columns: [Column], top: Int, bottom: Int) -> Bool {
  columns.size == @mask.width
    and 0 <= top <= bottom <= @mask.height
    and every across, column in columns { @has_column(column, across, top, bottom) }
}

// The block has the clarity of some of its rows.
pub spec fn Lettering.has_block(self, block: Patch) -> Bool {
  block.is_sound()
    and @area.y <= block.y <= @area.y + @mask.height - block.rows
    and every y in block.y..block.y + block.rows {
      every x in @area.x..@area.x + @mask.width { block.value(x, y) == @scene.clarity(x, y) }
    }
}

pub spec fn Lettering.is_of(self, credit: Scorer) -> Bool {
  @mask == credit.mask and @scene.visibility == credit.visibility
}

// Where the line is cut, with its two edges.
fn cuts_of(credit: Scorer, slices: Slices) -> List<Size> {
  claim never panics
  claim are_cuts(result, credit.mask, slices)

  is_along = (slices is :rows) == (credit.height > credit.width)
  side = min(credit.width, credit.height)
  has_weight = gaps.weighted(credit, slices)
  var found: List<Size> = [0]
  for at in 1..has_weight.size {
    spec done = [0] + range_list(1, at).filter(each => is_cut(credit.mask, slices, each))

    invariant found.size == done.size <= at and every index, cut in found { cut == done[index] }

    if (if is_along { at % side == 0 } else { has_weight[at - 1] and not has_weight[at] }) {
      found.push(at)
    }
  }

  found.push(has_weight.size)
  found
}

spec fn are_cuts(found: [Size], mask: Mask, slices: Slices) -> Bool {
  found.size == cuts(mask, slices).size
    and every index, cut in found { cut == cuts(mask, slices)[index] }
}

// What's been read of the line at one spot.
pub type Reader {
  column_cuts: List<Size>,
  row_cuts: List<Size>,
  // How many tiers are finished, their points, and the lowest score among their pieces.
  tiers: Size = 0,
  points: Int = 0,
  lowest: Percent = 100,
  // The totals of the next tier, so far.
  columns: List<Column>,
}

// It has the line's first `rows` rows, though the tier that they end in may not be finished.
spec fn Reader.has_rows(self, line: Lettering, rows: Int) -> Bool {
  are_cuts(@column_cuts, line.mask, :columns)
    and are_cuts(@row_cuts, line.mask, :rows)
    and @tiers < @row_cuts.size
    and @points == line.block_points(0, line.mask.width, 0, @row_cuts[@tiers])
    and @lowest == line.scene.lowest_score(line.mask, line.area.x, line.area.y, @tiers)
    and line.has_columns(@columns, @row_cuts[@tiers], rows)
}

// The same, and every whole tier among them is finished.
pub spec fn Reader.has_read(self, line: Lettering, rows: Int) -> Bool {
  opaque
  @has_rows(line, rows) and (@tiers == tier_count(line.mask) or rows < @row_cuts[@tiers + 1])
}

pub fn Reader.new(credit: Scorer, line: ProofOnly<Lettering>) -> Reader {
  proved require line.is_of(credit)
  claim never panics
  claim result.has_read(line, 0)

  proof cuts_rise(line.mask, :rows)
  Reader {
    column_cuts: cuts_of(credit, :columns),
    row_cuts: cuts_of(credit, :rows),
    columns: List.filled(credit.width, Column {}),
  }
}

// Adds the next rows of the line at `area`, whose clarity is in `block`.
pub fn Reader.add_block(
  edit self,
  credit: Scorer,
  area: Rect,
  block: Patch,
  line: ProofOnly<Lettering>,
) {
  proved require line.is_of(credit),
    line.area == area,
    line.has_block(block),
    @has_read(line, block.y - area.y)
  claim never panics
  claim @has_read(line, block.y - area.y + block.rows)

  proof cuts_rise(line.mask, :rows)
  var top: Size = block.y - area.y
  end = top + block.rows
  while top < end {
    invariant block.y - area.y <= top <= end and @has_read(line, top)
    decreases end - top

    cut = @row_cuts[@tiers + 1]
    bottom = min(cut, end)
    add_rows(
      edit @columns,
      credit,
      area,
      block,
      top,
      bottom,
      line,
      proof_only(Int(@row_cuts[@tiers])),
    )
    if bottom == cut { @finish_tier(credit, line) }
    top = bottom
  }
}

// Adds the line's rows from `top` up to `bottom`, to columns that have those from `first` on.
simd fn add_rows(
  edit columns: [Column],
  credit: Scorer,
  area: Rect,
  block: Patch,
  top: Size,
  bottom: Size,
  line: ProofOnly<Lettering>,
  first: ProofOnly<Int>,
) {
  proved require line.is_of(credit), line.area == area, line.has_block(block)
  proved require block.y <= area.y + top, top <= bottom, area.y + bottom <= block.y + block.rows
  proved require line.has_columns(columns, first, top)
  claim never panics
  claim line.has_columns(columns, first, bottom)

  for index, strip in credit.strips {
    left = lanes * index
    (weights, points) = strip_totals(strip, left, area, block, top, bottom, line, first)
    for k in 0..min(columns.size - left, lanes) {
      invariant every across, column in columns {
        line.has_column(column, across, first, if across < left + k { bottom } else { top })
      }

      columns[left + k].weight += weights[k]
      columns[left + k].points += points[k]
    }
  }
}

// The weight and the points that those rows add to each of the 64 columns from `left` on.
inline fn strip_totals(
  strip: Strip,
  left: Size,
  area: Rect,
  block: Patch,
  top: Size,
  bottom: Size,
  line: ProofOnly<Lettering>,
  first: ProofOnly<Int>,
) -> ([i32; 64], [i32; 64]) {
  proved require strip.is_of(line.mask, left), line.area == area, line.has_block(block)
  proved require block.y <= area.y + top,
    first <= top <= bottom,
    area.y + bottom <= block.y + block.rows
  claim never panics
  claim line.are_gains(result.0, result.1, left, first, top, bottom)

  (skipped, count) = (area.y + top - block.y, patch.Rows(bottom - top))
  rows = strip.rows(top, count, proof_only(line.mask), proof_only(left))
  offset = block.offset_of(area.x + left)
  var weights = [i32(0); 64], points = [i32(0); 64]
  for row in 0..count {
    invariant every k in 0..64 {
      0 <= weights[k] <= 255 * row and 0 <= points[k] <= 255 * 255 * row
    }

    invariant line.are_gains(weights, points, left, first, top, top + row)

    (factors, clarity) = (rows[row], block.vector_at(skipped + row, offset))
    prove every k in 0..64 {
      column_weight(line.mask, left + k, first, top + row + 1)
        == column_weight(line.mask, left + k, first, top + row) + factors[k]
    }

    prove every k in 0..64 {
      line.column_points(left + k, first, top + row + 1)
        == line.column_points(left + k, first, top + row) + factors[k] * clarity[k]
    } by {
      patch.cell_is_value(block, area.x + left, skipped + row, k)
    }

    for k in 0..64 { weights[k] += factors[k] }
    for k in 0..64 { points[k] += u16(factors[k]) * u16(clarity[k]) }
  }

  (weights, points)
}

// They're what the rows from `top` up to `bottom` add to the 64 columns from `left` on, in a tier
// that starts at row `first`.
spec fn Lettering.are_gains(
  self,
  weights: [i32; 64],
  points: [i32; 64],
  left: Int,
  first: Int,
  top: Int,
  bottom: Int,
) -> Bool {
  every k in 0..64 {
    weights[k]
        == column_weight(@mask, left + k, first, bottom)
          - column_weight(@mask, left + k, first, top)
      and points[k]
        == @column_points(left + k, first, bottom) - @column_points(left + k, first, top)
  }
}

// Scores the pieces of a tier that has all of its rows, and starts on the next.
fn Reader.finish_tier(edit self, credit: Scorer, line: ProofOnly<Lettering>) {
  spec bottom = old @row_cuts[@tiers + 1]

  proved require line.is_of(credit), @tiers + 1 < @row_cuts.size, @has_rows(line, bottom)
  claim never panics
  claim @has_read(line, bottom)

  spec top = Int(@row_cuts[@tiers])
  proof cuts_rise(line.mask, :columns)
  var lowest: Percent = 100, points = 0
  for index in 0..@column_cuts.size - 1 {
    invariant lowest
      == line.scene.lowest_in_tier(line.mask, line.area.x, line.area.y, @tiers, index)
    invariant points == line.block_points(0, @column_cuts[index], top, bottom)

    (left, right) = (@column_cuts[index], @column_cuts[index + 1])
    piece = total_of(@columns, left, right, line, proof_only(top), proof_only(Int(bottom)))
    proof columns_make_piece(line, @tiers, index)
    proof block_is_small(line, 0, right, top, bottom)
    points += piece.points
    if piece.weight > 0 {
      lowest = min(lowest, 100 * piece.points / (credit.visibility * piece.weight))
    }
  }

  proof cuts_rise(line.mask, :rows)
  proof tiers_stack(line, top, bottom)
  @tiers += 1
  @points += points
  @lowest = min(@lowest, lowest)
  @columns.fill(Column {})
}

fn total_of(
  columns: [Column],
  left: Size,
  right: Size,
  line: ProofOnly<Lettering>,
  top: ProofOnly<Int>,
  bottom: ProofOnly<Int>,
) -> Column {
  proved require line.has_columns(columns, top, bottom),
    left <= right <= columns.size,
    line.mask.values.size <= image.most_in_mask
  claim never panics
  claim result.weight == block_weight(line.mask, left, right, top, bottom)
  claim result.points == line.block_points(left, right, top, bottom)
  claim result.weight <= 255 * image.most_in_mask
    and result.points <= 255 * 255 * image.most_in_mask

  var total = Column {}
  for across in left..right {
    invariant total.weight == block_weight(line.mask, left, across, top, bottom)
    invariant total.points == line.block_points(left, across, top, bottom)

    proof block_is_small(line, left, across + 1, top, bottom)
    total.weight += columns[across].weight
    total.points += columns[across].points
  }

  total
}

// The lowest of the whole line's score and its pieces' scores.
pub fn Reader.line_score(self, credit: Scorer, line: ProofOnly<Lettering>) -> Percent {
  proved require line.is_of(credit), @has_read(line, line.mask.height)
  claim never panics
  claim result == line.scene.line_score(line.mask, line.area.x, line.area.y)

  proof cuts_rise(line.mask, :rows)
  proof columns_make_line(line)
  min(credit.legibility(@points), @lowest)
}
