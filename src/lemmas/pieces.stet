// The lemmas about the credit line's pieces.

part of pieces

proof fn columns_make_line(line: Lettering) {
  claim line.block_points(0, line.mask.width)
    == line.scene.points(line.mask, line.area.x, line.area.y, [])
  claim line.block_points(0, line.mask.width)
    <= line.scene.visibility * parts.total_weight(line.mask)

  parts.points_are_shown(line.scene, [], line.mask, line.area.x, line.area.y)
}

proof fn columns_make_piece(line: Lettering, piece: Int) {
  spec left = piece * line.mask.height
  spec right = min(left + line.mask.height, line.mask.width)

  claim piece_weight(line.mask, piece) == block_weight(line.mask, left, right, 0, line.mask.height)
  claim line.scene.piece_points(line.mask, line.area.x, line.area.y, piece)
    == line.block_points(left, right)
}

// If the clarity is from `low` to `high` wherever those columns have any weight, so is its mean.
proof fn block_is_between(line: Lettering, left: Int, right: Int, low: Int, high: Int) {
  spec mask = line.mask

  require left <= right
  require every across in left..right {
    every down in 0..mask.height {
      weight(mask, across, down) == 0 or low <= line.clarity(across, down) <= high
    }
  }

  claim low * block_weight(mask, left, right, 0, mask.height)
    <= line.block_points(left, right)
    <= high * block_weight(mask, left, right, 0, mask.height)

  decreases right - left

  if left < right {
    block_is_between(line, left, right - 1, low, high)
    column_is_between(line, right - 1, mask.height, low, high)
  }
}

proof fn column_is_between(line: Lettering, across: Int, rows: Int, low: Int, high: Int) {
  spec mask = line.mask

  require rows >= 0
  require every down in 0..rows {
    weight(mask, across, down) == 0 or low <= line.clarity(across, down) <= high
  }

  claim low * column_weight(mask, across, 0, rows)
    <= line.column_points(across, rows)
    <= high * column_weight(mask, across, 0, rows)

  decreases rows

  if rows > 0 {
    column_is_between(line, across, rows - 1, low, high)
    (last, clarity) = (weight(mask, across, rows - 1), line.clarity(across, rows - 1))
    prove column_weight(mask, across, 0, rows) == column_weight(mask, across, 0, rows - 1) + last
    prove low * last <= last * clarity <= high * last
  }
}

// Where all of the visibility is reached, every piece scores 100, so only the whole line counts.
pub proof fn calm_pieces_cost_nothing(line: Lettering, count: Int) {
  spec scene = line.scene
  spec mask = line.mask

  require 0 <= count <= piece_count(mask), scene.visibility >= 1
  require every y in line.area.y..line.area.y + mask.height {
    every x in line.area.x..line.area.x + mask.width { scene.clarity(x, y) == scene.visibility }
  }

  require scene.legibility(mask, line.area.x, line.area.y, []) <= 100

  claim scene.lowest_score(mask, line.area.x, line.area.y, count)
    == scene.legibility(mask, line.area.x, line.area.y, [])

  decreases count

  if count > 0 {
    calm_pieces_cost_nothing(line, count - 1)
    columns_make_piece(line, count - 1)
    left = (count - 1) * mask.height
    block_is_between(
      line,
      left,
      min(left + mask.height, mask.width),
      scene.visibility,
      scene.visibility,
    )

    // A caller's search, which has no saved proofs, needs these two steps.
    total = piece_weight(mask, count - 1)
    prove scene.piece_points(mask, line.area.x, line.area.y, count - 1) == scene.visibility * total
    prove total == 0 or scene.piece_score(mask, line.area.x, line.area.y, count - 1) == 100
  }
}

// A column that has any weight is in a piece that's scored, and a mean can't reach a level unless
// one of its values does.
pub proof fn piece_has_clear_pixel(line: Lettering, column: Int, row: Int, level: Int) {
  spec scene = line.scene
  spec mask = line.mask

  require 0 <= column < mask.width, 0 <= row < mask.height, weight(mask, column, row) > 0
  require level >= 1, scene.pieces_reach(mask, line.area.x, line.area.y, piece_count(mask), level)

  claim inked.has_clear_neighbor(scene, mask, line.area, column, row, level)

  piece = column / mask.height
  left = piece * mask.height
  right = min(left + mask.height, mask.width)
  columns_make_piece(line, piece)

  total = block_weight(mask, left, right, 0, mask.height)
  sum_has_term(0, row, mask.height, down => weight(mask, column, down))
  sum_has_term(left, column, right, across => column_weight(mask, across, 0, mask.height))
  prove total > 0
  prove scene.piece_score(mask, line.area.x, line.area.y, piece) >= level
  prove scene.visibility >= 1
    and 100 * line.block_points(left, right) >= level * scene.visibility * total

  // Otherwise the piece's mean would be under the level.
  if every across in left..right {
    every down in 0..mask.height { not stands_out(scene, mask, line.area, across, down, level) }
  } {
    most = (level * scene.visibility - 1) / 100
    block_is_between(line, left, right, 0, most)
    mul_monotonic(100 * most, level * scene.visibility - 1, total)
  }
}

proof fn sum_has_term(from: Int, at: Int, to: Int, value: fn(Int) -> Int) {
  require from <= at < to, every each in from..to { value(each) >= 0 }
  claim range_list(from, to).sum(value) >= value(at)
}
