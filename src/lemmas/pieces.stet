// The lemmas that ../pieces.stet relies on.

part of pieces

// The cuts before column or row `end`, with the first edge.
spec fn cuts_before(mask: Mask, slices: Slices, end: Int) -> [Int] {
  claim result == [0] + range_list(1, end).filter(at => is_cut(mask, slices, at))
  claim result.size >= 1 and result[0] == 0
  claim every index in 0..result.size { 0 <= result[index] < max(end, 1) }
  claim every index in 1..result.size { result[index - 1] < result[index] }
  claim every index in 1..result.size { is_uncut(mask, slices, result[index - 1], result[index]) }
  claim is_uncut(mask, slices, result[result.size - 1], end)

  if end <= 1 { return [0] }
  rest = cuts_before(mask, slices, end - 1)
  if is_cut(mask, slices, end - 1) { rest + [end - 1] } else { rest }
}

pub spec fn is_uncut(mask: Mask, slices: Slices, from: Int, to: Int) -> Bool {
  every at in from + 1..to { not is_cut(mask, slices, at) }
}

proof fn cuts_rise(mask: Mask, slices: Slices) {
  spec all = cuts(mask, slices)

  claim all[0] == 0 and all[all.size - 1] == count_of(mask, slices)
  claim every index in 0..all.size - 1 {
    0 <= all[index] < all[index + 1] <= count_of(mask, slices)
  }

  prove all == cuts_before(mask, slices, count_of(mask, slices)) + [count_of(mask, slices)]
}

// The cut at or before that column or row.
pub spec fn cut_before(mask: Mask, slices: Slices, at: Int) -> Int {
  cuts(mask, slices).find_last_where(cut => cut <= at) else 0
}

pub proof fn cuts_hold(mask: Mask, slices: Slices, at: Int) {
  spec all = cuts(mask, slices)
  spec index = cut_before(mask, slices, at)

  require 0 <= at < count_of(mask, slices)

  claim 0 <= index < all.size - 1
    and 0 <= all[index] <= at < all[index + 1] <= count_of(mask, slices)
    and is_uncut(mask, slices, all[index], all[index + 1])

  prove all == cuts_before(mask, slices, count_of(mask, slices)) + [count_of(mask, slices)]
}

proof fn columns_make_line(line: Lettering) {
  spec all = line.block_points(0, line.mask.width, 0, line.mask.height)

  claim all == line.scene.points(line.mask, line.area.x, line.area.y, [])
  claim all <= line.scene.visibility * accounting.total_weight(line.mask)

  accounting.points_are_shown(line.scene, [], line.mask, line.area.x, line.area.y)
}

pub spec fn Lettering.weight_of(self, piece: Piece) -> Int {
  block_weight(@mask, piece.left, piece.right, piece.top, piece.bottom)
}

pub spec fn Lettering.points_of(self, piece: Piece) -> Int {
  @block_points(piece.left, piece.right, piece.top, piece.bottom)
}

pub proof fn columns_make_piece(line: Lettering, tier: Int, index: Int) {
  spec piece = piece_at(line.mask, tier, index)

  claim line.scene.piece_score(line.mask, line.area.x, line.area.y, tier, index)
    == if line.weight_of(piece) == 0 {
      100
    } else {
      model.percent(line.points_of(piece), line.scene.visibility * line.weight_of(piece))
    }

  prove piece_weight(line.mask, piece) == line.weight_of(piece)
  prove line.scene.piece_points(line.mask, line.area.x, line.area.y, piece) == line.points_of(piece)
}

proof fn block_is_small(line: Lettering, left: Int, right: Int, top: Int, bottom: Int) {
  spec mask = line.mask

  require 0 <= left <= right <= mask.width, 0 <= top <= bottom <= mask.height

  claim block_weight(mask, left, right, top, bottom) <= 255 * mask.values.size
  claim line.block_points(left, right, top, bottom) <= 255 * 255 * mask.values.size
}

proof fn tiers_stack(line: Lettering, middle: Int, bottom: Int) {
  spec width = line.mask.width

  require 0 <= middle <= bottom

  claim line.block_points(0, width, 0, bottom)
    == line.block_points(0, width, 0, middle) + line.block_points(0, width, middle, bottom)

  prove every across in 0..width {
    line.column_points(across, 0, bottom)
      == line.column_points(across, 0, middle) + line.column_points(across, middle, bottom)
  }
}

// If the clarity is from `low` to `high` wherever the piece has any weight, so is its mean.
pub proof fn piece_is_between(line: Lettering, piece: Piece, low: Int, high: Int) {
  require piece.left <= piece.right, piece.top <= piece.bottom
  require every across in piece.left..piece.right {
    every down in piece.top..piece.bottom {
      weight(line.mask, across, down) == 0 or low <= line.clarity(across, down) <= high
    }
  }

  claim low * line.weight_of(piece) <= line.points_of(piece) <= high * line.weight_of(piece)

  decreases piece.right - piece.left

  if piece.left < piece.right {
    piece_is_between(line, Piece { ..piece, right: piece.right - 1 }, low, high)
    column_is_between(line, piece.right - 1, piece.top, piece.bottom, low, high)
  }
}

proof fn column_is_between(
  line: Lettering,
  across: Int,
  top: Int,
  bottom: Int,
  low: Int,
  high: Int,
) {
  spec mask = line.mask

  require top <= bottom
  require every down in top..bottom {
    weight(mask, across, down) == 0 or low <= line.clarity(across, down) <= high
  }

  claim low * column_weight(mask, across, top, bottom)
    <= line.column_points(across, top, bottom)
    <= high * column_weight(mask, across, top, bottom)

  decreases bottom - top

  if top < bottom {
    column_is_between(line, across, top, bottom - 1, low, high)
    (last, clarity) = (weight(mask, across, bottom - 1), line.clarity(across, bottom - 1))
    prove column_weight(mask, across, top, bottom)
      == column_weight(mask, across, top, bottom - 1) + last
    prove low * last <= last * clarity <= high * last
  }
}

// Where all of the visibility is reached, every piece scores 100.
pub proof fn calm_pieces_cost_nothing(line: Lettering) {
  spec scene = line.scene
  spec mask = line.mask

  require scene.visibility >= 1
  require every y in line.area.y..line.area.y + mask.height {
    every x in line.area.x..line.area.x + mask.width { scene.clarity(x, y) == scene.visibility }
  }

  claim scene.lowest_score(mask, line.area.x, line.area.y, tier_count(mask)) == 100

  prove every tier in 0..tier_count(mask) {
    every index in 0..pieces_in_tier(mask) {
      scene.piece_score(mask, line.area.x, line.area.y, tier, index) == 100
    }
  } by {
    piece = piece_at(mask, tier, index)
    piece_is_between(line, piece, scene.visibility, scene.visibility)

    // A caller's search, which has no saved proofs, needs this step.
    prove line.points_of(piece) == scene.visibility * line.weight_of(piece)
    columns_make_piece(line, tier, index)
  }
}
