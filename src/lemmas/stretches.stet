// Why no long stretch of the credit line is lost, if each of its pieces is legible.

import ../answer { Imprint }
import ../image { Mask }
import ../model { Piece, Scene, Task, is_cut, piece_at, tier_count, weight }
import ../pieces { Lettering }
import ../promises { are_near, has_clear_neighbor, has_no_lost_stretch, stands_out }
import ../rect { Rect }
import ../score { Percent }
import ../weights { column_weight }
import ./sums

pub proof fn line_has_its_pieces(task: Task, copies: [Imprint], line: Imprint, covers: [Percent]) {
  spec level = task.options.min_legibility

  require promises.is_best_placement(copies, line, covers, task), line.legibility >= level

  claim task.scene()
    .pieces_reach(task.credit, line.area.x, line.area.y, model.tier_count(task.credit), level)
}

pub proof fn pieces_leave_no_lost_stretch(scene: Scene, credit: Mask, line: Rect, level: Int) {
  require level >= 1, scene.pieces_reach(credit, line.x, line.y, model.tier_count(credit), level)
  claim has_no_lost_stretch(scene, credit, line, level)

  prove every across in 0..credit.width {
    every down in 0..credit.height {
      weight(credit, across, down) == 0
        or has_clear_neighbor(scene, credit, line, across, down, level)
    }
  } by {
    if weight(credit, across, down) > 0 {
      piece_has_clear_pixel(Lettering { scene, mask: credit, area: line }, across, down, level)
    }
  }
}

// A pixel that has any weight is in a piece that's scored, and all of that piece's ink is near it.
proof fn piece_has_clear_pixel(line: Lettering, column: Int, row: Int, level: Int) {
  spec scene = line.scene
  spec mask = line.mask

  require 0 <= column < mask.width, 0 <= row < mask.height, weight(mask, column, row) > 0
  require level >= 1, scene.pieces_reach(mask, line.area.x, line.area.y, tier_count(mask), level)

  claim has_clear_neighbor(scene, mask, line.area, column, row, level)

  // The pixel is between two cuts in each direction.
  pieces.cuts_hold(mask, :columns, column)
  pieces.cuts_hold(mask, :rows, row)
  (tier, index) = (pieces.cut_before(mask, :rows, row), pieces.cut_before(mask, :columns, column))
  piece = piece_at(mask, tier, index)
  pieces.columns_make_piece(line, tier, index)

  sums.sum_has_term(piece.top, row, piece.bottom, down => weight(mask, column, down))
  sums.sum_has_term(
    piece.left,
    column,
    piece.right,
    across => column_weight(mask, across, piece.top, piece.bottom),
  )
  mean_has_clear_pixel(line, piece, level)

  prove every across in piece.left..piece.right {
    every down in piece.top..piece.bottom {
      weight(mask, across, down) == 0 or are_near(mask, column, row, across, down)
    }
  } by {
    if weight(mask, across, down) > 0 { uncut_pixels_are_near(mask, column, row, across, down) }
  }
}

// A mean can't reach a level unless one of its values does.
proof fn mean_has_clear_pixel(line: Lettering, piece: Piece, level: Int) {
  spec scene = line.scene
  spec total = line.weight_of(piece)

  require piece.left <= piece.right, piece.top <= piece.bottom, total > 0
  require 1 <= level <= model.percent(line.points_of(piece), scene.visibility * total)

  claim any across in piece.left..piece.right {
    any down in piece.top..piece.bottom {
      stands_out(scene, line.mask, line.area, across, down, level)
    }
  }

  if every across in piece.left..piece.right {
    every down in piece.top..piece.bottom {
      not stands_out(scene, line.mask, line.area, across, down, level)
    }
  } {
    most = (level * scene.visibility - 1) / 100
    pieces.piece_is_between(line, piece, 0, most)
    mul_monotonic(100 * most, level * scene.visibility - 1, total)
  }
}

proof fn uncut_pixels_are_near(mask: Mask, column: Int, row: Int, across: Int, down: Int) {
  require 0 <= column < mask.width, 0 <= row < mask.height, weight(mask, column, row) > 0
  require 0 <= across < mask.width, 0 <= down < mask.height, weight(mask, across, down) > 0
  require pieces.is_uncut(mask, :columns, min(column, across), max(column, across) + 1)
  require pieces.is_uncut(mask, :rows, min(row, down), max(row, down) + 1)
  claim are_near(mask, column, row, across, down)

  side = min(mask.width, mask.height)
  if mask.height > mask.width {
    prove is_cut(mask, :rows, (min(row, down) / side + 1) * side)
    prove every at in min(column, across)..max(column, across) {
      model.has_weight(mask, :columns, at)
    }
  } else {
    prove is_cut(mask, :columns, (min(column, across) / side + 1) * side)
    prove every at in min(row, down)..max(row, down) { model.has_weight(mask, :rows, at) }
  }
}
