// The terms in which `stamp`'s claims describe a preview, a placement and a refusal. They build on
// model.stet, and none of this runs.

import ./answer { Imprint }
import ./image { Mask, Picture, Slices }
import ./model { Overlay, Scene, Task, column_of, is_in_any, is_inside, row_of, weight }
import ./options { Options }
import ./rect { Rect }
import ./score { Percent }

// The mask isn't clear at that pixel, if it's placed at `area`.
spec fn is_under(mask: Mask, area: Rect, x: Int, y: Int) -> Bool {
  0 <= x - area.x < mask.width
    and 0 <= y - area.y < mask.height
    and mask.at(x - area.x, y - area.y) > 0
}

// The pixel is under the credit line or a copy of the mark, and isn't protected.
pub spec fn may_change(
  x: Int,
  y: Int,
  mark: Mask,
  copies: [Imprint],
  credit: Mask,
  line: Imprint,
  protected: [Rect],
) -> Bool {
  (is_under(credit, line.area, x, y) or any each in copies { is_under(mark, each.area, x, y) })
    and every area in protected { not area.contains(x, y) }
}

// The mask is solid at that pixel, if it's placed at `area`.
pub spec fn is_solid(mask: Mask, area: Rect, x: Int, y: Int) -> Bool {
  is_under(mask, area, x, y) and mask.at(x - area.x, y - area.y) == 255
}

pub spec fn overlay_of(
  mark: Mask,
  copies: [Imprint],
  credit: Mask,
  line: Imprint,
  protected: [Rect],
) -> Overlay {
  Overlay { mark, copies: copies.map(each => each.area), credit, line: line.area, protected }
}

// The two pictures differ somewhere in `area`, and not just in `others`.
pub spec fn is_changed_in(area: Rect, others: [Rect], before: Picture, after: Picture) -> Bool {
  any at in 0..before.rgb.size {
    spec x = column_of(at, before.width)
    spec y = row_of(at, before.width)
    is_inside(area, x, y) and not is_in_any(others, x, y) and after.rgb.get(at) != before.rgb[at]
  }
}

// Wherever the credit line has any weight, some of its ink nearby reaches `level` percent of the
// visibility above the texture.
pub spec fn has_no_lost_stretch(scene: Scene, credit: Mask, line: Rect, level: Int) -> Bool {
  every across in 0..credit.width {
    every down in 0..credit.height {
      weight(credit, across, down) == 0
        or has_clear_neighbor(scene, credit, line, across, down, level)
    }
  }
}

pub spec fn has_clear_neighbor(
  scene: Scene,
  credit: Mask,
  line: Rect,
  across: Int,
  down: Int,
  level: Int,
) -> Bool {
  any column in 0..credit.width {
    any row in 0..credit.height {
      are_near(credit, across, down, column, row)
        and stands_out(scene, credit, line, column, row, level)
    }
  }
}

// Two of a line's pixels are closer than its shorter side, and in the same row of lettering.
pub spec fn are_near(credit: Mask, across: Int, down: Int, column: Int, row: Int) -> Bool {
  max((column - across).abs(), (row - down).abs()) < min(credit.width, credit.height)
    and if credit.height > credit.width {
      has_no_gap(credit, :columns, across, column)
    } else {
      has_no_gap(credit, :rows, down, row)
    }
}

pub spec fn has_no_gap(credit: Mask, slices: Slices, one: Int, other: Int) -> Bool {
  every at in min(one, other)..max(one, other) { model.has_weight(credit, slices, at) }
}

pub spec fn stands_out(
  scene: Scene,
  credit: Mask,
  line: Rect,
  across: Int,
  down: Int,
  level: Int,
) -> Bool {
  weight(credit, across, down) > 0
    and 100 * scene.clarity(line.x + across, line.y + down) >= level * scene.visibility
}

// `area` is the mask's size, and inside the picture.
pub spec fn fits(area: Rect, mask: Mask, width: Int, height: Int) -> Bool {
  area.width == mask.width and area.height == mask.height and area.is_within(width, height)
}

// `area` holds all of the mask, inside the picture and clear of every protected area.
pub spec fn is_whole(area: Rect, mask: Mask, width: Int, height: Int, protected: [Rect]) -> Bool {
  fits(area, mask, width, height) and every other in protected { other.is_clear_of(area) }
}

// The copies are in reading order, so no two of them overlap.
pub spec fn are_in_order(copies: [Imprint]) -> Bool {
  every later in 0..copies.size {
    every earlier in 0..later { copies[earlier].area.comes_before(copies[later].area) }
  }
}

pub spec fn is_legible_enough(copies: [Imprint], credit: Imprint, options: Options) -> Bool {
  credit.legibility >= options.min_legibility
    and copies.size
      >= (if options.min_copies is some(count) { count } else { options.columns * options.rows })
    and every each in copies { each.legibility >= options.min_legibility }
}

pub spec fn is_covered_enough(covers: [Percent], subjects: [Rect], options: Options) -> Bool {
  covers.size == subjects.size and every cover in covers { cover >= options.min_cover }
}

// These are the credit line and the legible copies of that placement, with their true scores.
pub spec fn is_placed(
  copies: [Imprint],
  credit: Imprint,
  task: Task,
  spot: Int,
  shift: Int,
) -> Bool {
  task.spots().get(spot) == credit.area
    and credit.legibility == task.credit_score(spot)
    and copies.size == task.total(:copies, spot, shift, task.options.min_legibility)
    and (every each in copies { is_copy(each, task, spot, shift) })
    and has_legible_before(
      copies,
      task,
      spot,
      shift,
      task.options.min_legibility,
      0,
      task.options.rows,
    )
}

// Each copy that reaches `level` is listed, if it comes before that column of that row.
pub spec fn has_legible_before(
  copies: [Imprint],
  task: Task,
  spot: Int,
  shift: Int,
  level: Int,
  end_column: Int,
  end_row: Int,
) -> Bool {
  every row in 0..task.options.rows {
    every column in 0..task.options.columns {
      if (row < end_row or (row == end_row and column < end_column))
          and task.copy_score(spot, shift, column, row) >= level {
        any each in copies { is_copy_at(each, task, spot, shift, column, row) }
      }
    }
  }
}

pub spec fn is_copy(each: Imprint, task: Task, spot: Int, shift: Int) -> Bool {
  any row in 0..task.options.rows {
    any column in 0..task.options.columns { is_copy_at(each, task, spot, shift, column, row) }
  }
}

pub spec fn is_copy_at(
  each: Imprint,
  task: Task,
  spot: Int,
  shift: Int,
  column: Int,
  row: Int,
) -> Bool {
  each.area.x == task.left(shift, column)
    and each.area.y == task.top(shift, row)
    and each.legibility == task.copy_score(spot, shift, column, row)
}

// These are the subjects' true covers in that placement.
pub spec fn are_covers(covers: [Percent], task: Task, spot: Int, shift: Int) -> Bool {
  covers.size == task.subjects.size and every index, subject in task.subjects {
    covers[index] == task.cover(subject, spot, shift, task.options.min_legibility)
  }
}

pub spec fn is_best_placement(
  copies: [Imprint],
  credit: Imprint,
  covers: [Percent],
  task: Task,
) -> Bool {
  any spot in 0..task.spots().size {
    any shift in 0..81 {
      task.is_best(spot, shift, task.options.min_legibility, task.kept_spot())
        and is_placed(copies, credit, task, spot, shift)
        and are_covers(covers, task, spot, shift)
    }
  }
}

// The grid is in the middle, at shift 40, unless it would be illegible there with the same line, or
// it gains some cover, a copy, or more than 2 points for each step that it takes.
pub spec fn only_moves_to_gain(copies: [Imprint], credit: Imprint, task: Task) -> Bool {
  spec level = task.options.min_legibility
  any spot in 0..task.spots().size {
    any shift in 0..81 {
      spec moves = (shift % 9 - 4).abs() + (shift / 9 - 4).abs()
      is_placed(copies, credit, task, spot, shift)
        and (moves == 0
          or not task.is_legible(spot, 40, level)
          or task.least_cover(spot, shift, level) > task.least_cover(spot, 40, level)
          or copies.size > task.total(:copies, spot, 40, level)
          or task.total(:scores, spot, shift, level)
            > task.total(:scores, spot, 40, level) + 2 * moves)
    }
  }
}

// No placement would do at the level that's asked for, or at any above `best`. One would at `best`,
// unless that's 0.
pub spec fn is_out_of_reach(task: Task, best: Int) -> Bool {
  best < task.options.min_legibility
    and (best == 0 or task.can_cover(best, task.options.min_cover))
    and every level in best + 1..101 { not task.can_cover(level, task.options.min_cover) }
}

// The same for the cover that's asked for.
pub spec fn is_highest_cover(task: Task, best: Int) -> Bool {
  best < task.options.min_cover
    and (best == 0 or task.can_cover(task.options.min_legibility, best))
    and every cover in best + 1..101 { not task.can_cover(task.options.min_legibility, cover) }
}
