// Why whatever has a score shows in the preview.

import ../answer { Imprint }
import ../image { Mask, Picture }
import ../model { Overlay, Scene, Task, is_in_any, is_inside, scaled, weight }
import ../promises { is_changed_in, overlay_of }
import ../rect { Rect }
import ../score { Percent }
import ./accounting

spec fn is_stamped(after: Picture, scene: Scene, overlay: Overlay) -> Bool {
  after.rgb.size == scene.picture.rgb.size
    and every at in 0..after.rgb.size { after.rgb[at] == model.stamped(scene, overlay, at) }
}

pub proof fn placement_shows(
  task: Task,
  copies: [Imprint],
  line: Imprint,
  covers: [Percent],
  after: Picture,
) {
  spec before = task.picture
  spec scene = task.scene()
  spec overlay = overlay_of(task.mark, copies, task.credit, line, task.protected)

  require is_stamped(after, scene, overlay), promises.is_best_placement(copies, line, covers, task)
  require promises.is_legible_enough(copies, line, task.options), promises.are_in_order(copies)
  require promises.is_whole(line.area, task.credit, before.width, before.height, task.protected)
  require every each in copies {
    promises.fits(each.area, task.mark, before.width, before.height)
  }

  claim is_changed_in(line.area, [], before, after)
  claim every each in copies { is_changed_in(each.area, [line.area], before, after) }

  score_shows(scene, overlay, after, task.credit, line.area, [], [])

  hidden = task.protected + [line.area]
  prove every index in 0..copies.size {
    is_changed_in(copies[index].area, [line.area], before, after)
  } by {
    area = copies[index].area
    prove copies[index].legibility == scene.legibility(task.mark, area.x, area.y, hidden)
    copy_is_laid(overlay, index)
    score_shows(scene, overlay, after, task.mark, area, hidden, [line.area])
  }
}

pub proof fn covers_show(
  task: Task,
  copies: [Imprint],
  line: Imprint,
  covers: [Percent],
  after: Picture,
) {
  spec before = task.picture
  spec overlay = overlay_of(task.mark, copies, task.credit, line, task.protected)

  require is_stamped(after, task.scene(), overlay),
    promises.is_best_placement(copies, line, covers, task)
  require promises.is_covered_enough(covers, task.subjects, task.options),
    promises.are_in_order(copies)
  require every each in copies {
    promises.fits(each.area, task.mark, before.width, before.height)
  }

  claim every subject in task.subjects { is_changed_in(subject, [line.area], before, after) }

  prove every spot in 0..task.spots().size {
    every shift in 0..81 {
      every index, subject in task.subjects {
        if promises.is_placed(copies, line, task, spot, shift)
            and promises.are_covers(covers, task, spot, shift) {
          is_changed_in(subject, [line.area], before, after)
        }
      }
    }
  } by {
    prove task.cover(subject, spot, shift, task.options.min_legibility) == covers[index] >= 1
    cover_shows(task, copies, line, after, subject, spot, shift)
  }
}

// A cover takes some copy that's stamped, and has points on the subject.
proof fn cover_shows(
  task: Task,
  copies: [Imprint],
  line: Imprint,
  after: Picture,
  subject: Rect,
  spot: Int,
  shift: Int,
) {
  spec before = task.picture
  spec level = task.options.min_legibility
  spec overlay = overlay_of(task.mark, copies, task.credit, line, task.protected)

  require is_stamped(after, task.scene(), overlay),
    promises.is_placed(copies, line, task, spot, shift)
  require task.cover(subject, spot, shift, level) >= 1, promises.are_in_order(copies)
  require every each in copies {
    promises.fits(each.area, task.mark, before.width, before.height)
  }

  claim is_changed_in(subject, [line.area], before, after)

  hidden = task.protected + [line.area]
  if not is_changed_in(subject, [line.area], before, after) {
    prove every index in 0..copies.size {
      task.scene().points_on(subject, task.mark, copies[index].area.x, copies[index].area.y, hidden)
        == 0
    } by {
      copy_is_laid(overlay, index)
      points_show(
        task.scene(),
        overlay,
        after,
        task.mark,
        copies[index].area,
        hidden,
        [line.area],
        subject,
      )
    }

    prove every row in 0..task.options.rows {
      every column in 0..task.options.columns {
        task.copy_score(spot, shift, column, row) < level
          or task.points_on(subject, spot, shift, column, row) == 0
      }
    }

    prove task.stamped_points(subject, spot, shift, level) == 0
  }
}

// Points on a subject take some pixel of it that has both weight and clarity.
proof fn points_show(
  scene: Scene,
  overlay: Overlay,
  after: Picture,
  mask: Mask,
  area: Rect,
  hidden: [Rect],
  others: [Rect],
  subject: Rect,
) {
  require is_stamped(after, scene, overlay), is_laid(overlay, mask, area, hidden, others)
  require promises.fits(area, mask, scene.picture.width, scene.picture.height)
  require not is_changed_in(subject, others, scene.picture, after)
  claim scene.points_on(subject, mask, area.x, area.y, hidden) == 0

  prove every across in 0..mask.width {
    every down in 0..mask.height {
      weight(mask, across, down) == 0
        or accounting.shown_on(scene, subject, hidden, area.x + across, area.y + down) == 0
    }
  } by {
    (x, y) = (area.x + across, area.y + down)
    if weight(mask, across, down) > 0 and accounting.shown_on(scene, subject, hidden, x, y) > 0 {
      pixel_shows(scene, overlay, after, subject, others, x, y)
    }
  }

  accounting.points_on_are_bounded(scene, subject, mask, area.x, area.y, hidden)
}

// Wherever the mask isn't hidden, it's what is stamped, and none of the `others` is there.
spec fn is_laid(overlay: Overlay, mask: Mask, area: Rect, hidden: [Rect], others: [Rect]) -> Bool {
  every x in area.x..area.x + area.width {
    every y in area.y..area.y + area.height {
      is_in_any(hidden, x, y)
        or (overlay.coverage(x, y) == model.laid(mask, area, x, y) and not is_in_any(others, x, y))
    }
  }
}

proof fn copy_is_laid(overlay: Overlay, index: Int) {
  require 0 <= index < overlay.copies.size
  require every earlier in 0..index { overlay.copies[earlier].comes_before(overlay.copies[index]) }
  claim is_laid(overlay, overlay.mark, overlay.copies[index], overlay.protected + [overlay.line], [
    overlay.line,
  ])
}

// A score takes some pixel that has both weight and clarity.
proof fn score_shows(
  scene: Scene,
  overlay: Overlay,
  after: Picture,
  mask: Mask,
  area: Rect,
  hidden: [Rect],
  others: [Rect],
) {
  require is_stamped(after, scene, overlay), is_laid(overlay, mask, area, hidden, others)
  require promises.fits(area, mask, scene.picture.width, scene.picture.height)
  require scene.legibility(mask, area.x, area.y, hidden) >= 1
  claim is_changed_in(area, others, scene.picture, after)

  if not is_changed_in(area, others, scene.picture, after) {
    prove every across in 0..mask.width {
      every down in 0..mask.height {
        weight(mask, across, down) == 0
          or is_in_any(hidden, area.x + across, area.y + down)
          or scene.clarity(area.x + across, area.y + down) == 0
      }
    } by {
      (x, y) = (area.x + across, area.y + down)
      if weight(mask, across, down) > 0
          and not is_in_any(hidden, x, y)
          and scene.clarity(x, y) > 0 {
        pixel_shows(scene, overlay, after, area, others, x, y)
      }
    }

    accounting.unweighed_has_no_points(scene, mask, area.x, area.y, hidden)
  }
}

// One of a pixel's channels is at least as far from the ink as its brightness is.
proof fn pixel_shows(
  scene: Scene,
  overlay: Overlay,
  after: Picture,
  area: Rect,
  others: [Rect],
  x: Int,
  y: Int,
) {
  spec before = scene.picture
  spec coverage = overlay.coverage(x, y)

  require is_stamped(after, scene, overlay), 0 <= x < before.width, 0 <= y < before.height
  require is_inside(area, x, y), not is_in_any(others, x, y)
  require scaled(coverage, coverage) > 0, scene.clarity(x, y) > 0

  claim is_changed_in(area, others, before, after)

  first = 3 * (y * before.width + x)
  (ink, room) = (scene.ink(x, y), scene.room(x, y))
  at = if (ink - before.rgb[first]).abs() >= room {
    first
  } else if (ink - before.rgb[first + 1]).abs() >= room {
    first + 1
  } else {
    first + 2
  }

  channel_moves(scene, before.rgb[at], x, y, coverage)
}

proof fn channel_moves(scene: Scene, level: u8, x: Int, y: Int, coverage: Int) {
  spec room = scene.room(x, y)

  require 0 <= coverage <= 255, scaled(coverage, coverage) > 0, scene.clarity(x, y) > 0
  require (scene.ink(x, y) - level).abs() >= room

  claim scene.inked(level, x, y, coverage) != level

  prove room >= 1 and room * scene.opacity(x, y) >= 255
  alpha = model.through_mask(scene.opacity(x, y), room, coverage)

  // That moves the channel by over half a level.
  prove room * alpha >= 128
  mul_monotonic(room, (scene.ink(x, y) - level).abs(), alpha)
}
