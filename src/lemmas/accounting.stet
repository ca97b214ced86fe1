// Why a copy's points can be worked out an area at a time, and then added up or taken away.

import ../image { Mask }
import ../model { Scene, is_in_any, is_inside, weighed, weight }
import ../patch { Patch }
import ../rect { Rect }
import ../tally { Measure }
import ../weigh { patch_points }
import ../weights { block_weight, column_weight }

proof fn weighed_adds(
  mask: Mask,
  left: Int,
  top: Int,
  first: fn(Int, Int) -> Int,
  second: fn(Int, Int) -> Int,
  both: fn(Int, Int) -> Int,
) {
  require every x in left..left + mask.width {
    every y in top..top + mask.height { both(x, y) == first(x, y) + second(x, y) }
  }

  claim weighed(mask, left, top, both)
    == weighed(mask, left, top, first) + weighed(mask, left, top, second)

  prove every across in 0..mask.width {
    column(mask, left, top, across, mask.height, both)
      == column(mask, left, top, across, mask.height, first)
        + column(mask, left, top, across, mask.height, second)
  } by {
    prove every down in 0..mask.height {
      both(left + across, top + down)
        == first(left + across, top + down) + second(left + across, top + down)
    }

    prove every rows in 0..=mask.height {
      column(mask, left, top, across, rows, both)
        == column(mask, left, top, across, rows, first)
          + column(mask, left, top, across, rows, second)
    }
  }

  prove every count in 0..=mask.width {
    columns(mask, left, top, count, both)
      == columns(mask, left, top, count, first) + columns(mask, left, top, count, second)
  }
}

// `weighed`, for the first rows of one column, and for the first columns.
spec fn column(
  mask: Mask,
  left: Int,
  top: Int,
  across: Int,
  rows: Int,
  value: fn(Int, Int) -> Int,
) -> Int {
  range_list(0, rows).sum(down => weight(mask, across, down) * value(left + across, top + down))
}

spec fn columns(mask: Mask, left: Int, top: Int, count: Int, value: fn(Int, Int) -> Int) -> Int {
  range_list(0, count).sum(across => column(mask, left, top, across, mask.height, value))
}

pub spec fn total_weight(mask: Mask) -> Int { block_weight(mask, 0, mask.width, 0, mask.height) }

// If every value is from `low` to `high`, so is their mean.
proof fn weighed_is_between(
  mask: Mask,
  left: Int,
  top: Int,
  value: fn(Int, Int) -> Int,
  low: Int,
  high: Int,
) {
  require every x in left..left + mask.width {
    every y in top..top + mask.height { low <= value(x, y) <= high }
  }

  claim low * total_weight(mask) <= weighed(mask, left, top, value) <= high * total_weight(mask)

  prove every across in 0..mask.width {
    low * column_weight(mask, across, 0, mask.height)
      <= column(mask, left, top, across, mask.height, value)
      <= high * column_weight(mask, across, 0, mask.height)
  } by {
    prove every down in 0..mask.height {
      low * weight(mask, across, down)
        <= weight(mask, across, down) * value(left + across, top + down)
        <= high * weight(mask, across, down)
    } by {
      mul_monotonic(low, value(left + across, top + down), weight(mask, across, down))
      mul_monotonic(value(left + across, top + down), high, weight(mask, across, down))
    }

    prove every rows in 0..=mask.height {
      low * column_weight(mask, across, 0, rows)
        <= column(mask, left, top, across, rows, value)
        <= high * column_weight(mask, across, 0, rows)
    } by {
      prove rows == 0
        or column_weight(mask, across, 0, rows)
          == column_weight(mask, across, 0, rows - 1) + weight(mask, across, rows - 1)
    }
  }

  prove every count in 0..=mask.width {
    low * block_weight(mask, 0, count, 0, mask.height)
      <= columns(mask, left, top, count, value)
      <= high * block_weight(mask, 0, count, 0, mask.height)
  } by {
    prove count == 0
      or block_weight(mask, 0, count, 0, mask.height)
        == block_weight(mask, 0, count - 1, 0, mask.height)
          + column_weight(mask, count - 1, 0, mask.height)
  }
}

pub proof fn weight_is_within_coverage(mask: Mask) {
  claim 0 <= total_weight(mask) <= model.total_coverage(mask) <= 255 * mask.values.size

  prove every across in 0..mask.width {
    column_weight(mask, across, 0, mask.height)
      <= weights.column_coverage(mask, across, 0, mask.height)
  }

  prove weights.block_coverage(mask, 0, mask.width, 0, mask.height) == model.total_coverage(mask)
}

// One measure of the pixels that are in some areas, and above row `bottom`.
pub spec data Layer {
  scene: Scene,
  measure: Measure,
  areas: List<Rect>,
  bottom: Int,
  holes: List<Rect>,
}

pub spec fn Layer.value(self, x: Int, y: Int) -> Int {
  claim 0 <= result <= @scene.visibility

  if y >= @bottom or not is_in_any(@areas, x, y) { return 0 }
  if is_in_any(@holes, x, y) {
    return if @measure is :loss { Int(@scene.visibility) } else { 0 }
  }

  match @measure {
    :shortfall | :loss => @scene.visibility - @scene.clarity(x, y)
    :clarity => @scene.clarity(x, y)
    :visibility => @scene.visibility
  }
}

pub spec fn Layer.points(self, mask: Mask, left: Int, top: Int) -> Int {
  opaque
  weighed(mask, left, top, (x, y) => @value(x, y))
}

pub spec fn Layer.above(self, bottom: Int) -> Layer { Layer { ..self, bottom } }

pub spec fn layer_of(scene: Scene, measure: Measure, areas: [Rect], holes: [Rect]) -> Layer {
  Layer { scene, measure, areas, bottom: scene.picture.height, holes }
}

pub proof fn points_are_bounded(layer: Layer, mask: Mask, left: Int, top: Int) {
  claim 0 <= layer.points(mask, left, top) <= layer.scene.visibility * total_weight(mask)

  weighed_is_between(mask, left, top, (x, y) => layer.value(x, y), 0, layer.scene.visibility)
}

pub proof fn nothing_has_no_points(layer: Layer, mask: Mask, left: Int, top: Int) {
  require every x in left..left + mask.width {
    every y in top..top + mask.height { layer.value(x, y) == 0 }
  }

  claim layer.points(mask, left, top) == 0

  weighed_is_between(mask, left, top, (x, y) => layer.value(x, y), 0, 0)
}

pub proof fn same_values_have_same_points(
  layer: Layer,
  other: Layer,
  mask: Mask,
  left: Int,
  top: Int,
) {
  require every x in left..left + mask.width {
    every y in top..top + mask.height { layer.value(x, y) == other.value(x, y) }
  }

  claim layer.points(mask, left, top) == other.points(mask, left, top)
}

// The patch has the layer's values in its own rows, all across the picture.
pub spec fn is_block_of(block: Patch, layer: Layer) -> Bool {
  opaque
  every y in block.y..block.y + block.rows {
    every x in 0..layer.scene.picture.width { block.value(x, y) == layer.value(x, y) }
  }
}

pub proof fn block_adds_its_rows(block: Patch, layer: Layer, mask: Mask, left: Int, top: Int) {
  spec before = layer.above(block.y)
  spec after = layer.above(block.y + block.rows)

  require is_block_of(block, layer),
    block.y + block.rows <= layer.bottom,
    0 <= left <= layer.scene.picture.width - mask.width

  claim after.points(mask, left, top)
    == before.points(mask, left, top) + patch_points(mask, left, top, block)

  weighed_adds(
    mask,
    left,
    top,
    (x, y) => before.value(x, y),
    (x, y) => block.value(x, y),
    (x, y) => after.value(x, y),
  )
}

// The points in some areas that don't overlap are the sum of those in each.
pub proof fn area_adds_its_points(
  scene: Scene,
  measure: Measure,
  areas: [Rect],
  index: Int,
  holes: [Rect],
  mask: Mask,
  left: Int,
  top: Int,
) {
  spec before = layer_of(scene, measure, areas[..index], holes)
  spec added = layer_of(scene, measure, [areas[index]], holes)
  spec after = layer_of(scene, measure, areas[..index + 1], holes)

  require 0 <= index < areas.size, rect.are_apart(areas, 0)

  claim after.points(mask, left, top)
    == before.points(mask, left, top) + added.points(mask, left, top)

  layers_add(before, added, after, mask, left, top)
}

proof fn layers_add(first: Layer, second: Layer, both: Layer, mask: Mask, left: Int, top: Int) {
  require every x in left..left + mask.width {
    every y in top..top + mask.height { both.value(x, y) == first.value(x, y) + second.value(x, y) }
  }

  claim both.points(mask, left, top)
    == first.points(mask, left, top) + second.points(mask, left, top)

  weighed_adds(
    mask,
    left,
    top,
    (x, y) => first.value(x, y),
    (x, y) => second.value(x, y),
    (x, y) => both.value(x, y),
  )
}

// Outside the `busy` areas, all of the visibility is reached.
pub spec fn is_calm_outside(scene: Scene, busy: [Rect]) -> Bool {
  opaque
  every y in 0..scene.picture.height {
    every x in 0..scene.picture.width {
      is_in_any(busy, x, y) or scene.clarity(x, y) == scene.visibility
    }
  }
}

pub spec fn is_in_picture(scene: Scene, mask: Mask, left: Int, top: Int) -> Bool {
  0 <= left <= scene.picture.width - mask.width and 0 <= top <= scene.picture.height - mask.height
}

// Each point that's lost is either in that measure of the `busy` areas, or in the `parts`.
pub spec fn hold_all_losses(
  scene: Scene,
  measure: Measure,
  busy: [Rect],
  protected: [Rect],
  parts: [Rect],
) -> Bool {
  opaque
  every y in 0..scene.picture.height {
    every x in 0..scene.picture.width {
      layer_of(scene, measure, busy, protected).value(x, y)
          + layer_of(scene, :visibility, parts, []).value(x, y)
        == scene.visibility - shown(scene, protected, x, y)
    }
  }
}

// A copy has its best points, less those losses.
pub proof fn losses_leave_points(
  scene: Scene,
  measure: Measure,
  busy: [Rect],
  protected: [Rect],
  parts: [Rect],
  mask: Mask,
  left: Int,
  top: Int,
) {
  spec short = layer_of(scene, measure, busy, protected)
  spec hidden = layer_of(scene, :visibility, parts, [])

  require is_in_picture(scene, mask, left, top),
    hold_all_losses(scene, measure, busy, protected, parts)

  claim scene.points(mask, left, top, protected)
    == scene.visibility * total_weight(mask)
      - short.points(mask, left, top)
      - hidden.points(mask, left, top)

  weighed_adds(
    mask,
    left,
    top,
    (x, y) => short.value(x, y) + hidden.value(x, y),
    (x, y) => shown(scene, protected, x, y),
    (_, _) => Int(scene.visibility),
  )
  weighed_is_between(
    mask,
    left,
    top,
    (_, _) => Int(scene.visibility),
    scene.visibility,
    scene.visibility,
  )
  points_are_shown(scene, protected, mask, left, top)
}

pub spec fn shown(scene: Scene, hidden: [Rect], x: Int, y: Int) -> Int {
  if is_in_any(hidden, x, y) { 0 } else { scene.clarity(x, y) }
}

pub proof fn points_are_shown(scene: Scene, hidden: [Rect], mask: Mask, left: Int, top: Int) {
  claim scene.points(mask, left, top, hidden)
    == weighed(mask, left, top, (x, y) => shown(scene, hidden, x, y))
  claim 0 <= scene.points(mask, left, top, hidden) <= scene.visibility * total_weight(mask)

  weighed_is_between(mask, left, top, (x, y) => shown(scene, hidden, x, y), 0, scene.visibility)
}

pub proof fn unweighed_has_no_points(
  scene: Scene,
  mask: Mask,
  left: Int,
  top: Int,
  hidden: [Rect],
) {
  require every across in 0..mask.width {
    every down in 0..mask.height {
      weight(mask, across, down) == 0
        or is_in_any(hidden, left + across, top + down)
        or scene.clarity(left + across, top + down) == 0
    }
  }

  claim scene.points(mask, left, top, hidden) == 0

  points_are_shown(scene, hidden, mask, left, top)
}

// The credit line takes away the clarity that's under it.
pub proof fn line_hides_points(
  scene: Scene,
  protected: [Rect],
  line: Rect,
  mask: Mask,
  left: Int,
  top: Int,
) {
  spec under = layer_of(scene, :clarity, [line], [])

  require is_in_picture(scene, mask, left, top)
  require every y in line.y..line.y + line.height {
    every x in line.x..line.x + line.width { not is_in_any(protected, x, y) }
  }

  claim scene.points(mask, left, top, protected + [line])
    == scene.points(mask, left, top, protected) - under.points(mask, left, top)

  weighed_adds(
    mask,
    left,
    top,
    (x, y) => shown(scene, protected + [line], x, y),
    (x, y) => under.value(x, y),
    (x, y) => shown(scene, protected, x, y),
  )
  points_are_shown(scene, protected, mask, left, top)
  points_are_shown(scene, protected + [line], mask, left, top)
}

pub spec fn shown_on(scene: Scene, area: Rect, hidden: [Rect], x: Int, y: Int) -> Int {
  if is_inside(area, x, y) and not is_in_any(hidden, x, y) { scene.clarity(x, y) } else { 0 }
}

pub proof fn points_on_are_bounded(
  scene: Scene,
  area: Rect,
  mask: Mask,
  left: Int,
  top: Int,
  hidden: [Rect],
) {
  claim scene.points_on(area, mask, left, top, hidden)
    == weighed(mask, left, top, (x, y) => shown_on(scene, area, hidden, x, y))
  claim 0 <= scene.points_on(area, mask, left, top, hidden) <= 255 * 255 * mask.values.size

  weighed_is_between(mask, left, top, (x, y) => shown_on(scene, area, hidden, x, y), 0, 255)
  weight_is_within_coverage(mask)
}

// `inside` is the part of `area` that's in the picture.
pub proof fn clarity_is_points_on(
  scene: Scene,
  area: Rect,
  inside: Rect,
  hidden: [Rect],
  mask: Mask,
  left: Int,
  top: Int,
) {
  spec layer = layer_of(scene, :clarity, [inside], hidden)

  require is_in_picture(scene, mask, left, top)
  require inside == area.shared_with(Rect {
    x: 0,
    y: 0,
    width: scene.picture.width,
    height: scene.picture.height,
  })

  claim layer.points(mask, left, top) == scene.points_on(area, mask, left, top, hidden)

  prove every x in left..left + mask.width {
    every y in top..top + mask.height { layer.value(x, y) == shown_on(scene, area, hidden, x, y) }
  } by {
    prove is_in_any([inside], x, y) == is_inside(area, x, y)
  }
}

// On an area, the credit line takes away what's earned on the part that they share.
pub proof fn line_hides_points_on(
  scene: Scene,
  area: Rect,
  protected: [Rect],
  line: Rect,
  mask: Mask,
  left: Int,
  top: Int,
) {
  spec under = area.shared_with(line)

  claim scene.points_on(area, mask, left, top, protected + [line])
    == scene.points_on(area, mask, left, top, protected)
      - scene.points_on(under, mask, left, top, protected)

  weighed_adds(
    mask,
    left,
    top,
    (x, y) => shown_on(scene, area, protected + [line], x, y),
    (x, y) => shown_on(scene, under, protected, x, y),
    (x, y) => shown_on(scene, area, protected, x, y),
  )
  points_on_are_bounded(scene, area, mask, left, top, protected)
  points_on_are_bounded(scene, under, mask, left, top, protected)
  points_on_are_bounded(scene, area, mask, left, top, protected + [line])
}

pub proof fn calm_line_has_best_points(scene: Scene, mask: Mask, left: Int, top: Int) {
  require every y in top..top + mask.height {
    every x in left..left + mask.width { scene.clarity(x, y) == scene.visibility }
  }

  claim scene.points(mask, left, top, []) == scene.visibility * total_weight(mask)

  weighed_is_between(
    mask,
    left,
    top,
    (x, y) => shown(scene, [], x, y),
    scene.visibility,
    scene.visibility,
  )
  points_are_shown(scene, [], mask, left, top)
}

// The weight of the part of a mask that's in `area`, counting only the mask's rows above `bottom`.
pub spec fn weight_in(area: Rect, mask: Mask, left: Int, top: Int, bottom: Int) -> Int {
  block_weight(
    mask,
    within(area.x - left, mask.width),
    within(area.x + area.width - left, mask.width),
    within(area.y - top, mask.height),
    bottom,
  )
}

pub spec fn within(position: Int, size: Int) -> Int { max(min(position, size), 0) }

pub spec fn clear_weight(area: Rect, mask: Mask, left: Int, top: Int) -> Int {
  weight_in(area, mask, left, top, within(area.y + area.height - top, mask.height))
}

pub proof fn weight_in_is_bounded(area: Rect, mask: Mask, left: Int, top: Int, bottom: Int) {
  claim if bottom <= mask.height {
    0 <= weight_in(area, mask, left, top, bottom) <= 255 * mask.values.size
  }
}

pub proof fn no_rows_have_no_weight(area: Rect, mask: Mask, left: Int, top: Int) {
  require top >= area.y + area.height or top + mask.height <= area.y
  claim clear_weight(area, mask, left, top) == 0
}

// Where all of the visibility is reached, the points only depend on the weights.
pub proof fn clear_points(scene: Scene, area: Rect, mask: Mask, left: Int, top: Int) {
  spec layer = layer_of(scene, :visibility, [area], [])

  require area.y + area.height <= scene.picture.height

  claim layer.points(mask, left, top) == scene.visibility * clear_weight(area, mask, left, top)

  (from, to) = (within(area.x - left, mask.width), within(area.x + area.width - left, mask.width))
  (first, end) =
    (within(area.y - top, mask.height), within(area.y + area.height - top, mask.height))
  prove every across in 0..mask.width {
    column(mask, left, top, across, mask.height, (x, y) => layer.value(x, y))
      == if from <= across < to {
        scene.visibility * column_weight(mask, across, first, end)
      } else {
        0
      }
  } by {
    prove every down in 0..mask.height {
      layer.value(left + across, top + down)
        == if from <= across < to and first <= down < end { Int(scene.visibility) } else { 0 }
    }

    prove every rows in 0..=mask.height {
      column(mask, left, top, across, rows, (x, y) => layer.value(x, y))
        == if from <= across < to {
          scene.visibility * column_weight(mask, across, first, max(min(rows, end), first))
        } else {
          0
        }
    } by {
      prove rows <= first
        or column_weight(mask, across, first, rows)
          == column_weight(mask, across, first, rows - 1) + weight(mask, across, rows - 1)
    }
  }

  prove every count in 0..=mask.width {
    columns(mask, left, top, count, (x, y) => layer.value(x, y))
      == scene.visibility * block_weight(mask, from, max(min(count, to), from), first, end)
  }
}
