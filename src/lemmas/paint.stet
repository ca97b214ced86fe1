// The lemmas that ../paint.stet relies on.

part of paint

proof fn stamp_keeps_ceiling(scene: Scene, overlay: Overlay, at: Int) {
  spec x = column_of(at, scene.picture.width)
  spec y = row_of(at, scene.picture.width)

  require 0 <= at < scene.picture.rgb.size

  claim 0 <= model.stamped(scene, overlay, at) <= 255
  claim pixel.is_within_opacity(
    scene.picture.rgb[at],
    u8(model.stamped(scene, overlay, at)),
    scene.max_opacity,
  )

  prove 0 <= scene.opacity(x, y) <= scene.max_opacity
  alpha = model.through_mask(scene.opacity(x, y), scene.room(x, y), overlay.coverage(x, y))
  prove model.stamped(scene, overlay, at)
    == model.mixed(scene.picture.rgb[at], scene.ink(x, y), alpha)
}

proof fn masked_may_change(
  x: Int,
  y: Int,
  mark: Mask,
  copies: [Imprint],
  credit: Mask,
  line: Imprint,
  protected: [Rect],
) {
  spec overlay = overlay_of(mark, copies, credit, line, protected)

  require 0 <= x <= 1 << 56, 0 <= y <= 1 << 56

  claim overlay.coverage(x, y) == 0 or may_change(x, y, mark, copies, credit, line, protected)
}

proof fn masked_is_in_region(job: Job, areas: [Rect], x: Int, y: Int) {
  require job.are_regions(areas)
  claim job.overlay().coverage(x, y) == 0 or any area in areas { is_inside(area, x, y) }
}

proof fn byte_is_in_rows(at: Int, width: Side, top: Int, bottom: Int) {
  require at >= 0
  claim (3 * width * top <= at < 3 * width * bottom) == (top <= row_of(at, width) < bottom)
  claim 0 <= column_of(at, width) < width
  claim column_of(at, width) == (at - 3 * width * row_of(at, width)) / 3
}

proof fn band_shows_picture(
  job: Job,
  rgb: [u8],
  top: Int,
  bottom: Int,
  area: Rect,
  from: Int,
  x: Int,
  y: Int,
) {
  spec at = 3 * ((y - top) * job.width + x)

  require job.is_unpainted(rgb, top, area, from), rgb.size == 3 * job.width * (bottom - top)
  require 0 <= top <= y < bottom <= job.height,
    max(from, area.y - halo) <= y < area.y + area.height + halo
  require max(area.x - halo, 0) <= x < min(area.x + area.width + halo, job.width)

  claim model.luma(rgb, at) == model.brightness(job.original, x, y)

  prove 0 <= at <= rgb.size - 3
}

// Nothing hides a credit line that's whole.
pub proof fn line_is_on_top(overlay: Overlay, width: Side, height: Side, x: Int, y: Int) {
  require promises.is_whole(overlay.line, overlay.credit, width, height, overlay.protected)
  require is_inside(overlay.line, x, y)
  claim overlay.coverage(x, y) == model.laid(overlay.credit, overlay.line, x, y)
}

pub proof fn solid_line_is_inked(scene: Scene, overlay: Overlay, at: Int) {
  spec x = column_of(at, scene.picture.width)
  spec y = row_of(at, scene.picture.width)

  require 0 <= at < scene.picture.rgb.size, scene.visibility >= 1
  require promises.is_whole(
    overlay.line, overlay.credit, scene.picture.width, scene.picture.height, overlay.protected,
  )

  claim 0 <= model.stamped(scene, overlay, at) <= 255
  claim if is_solid(overlay.credit, overlay.line, x, y) {
    pixel.reaches_opacity(
      scene.picture.rgb[at],
      u8(model.stamped(scene, overlay, at)),
      min(scene.visibility, scene.max_opacity),
    )
  }

  stamp_keeps_ceiling(scene, overlay, at)
  if is_solid(overlay.credit, overlay.line, x, y) {
    // A caller's shorter search needs this.
    line_is_on_top(overlay, scene.picture.width, scene.picture.height, x, y)
    prove overlay.coverage(x, y) == 255
    mul_monotonic(
      min(scene.visibility, scene.max_opacity),
      scene.opacity(x, y),
      scene.picture.rgb[at],
    )
  }
}
