// The lemmas that ../stencil.stet relies on.

part of stencil

// No other copy is over a pixel of this one.
pub proof fn copy_is_alone(overlay: Overlay, area: Rect, x: Int, y: Int) {
  require is_sound(overlay), overlay.copies.has(area), is_inside(area, x, y)
  claim overlay.mark_coverage(x, y) == model.laid(overlay.mark, area, x, y)
}
