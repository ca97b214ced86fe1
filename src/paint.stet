// Blends a placement into the picture. Each row's coverage is put together first and blended once,
// so ink can't pile up beyond the ceiling.

import ./image { Mask, Picture }
import ./pixel { Strength }
import ./rect { Rect }
import ./search { Placement }
import ./survey { Survey }

// A run of this many pixels is skipped if nothing covers it.
const block_size = 64

pub fn paint(
  edit picture: Picture,
  survey: Survey,
  mark: Mask,
  credit: Mask,
  protected: [Rect],
  placement: Placement,
) {
  width = picture.width
  picture.rgb.parallel_chunks(3 * width, (start, edit row) => {
    y = start / (3 * width)

    var coverage = List.filled(width, u8(0))
    for each in placement.copies { lay(edit coverage, y, mark, each.area) }
    lay(edit coverage, y, credit, placement.credit.area)
    for area in protected { erase(edit coverage, y, area) }

    blend_row(
      edit row,
      coverage,
      survey.backdrop.row(y),
      survey.texture.row(y),
      survey.pivot,
      survey.strength,
    )
  })
}

// Puts a mask that's placed at `area` into row `y`, replacing whatever was there.
fn lay(edit coverage: [u8], y: Size, mask: Mask, area: Rect) {
  if area.y <= y < area.bottom() {
    coverage[area.x..area.right()].copy_from(mask.row(y - area.y))
  }
}

fn erase(edit coverage: [u8], y: Size, area: Rect) {
  row = Rect { x: 0, y, width: coverage.size, height: 1 }
  if area.overlap(row) is some(span) { coverage[span.x..span.right()].fill(0) }
}

simd fn blend_row(
  edit rgb: [u8],
  coverage: [u8],
  backdrop: [u8],
  texture: [u8],
  pivot: u8,
  strength: Strength,
) {
  require rgb.size == 3 * coverage.size,
    backdrop.size == coverage.size,
    texture.size == coverage.size

  for start in 0..coverage.size by block_size {
    end = min(start + block_size, coverage.size)
    if is_blank(coverage[start..end]) { continue }

    for x in start..end {
      (red, green, blue) = (rgb[3 * x], rgb[3 * x + 1], rgb[3 * x + 2])
      ink = pixel.ink(backdrop[x], pivot)
      room = pixel.distance(pixel.brightness(red, green, blue), ink)
      alpha = pixel.fade(pixel.opacity(room, texture[x], strength), coverage[x])
      rgb[3 * x] = pixel.blend(red, ink, alpha)
      rgb[3 * x + 1] = pixel.blend(green, ink, alpha)
      rgb[3 * x + 2] = pixel.blend(blue, ink, alpha)
    }
  }
}

inline fn is_blank(coverage: [u8]) -> Bool {
  var highest: u8 = 0
  for value in coverage { highest = max(highest, value) }
  highest == 0
}
