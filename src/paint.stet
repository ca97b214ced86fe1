// Blends a placement into the picture. Each row's coverage is put together first and blended once,
// so ink can't pile up beyond the ceiling.

import ./image { Mask, Picture }
import ./pixel { Strength }
import ./rect { Rect }
import ./search { Imprint, Placement }
import ./survey { Survey }

// A run of this many pixels is skipped if nothing covers it.
const block_size = 64

spec fn covers(mask: Mask, area: Rect, x: Int, y: Int) -> Bool {
  0 <= x - area.x < mask.width
    and 0 <= y - area.y < mask.height
    and mask.at(x - area.x, y - area.y) > 0
}

// The credit line or a copy of the mark covers the pixel, and it isn't protected.
pub spec fn may_change(
  x: Int,
  y: Int,
  mark: Mask,
  copies: [Imprint],
  credit: Mask,
  line: Imprint,
  protected: [Rect],
) -> Bool {
  (covers(credit, line.area, x, y) or any each in copies { covers(mark, each.area, x, y) })
    and every area in protected { not area.contains(x, y) }
}

pub fn paint(
  edit picture: Picture,
  survey: Survey,
  mark: Mask,
  credit: Mask,
  protected: [Rect],
  placement: Placement,
) {
  claim picture.width == old picture.width and picture.height == old picture.height
  claim every at in 0..picture.rgb.size {
    pixel.is_within_opacity((old picture).rgb[at], picture.rgb[at], survey.strength.max_opacity)
  }

  claim every at in 0..picture.rgb.size {
    picture.rgb[at] == (old picture).rgb[at]
      or may_change(
        at % (3 * picture.width) / 3,
        at / (3 * picture.width),
        mark,
        placement.copies,
        credit,
        placement.credit,
        protected,
      )
  }

  width = picture.width
  picture.rgb.parallel_chunks(3 * width, (start, edit row) => {
    y = start / (3 * width)
    coverage = row_coverage(width, y, mark, credit, protected, placement)
    blend_row(
      edit row,
      coverage,
      survey.backdrop.row(y),
      survey.texture.row(y),
      survey.pivot,
      survey.strength,
    )
  })
}

fn row_coverage(
  width: Size,
  y: Size,
  mark: Mask,
  credit: Mask,
  protected: [Rect],
  placement: Placement,
) -> List<u8> {
  claim result.size == width
  claim every x in 0..width {
    result[x] == 0 or may_change(x, y, mark, placement.copies, credit, placement.credit, protected)
  }

  var coverage = List.filled(width, u8(0))
  for each in placement.copies { lay(edit coverage, y, mark, each.area) }
  lay(edit coverage, y, credit, placement.credit.area)
  for area in protected { erase(edit coverage, y, area) }
  coverage
}

// Puts a mask that's placed at `area` into row `y`, replacing whatever was there.
fn lay(edit coverage: [u8], y: Size, mask: Mask, area: Rect) {
  claim every x in 0..coverage.size {
    coverage[x] == (old coverage)[x] or coverage[x] == 0 or covers(mask, area, x, y)
  }

  if area.y <= y < area.bottom() {
    coverage[area.x..area.right()].copy_from(mask.row(y - area.y))
  }
}

fn erase(edit coverage: [u8], y: Size, area: Rect) {
  claim every x in 0..coverage.size {
    coverage[x] == if area.contains(x, y) { 0 } else { (old coverage)[x] }
  }

  row = Rect { x: 0, y, width: coverage.size, height: 1 }
  if area.overlap(row) is some(span) { coverage[span.x..span.right()].fill(0) }
}

simd fn blend_row(
  edit rgb: [u8],
  coverage: [u8],
  backdrop: [u8],
  texture: [u8],
  pivot: u8,
  strength: Strength,
) {
  require rgb.size == 3 * coverage.size,
    backdrop.size == coverage.size,
    texture.size == coverage.size
  claim every at in 0..rgb.size {
    pixel.is_within_opacity((old rgb)[at], rgb[at], strength.max_opacity)
  }

  claim every at in 0..rgb.size { coverage[at / 3] > 0 or rgb[at] == (old rgb)[at] }

  for start in 0..coverage.size by block_size {
    end = min(start + block_size, coverage.size)
    if is_blank(coverage[start..end]) { continue }

    for x in start..end {
      (red, green, blue) = (rgb[3 * x], rgb[3 * x + 1], rgb[3 * x + 2])
      ink = pixel.ink(backdrop[x], pivot)
      room = pixel.distance(pixel.brightness(red, green, blue), ink)
      alpha = pixel.fade(pixel.opacity(room, texture[x], strength), coverage[x])
      rgb[3 * x] = pixel.blend(red, ink, alpha)
      rgb[3 * x + 1] = pixel.blend(green, ink, alpha)
      rgb[3 * x + 2] = pixel.blend(blue, ink, alpha)
    }
  }
}

inline fn is_blank(coverage: [u8]) -> Bool {
  var highest: u8 = 0
  for value in coverage { highest = max(highest, value) }
  highest == 0
}
