// The positions that the search tries. Each list is in the order that settles a tie.

import ./image { Mask, Side }
import ./options { Options }
import ./rect { Rect }

// How far the grid has slid across and down, in eighths of the room that it has to slide in.
pub data Shift { across: Eighths, down: Eighths }
pub type Eighths = Int where 0 <= it <= 8

// The most central come first, since a central mark is the hardest to crop away.
pub const shifts: List<Shift> = List
  .filled_by(81, index => Shift { across: index % 9, down: index / 9 })
  .sorted_by(shift => (shift.across - 4).pow(2) + (shift.down - 4).pow(2))

// Whether the copies fit in the picture without overlapping.
pub fn grid_fits(width: Side, height: Side, mark: Mask, options: Options) -> Bool {
  mark.width <= width / options.columns and mark.height <= height / options.rows
}

// Where each copy goes, in reading order.
pub fn grid(width: Side, height: Side, mark: Mask, options: Options, shift: Shift) -> List<Rect> {
  require grid_fits(width, height, mark, options)

  var areas = List<Rect>()
  for row in 0..options.rows {
    y = position(height, mark.height, options.rows, row, shift.down)
    for column in 0..options.columns {
      x = position(width, mark.width, options.columns, column, shift.across)
      areas.push(Rect { x, y, width: mark.width, height: mark.height })
    }
  }

  areas
}

// Where copy `index` of `count` starts, along a side of the picture that's `span` long.
fn position(span: Side, length: Side, count: Side, index: Size, shift: Eighths) -> Size {
  require index < count, length <= span / count
  claim result + length <= span

  pitch = span / count
  slack = span - (count - 1) * pitch - length
  index * pitch + slack * shift / 8
}

// The right, left and middle of the bottom edge, and then of the top edge.
pub fn credit_spots(width: Side, height: Side, credit: Mask, margin: Size) -> List<Rect> {
  require credit.width <= width, credit.height <= height
  claim every spot in result {
    spot.is_within(width, height) and spot.width == credit.width and spot.height == credit.height
  }

  (spare_width, spare_height) = (width - credit.width, height - credit.height)
  (left, top) = (min(margin, spare_width / 2), min(margin, spare_height / 2))

  var spots = List<Rect>()
  for y in [spare_height - top, top] {
    for x in [spare_width - left, left, spare_width / 2] {
      spots.push(Rect { x, y, width: credit.width, height: credit.height })
    }
  }

  spots
}
