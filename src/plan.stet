// Covers some of a picture's tiles with a few rectangles, which can be worked on side by side.

import ./glance { cell }
import ./image { Side }
import ./rect { Rect }
import ./scan
import ./vector { lanes }

// A flag for each tile of each row of cells.
pub data Flags { width: Side, height: Side, values: List<Bool> }

inline fn Flags.tiles(self) -> Side { @width.ceil_div(lanes) }

// `area` has to be inside the picture.
pub fn Flags.any_in(self, area: Rect) -> Bool {
  for row in area.y / cell..area.bottom().ceil_div(cell) {
    if @values.chunk(row, @tiles())[area.x / lanes..area.right().ceil_div(lanes)].has(true) {
      return true
    }
  }

  false
}

// Rectangles that don't overlap, and hold all the flagged tiles, with the largest first. A strip
// grows downward for as long as that saves work, or until it's one thread's share.
pub fn Flags.cover(self) -> List<Rect> {
  (tiles, rows) = (@tiles(), @height.ceil_div(cell))
  total = @values.count(flag => flag) * lanes * cell
  if total == 0 { return [] }

  share = total.ceil_div(scan.band_count(total))
  var areas = List<Rect>(), strip = List.filled(tiles, false), top: Size = 0
  while top < rows {
    strip.copy_from(@values.chunk(top, tiles))
    var bottom = top + 1, flagged = strip.count(flag => flag), held = flagged
    while flagged > 0 and bottom < rows and held * lanes * cell < share {
      next = @values.chunk(bottom, tiles)
      var in_next = 0, in_both = 0
      for tile in 0..tiles {
        in_next += Int(next[tile])
        in_both += Int(next[tile] & strip[tile])
      }

      // The tiles that joining would sweep for nothing, against those that it would save warming
      // up.
      wasted = (in_next - in_both) * (bottom - top) + (flagged - in_both)
      if wasted > in_both * warm_up_cells { break }

      for tile in 0..tiles { strip[tile] |= next[tile] }
      (bottom, flagged, held) = (bottom + 1, flagged + in_next - in_both, held + in_next)
    }

    y = cell * top
    add_runs(edit areas, strip, Rect {
      x: 0,
      y,
      width: @width,
      height: min(cell * bottom, @height) - y,
    })

    top = bottom
  }

  areas.sorted_by(area => -scan.cost(area))
}

// About what it costs to start another strip, in rows of cells.
const warm_up_cells = 4

// A run takes in a short gap, which costs less to sweep than to skip.
fn add_runs(edit areas: List<Rect>, flags: [Bool], strip: Rect) {
  first = areas.size
  for tile, flag in flags {
    if not flag { continue }

    (x, right) = (lanes * tile, min(lanes * (tile + 1), strip.width))
    if areas.size > first and edit areas.last() is some(run) and x - run.right() <= 2 * lanes {
      run.width = right - run.x
    } else {
      areas.push(Rect { ..strip, x, width: right - x })
    }
  }
}
