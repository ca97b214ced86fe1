// Encloses some of a picture's tiles in a few rectangles, which can be worked on side by side.

import ./glance { cell }
import ./image { Side }
import ./model
import ./rect { Rect }
import ./scan
import ./vector { lanes }

// A flag for each tile of each row of cells.
pub data Flags { width: Side, height: Side, values: List<Bool> }

inline fn Flags.tiles(self) -> Side { @width.ceil_div(lanes) }

pub spec fn Flags.is_full(self) -> Bool {
  @values.size == @tiles() * @height.ceil_div(cell) and @width * @height <= 1 << 48
}

pub spec fn Flags.is_set(self, tile: Int, row: Int) -> Bool {
  opaque
  @values.get(row * @tiles() + tile) == true
}

inline fn Flags.row(self, row: Size) -> [Bool] {
  proved require @is_full(), cell * row < @height
  claim result.size == @tiles() and every tile in 0..@tiles() { result[tile] == @is_set(tile, row) }

  @values.chunk(row, @tiles())
}

pub fn Flags.any_in(self, area: Rect) -> Bool {
  proved require @is_full(), area.is_part_of(@width, @height)
  claim result or every y in area.y..area.y + area.height {
    every x in area.x..area.x + area.width { not @is_set(x / lanes, y / cell) }
  }

  (first, end) = (area.x / lanes, area.right().ceil_div(lanes))
  for row in area.y / cell..area.bottom().ceil_div(cell) {
    if @row(row)[first..end].has(true) { return true }
  }

  false
}

// `area` is made of whole tiles, apart from any that the picture's edge cuts.
pub spec fn is_tiled(area: Rect, width: Int, height: Int) -> Bool {
  area.is_part_of(width, height) and (area.width % lanes == 0 or area.x + area.width == width)
}

// The flagged pixels above row `bottom` are all in the areas.
pub spec fn Flags.is_enclosed(self, areas: [Rect], bottom: Int) -> Bool {
  every y in 0..min(bottom, @height) {
    every x in 0..@width {
      if @is_set(x / lanes, y / cell) { model.is_in_any(areas, x, y) }
    }
  }
}

// Rectangles that don't overlap, and hold all the flagged tiles, with the largest first.
pub fn Flags.enclosing_areas(self) -> List<Rect> {
  proved require @is_full()
  claim every area in result { is_tiled(area, @width, @height) }
  claim rect.are_apart(result, 0)
  claim @is_enclosed(result, @height)

  total = @values.count(flag => flag) * lanes * cell
  if total == 0 { return [] }

  share = total.ceil_div(scan.band_count(total))
  var areas = List<Rect>(), strip = List.filled(@tiles(), false), top: Size = 0
  while cell * top < @height {
    invariant strip.size == @tiles()
    invariant every area in areas {
      is_tiled(area, @width, @height) and area.y + area.height <= cell * top
    }

    invariant rect.are_apart(areas, 0) and @is_enclosed(areas, cell * top)

    bottom = @grow(edit strip, top, share)
    y = cell * top
    runs = runs_of(strip, Rect { x: 0, y, width: @width, height: min(cell * bottom, @height) - y })
    prove @is_enclosed(areas + runs, cell * bottom)
    areas.extend(runs)
    top = bottom
  }

  areas.sorted_by(area => -scan.cost(area))
}

// Divides all of a picture into about equal shares for the threads.
pub fn bands(width: Side, height: Side) -> List<Rect> {
  proved require width * height <= 1 << 48
  claim every area in result { is_tiled(area, width, height) }
  claim rect.are_apart(result, 0)
  claim every y in 0..height {
    every x in 0..width { model.is_in_any(result, x, y) }
  }

  rows = height.ceil_div(scan.band_count(width * height))
  var areas = List<Rect>(), top: Size = 0
  while top < height {
    decreases height - top

    bottom = min(top + rows, height)
    areas.push(Rect { x: 0, y: top, width, height: bottom - top })
    top = bottom
  }

  areas
}

// Grows a strip down from row `top` for as long as that saves work, or until it's one thread's
// share. Returns the row below it.
fn Flags.grow(self, edit strip: [Bool], top: Size, share: Int) -> Size {
  proved require @is_full(), strip.size == @tiles(), cell * top < @height
  claim top < result <= @height.ceil_div(cell)
  claim every row in top..result {
    every tile in 0..strip.size {
      if @is_set(tile, row) { strip[tile] }
    }
  }

  strip.copy_from(@row(top))
  var bottom = top + 1, flagged = strip.count(flag => flag), held = flagged
  while flagged > 0 and cell * bottom < @height and held * lanes * cell < share {
    next = @row(bottom)
    var in_next = 0, in_both = 0
    for tile in 0..strip.size {
      in_next += Int(next[tile])
      in_both += Int(next[tile] & strip[tile])
    }

    // The tiles that joining would sweep for nothing, against those that it would save warming up.
    wasted = (in_next - in_both) * (bottom - top) + (flagged - in_both)
    if wasted > in_both * warm_up_cells { break }

    for tile in 0..strip.size { strip[tile] |= next[tile] }
    (bottom, flagged, held) = (bottom + 1, flagged + in_next - in_both, held + in_next)
  }

  bottom
}

// About what it costs to start another strip, in rows of cells.
const warm_up_cells = 4

// A run takes in a few calm tiles, which cost less to sweep than to skip.
fn runs_of(flags: [Bool], strip: Rect) -> List<Rect> {
  proved require flags.size == (strip.width + lanes - 1) / lanes, strip.y >= 0, strip.height >= 1
  claim every run in result { is_run_of(run, strip) }
  claim rect.are_apart(result, 0)
  claim every x in 0..strip.width {
    if flags[x / lanes] {
      any run in result { run.x <= x < run.x + run.width }
    }
  }

  var runs = List<Rect>(), tile: Size = 0
  while tile < flags.size {
    invariant every run in runs { is_run_of(run, strip) and run.x + run.width <= lanes * tile }

    if not flags[tile] {
      tile += 1
      continue
    }

    var end = tile + 1
    while flags[end..].first_items(3).has(true) { end += 1 }

    runs.push(Rect {
      ..strip,
      x: lanes * tile,
      width: min(lanes * end, strip.width) - lanes * tile,
    })

    tile = end
  }

  runs
}

spec fn is_run_of(run: Rect, strip: Rect) -> Bool {
  run.y == strip.y
    and run.height == strip.height
    and is_tiled(run, strip.width, strip.y + strip.height)
}
