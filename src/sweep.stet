// Works out the shortfall, which is how much of the visibility can't be reached at each pixel, for
// a block of rows at a time. It's 0 wherever the picture is calm.

import ./image { Picture }
import ./patch { Patch, Rows }
import ./pivot { Pivots, Samples }
import ./pixel { Strength }
import ./rect { Rect }
import ./scan { Pixels, Scan, Source }
import ./vector { Vector, is_zero, lanes, load, store, vector_of }

pub type Sweep {
  area: Rect,
  block_height: Rows,
  pivots: Pivots,
  strength: Strength,
  scan: Scan,
  next_y: Size,
  seen: List<Seen>,
  pub shortfall: Patch,
  // These are only taken while the pivot isn't known.
  pub readonly samples: Samples = Samples {},
}

// Which of a tile's columns fall short in the latest block, and which do so where the ink isn't
// known.
type Seen { shortfall: Vector = [0; 64], doubt: Vector = [0; 64] }

pub fn Sweep.new(
  picture: Picture,
  area: Rect,
  block_height: Rows,
  pivots: Pivots,
  strength: Strength,
) -> Sweep {
  Sweep {
    area,
    block_height,
    pivots,
    strength,
    scan: Scan.new(picture.width, picture.height, area),
    next_y: area.y,
    seen: List.filled(area.width.ceil_div(lanes), Seen {}),
    shortfall: Patch.new(area, min(block_height, area.height)),
  }
}

// Moves `shortfall` down to the area's next block, or returns false if there's none. Its lanes to
// the right of the area mean nothing.
pub simd fn Sweep.advance(edit self, picture: Picture) -> Bool {
  top = @next_y
  if top == @area.bottom() { return false }

  @next_y = min(top + @block_height, @area.bottom())
  @shortfall.move_to(top, @next_y - top)
  @seen.fill(Seen {})
  source = Source { rgb: picture.rgb, top: 0, bottom: picture.height }
  (pivots, strength) = (@pivots, @strength)
  edit seen_in = @seen[..]
  for y in top..@next_y {
    edit row = @shortfall.row(y - top)
    @scan.advance(source, pixels => {
      shortfall = shortfall_of(pixels, pivots, strength)
      store(edit row, pixels.at, shortfall)
      seen_in[pixels.at / lanes].add(shortfall, pixels.backdrop, pivots)
    })

    if y % pivot.spacing == 0 and pivots.low < pivots.high {
      @samples.add_row(@scan.backdrop_row(), @area.width)
    }
  }

  for tile, edit seen in @seen {
    width = u8(min(@area.width - lanes * tile, lanes))
    seen = Seen {
      shortfall: vector_of(k => if u8(k) < width { seen.shortfall[k] } else { 0 }),
      doubt: vector_of(k => if u8(k) < width { seen.doubt[k] } else { 0 }),
    }

    @shortfall.set_live(tile, not is_zero(seen.shortfall))
  }

  true
}

// Whether a tile's shortfall might be less than it seems, once the pivot is known.
pub inline fn Sweep.is_in_doubt(self, tile: Size) -> Bool { not is_zero(@seen[tile].doubt) }

// Where the ink depends on the pivot, this takes the one that would show less. So a shortfall of 0
// is right whatever the pivot is.
inline fn shortfall_of(pixels: Pixels, pivots: Pivots, strength: Strength) -> Vector {
  Pixels { brightness, backdrop, texture, .. } = pixels
  room = vector_of(k => {
    to_white = if backdrop[k] < pivots.high { ~brightness[k] } else { 255 }
    if backdrop[k] < pivots.low { to_white } else { min(to_white, brightness[k]) }
  })

  reach = vector.widened(k => pixel.reach(room[k], strength.max_opacity))
  vector_of(k => pixel.shortfall(reach[k], texture[k], strength.visibility))
}

inline fn Seen.add(edit self, shortfall: Vector, backdrop: Vector, pivots: Pivots) {
  @shortfall = vector_of(k => @shortfall[k] | shortfall[k])
  @doubt = vector_of(k => {
    is_undecided = (pivots.low <= backdrop[k]) & (backdrop[k] < pivots.high)
    @doubt[k] | if is_undecided { shortfall[k] } else { 0 }
  })
}
