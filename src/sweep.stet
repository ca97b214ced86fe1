// Works out the shortfall, which is how much of the visibility can't be reached at each pixel, for
// a block of rows at a time. It's 0 wherever the picture is calm.

import ./image { Picture }
import ./patch { Patch, Rows }
import ./pivot { Pivots, Samples }
import ./pixel { Strength }
import ./rect { Rect }
import ./scan { Row, Scan, halo }
import ./vector { Vector, is_zero, lanes, load, store, vector_of }

pub type Sweep {
  area: Rect,
  block_height: Rows,
  pivots: Pivots,
  strength: Strength,
  scan: Scan,
  next_y: Size,
  seen: List<Seen>,
  pub shortfall: Patch,
  // These are only taken while the pivot isn't known.
  pub readonly samples: Samples = Samples {},
}

// Which of a tile's columns fall short in the latest block, and which do so where the ink isn't
// known.
type Seen { shortfall: Vector = [0; 64], doubt: Vector = [0; 64] }

pub fn Sweep.new(
  picture: Picture,
  area: Rect,
  block_height: Rows,
  pivots: Pivots,
  strength: Strength,
) -> Sweep {
  Sweep {
    area,
    block_height,
    pivots,
    strength,
    scan: Scan.new(picture.width, picture.height, area),
    next_y: area.y,
    seen: List.filled(area.width.ceil_div(lanes), Seen {}),
    shortfall: Patch.new(area, min(block_height, area.height)),
  }
}

// Moves `shortfall` down to the area's next block, or returns false if there's none. Its lanes to
// the right of the area mean nothing.
pub simd fn Sweep.advance(edit self, picture: Picture) -> Bool {
  top = @next_y
  if top == @area.bottom() { return false }

  @next_y = min(top + @block_height, @area.bottom())
  @shortfall.move_to(top, @next_y - top)
  @seen.fill(Seen {})
  start = @area.x - halo
  for y in top..@next_y {
    @scan.advance((wanted, edit row) => {
      scan.find_brightness(edit row, picture.rgb, wanted * picture.width + start)
    })

    row = @scan.row()
    find_shortfall(edit @shortfall.row(y - top), edit @seen, row, @pivots, @strength)
    if y % pivot.spacing == 0 and @pivots.low < @pivots.high {
      @samples.add_row(row.backdrop, @area.width)
    }
  }

  for tile, edit seen in @seen {
    width = u8(min(@area.width - lanes * tile, lanes))
    seen = Seen {
      shortfall: vector_of(k => if u8(k) < width { seen.shortfall[k] } else { 0 }),
      doubt: vector_of(k => if u8(k) < width { seen.doubt[k] } else { 0 }),
    }

    @shortfall.set_live(tile, not is_zero(seen.shortfall))
  }

  true
}

// Whether a tile's shortfall might be less than it seems, once the pivot is known.
pub inline fn Sweep.is_in_doubt(self, tile: Size) -> Bool { not is_zero(@seen[tile].doubt) }

// Where the ink depends on the pivot, this takes the one that would show less. So a shortfall of 0
// is right whatever the pivot is.
inline fn find_shortfall(
  edit shortfall: [u8],
  edit seen: [Seen],
  row: Row,
  pivots: Pivots,
  strength: Strength,
) {
  require shortfall.size == lanes * seen.size, row.brightness.size == shortfall.size

  for tile, edit so_far in seen {
    at = lanes * tile
    (brightness, backdrop) = (load(row.brightness, at), load(row.backdrop, at))
    texture = load(row.texture, at)
    room = vector_of(k => {
      to_white = if backdrop[k] < pivots.high { ~brightness[k] } else { 255 }
      if backdrop[k] < pivots.low { to_white } else { min(to_white, brightness[k]) }
    })

    reach = vector.widened(k => pixel.reach(room[k], strength.max_opacity))
    short = vector_of(k => pixel.shortfall(reach[k], texture[k], strength.visibility))
    store(edit shortfall, at, short)
    so_far = Seen {
      shortfall: vector_of(k => so_far.shortfall[k] | short[k]),
      doubt: vector_of(k => {
        if (pivots.low <= backdrop[k]) & (backdrop[k] < pivots.high) {
          so_far.doubt[k] | short[k]
        } else {
          so_far.doubt[k]
        }
      }),
    }
  }
}
