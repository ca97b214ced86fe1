// A few rows of values, one for each pixel, to be weighed against a mask. They're mostly 0, so the
// patch notes which of its tiles, which are a vector wide, have anything in them.

import ./rect { Rect }
import ./vector { lanes, load, store, vector_of }

pub const max_rows = 32
pub type Rows = Size where it <= max_rows

// There's an empty tile before each row, and after the last, so a vector may hang over either side.
pub type Patch {
  pub readonly x: Size,
  pub readonly y: Size,
  pub readonly rows: Rows,
  pub readonly tiles: Size,
  pub readonly values: List<u8>,
  is_live: List<Bool>,
}

// An empty patch on the top rows of `area`.
pub fn Patch.new(area: Rect, rows: Rows) -> Patch {
  tiles = area.width.ceil_div(lanes)
  Patch {
    x: area.x,
    y: area.y,
    rows,
    tiles,
    values: List.filled(lanes * (rows * (tiles + 1) + 1), u8(0)),
    is_live: List.filled(tiles + 3, false),
  }
}

// The caller then has to fill each row, and say which tiles are live.
pub fn Patch.move_to(edit self, y: Size, rows: Rows) { (@y, @rows) = (y, rows) }

pub fn Patch.area(self) -> Rect { Rect { x: @x, y: @y, width: lanes * @tiles, height: @rows } }

pub inline fn Patch.stride(self) -> Size { lanes * (@tiles + 1) }

pub inline fn Patch.row(self, index: Size) -> edit [u8] {
  @values[index * @stride() + lanes..][..lanes * @tiles]
}

pub inline fn Patch.set_live(edit self, tile: Size, is_live: Bool) { @is_live[tile + 1] = is_live }

pub fn Patch.is_empty(self) -> Bool { not @is_live.has(true) }

// Where in a row the vector that starts at the picture's `x` is. If it misses the patch, that's an
// empty tile.
pub inline fn Patch.offset_of(self, x: Int) -> Size { (x - @x + lanes).clamp(0, @stride()) }

// Whether the vector at that offset might have anything in it, in any row.
pub inline fn Patch.is_live_at(self, offset: Size) -> Bool {
  @is_live[offset / lanes] | @is_live[offset / lanes + 1]
}

// Sets the pixels that are in `area`.
pub fn Patch.fill(edit self, area: Rect, value: u8) {
  part = area.overlap(@area()) else return
  (left, right) = (part.x - @x, part.right() - @x)
  for y in part.y..part.bottom() { @row(y - @y)[left..right].fill(value) }
  if value > 0 {
    @is_live[left / lanes + 1..right.ceil_div(lanes) + 1].fill(true)
  }
}

// Whether the tiles that `area` touches might have anything in them.
pub fn Patch.is_live_in(self, area: Rect) -> Bool {
  part = area.overlap(@area()) else return false
  @is_live[(part.x - @x) / lanes + 1..(part.right() - @x).ceil_div(lanes) + 1].has(true)
}

// Empties the tiles that aren't kept.
pub fn Patch.retain(edit self, is_kept: fn(Size) -> Bool) {
  for tile in 0..@tiles {
    if @is_live[tile + 1] and not is_kept(tile) { @empty(tile) }
  }
}

simd fn Patch.empty(edit self, tile: Size) {
  @set_live(tile, false)
  for index in 0..@rows { store(edit @row(index), lanes * tile, [0; 64]) }
}

// Replaces the first `width` values of each row with what they lack of `limit`, and the rest
// with 0.
pub simd fn Patch.subtract_from(edit self, limit: u8, width: Size) {
  for tile in 0..@tiles {
    @set_live(tile, true)
    kept = u8(min(width - lanes * tile, lanes))
    for index in 0..@rows {
      edit row = @row(index)
      values = load(row, lanes * tile)
      store(edit row, lanes * tile, vector_of(k => if u8(k) < kept {
        limit - values[k]
      } else {
        0
      }))
    }
  }
}
