// A few rows of values, one for each pixel, to be weighed against a mask. They're mostly 0, so the
// patch notes which of its tiles, which are a vector wide, have anything in them.

import ./rect { Rect }
import ./vector { Vector, lanes, vector_of }

pub const max_rows = 32
pub type Rows = Size where it <= max_rows

// Each value is stored less this, since the dot product is fastest if one side's bytes are signed.
pub const bias = 128
const nothing: i8 = -bias

// There's an empty tile before each row, and after the last, so a vector may hang over either side.
pub type Patch {
  pub readonly x: Size,
  pub readonly y: Size,
  pub readonly rows: Rows,
  pub readonly tiles: Size,
  pub readonly biased: List<i8>,
  is_live: List<Bool>,
}

// Moves one patch down over `area`. It starts empty, and then keeps whatever `visit` leaves in it.
pub inline fn each_block(area: Rect, visit: fn(edit Patch)) {
  block_height = area.height.ceil_div(area.height.ceil_div(max_rows))
  var block = Patch.new(Rect { ..area, height: block_height })
  for y in area.y..area.bottom() by block_height {
    (block.y, block.rows) = (y, min(block_height, area.bottom() - y))
    visit(edit block)
  }
}

pub fn Patch.new(area: Rect) -> Patch {
  tiles = area.width.ceil_div(lanes)
  Patch {
    x: area.x,
    y: area.y,
    rows: area.height,
    tiles,
    biased: List.filled(lanes * (area.height * (tiles + 1) + 1), nothing),
    is_live: List.filled(tiles + 3, false),
  }
}

pub fn Patch.area(self) -> Rect { Rect { x: @x, y: @y, width: lanes * @tiles, height: @rows } }

pub inline fn Patch.stride(self) -> Size { lanes * (@tiles + 1) }

pub inline fn Patch.row(self, index: Size) -> edit [i8] {
  @biased[index * @stride() + lanes..][..lanes * @tiles]
}

pub inline fn read_from(row: [i8], at: Size) -> Vector {
  require at + lanes <= row.size

  vector_of(k => u8(Int(row[at + k]) + bias))
}

pub inline fn write_to(edit row: [i8], at: Size, values: Vector) {
  require at + lanes <= row.size

  for k in 0..64 { row[at + k] = i8(Int(values[k]) - bias) }
}

// This has to follow any change that's made through `row`.
pub inline fn Patch.find_live_tiles(edit self) {
  for tile in 0..@tiles {
    var seen = [u8(0); 64]
    for index in 0..@rows {
      values = read_from(@biased, index * @stride() + lanes * (tile + 1))
      seen = vector_of(k => seen[k] | values[k])
    }

    @is_live[tile + 1] = not vector.is_zero(seen)
  }
}

pub fn Patch.is_empty(self) -> Bool { not @is_live.has(true) }

// Where in a row the vector that starts at the picture's `x` is. If it misses the patch, that's an
// empty tile.
pub inline fn Patch.offset_of(self, x: Int) -> Size { (x - @x + lanes).clamp(0, @stride()) }

// Whether the vector at that offset might have anything in it, in any row.
pub inline fn Patch.is_live_at(self, offset: Size) -> Bool {
  @is_live[offset / lanes] | @is_live[offset / lanes + 1]
}

// Sets the pixels that are in `area`.
pub fn Patch.fill(edit self, area: Rect, value: u8) {
  part = area.overlap(@area()) else return
  (left, right) = (part.x - @x, part.right() - @x)
  for y in part.y..part.bottom() { @row(y - @y)[left..right].fill(i8(Int(value) - bias)) }
  if value > 0 {
    @is_live[left / lanes + 1..right.ceil_div(lanes) + 1].fill(true)
  }
}

// Replaces the first `width` values of each row with what they lack of `limit`, and the rest
// with 0.
pub simd fn Patch.subtract_from(edit self, limit: u8, width: Size) {
  for tile in 0..@tiles {
    @is_live[tile + 1] = true
    kept = u8(min(width - lanes * tile, lanes))
    for index in 0..@rows {
      edit row = @row(index)
      values = read_from(row, lanes * tile)
      write_to(edit row, lanes * tile, vector_of(k => if u8(k) < kept {
        limit - values[k]
      } else {
        0
      }))
    }
  }
}
