// A few rows of values, one for each pixel, to be weighed against a mask. They're mostly 0, so the
// patch notes which of its tiles, which are a vector wide, have anything in them.

part lemmas/patch

import ./model
import ./rect { Rect }
import ./vector { Vector, lanes, vector_of }

pub const max_rows = 32
pub type Rows = Size where it <= max_rows

// Each value is stored less this, since the dot product is fastest if one side's bytes are signed.
pub const bias = 128
const nothing: i8 = -bias

// There's an empty tile before each row, and after the last, so a vector may hang over either side.
pub type Patch {
  pub readonly x: Size,
  pub readonly y: Size,
  pub readonly rows: Rows,
  pub readonly most_rows: Rows,
  pub readonly tiles: Size,
  pub readonly biased: List<i8>,
  is_live: List<Bool>,
}

// The value that's `offset` lanes into a row, counting the empty tile before it.
pub spec fn Patch.cell(self, row: Int, offset: Int) -> Int {
  claim 0 <= result <= 255

  if @biased.get(row * lanes * (@tiles + 1) + offset) is some(value) {
    Int(value) + bias
  } else {
    0
  }
}

// The value at a pixel of the picture.
pub spec fn Patch.value(self, x: Int, y: Int) -> Int {
  opaque

  claim 0 <= result <= 255
  claim @has_pixel(x, y) or result == 0

  if @has_pixel(x, y) { @cell(y - @y, x - @x + lanes) } else { 0 }
}

pub spec fn Patch.has_pixel(self, x: Int, y: Int) -> Bool {
  0 <= x - @x < lanes * @tiles and 0 <= y - @y < @rows
}

// The empty tiles are in place.
pub spec fn Patch.is_framed(self) -> Bool {
  @rows <= @most_rows
    and @biased.size == lanes * (@most_rows * (@tiles + 1) + 1)
    and @is_live.size == @tiles + 3
    and every row in 0..=@most_rows {
      every k in 0..64 { @cell(row, k) == 0 }
    }
}

// The tiles that aren't live have nothing in them.
pub spec fn Patch.is_marked(self) -> Bool {
  every row in 0..@rows {
    every offset in lanes..lanes * (@tiles + 1) {
      @cell(row, offset) == 0 or @is_live.get(offset / lanes) == true
    }
  }
}

pub spec fn Patch.is_sound(self) -> Bool {
  opaque
  @is_framed() and @is_marked()
}

pub spec fn Patch.is_placed_as(self, other: Patch) -> Bool {
  @x == other.x
    and @y == other.y
    and @rows == other.rows
    and @most_rows == other.most_rows
    and @tiles == other.tiles
    and @is_live.size == other.is_live.size
}

// An empty patch.
pub fn Patch.new(area: Rect) -> Patch {
  proved require area.x >= 0, area.y >= 0, area.height <= max_rows
  claim result.is_sound()
  claim result.x == area.x and result.y == area.y and result.rows == area.height == result.most_rows
  claim result.tiles == (area.width + lanes - 1) / lanes

  tiles = area.width.ceil_div(lanes)
  Patch {
    x: area.x,
    y: area.y,
    rows: area.height,
    most_rows: area.height,
    tiles,
    biased: List.filled(lanes * (area.height * (tiles + 1) + 1), nothing),
    is_live: List.filled(tiles + 3, false),
  }
}

// It keeps whatever values it had, so its rows have to be written again.
pub inline fn Patch.move_to(edit self, y: Size, rows: Rows) {
  proved require @is_framed(), rows <= @most_rows
  claim @is_framed() and @y == y and @rows == rows
  claim @x == old @x and @tiles == old @tiles and @most_rows == old @most_rows

  (@y, @rows) = (y, rows)
}

pub fn Patch.area(self) -> Rect { Rect { x: @x, y: @y, width: lanes * @tiles, height: @rows } }

pub inline fn Patch.stride(self) -> Size { lanes * (@tiles + 1) }

pub inline fn Patch.row(self, index: Size) -> edit [i8] {
  @biased[index * @stride() + lanes..][..lanes * @tiles]
}

pub inline fn read_from(row: [i8], at: Size) -> Vector {
  require at + lanes <= row.size
  claim every k in 0..64 { result[k] == Int(row[at + k]) + bias }

  vector_of(k => u8(Int(row[at + k]) + bias))
}

pub inline fn write_to(edit row: [i8], at: Size, values: Vector) {
  require at + lanes <= row.size
  claim every k in 0..row.size {
    row[k] == if at <= k < at + lanes { Int(values[k - at]) - bias } else { Int((old row)[k]) }
  }

  for k in 0..64 { row[at + k] = i8(Int(values[k]) - bias) }
}

pub inline fn Patch.vector_at(self, row: Size, offset: Size) -> Vector {
  proved require @is_framed(), row < @rows, offset <= lanes * (@tiles + 1)
  claim every k in 0..64 { result[k] == @cell(row, offset + k) }

  read_from(@biased, row * @stride() + offset)
}

// This has to follow any change that's made through `row`.
pub inline fn Patch.find_live_tiles(edit self) {
  proved require @is_framed()
  claim @is_sound() and @is_placed_as(old self) and @biased == old @biased

  for tile in 0..@tiles { @is_live[tile + 1] = not @is_clear_at(tile) }
}

inline fn Patch.is_clear_at(self, tile: Size) -> Bool {
  proved require @is_framed(), tile < @tiles
  claim if result {
    every row in 0..@rows {
      every offset in lanes * (tile + 1)..lanes * (tile + 2) { @cell(row, offset) == 0 }
    }
  }

  var seen = [u8(0); 64]
  for index in 0..@rows {
    invariant every row in 0..index {
      every offset in lanes * (tile + 1)..lanes * (tile + 2) {
        @cell(row, offset) == 0 or seen[offset - lanes * (tile + 1)] != 0
      }
    }

    values = @vector_at(index, lanes * (tile + 1))
    seen = vector_of(k => seen[k] | values[k])
  }

  vector.is_zero(seen)
}

pub fn Patch.is_empty(self) -> Bool {
  claim if result and @is_sound() {
    every y in @y..@y + @rows {
      every x in @x..@x + lanes * @tiles { @value(x, y) == 0 }
    }
  }

  not @is_live.has(true)
}

// Where in a row the vector that starts at the picture's `x` is. If it misses the patch, that's an
// empty tile.
pub inline fn Patch.offset_of(self, x: Int) -> Size {
  claim result == @offset(x)

  (x - @x + lanes).clamp(0, @stride())
}

pub spec fn Patch.offset(self, x: Int) -> Int { max(min(x - @x + lanes, lanes * (@tiles + 1)), 0) }

// Whether the vector that starts at the picture's `x` might have anything in it, in any row.
pub inline fn Patch.is_live_at(self, x: Int) -> Bool {
  proved require @is_sound()
  claim result or every y in @y..@y + @rows {
    every k in 0..64 { @value(x + k, y) == 0 }
  }

  tile = @offset_of(x) / lanes
  @is_live[tile] | @is_live[tile + 1]
}

// Sets the pixels that are in `area`.
pub fn Patch.fill(edit self, area: Rect, value: u8) {
  proved require @is_sound()
  claim @is_sound() and @is_placed_as(old self)
  claim every y in @y..@y + @rows {
    every x in @x..@x + lanes * @tiles {
      @value(x, y) == if model.is_inside(area, x, y) { value } else { (old self).value(x, y) }
    }
  }

  part = area.overlap(@area()) else return
  (left, right) = (part.x - @x, part.right() - @x)
  for index in part.y - @y..part.bottom() - @y {
    invariant @is_framed() and @is_placed_as(old self) and @is_live == old @is_live
    invariant every row in 0..@rows {
      every offset in 0..lanes * (@tiles + 1) {
        @cell(row, offset)
          == if part.y - @y <= row < index and left <= offset - lanes < right {
            value
          } else {
            (old self).cell(row, offset)
          }
      }
    }

    @row(index)[left..right].fill(i8(Int(value) - bias))
  }

  if value > 0 {
    @is_live[left / lanes + 1..right.ceil_div(lanes) + 1].fill(true)
  }

  prove every y in @y..@y + @rows {
    every x in @x..@x + lanes * @tiles {
      @value(x, y) == if model.is_inside(area, x, y) { value } else { (old self).value(x, y) }
    }
  } by {
    prove (old self).value(x, y) == (old self).cell(y - @y, x - @x + lanes)
  }
}

// Replaces the first `width` values of each row with what they lack of `limit`, and the rest
// with 0.
pub simd fn Patch.subtract_from(edit self, limit: u8, width: Size) {
  proved require @is_sound(), @tiles == (width + lanes - 1) / lanes
  proved require every y in @y..@y + @rows {
    every x in @x..@x + width { @value(x, y) <= limit }
  }

  claim @is_sound() and @is_placed_as(old self)
  claim every y in @y..@y + @rows {
    every x in @x..@x + lanes * @tiles {
      @value(x, y) == if x < @x + width { limit - (old self).value(x, y) } else { 0 }
    }
  }

  prove every row in 0..@rows {
    every offset in lanes..lanes + width { @cell(row, offset) <= limit }
  }

  for index in 0..@rows {
    invariant every row in 0..@rows {
      every offset in lanes..lanes * (@tiles + 1) {
        @cell(row, offset)
          == if row >= index {
            (old self).cell(row, offset)
          } else if offset < lanes + width {
            limit - (old self).cell(row, offset)
          } else {
            0
          }
      }
    }

    prove every lane in 0..width { @row(index)[lane] + bias == @cell(index, lanes + lane) }
    subtract_row_from(edit @row(index), limit, width)
  }

  @is_live[1..@tiles + 1].fill(true)
}

inline fn subtract_row_from(edit row: [i8], limit: u8, width: Size) {
  proved require row.size == lanes * ((width + lanes - 1) / lanes),
    every lane in 0..width { row[lane] + bias <= limit }
  claim every lane in 0..row.size {
    row[lane] + bias == if lane < width { limit - (old row)[lane] - bias } else { 0 }
  }

  for tile in 0..row.size / lanes {
    invariant every lane in 0..row.size {
      row[lane] + bias
        == if lane >= lanes * tile {
          (old row)[lane] + bias
        } else if lane < width {
          limit - (old row)[lane] - bias
        } else {
          0
        }
    }

    kept = u8(min(width - lanes * tile, lanes))
    values = read_from(row, lanes * tile)
    write_to(edit row, lanes * tile, vector_of(k => if u8(k) < kept {
      limit - values[k]
    } else {
      0
    }))
  }
}
