// Works out the shortfall, which is how much of the visibility can't be reached at each pixel, for
// a block of rows at a time.

import ./image { Picture }
import ./model { Scene }
import ./patch { Patch, max_rows }
import ./pixel { Strength }
import ./rect { Rect }
import ./scan { Pixels, Scan, Source }
import ./vector { Vector, lanes, vector_of }

// Goes down an area, a block at a time.
pub type Sweep { picture: read Picture, pivot: u8, strength: Strength, scan: Scan }
  claim @scan.picture == @picture

pub spec fn Sweep.scene(self) -> Scene { pixel.scene_of(@picture, @pivot, @strength) }
pub spec fn Sweep.area(self) -> Rect { @scan.area }

// The first row that's still to come.
pub spec fn Sweep.top(self) -> Int { @scan.next_y }

pub fn Sweep.new(picture: Picture, area: Rect, pivot: u8, strength: Strength) -> Sweep {
  proved require area.is_part_of(picture.width, picture.height)
  claim result.scene() == pixel.scene_of(picture, pivot, strength)
  claim result.area() == area and result.top() == area.y

  Sweep {
    picture,
    pivot,
    strength,
    scan: Scan.new(picture.width, picture.height, area, proof_only(picture)),
  }
}

// A patch for the blocks of `area`, which are about equally tall.
pub fn block_for(area: Rect) -> Patch {
  proved require area.is_part_of(1 << 56, 1 << 56)
  claim is_block_for(result, area)

  Patch.new(Rect { ..area, height: area.height.ceil_div(area.height.ceil_div(max_rows)) })
}

pub spec fn is_block_for(block: Patch, area: Rect) -> Bool {
  block.is_sound()
    and block.x == area.x
    and block.tiles == (area.width + lanes - 1) / lanes
    and block.most_rows >= 1
}

pub fn Sweep.is_done(self) -> Bool { @scan.next_y == @scan.area.bottom() }

// Moves `block` to the next rows, and fills it with their shortfall. Any lanes to the right of the
// area mean nothing.
pub simd fn Sweep.fill(edit self, edit block: Patch) {
  spec scene = (old self).scene()
  spec area = (old self).area()

  proved require not @is_done(), is_block_for(block, area)
  claim @scene() == scene and @area() == area and is_block_for(block, area)
  claim block.y == (old self).top() and block.y + block.rows == @top()
  claim block.y < @top() <= area.y + area.height
  claim every y in block.y..@top() {
    every x in area.x..area.x + area.width {
      block.value(x, y) == scene.visibility - scene.clarity(x, y)
    }
  }

  top = @scan.next_y
  block.move_to(top, min(block.most_rows, @scan.area.bottom() - top))
  for index in 0..block.rows {
    invariant @scene() == scene and @area() == area and @top() == top + index
    invariant every row in 0..index {
      every offset in lanes..lanes + area.width {
        block.cell(row, offset)
          == scene.visibility - scene.clarity(area.x + offset - lanes, top + row)
      }
    }

    find_shortfall(edit block.row(index), edit @scan, @picture, @pivot, @strength)
  }

  block.find_live_tiles()
}

inline fn find_shortfall(
  edit row: [i8],
  edit scan: Scan,
  picture: Picture,
  pivot: u8,
  strength: Strength,
) {
  spec scene = pixel.scene_of(picture, pivot, strength)
  spec area = old scan.area
  spec y = old scan.next_y

  proved require scan.picture == picture,
    y < area.y + area.height,
    row.size == lanes * ((area.width + lanes - 1) / lanes)
  claim scan.picture == picture and scan.area == area and scan.next_y == y + 1
  claim every lane in 0..area.width {
    row[lane] + patch.bias == scene.visibility - scene.clarity(area.x + lane, y)
  }

  scan.advance(Source { rgb: picture.rgb, top: 0, bottom: picture.height }, (at, pixels) => {
    invariant every lane in at + lanes..area.width {
      row[lane] + patch.bias == scene.visibility - scene.clarity(area.x + lane, y)
    }

    shortfall = shortfall_of(pixels, pivot, strength)
    prove every k in 0..min(lanes, area.width - at) {
      shortfall[k] == scene.visibility - scene.clarity(area.x + at + k, y)
    }

    patch.write_to(edit row, at, shortfall)
  })
}

inline fn shortfall_of(pixels: Pixels, pivot: u8, strength: Strength) -> Vector {
  claim every k in 0..64 {
    room = if pixels.backdrop[k] < pivot {
      255 - Int(pixels.brightness[k])
    } else {
      Int(pixels.brightness[k])
    }

    result[k]
      == strength.visibility
        - max(min(room * strength.max_opacity / 255 - pixels.texture[k], strength.visibility), 0)
  }

  room = vector_of(k => pixel.room(pixels.brightness[k], pixel.ink(pixels.backdrop[k], pivot)))
  reach = vector.widened(k => pixel.reach(room[k], strength.max_opacity))
  vector_of(k => pixel.shortfall(reach[k], pixels.texture[k], strength.visibility))
}
