// Works out the shortfall, which is how much of the visibility can't be reached at each pixel, for
// a block of rows at a time.

import ./image { Picture }
import ./patch { Patch }
import ./pixel { Strength }
import ./rect { Rect }
import ./scan { Pixels, Scan, Source }
import ./vector { Vector, is_zero, lanes, store, vector_of }

// Visits the shortfall of each block of `area`, from the top down. Any lanes to the right of the
// area mean nothing.
pub inline fn sweep(
  picture: Picture,
  area: Rect,
  pivot: u8,
  strength: Strength,
  visit: fn(edit Patch),
) {
  var scan = Scan.new(picture.width, picture.height, area, proof_only(picture))
  patch.each_block(area, (edit block) => {
    find_shortfall(edit block, edit scan, picture, pivot, strength)
    visit(edit block)
  })
}

simd fn find_shortfall(
  edit block: Patch,
  edit scan: Scan,
  picture: Picture,
  pivot: u8,
  strength: Strength,
) {
  source = Source { rgb: picture.rgb, top: 0, bottom: picture.height }
  for index in 0..block.rows {
    edit row = block.row(index)
    scan.advance(
      source,
      (at, pixels) => patch.write_to(edit row, at, shortfall_of(pixels, pivot, strength)),
    )
  }

  block.find_live_tiles()
}

inline fn shortfall_of(pixels: Pixels, pivot: u8, strength: Strength) -> Vector {
  room = vector_of(k => pixel.room(pixels.brightness[k], pixel.ink(pixels.backdrop[k], pivot)))
  reach = vector.widened(k => pixel.reach(room[k], strength.max_opacity))
  vector_of(k => pixel.shortfall(reach[k], pixels.texture[k], strength.visibility))
}
