// What a mark would be up against at each pixel. None of it depends on where the mark goes, so it's
// worked out once, and every placement is scored from it.

import parallel
import ./image { Picture, Plane }
import ./layout { Grid }
import ./patch { Patch }
import ./pixel { Strength }
import ./rect { Rect }
import ./scan { Scan }
import ./score { Scorer, Tally }
import ./search { Imprint, Spot }

// How many pixels a thread takes at a time.
const batch_size = 1 << 16

pub data Survey {
  strength: Strength,
  backdrop: Plane,  // The mean brightness around each pixel.
  pivot: u8,        // The backdrop at which the ink turns from white to black.
  texture: Plane,   // How far the brightness around each pixel strays from the backdrop.
  clarity: Plane,   // How much of the visibility can be reached at each pixel.
}

pub fn Survey.new(picture: Picture, strength: Strength) -> Survey {
  claim result.strength == strength
  claim result.clarity.width == picture.width and result.clarity.height == picture.height

  (width, height) = (picture.width, picture.height)
  var backdrop = Plane { width, height, values: List.filled(width * height, u8(0)) }
  var texture = Plane { width, height, values: List.filled(width * height, u8(0)) }
  edit backdrops = backdrop.values[..]
  edit textures = texture.values[..]
  band_height = max(height.ceil_div(8), 64)
  parallel.each_index(height.ceil_div(band_height), index => {
    scan_band(
      picture,
      index * band_height,
      edit backdrops.chunk_up_to(index, band_height * width),
      edit textures.chunk_up_to(index, band_height * width),
    )
  })

  pivot = choose_pivot(backdrop)
  var work = Plane { width, height, values: List.filled(width * height, u8(0)) }
  work.values.parallel_chunks(batch_size, (start, edit batch) => {
    rgb = picture.rgb[3 * start..]
    find_clarity(
      edit batch,
      rgb,
      backdrop.values[start..],
      texture.values[start..],
      pivot,
      strength,
    )
  })

  Survey { strength, backdrop, pivot, texture, clarity: work }
}

// A mark breaks up into white and black blotches where the backdrop hovers around the pivot, as a
// gray wall would around 128. So this picks the middle gray that the picture has least of.
fn choose_pivot(backdrop: Plane) -> u8 {
  var counts = [0; 256]
  for y in 0..backdrop.height by 8 {
    row = backdrop.row(y)
    for x in 0..row.size by 8 { counts[Int(row[x])] += 1 }
  }

  var best = 128
  for offset in 1..=24 {
    for pivot in [128 - offset, 128 + offset] {
      if counts[pivot - 4..pivot + 4].sum() < counts[best - 4..best + 4].sum() { best = pivot }
    }
  }

  u8(best)
}

simd fn scan_band(picture: Picture, top: Size, edit backdrop: [u8], edit texture: [u8]) {
  width = picture.width
  area = Rect { x: 0, y: top, width, height: backdrop.size / width }
  var band = Scan.new(width, picture.height, area)
  for index in 0..area.height {
    band.advance(
      (y, edit row) => scan.find_brightness(edit row, picture.rgb, y * width - scan.halo)
    )
    backdrop.chunk(index, width).copy_from(band.row().backdrop[..width])
    texture.chunk(index, width).copy_from(band.row().texture[..width])
  }
}

simd fn find_clarity(
  edit clarity: [u8],
  rgb: [u8],
  backdrop: [u8],
  texture: [u8],
  pivot: u8,
  strength: Strength,
) {
  require rgb.size >= 3 * clarity.size, backdrop.size >= clarity.size, texture.size >= clarity.size

  for x in 0..clarity.size {
    brightness = pixel.brightness(rgb[3 * x], rgb[3 * x + 1], rgb[3 * x + 2])
    room = pixel.distance(brightness, pixel.ink(backdrop[x], pivot))
    clarity[x] = pixel.clarity(room, texture[x], strength)
  }
}

// The points that the mark loses to texture and to protected areas, in a tally for each band.
pub fn Survey.lost(self, mark: Scorer, grid: Grid, protected: [Rect]) -> List<Tally> {
  (width, height, visibility) = (@clarity.width, @clarity.height, @strength.visibility)
  band_height = height.ceil_div(scan.band_count(width * height))
  parallel.filled_by(height.ceil_div(band_height), index => {
    y = index * band_height
    var tally = Tally.new(grid)
    band = Rect { x: 0, y, width, height: min(band_height, height - y) }
    @each_patch(
      band,
      clarity => visibility - clarity,
      (edit shortfall) => {
        for area in protected { shortfall.fill(area, visibility) }
        mark.tally(grid, shortfall, edit tally)
      },
    )

    tally
  })
}

pub fn Survey.spot(self, area: Rect, credit: Scorer, mark: Scorer, grid: Grid) -> Spot {
  var points = 0, hidden = Tally.new(grid)
  @each_patch(
    area,
    clarity => clarity,
    (edit clarity) => {
      points += credit.points_in(clarity, area.x, area.y)
      mark.tally(grid, clarity, edit hidden)
    },
  )

  Spot { line: Imprint { area, legibility: credit.legibility(points) }, hidden }
}

fn Survey.each_patch(self, area: Rect, value_of: fn(u8) -> u8, visit: fn(edit Patch)) {
  var block = Patch.new(area, min(area.height, patch.max_rows))
  for top in area.y..area.bottom() by patch.max_rows {
    block.move_to(top, min(area.bottom() - top, patch.max_rows))
    for index in 0..block.rows {
      edit row = block.row(index)
      row[area.width..].fill(0)
      for x, clarity in @clarity.row(top + index)[area.x..area.right()] {
        row[x] = value_of(clarity)
      }
    }

    for tile in 0..block.tiles { block.set_live(tile, true) }
    visit(edit block)
  }
}
