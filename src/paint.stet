// Blends a placement into the picture. Each row's coverage is put together first and blended once,
// so ink can't pile up beyond the ceiling.

import parallel
import ./image { Mask, Picture, Side }
import ./luma
import ./pixel { Strength }
import ./rect { Rect }
import ./regions
import ./scan { Pixels, Scan, Source, halo }
import ./search { Imprint, Placement }
import ./vector {
  Vector, Words, evens, interleave, is_zero, lanes, load, odds, store, vector_of, words_of,
}

spec fn covers(mask: Mask, area: Rect, x: Int, y: Int) -> Bool {
  0 <= x - area.x < mask.width
    and 0 <= y - area.y < mask.height
    and mask.at(x - area.x, y - area.y) > 0
}

// The credit line or a copy of the mark covers the pixel, and it isn't protected.
pub spec fn may_change(
  x: Int,
  y: Int,
  mark: Mask,
  copies: [Imprint],
  credit: Mask,
  line: Imprint,
  protected: [Rect],
) -> Bool {
  (covers(credit, line.area, x, y) or any each in copies { covers(mark, each.area, x, y) })
    and every area in protected { not area.contains(x, y) }
}

// What to paint, and how.
type Stencil {
  width: Side,
  height: Side,
  mark: read Mask,
  credit: read Mask,
  protected: [Rect],
  placement: read Placement,
  pivot: u8,
  strength: Strength,
  original: ProofOnly<Picture>,
}

// The part of a region that's in one band. Its scan also needs rows from the bands above and below,
// so their brightness is saved before anything is painted.
type Piece { area: Rect, above: List<u8>, below: List<u8> }

pub fn paint(
  edit picture: Picture,
  mark: Mask,
  credit: Mask,
  protected: [Rect],
  placement: Placement,
  pivot: u8,
  strength: Strength,
) {
  require fits(credit, placement.credit.area, picture)
  require placement.copies.all(each => fits(mark, each.area, picture))
  claim picture.width == old picture.width and picture.height == old picture.height
  tested claim every at in 0..picture.rgb.size {
    pixel.is_within_opacity((old picture).rgb[at], picture.rgb[at], strength.max_opacity)
  }

  tested claim every at in 0..picture.rgb.size {
    picture.rgb[at] == (old picture).rgb[at]
      or may_change(
        at % (3 * picture.width) / 3,
        at / (3 * picture.width),
        mark,
        placement.copies,
        credit,
        placement.credit,
        protected,
      )
  }

  (width, height) = (picture.width, picture.height)
  stencil = Stencil {
    width,
    height,
    mark,
    credit,
    protected,
    placement,
    pivot,
    strength,
    original: proof_only(picture),
  }

  areas = regions.around(placement.copies.map(each => each.area) + [placement.credit.area])
  cuts = regions.cuts(areas, height)
  pieces = parallel.filled_by(cuts.size - 1, index => {
    band = Rect { x: 0, y: cuts[index], width, height: cuts[index + 1] - cuts[index] }
    areas.filter_map(area => piece_of(picture, try area.overlap(band), band))
  })

  // allow(slow-guard): there are only a few bands.
  parallel.parts(edit picture.rgb, cuts.map(y => 3 * width * y), (index, edit rgb) => {
    for piece in pieces[index] { paint_piece(edit rgb, cuts[index], piece, stencil) }
  })
}

// `area` is the mask's size, and inside the picture.
fn fits(mask: Mask, area: Rect, picture: Picture) -> Bool {
  (area.width, area.height) == (mask.width, mask.height)
    and 0 <= area.x <= picture.width - area.width
    and 0 <= area.y <= picture.height - area.height
}

fn piece_of(picture: Picture, area: Rect, band: Rect) -> Piece {
  Piece {
    area,
    above: brightness_rows(picture, area, max(area.y - halo, 0), band.y),
    below: brightness_rows(picture, area, band.bottom(), min(area.bottom() + halo, picture.height)),
  }
}

// The rows from `top` up to `bottom`, as a scan of `area` asks for them.
simd fn brightness_rows(picture: Picture, area: Rect, top: Int, bottom: Int) -> List<u8> {
  stride = scan.stride_for(area)
  var rows = List.filled(max(bottom - top, 0) * stride, u8(0))
  for y in top..bottom {
    first = y * picture.width + area.x - halo
    luma.find_brightness(edit rows.chunk(y - top, stride), picture.rgb, first)
  }

  rows
}

// `rgb` is the band, which starts at row `top`.
simd fn paint_piece(edit rgb: [u8], top: Size, piece: Piece, stencil: Stencil) {
  (area, width) = (piece.area, stencil.width)
  bottom = top + rgb.size / (3 * width)
  copies = copies_in(stencil.placement.copies, area)
  holes = stencil.protected.filter_map(hole => hole.overlap(area))
  line = stencil.placement.credit.area
  has_line = line.overlap(area) is not none

  var surroundings = Scan.new(width, stencil.height, area, stencil.original), first_copy: Size = 0
  var coverage = List.filled(area.width.round_up(lanes), u8(0))
  var dabs = List.filled(coverage.size / lanes, Dab {})
  (pivot, strength) = (stencil.pivot, stencil.strength)
  for y in area.y..area.bottom() {
    // The copies are in reading order, so those on this row are together.
    while first_copy < copies.size and copies[first_copy].area.bottom() <= y { first_copy += 1 }

    coverage.fill(0)
    for each in copies[first_copy..] {
      if each.area.y > y { break }
      lay(edit coverage, area.x, y, stencil.mark, each.area)
    }

    if has_line and line.y <= y < line.bottom() {
      lay(edit coverage, area.x, y, stencil.credit, line)
    }

    for hole in holes {
      if hole.y <= y < hole.bottom() { coverage[hole.x - area.x..][..hole.width].fill(0) }
    }

    source = Source { rgb, top, bottom, above: piece.above, below: piece.below }
    surroundings.advance(source, (at, pixels) => {
      covered = load(coverage, at)
      if not is_zero(covered) { dabs[at / lanes] = dab_of(pixels, covered, pivot, strength) }
    })

    edit row = rgb[3 * ((y - top) * width + area.x)..]
    for index in 0..coverage.size / lanes {
      if not is_zero(load(coverage, lanes * index)) {
        blend(edit row, 3 * lanes * index, dabs[index])
      }
    }
  }
}

// `copies` are in reading order.
fn copies_in(copies: [Imprint], area: Rect) -> List<Imprint> {
  start = copies.partition_point(each => each.area.bottom() <= area.y)
  end = copies.partition_point(each => each.area.y < area.bottom())
  copies[start..end].filter(each => each.area.overlap(area) is not none)
}

// Puts a mask that's placed at `area` into row `y`, replacing whatever was there. `coverage` starts
// at `x`.
inline fn lay(edit coverage: [u8], x: Int, y: Int, mask: Mask, area: Rect) {
  coverage[area.x - x..][..mask.width].copy_from(mask.row(y - area.y))
}

// How to blend 64 pixels of a row. All is kept of any that run past its end.
type Dab {
  ink: Vector = [0; 64],
  kept: Vector = [0; 64],  // How many 255ths of each channel's distance from the ink are left.
}

inline fn dab_of(pixels: Pixels, coverage: Vector, pivot: u8, strength: Strength) -> Dab {
  ink = vector_of(k => pixel.ink(pixels.backdrop[k], pivot))
  room = vector_of(k => pixel.room(pixels.brightness[k], ink[k]))
  even = alphas(evens(room), evens(pixels.texture), evens(coverage), strength)
  odd = alphas(odds(room), odds(pixels.texture), odds(coverage), strength)
  alpha = interleave(even, odd)
  Dab { ink, kept: vector_of(k => 255 - alpha[k]) }
}

inline fn alphas(room: Words, texture: Words, coverage: Words, strength: Strength) -> Words {
  words_of(k => pixel.fade(pixel.opacity(u8(room[k]), u8(texture[k]), strength), u8(coverage[k])))
}

inline fn blend(edit rgb: [u8], at: Size, dab: Dab) {
  if at + 3 * lanes <= rgb.size {
    blend_third<0>(edit rgb, at, dab)
    blend_third<64>(edit rgb, at, dab)
    blend_third<128>(edit rgb, at, dab)
    return
  }

  // This is the end of the band.
  for index, edit channel in rgb[at..] {
    channel = pixel.blend(channel, dab.ink[index / 3], 255 - dab.kept[index / 3])
  }
}

// Does what `pixel.blend` does, to 64 of the 192 channels that start at `at`.
inline fn blend_third<offset>(edit rgb: [u8], at: Size, dab: Dab) {
  require at + offset + lanes <= rgb.size

  channels = load(rgb, at + offset)
  ink = vector_of(k => dab.ink[(offset + k) / 3])
  room = vector_of(k => pixel.room(channels[k], ink[k]))
  left = vector.widened(k => pixel.fade(room[k], dab.kept[(offset + k) / 3]))
  store(edit rgb, at + offset, vector_of(k => pixel.room(left[k], ink[k])))
}
