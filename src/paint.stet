// Blends a placement into the picture. Each row's coverage is put together first and blended once,
// so ink can't pile up beyond the ceiling.

import parallel
import ./dab { Dab, dab_of }
import ./image { Mask, Picture, Side }
import ./luma
import ./model { Scene }
import ./pixel { Strength }
import ./rect { Rect }
import ./regions
import ./scan { Scan, Source, halo }
import ./search { Imprint, Placement }
import ./stencil { Stencil }
import ./vector { is_zero, lanes, load }

spec fn covers(mask: Mask, area: Rect, x: Int, y: Int) -> Bool {
  0 <= x - area.x < mask.width
    and 0 <= y - area.y < mask.height
    and mask.at(x - area.x, y - area.y) > 0
}

// The credit line or a copy of the mark covers the pixel, and it isn't protected.
pub spec fn may_change(
  x: Int,
  y: Int,
  mark: Mask,
  copies: [Imprint],
  credit: Mask,
  line: Imprint,
  protected: [Rect],
) -> Bool {
  (covers(credit, line.area, x, y) or any each in copies { covers(mark, each.area, x, y) })
    and every area in protected { not area.contains(x, y) }
}

// What to paint, and how.
type Job {
  width: Side,
  height: Side,
  mark: read Mask,
  credit: read Mask,
  protected: [Rect],
  placement: read Placement,
  pivot: u8,
  strength: Strength,
  original: ProofOnly<Picture>,
}

spec fn Job.scene(self) -> Scene {
  Scene {
    picture: @original,
    pivot: @pivot,
    visibility: @strength.visibility,
    max_opacity: @strength.max_opacity,
  }
}

// The part of a region that's in one band. Its scan also needs rows from the bands above and below,
// so their brightness is saved before anything is painted.
type Piece { area: Rect, above: List<u8>, below: List<u8> }

pub fn paint(
  edit picture: Picture,
  mark: Mask,
  credit: Mask,
  protected: [Rect],
  placement: Placement,
  pivot: u8,
  strength: Strength,
) {
  require fits(credit, placement.credit.area, picture)
  require placement.copies.all(each => fits(mark, each.area, picture))
  claim picture.width == old picture.width and picture.height == old picture.height
  tested claim every at in 0..picture.rgb.size {
    pixel.is_within_opacity((old picture).rgb[at], picture.rgb[at], strength.max_opacity)
  }

  tested claim every at in 0..picture.rgb.size {
    picture.rgb[at] == (old picture).rgb[at]
      or may_change(
        at % (3 * picture.width) / 3,
        at / (3 * picture.width),
        mark,
        placement.copies,
        credit,
        placement.credit,
        protected,
      )
  }

  (width, height) = (picture.width, picture.height)
  job = Job {
    width,
    height,
    mark,
    credit,
    protected,
    placement,
    pivot,
    strength,
    original: proof_only(picture),
  }

  areas = regions.around(placement.copies.map(each => each.area) + [placement.credit.area])
  cuts = regions.cuts(areas, height)
  pieces = parallel.filled_by(cuts.size - 1, index => {
    band = Rect { x: 0, y: cuts[index], width, height: cuts[index + 1] - cuts[index] }
    areas.filter_map(area => piece_of(picture, try area.overlap(band), band))
  })

  // allow(slow-guard): there are only a few bands.
  parallel.parts(edit picture.rgb, cuts.map(y => 3 * width * y), (index, edit rgb) => {
    for piece in pieces[index] { paint_piece(edit rgb, cuts[index], piece, job) }
  })
}

// `area` is the mask's size, and inside the picture.
fn fits(mask: Mask, area: Rect, picture: Picture) -> Bool {
  (area.width, area.height) == (mask.width, mask.height)
    and 0 <= area.x <= picture.width - area.width
    and 0 <= area.y <= picture.height - area.height
}

fn piece_of(picture: Picture, area: Rect, band: Rect) -> Piece {
  Piece {
    area,
    above: brightness_rows(picture, area, max(area.y - halo, 0), band.y),
    below: brightness_rows(picture, area, band.bottom(), min(area.bottom() + halo, picture.height)),
  }
}

// The rows from `top` up to `bottom`, as a scan of `area` asks for them.
simd fn brightness_rows(picture: Picture, area: Rect, top: Int, bottom: Int) -> List<u8> {
  stride = scan.stride_for(area)
  var rows = List.filled(max(bottom - top, 0) * stride, u8(0))
  for y in top..bottom {
    first = y * picture.width + area.x - halo
    luma.find_brightness(edit rows.chunk(y - top, stride), picture.rgb, first)
  }

  rows
}

// `rgb` is the band, which starts at row `top`.
simd fn paint_piece(edit rgb: [u8], top: Size, piece: Piece, job: Job) {
  (area, width) = (piece.area, job.width)
  bottom = top + rgb.size / (3 * width)
  copies = job.placement.copies.map(each => each.area)
  cutout = Stencil.new(job.mark, copies, job.credit, job.placement.credit.area, job.protected, area)

  var surroundings = Scan.new(width, job.height, area, job.original)
  var coverage = List.filled(area.width.round_up(lanes), u8(0))
  var dabs = List.filled(coverage.size / lanes, Dab {})
  (pivot, strength) = (job.pivot, job.strength)
  for y in area.y..area.bottom() {
    cutout.fill(edit coverage, y)

    source = Source { rgb, top, bottom, above: piece.above, below: piece.below }
    surroundings.advance(source, (at, pixels) => {
      covered = load(coverage, at)
      if not is_zero(covered) { dabs[at / lanes] = dab_of(pixels, covered, pivot, strength) }
    })

    edit row = rgb[3 * ((y - top) * width + area.x)..]
    dab.blend_row(
      edit row,
      coverage,
      dabs,
      proof_only(job.scene()),
      proof_only(area.x),
      proof_only(y),
    )
  }
}
