// Blends a placement into the picture. Each row's coverage is put together first and blended once,
// so ink can't pile up beyond the ceiling.

part lemmas/paint

import parallel
import ./answer { Imprint, Placement }
import ./dab { Dab, dab_of }
import ./image { Mask, Picture, Side }
import ./luma
import ./model { Overlay, Scene, column_of, is_inside, row_of }
import ./pixel { Strength }
import ./promises { is_solid, may_change, overlay_of }
import ./rect { Rect }
import ./regions
import ./scan { Scan, Source, halo }
import ./stencil { Stencil }
import ./vector { is_zero, lanes, load }

// What to paint, and how.
type Job {
  width: Side,
  height: Side,
  mark: read Mask,
  copies: [Rect],
  credit: read Mask,
  line: Rect,
  protected: [Rect],
  pivot: u8,
  strength: Strength,
  original: ProofOnly<Picture>,
}
  claim @width == @original.width and @height == @original.height
  claim stencil.is_sound(@overlay())
  claim @line.is_within(@width, @height)
    and every each in @copies { each.is_within(@width, @height) }

spec fn Job.scene(self) -> Scene { pixel.scene_of(@original, @pivot, @strength) }

spec fn Job.overlay(self) -> Overlay {
  Overlay { mark: @mark, copies: @copies, credit: @credit, line: @line, protected: @protected }
}

// What a byte of the picture starts as, and what it should become.
spec fn Job.before(self, at: Int) -> Int { @original.rgb.get(at) else 0 }

spec fn Job.after(self, at: Int) -> Int {
  opaque
  model.stamped(@scene(), @overlay(), at)
}

// The part of a region that's in one band. Its scan also needs rows from the bands above and below,
// so their brightness is saved before anything is painted.
type Section { area: Rect, above: List<u8>, below: List<u8> }

// The section is in the band from row `top` up to `bottom`, and has the rows that it needs.
spec fn Section.is_in_band(self, picture: Picture, top: Int, bottom: Int) -> Bool {
  0 <= top <= @area.y
    and @area.y + @area.height <= bottom <= picture.height
    and @area.is_within(picture.width, picture.height)
    and scan.are_rows_of(@above, picture, @area, max(@area.y - halo, 0), top)
    and scan.are_rows_of(
      @below,
      picture,
      @area,
      bottom,
      min(@area.y + @area.height + halo, picture.height),
    )
}

// The sections take in all that's stamped in a band, and painting one can't affect another.
spec fn Job.is_band_cut(self, sections: [Section], top: Int, bottom: Int) -> Bool {
  opaque
  (every section in sections {
    section.is_in_band(@original, top, bottom) and stencil.is_cut_out(@overlay(), section.area)
  })
    and (every later in 0..sections.size {
      every earlier in 0..later {
        sections[earlier].area.is_apart_from(sections[later].area, halo)
      }
    })
    and every y in top..bottom {
      every x in 0..@width {
        @overlay().coverage(x, y) == 0 or is_in_sections(sections, x, y)
      }
    }
}

spec fn is_in_sections(sections: [Section], x: Int, y: Int) -> Bool {
  any section in sections { is_inside(section.area, x, y) }
}

pub fn paint(
  edit picture: Picture,
  mark: Mask,
  credit: Mask,
  protected: [Rect],
  placement: Placement,
  pivot: u8,
  strength: Strength,
) {
  spec scene = pixel.scene_of(old picture, pivot, strength)
  spec overlay = overlay_of(mark, placement.copies, credit, placement.credit, protected)

  proved require promises.fits(placement.credit.area, credit, picture.width, picture.height)
  proved require every each in placement.copies {
    promises.fits(each.area, mark, picture.width, picture.height)
  }

  proved require promises.are_in_order(placement.copies)
  claim never panics
  claim picture.width == old picture.width and picture.height == old picture.height
  claim every at in 0..picture.rgb.size { picture.rgb[at] == model.stamped(scene, overlay, at) }
  claim every at in 0..picture.rgb.size {
    pixel.is_within_opacity((old picture).rgb[at], picture.rgb[at], strength.max_opacity)
  } by {
    stamp_keeps_ceiling(scene, overlay, at)
  }

  claim every at in 0..picture.rgb.size {
    picture.rgb[at] == (old picture).rgb[at]
      or may_change(
        at % (3 * picture.width) / 3,
        at / (3 * picture.width),
        mark,
        placement.copies,
        credit,
        placement.credit,
        protected,
      )
  } by {
    masked_may_change(
      column_of(at, picture.width),
      row_of(at, picture.width),
      mark,
      placement.copies,
      credit,
      placement.credit,
      protected,
    )
  }

  (width, height) = (picture.width, picture.height)
  (copies, line) = (placement.copies.map(each => each.area), placement.credit.area)
  job = Job {
    width,
    height,
    mark,
    copies,
    credit,
    line,
    protected,
    pivot,
    strength,
    original: proof_only(picture),
  }

  stamped = job.copies + [line]
  areas = regions.around(stamped)
  cuts = regions.cuts(areas, height)
  sections = parallel.filled_by(cuts.size - 1, index => {
    job.sections_of(picture, areas, cuts[index], cuts[index + 1])
  })

  job.paint_bands(edit picture.rgb, cuts, sections)
}

spec fn Job.are_regions(self, areas: [Rect]) -> Bool {
  rect.are_apart(areas, halo)
    and (any area in areas { area.holds(@line) })
    and every each in @copies {
      any area in areas { area.holds(each) }
    }
}

fn Job.sections_of(self, picture: Picture, areas: [Rect], top: Int, bottom: Int) -> List<Section> {
  proved require picture == @original, @are_regions(areas), 0 <= top <= bottom <= @height
  claim @is_band_cut(result, top, bottom)

  band = Rect { x: 0, y: top, width: @width, height: bottom - top }
  var sections = List<Section>()
  for index, region in areas {
    invariant every section in sections {
      every later in index..areas.size { section.area.is_apart_from(areas[later], halo) }
    }

    invariant every done in 0..index {
      if areas[done].overlap(band) is some(part) {
        any section in sections { section.area == part }
      }
    }

    area = region.overlap(band) else continue
    prove stencil.is_uncut(@line, area)
    prove every each in @copies { stencil.is_uncut(each, area) }
    sections.push(Section {
      area,
      above: brightness_rows(picture, area, max(area.y - halo, 0), top),
      below: brightness_rows(picture, area, bottom, min(area.bottom() + halo, picture.height)),
    })
  }

  prove every y in top..bottom {
    every x in 0..@width {
      @overlay().coverage(x, y) == 0 or is_in_sections(sections, x, y)
    }
  } by {
    masked_is_in_region(self, areas, x, y)
  }

  sections
}

// The rows from `top` up to `bottom`, as a scan of `area` asks for them.
simd fn brightness_rows(picture: Picture, area: Rect, top: Int, bottom: Int) -> List<u8> {
  proved require 0 <= top <= picture.height,
    0 <= bottom <= picture.height,
    area.is_within(picture.width, picture.height)
  claim scan.are_rows_of(result, picture, area, top, bottom)

  stride = scan.stride_for(area)
  var rows = List<u8>()
  rows.reserve_exact(max(bottom - top, 0) * stride)
  for y in top..bottom {
    invariant scan.are_rows_of(rows, picture, area, top, y)

    start = rows.size
    rows.grow_by(stride, 0)
    luma.find_brightness(edit rows[start..], picture.rgb, y * picture.width + area.x - halo)
    prove 0 <= y * picture.width <= picture.width * picture.height - picture.width
  }

  rows
}

fn Job.paint_bands(self, edit rgb: [u8], cuts: [Int], sections: [List<Section>]) {
  proved require rgb == @original.rgb,
    cuts.size == sections.size + 1,
    cuts[0] == 0,
    cuts[sections.size] == @height
  proved require every index in 0..sections.size {
    0 <= cuts[index] <= cuts[index + 1] <= @height
      and @is_band_cut(sections[index], cuts[index], cuts[index + 1])
  }

  claim every at in 0..rgb.size { rgb[at] == model.stamped(@scene(), @overlay(), at) }

  bounds = cuts.map(y => 3 * @width * y)
  prove every index in 0..sections.size { 0 <= bounds[index] <= bounds[index + 1] <= rgb.size }

  // allow(slow-guard): there are only a few bands.
  parallel.parts(edit rgb, bounds, (index, edit band) => {
    invariant every at in 0..bounds[index] { rgb[at] == @after(at) }

    prove band == @original.rgb[bounds[index]..bounds[index + 1]]
    @paint_band(edit band, cuts[index], cuts[index + 1], sections[index])
  })
}

// `rgb` has the rows from `top` up to `bottom`.
fn Job.paint_band(self, edit rgb: [u8], top: Size, bottom: Size, sections: [Section]) {
  spec start = 3 * @width * top

  proved require @is_band_cut(sections, top, bottom),
    rgb.size == 3 * @width * (bottom - top),
    bottom <= @height
  proved require every at in 0..rgb.size { rgb[at] == @before(start + at) }
  claim every at in 0..rgb.size { rgb[at] == @after(start + at) }

  for index, section in sections {
    invariant every at in 0..rgb.size {
      rgb[at]
        == if is_in_sections(
          sections[..index],
          column_of(start + at, @width),
          row_of(start + at, @width),
        ) {
          @after(start + at)
        } else {
          @before(start + at)
        }
    }

    @paint_section(edit rgb, top, bottom, section)
  }

  prove every at in 0..rgb.size { rgb[at] == @after(start + at) } by {
    byte_is_in_rows(start + at, @width, top, bottom)
  }
}

// The band is still as it was in `area` and its halo, from row `from` down.
spec fn Job.is_unpainted(self, rgb: [u8], top: Int, area: Rect, from: Int) -> Bool {
  spec start = 3 * @width * top
  every at in 0..rgb.size {
    (x, y) = (column_of(start + at, @width), row_of(start + at, @width))
    if area.x - halo <= x < area.x + area.width + halo
        and max(from, area.y - halo) <= y < area.y + area.height + halo {
      rgb[at] == @before(start + at)
    }
  }
}

simd fn Job.paint_section(self, edit rgb: [u8], top: Size, bottom: Size, section: Section) {
  spec start = 3 * @width * top

  proved require section.is_in_band(@original, top, bottom),
    stencil.is_cut_out(@overlay(), section.area)
  proved require rgb.size == 3 * @width * (bottom - top), @is_unpainted(rgb, top, section.area, 0)
  claim every at in 0..rgb.size {
    rgb[at]
      == if is_inside(section.area, column_of(start + at, @width), row_of(start + at, @width)) {
        @after(start + at)
      } else {
        (old rgb)[at]
      }
  }

  area = section.area
  cutout = Stencil.new(@mark, @copies, @credit, @line, @protected, area)
  var surroundings = Scan.new(@width, @height, area, @original)
  var coverage = List.filled(area.width.round_up(lanes), u8(0))
  var dabs = List.filled(coverage.size / lanes, Dab {})
  for y in area.y..area.bottom() {
    invariant surroundings.picture == @original
      and surroundings.area == area
      and surroundings.next_y == y
    invariant coverage.size == lanes * dabs.size
      and area.width <= coverage.size < area.width + lanes
    invariant every at in 0..rgb.size {
      rgb[at]
        == if is_inside(area, column_of(start + at, @width), row_of(start + at, @width))
            and row_of(start + at, @width) < y {
              @after(start + at)
            } else {
              (old rgb)[at]
            }
    }

    spec from = if y == area.y { 0 } else { y }
    prove @is_unpainted(rgb, top, area, from)
    prove every row in max(max(from, area.y - halo), top)..min(
      area.y + area.height + halo,
      bottom,
    ) {
      every x in max(area.x - halo, 0)..min(area.x + area.width + halo, @width) {
        model.luma(rgb, 3 * ((row - top) * @width + x)) == model.brightness(@original, x, row)
      }
    } by {
      band_shows_picture(self, rgb, top, bottom, area, from, x, row)
    }

    cutout.fill(edit coverage, y)
    source = Source { rgb, top, bottom, above: section.above, below: section.below }
    find_dabs(edit dabs, edit surroundings, source, coverage, @pivot, @strength)
    @paint_row(edit rgb, top, area, y, coverage, dabs)
  }
}

// Works out the dabs of the scan's next row.
inline fn find_dabs(
  edit dabs: [Dab],
  edit surroundings: Scan,
  source: Source,
  coverage: [u8],
  pivot: u8,
  strength: Strength,
) {
  spec area = old surroundings.area
  spec y = old surroundings.next_y
  spec scene = pixel.scene_of(old surroundings.picture, pivot, strength)

  proved require surroundings.can_advance(source), coverage.size == lanes * dabs.size
  proved require area.width <= coverage.size < area.width + lanes
  proved require every lane in area.width..coverage.size { coverage[lane] == 0 }
  claim surroundings.picture == scene.picture
    and surroundings.area == area
    and surroundings.next_y == y + 1
  claim dab.are_dabs_for(dabs, scene, area.x, y, coverage, 0)

  surroundings.advance(source, (at, pixels) => {
    // Every dab that will be used is made afresh, so none is left over from the row above.
    invariant dab.are_dabs_for(dabs, scene, area.x, y, coverage, (at + lanes) / lanes)

    masked = load(coverage, at)
    prove masked == coverage[at..][..lanes]
    if not is_zero(masked) {
      proof dab.dab_is_right(pixels, masked, strength, scene, area.x + at, y, area.width - at)
      dabs[at / lanes] = dab_of(pixels, masked, pivot, strength)
    }
  })
}

inline fn Job.paint_row(
  self,
  edit rgb: [u8],
  top: Size,
  area: Rect,
  y: Int,
  coverage: [u8],
  dabs: [Dab],
) {
  spec start = 3 * @width * top

  proved require area.is_within(@width, @height),
    top <= y < @height,
    3 * @width * (y + 1 - top) <= rgb.size
  proved require @is_unpainted(rgb, top, area, y), area.y <= y < area.y + area.height
  proved require dab.are_dabs_for(dabs, @scene(), area.x, y, coverage, 0),
    area.width <= coverage.size < area.width + lanes
  proved require every lane in 0..coverage.size {
    coverage[lane] == if lane < area.width { @overlay().coverage(area.x + lane, y) } else { 0 }
  }

  claim every at in 0..rgb.size {
    rgb[at]
      == if is_inside(area, column_of(start + at, @width), y) and row_of(start + at, @width) == y {
        @after(start + at)
      } else {
        (old rgb)[at]
      }
  }

  edit row = rgb[3 * ((y - top) * @width + area.x)..]
  dab.blend_row(edit row, coverage, dabs, proof_only(@scene()), proof_only(area.x), proof_only(y))
}
