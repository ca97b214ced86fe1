// Puts together a row's coverage from the masks and the protected areas.

part lemmas/stencil

import ./image { Mask }
import ./model { Overlay, is_in_any, is_inside }
import ./rect { Rect }

// The copies, the credit line and the protected areas that reach into one area of the picture.
pub type Stencil {
  mark: read Mask,
  credit: read Mask,
  copies: List<Rect>,
  line: Rect?,
  holes: List<Rect>,
  pub readonly area: Rect,
  pub readonly overlay: ProofOnly<Overlay>,
}
  claim is_sound(@overlay) and is_cut_out(@overlay, @area) and @area.is_within(1 << 56, 1 << 56)
  claim @mark == @overlay.mark and @credit == @overlay.credit
  claim are_copies_in(@copies, @overlay.copies, @area)
  claim if @line is some(line) {
    line == @overlay.line and not line.is_apart_from(@area, 0)
  } else {
    @overlay.line.is_apart_from(@area, 0)
  }
  claim are_holes_in(@holes, @overlay.protected, @area)

// Each area is its mask's size, and the copies are in reading order.
pub spec fn is_sound(overlay: Overlay) -> Bool {
  overlay.line.width == overlay.credit.width
    and overlay.line.height == overlay.credit.height
    and (every each in overlay.copies {
      each.width == overlay.mark.width and each.height == overlay.mark.height
    })
    and every later in 0..overlay.copies.size {
      every earlier in 0..later { overlay.copies[earlier].comes_before(overlay.copies[later]) }
    }
}

// Neither side of `area` cuts through a copy or the credit line.
pub spec fn is_cut_out(overlay: Overlay, area: Rect) -> Bool {
  area.width >= 1
    and area.height >= 1
    and is_uncut(overlay.line, area)
    and every each in overlay.copies { is_uncut(each, area) }
}

pub spec fn is_uncut(each: Rect, area: Rect) -> Bool {
  each.is_apart_from(area, 0) or (area.x <= each.x and each.x + each.width <= area.x + area.width)
}

// `found` are those of `copies` that reach into `area`, from the top down.
spec fn are_copies_in(found: [Rect], copies: [Rect], area: Rect) -> Bool {
  (every each in found { copies.has(each) and not each.is_apart_from(area, 0) })
    and (every each in copies { each.is_apart_from(area, 0) or found.has(each) })
    and every later in 0..found.size {
      every earlier in 0..later { found[earlier].y <= found[later].y }
    }
}

// `holes` are the parts of `area` that are protected.
pub spec fn are_holes_in(holes: [Rect], protected: [Rect], area: Rect) -> Bool {
  (every hole in holes { area.holds(hole) }) and every y in area.y..area.y + area.height {
    every x in area.x..area.x + area.width { is_in_any(holes, x, y) == is_in_any(protected, x, y) }
  }
}

pub fn holes_in(protected: [Rect], area: Rect) -> List<Rect> {
  claim are_holes_in(result, protected, area)

  var holes = List<Rect>()
  for each in protected {
    if each.overlap(area) is some(hole) { holes.push(hole) }
  }

  holes
}

// `copies` are in reading order.
pub fn Stencil.new(
  mark: Mask,
  copies: [Rect],
  credit: Mask,
  line: Rect,
  protected: [Rect],
  area: Rect,
) -> Stencil {
  spec overlay = Overlay { mark, copies, credit, line, protected }

  proved require is_sound(overlay), is_cut_out(overlay, area), area.is_within(1 << 56, 1 << 56)
  claim result.area == area and result.overlay == overlay

  Stencil {
    mark,
    credit,
    copies: copies_in(copies, area),
    line: if line.overlap(area) is none { none } else { line },
    holes: holes_in(protected, area),
    area,
    overlay: proof_only(overlay),
  }
}

fn copies_in(copies: [Rect], area: Rect) -> List<Rect> {
  proved require area.width >= 1,
    area.height >= 1,
    every each in copies { each.width >= 1 and each.height >= 1 }
  proved require every later in 0..copies.size {
    every earlier in 0..later {
      copies[earlier].y <= copies[later].y and copies[earlier].height == copies[later].height
    }
  }

  claim are_copies_in(result, copies, area)

  start = copies.partition_point(each => each.bottom() <= area.y)
  end = copies.partition_point(each => each.y < area.bottom())
  var found = List<Rect>()
  for index in start..end {
    invariant every each in found { copies.has(each) and not each.is_apart_from(area, 0) }

    if copies[index].overlap(area) is not none { found.push(copies[index]) }
  }

  found
}

// Fills `coverage` with row `y`, from the area's left side. Any lanes beyond its right side are 0.
pub inline fn Stencil.fill(self, edit coverage: [u8], y: Int) {
  proved require @area.y <= y < @area.y + @area.height, coverage.size >= @area.width
  claim every lane in 0..coverage.size {
    coverage[lane] == if lane < @area.width { @overlay.coverage(@area.x + lane, y) } else { 0 }
  }

  @lay_copies(edit coverage, y)
  if @line is some(line) and line.y <= y < line.bottom() {
    lay(edit coverage, @area.x, y, @credit, line)
  }

  spec laid = coverage
  for index, hole in @holes {
    invariant every lane in 0..coverage.size {
      coverage[lane] == if is_in_any(@holes[..index], @area.x + lane, y) { 0 } else { laid[lane] }
    }

    if hole.y <= y < hole.bottom() { coverage[hole.x - @area.x..][..hole.width].fill(0) }
  }
}

inline fn Stencil.lay_copies(self, edit coverage: [u8], y: Int) {
  proved require @area.y <= y < @area.y + @area.height, coverage.size >= @area.width
  claim every lane in 0..coverage.size {
    coverage[lane] == if lane < @area.width { @overlay.mark_coverage(@area.x + lane, y) } else { 0 }
  }

  coverage.fill(0)

  // The copies are in reading order, so those on this row are together.
  var next = @copies.partition_point(each => each.bottom() <= y)
  while next < @copies.size and @copies[next].y <= y {
    invariant every later in next..@copies.size { @copies[later].bottom() > y }
    invariant every lane in 0..coverage.size {
      coverage[lane]
        == if is_in_any(@copies[..next], @area.x + lane, y) {
          @overlay.mark_coverage(@area.x + lane, y)
        } else {
          0
        }
    }

    spec each = @copies[next]
    prove every x in each.x..each.x + each.width {
      @overlay.mark_coverage(x, y) == model.laid(@mark, each, x, y)
    } by {
      copy_is_alone(@overlay, each, x, y)
    }

    lay(edit coverage, @area.x, y, @mark, @copies[next])
    next += 1
  }

  prove every lane in @area.width..coverage.size {
    not is_in_any(@copies[..next], @area.x + lane, y)
  }
}

// Puts a mask that's placed at `area` into row `y`, replacing whatever was there. `coverage` starts
// at `x`.
inline fn lay(edit coverage: [u8], x: Int, y: Int, mask: Mask, area: Rect) {
  proved require area.width == mask.width,
    area.height == mask.height,
    area.y <= y < area.y + area.height
  proved require 0 <= x <= area.x, area.x - x + area.width <= coverage.size
  claim every lane in 0..coverage.size {
    coverage[lane]
      == if is_inside(area, x + lane, y) {
        model.laid(mask, area, x + lane, y)
      } else {
        (old coverage)[lane]
      }
  }

  coverage[area.x - x..][..mask.width].copy_from(mask.row(y - area.y))
}
