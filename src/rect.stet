// Rectangles of pixels, measured from a picture's top left corner.

import ./model { is_in_any, is_inside }

// As far in either direction as a Size goes.
pub type Coordinate = Int where -(1 << 56) <= it <= 1 << 56

pub data Rect { x: Coordinate, y: Coordinate, width: Size, height: Size }

pub fn Rect.right(self) -> Int { @x + @width }
pub fn Rect.bottom(self) -> Int { @y + @height }

pub fn Rect.contains(self, x: Int, y: Int) -> Bool {
  @x <= x < @x + @width and @y <= y < @y + @height
}

pub spec fn Rect.is_within(self, width: Int, height: Int) -> Bool {
  @x >= 0 and @y >= 0 and @x + @width <= width and @y + @height <= height
}

// It has some pixels, and they're all in a picture of that size.
pub spec fn Rect.is_part_of(self, width: Int, height: Int) -> Bool {
  @width >= 1 and @height >= 1 and @is_within(width, height)
}

// No pixel is in both.
pub spec fn Rect.is_clear_of(self, other: Rect) -> Bool {
  every x: Int {
    every y: Int { not (@contains(x, y) and other.contains(x, y)) }
  }
}

pub spec fn Rect.holds(self, other: Rect) -> Bool {
  @x <= other.x
    and @y <= other.y
    and other.x + other.width <= @x + @width
    and other.y + other.height <= @y + @height
}

// There are at least `gap` columns or rows between the two.
pub spec fn Rect.is_apart_from(self, other: Rect, gap: Int) -> Bool {
  @x + @width + gap <= other.x
    or other.x + other.width + gap <= @x
    or @y + @height + gap <= other.y
    or other.y + other.height + gap <= @y
}

pub spec fn are_apart(areas: [Rect], gap: Int) -> Bool {
  every later in 0..areas.size {
    every earlier in 0..later { areas[earlier].is_apart_from(areas[later], gap) }
  }
}

// `other` is on a later row, or further along the same one.
pub spec fn Rect.comes_before(self, other: Rect) -> Bool {
  @y + @height <= other.y or (@y == other.y and @x + @width <= other.x)
}

// The pixels that are in both, or none if they share none.
pub fn Rect.overlap(self, other: Rect) -> Rect? {
  claim every x: Int {
    every y: Int {
      (@contains(x, y) and other.contains(x, y)) == (result is some(both) and both.contains(x, y))
    }
  }

  claim if result is some(both) {
    both.x == max(@x, other.x)
      and both.y == max(@y, other.y)
      and both.x + both.width == min(@x + @width, other.x + other.width) > both.x
      and both.y + both.height == min(@y + @height, other.y + other.height) > both.y
  } else {
    @is_apart_from(other, 0) or min(min(@width, @height), min(other.width, other.height)) == 0
  }

  (left, right) = (max(@x, other.x), min(@right(), other.right()))
  (top, bottom) = (max(@y, other.y), min(@bottom(), other.bottom()))
  if left >= right or top >= bottom { return none }
  Rect { x: left, y: top, width: right - left, height: bottom - top }
}

// The same, or an empty rectangle if they share none.
internal fn Rect.shared_with(self, other: Rect) -> Rect {
  @overlap(other) else Rect { x: 0, y: 0, width: 0, height: 0 }
}

// The smallest rectangle that holds both.
internal fn Rect.union(self, other: Rect) -> Rect {
  (x, y) = (min(@x, other.x), min(@y, other.y))
  Rect { x, y, width: max(@right(), other.right()) - x, height: max(@bottom(), other.bottom()) - y }
}

// The pixels of `bounds` that are in any of `areas`, as rectangles that don't overlap. Each area is
// compared with all the parts so far, so this gives up once there are more than `most`.
pub fn disjoint_parts(areas: [Rect], bounds: Rect, most: Size) -> List<Rect>? {
  proved require bounds.is_within(1 << 56, 1 << 56)
  claim if result is some(found) { are_apart(found, 0) and are_parts_of(found, bounds) }
  claim if result is some(found) {
    every y in bounds.y..bounds.y + bounds.height {
      every x in bounds.x..bounds.x + bounds.width {
        is_in_any(found, x, y) == is_in_any(areas, x, y)
      }
    }
  }

  var parts = List<Rect>()
  for area in areas {
    added = area.overlap(bounds) else continue
    cut_out(edit parts, added, proof_only(bounds))
    parts.push(added)
    if parts.size > most { return none }
  }

  parts
}

spec fn are_parts_of(parts: [Rect], bounds: Rect) -> Bool {
  every part in parts { part.width >= 1 and part.height >= 1 and bounds.holds(part) }
}

// Takes the pixels of `hole` out of the parts.
fn cut_out(edit parts: List<Rect>, hole: Rect, bounds: ProofOnly<Rect>) {
  proved require are_apart(parts, 0),
    are_parts_of(parts, bounds),
    bounds.is_within(1 << 56, 1 << 56)
  proved require hole.width >= 1, hole.height >= 1
  claim are_apart(parts, 0) and are_parts_of(parts, bounds)
  claim every part in parts { part.is_apart_from(hole, 0) }
  claim every y in bounds.y..bounds.y + bounds.height {
    every x in bounds.x..bounds.x + bounds.width {
      is_inside(hole, x, y) or is_in_any(parts, x, y) == is_in_any(old parts, x, y)
    }
  }

  for index in reverse 0..parts.size {
    invariant index <= parts.size and are_apart(parts, 0) and are_parts_of(parts, bounds)

    cut = parts[index].overlap(hole) else continue
    outer = parts.swap_remove(index)

    push_around(edit parts, outer, cut)
  }
}

// Adds the parts of `outer` that are above, below, left of and right of `inner`.
inline fn push_around(edit parts: List<Rect>, outer: Rect, inner: Rect) {
  spec first = old parts.size

  proved require outer.holds(inner),
    inner.is_part_of(1 << 56, 1 << 56),
    outer.is_within(1 << 56, 1 << 56)
  claim (old parts).is_prefix_of(parts)
    and are_apart(parts[first..], 0)
    and are_parts_of(parts[first..], outer)
  claim every at in first..parts.size { parts[at].is_apart_from(inner, 0) }
  claim every y in outer.y..outer.y + outer.height {
    every x in outer.x..outer.x + outer.width {
      is_inside(inner, x, y) or is_in_any(parts[first..], x, y)
    }
  }

  sides = [
    Rect { ..outer, height: inner.y - outer.y },
    Rect { ..outer, y: inner.bottom(), height: outer.bottom() - inner.bottom() },
    Rect { ..inner, x: outer.x, width: inner.x - outer.x },
    Rect { ..inner, x: inner.right(), width: outer.right() - inner.right() },
  ]

  for side in sides {
    invariant (old parts).is_prefix_of(parts)
      and are_apart(parts[first..], 0)
      and are_parts_of(parts[first..], outer)

    if side.width > 0 and side.height > 0 { parts.push(side) }
  }
}
