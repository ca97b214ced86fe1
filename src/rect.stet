// Rectangles of pixels, measured from a picture's top left corner.

// As far in either direction as a Size goes.
pub type Coordinate = Int where -(1 << 56) <= it <= 1 << 56

pub data Rect { x: Coordinate, y: Coordinate, width: Size, height: Size }

pub fn Rect.right(self) -> Int { @x + @width }
pub fn Rect.bottom(self) -> Int { @y + @height }

pub fn Rect.contains(self, x: Int, y: Int) -> Bool {
  @x <= x < @x + @width and @y <= y < @y + @height
}

pub spec fn Rect.is_within(self, width: Int, height: Int) -> Bool {
  @x >= 0 and @y >= 0 and @x + @width <= width and @y + @height <= height
}

// It has some pixels, and they're all in a picture of that size.
pub spec fn Rect.is_part_of(self, width: Int, height: Int) -> Bool {
  @width >= 1 and @height >= 1 and @is_within(width, height)
}

// No pixel is in both.
pub spec fn Rect.is_clear_of(self, other: Rect) -> Bool {
  every x: Int {
    every y: Int { not (@contains(x, y) and other.contains(x, y)) }
  }
}

pub spec fn Rect.holds(self, other: Rect) -> Bool {
  @x <= other.x
    and @y <= other.y
    and other.x + other.width <= @x + @width
    and other.y + other.height <= @y + @height
}

// There are at least `gap` columns or rows between the two.
pub spec fn Rect.is_apart_from(self, other: Rect, gap: Int) -> Bool {
  @x + @width + gap <= other.x
    or other.x + other.width + gap <= @x
    or @y + @height + gap <= other.y
    or other.y + other.height + gap <= @y
}

pub spec fn are_apart(areas: [Rect], gap: Int) -> Bool {
  every later in 0..areas.size {
    every earlier in 0..later { areas[earlier].is_apart_from(areas[later], gap) }
  }
}

// `other` is on a later line, or further along the same one.
pub spec fn Rect.comes_before(self, other: Rect) -> Bool {
  @y + @height <= other.y or (@y == other.y and @x + @width <= other.x)
}

// The pixels that are in both, or none if they share none.
pub fn Rect.overlap(self, other: Rect) -> Rect? {
  claim every x: Int {
    every y: Int {
      (@contains(x, y) and other.contains(x, y)) == (result is some(both) and both.contains(x, y))
    }
  }

  claim if result is some(both) {
    both.x == max(@x, other.x)
      and both.y == max(@y, other.y)
      and both.x + both.width == min(@x + @width, other.x + other.width) > both.x
      and both.y + both.height == min(@y + @height, other.y + other.height) > both.y
  } else {
    @is_apart_from(other, 0) or min(min(@width, @height), min(other.width, other.height)) == 0
  }

  (left, right) = (max(@x, other.x), min(@right(), other.right()))
  (top, bottom) = (max(@y, other.y), min(@bottom(), other.bottom()))
  if left >= right or top >= bottom { return none }
  Rect { x: left, y: top, width: right - left, height: bottom - top }
}

// The smallest rectangle that holds both.
internal fn Rect.union(self, other: Rect) -> Rect {
  (x, y) = (min(@x, other.x), min(@y, other.y))
  Rect { x, y, width: max(@right(), other.right()) - x, height: max(@bottom(), other.bottom()) - y }
}

// The pixels of `bounds` that are in any of `areas`, as rectangles that don't overlap.
pub fn disjoint_parts(areas: [Rect], bounds: Rect) -> List<Rect> {
  var parts = List<Rect>()
  for area in areas {
    added = area.overlap(bounds) else continue
    for index in reverse 0..parts.size {
      cut = parts[index].overlap(added) else continue
      for side in around(parts.swap_remove(index), cut) {
        if side.width > 0 and side.height > 0 { parts.push(side) }
      }
    }

    parts.push(added)
  }

  parts
}

// The parts of `outer` that are above, below, left of and right of `inner`.
fn around(outer: Rect, inner: Rect) -> [Rect; 4] {
  [
    Rect { ..outer, height: inner.y - outer.y },
    Rect { ..outer, y: inner.bottom(), height: outer.bottom() - inner.bottom() },
    Rect { ..inner, x: outer.x, width: inner.x - outer.x },
    Rect { ..inner, x: inner.right(), width: outer.right() - inner.right() },
  ]
}
