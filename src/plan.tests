import random
import ./samples { scattered_rects }

// The tiles that any of `areas` touch.
fn flags_of(width: Side, height: Side, areas: [Rect]) -> Flags {
  tiles = width.ceil_div(lanes)
  var values = List.filled(tiles * height.ceil_div(cell), false)
  for area in areas {
    part = area.overlap(Rect { x: 0, y: 0, width, height }) else continue
    for row in part.y / cell..part.bottom().ceil_div(cell) {
      values.chunk(row, tiles)[part.x / lanes..part.right().ceil_div(lanes)].fill(true)
    }
  }

  Flags { width, height, values }
}

test "a run takes in a few calm tiles, and ends with the picture" {
  dots = [0, 200, 450, 590].map(x => Rect { x, y: 33, width: 1, height: 1 })
  strip = Rect { x: 0, y: 32, width: 256, height: 8 }
  expect flags_of(600, 100, dots).enclosing_areas() == [strip, Rect { ..strip, x: 448, width: 152 }]
}

test "a picture that's flagged all over is shared evenly" {
  whole = Rect { x: 0, y: 0, width: 640, height: 320 }
  expect flags_of(640, 320, [whole]).enclosing_areas()
    == [0, 80, 160, 240].map(y => Rect { ..whole, y, height: 80 })
}

test "each flagged pixel is in one area, and nothing outside the picture is" (seed: u32) {
  var rng = random.new(seed)
  (width, height) = (1 + rng.below(900), 1 + rng.below(200))
  whole = Rect { x: 0, y: 0, width, height }
  areas = scattered_rects(rng.below(6), width, height, edit rng)
  flags = flags_of(width, height, areas)
  enclosing = flags.enclosing_areas()
  for area in enclosing {
    expect area.overlap(whole) == area
    expect enclosing.count(other => other.overlap(area) is not none) == 1
  }

  for part in areas.filter_map(area => area.overlap(whole)) {
    expect flags.any_in(part)
    expect enclosing.filter_map(area => area.overlap(part)).sum(each => each.width * each.height)
      == part.width * part.height
  }
}
