import random
import ./samples { scattered_rects }

test "rectangles that only touch, or are empty, don't overlap" {
  square = Rect { x: 0, y: 0, width: 4, height: 4 }
  expect square.overlap(Rect { ..square, x: 4 }) is none
  expect square.overlap(Rect { ..square, x: 2, width: 0 }) is none
  expect square.overlap(Rect { ..square, x: 3, y: -2 }) == Rect { x: 3, y: 0, width: 1, height: 2 }
}

test "each open pixel is in exactly one part, and no other pixel is in any" (seed: u32) {
  var rng = random.new(seed)
  holes = scattered_rects(rng.below(8), 16, 12, edit rng)
  parts = open_parts(16, 12, holes)
  for y in -1..=12 {
    for x in -1..=16 {
      is_open = 0 <= x < 16 and 0 <= y < 12 and not holes.any(hole => hole.contains(x, y))
      expect parts.count(part => part.contains(x, y)) == Int(is_open)
    }
  }
}
