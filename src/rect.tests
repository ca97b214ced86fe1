import random
import ./samples { scattered_rects }

test "rectangles that only touch, or are empty, don't overlap" {
  square = Rect { x: 0, y: 0, width: 4, height: 4 }
  expect square.overlap(Rect { ..square, x: 4 }) is none
  expect square.overlap(Rect { ..square, x: 2, width: 0 }) is none
  expect square.overlap(Rect { ..square, x: 3, y: -2 }) == Rect { x: 3, y: 0, width: 1, height: 2 }
}

test "each pixel of the areas is in exactly one part, and no other pixel is in any" (seed: u32) {
  var rng = random.new(seed)
  (areas, bounds) =
    (scattered_rects(rng.below(8), 16, 12, edit rng), Rect { x: 0, y: 0, width: 16, height: 12 })
  parts = disjoint_parts(areas, bounds, 16 * 12) else panic("a part has at least one pixel")
  for y in -1..=12 {
    for x in -1..=16 {
      is_held = bounds.contains(x, y) and areas.any(area => area.contains(x, y))
      expect parts.count(part => part.contains(x, y)) == Int(is_held)
    }
  }
}

test "disjoint_parts gives up on too many parts, but not on areas that repeat" {
  bounds = Rect { x: 0, y: 0, width: 9, height: 1 }
  specks = List.filled_by(3, x => Rect { ..bounds, x, width: 1 })
  expect disjoint_parts(specks + specks, bounds, 3)?.size == 3
  expect disjoint_parts(specks, bounds, 2) is none
}
