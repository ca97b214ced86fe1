import random
import ./rect { Rect }
import ./samples

test "the ink's area is that of the rectangle around it, whatever gaps it has" (seed: u32) {
  var rng = random.new(seed)
  (width, height) = (rng.between(1, 200), rng.between(1, 9))
  specks = List.filled_by(rng.below(4), _ => {
    Rect { x: rng.below(width), y: rng.below(height), width: 1, height: 1 }
  })

  mask = samples.mask_of(width, height, (x, y) => {
    if specks.any(speck => speck.contains(x, y)) { 12 } else { 11 }
  })

  var around = specks.first() else Rect { x: 0, y: 0, width: 0, height: 0 }
  for speck in specks { around = around.union(speck) }
  expect ink_area(Scorer.new(mask, 40)) == around.width * around.height
}
