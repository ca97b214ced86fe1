import random
import ./image { Picture }
import ./plain
import ./samples { checker, even_mask, flat_picture, gray_picture }

const usual = pixel.Strength { visibility: 40, max_opacity: 128 }

// The score of a mask that's placed at (10, 10).
fn score_of(picture: Picture, mask: Mask, hidden: [Rect] = []) -> Percent {
  surveyed = Survey.new(picture, usual)
  scorer = Scorer.new(surveyed, mask)
  area = Rect { x: 10, y: 10, width: mask.width, height: mask.height }
  parts = rect.open_parts(picture.width, picture.height, hidden)
  scorer.legibility(parts.sum(part => scorer.points(area, part)))
}

test "a solid mask scores 100 on a smooth picture, and next to nothing on a very busy one" {
  expect score_of(flat_picture(40, 30, each(0, 128, 255)), even_mask(20, 10)) == 100

  // Half of the pixels can move 128 levels, which is 1 more than the texture, of the 40 wanted.
  expect score_of(gray_picture(40, 30, checker), even_mask(20, 10)) == 1
}

test "a hidden part counts as illegible, once however many areas hide it" {
  quarter = Rect { x: 0, y: 0, width: 15, height: 30 }
  expect score_of(flat_picture(40, 30, 0), even_mask(20, 10), [quarter, quarter]) == 75
}

test "a faint mask scores low, and a blank one scores 0" {
  expect score_of(flat_picture(40, 30, 0), even_mask(20, 10, 51)) == 19
  expect score_of(flat_picture(40, 30, 0), even_mask(20, 10, 0)) == 0
}

test "it matches the plain version" (seed: u32) {
  var rng = random.new(seed)
  picture = samples.patchwork(80, 20, edit rng)
  mask = samples.ragged_mask(1 + rng.below(70), 1 + rng.below(10), edit rng)
  hidden = samples.scattered_rects(rng.below(4), 80, 20, edit rng)
  area = Rect { x: 10, y: 10, width: mask.width, height: mask.height }
  expect score_of(picture, mask, hidden)
    == plain.legibility(Survey.new(picture, usual), mask, area, hidden)
}
