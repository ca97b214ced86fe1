import random
import ./glance { Glance }
import ./image { Picture }
import ./layout { Axis, Shift }
import ./measuring { Request }
import ./options { Options }
import ./plain
import ./rect { Rect }
import ./samples { checker, even_mask, flat_picture, gray_picture, points_of, usual }
import ./survey { Survey }

// The score of a mask that's placed at (10, 10), which is one step into a slack of 80.
fn score_of(picture: Picture, mask: Mask, hidden: [Rect] = []) -> Percent {
  grid = Grid {
    across: Axis { count: 1, length: mask.width, pitch: picture.width, slack: 80 },
    down: Axis { count: 1, length: mask.height, pitch: picture.height, slack: 80 },
  }

  scorer = Scorer.new(mask, usual.visibility)
  lost = Survey.new(Glance.new(picture), Request {
    picture,
    strength: usual,
    protected: hidden,
    mark: scorer,
    grid,
    credit: scorer,
    spots: [],
  }).lost

  scorer.legibility(
    scorer.best_points - lost.sum(tally => points_of(tally, 0, 0, Shift { across: 1, down: 1 }))
  )
}

test "a solid mask scores 100 on a smooth picture, and next to nothing on a very busy one" {
  expect score_of(flat_picture(40, 30, each(0, 128, 255)), even_mask(20, 10)) == 100

  // Half of the pixels can move 128 levels, which is 1 more than the texture, of the 40 wanted.
  expect score_of(gray_picture(40, 30, checker), even_mask(20, 10)) == 1
}

test "a hidden part counts as illegible, once however many areas hide it" {
  quarter = Rect { x: 0, y: 0, width: 15, height: 30 }
  expect score_of(flat_picture(40, 30, 0), even_mask(20, 10), [quarter, quarter]) == 75
}

test "a faint mask scores low, and a blank one scores 0" {
  expect score_of(flat_picture(40, 30, 0), even_mask(20, 10, 51)) == 19
  expect score_of(flat_picture(40, 30, 0), even_mask(20, 10, 0)) == 0
}

test "the score of any mask matches the plain version's" (seed: u32) {
  var rng = random.new(seed)
  picture = samples.patchwork(80, 20, edit rng)
  mask = samples.ragged_mask(1 + rng.below(70), 1 + rng.below(10), edit rng)
  hidden = samples.scattered_rects(rng.below(4), 80, 20, edit rng)
  area = Rect { x: 10, y: 10, width: mask.width, height: mask.height }
  expect score_of(picture, mask, hidden)
    == plain.legibility(plain.survey_of(picture, usual), mask, area, hidden)
}

test "a tally has each copy's points at every step" (seed: u32, visibility: Visibility) {
  var rng = random.new(seed)
  options = Options { columns: 1 + rng.below(2), rows: 1 + rng.below(2) }
  mask = samples.ragged_mask(1 + rng.below(130), 1 + rng.below(3), edit rng)
  grid = Grid.new(options.columns * mask.width + rng.below(200), 8, mask, options)

  // The patch is one pixel, which has as many points as it can.
  dot = Rect { x: rng.below(mask.width + 100), y: rng.below(8), width: 1, height: 1 }
  var block = Patch.new(Rect { ..dot, x: rng.below(dot.x + 1), width: 256 })
  block.fill(dot, visibility)

  var tally = Tally.new(grid, block.area())
  Scorer.new(mask, visibility).tally(grid, block, edit tally)
  for shift in samples.shifts {
    for index in 0..options.columns * options.rows {
      (column, row) = (index % options.columns, index / options.columns)
      area = grid.area(column, row, shift)
      coverage = if area.contains(dot.x, dot.y) {
        mask.at(dot.x - area.x, dot.y - area.y)
      } else {
        0
      }

      expect points_of(tally, column, row, shift) == (Int(coverage).pow(2) + 127) / 255 * visibility
    }
  }
}

test "a clear area has the points that a patch of it does" (seed: u32, visibility: Visibility) {
  var rng = random.new(seed)
  mask = samples.ragged_mask(1 + rng.below(200), 1 + rng.below(6), edit rng)
  grid = Grid.new(2 * mask.width + rng.below(200), 20, mask, Options { columns: 2, rows: 2 })
  area = Rect {
    x: rng.below(2 * mask.width),
    y: rng.below(12),
    width: 1 + rng.below(150),
    height: 1 + rng.below(8),
  }

  var block = Patch.new(area), expected = Tally.new(grid, area)
  block.fill(area, visibility)
  scorer = Scorer.new(mask, visibility)
  scorer.tally(grid, block, edit expected)
  expect scorer.tally_clear(grid, area) == expected
}

test "a solid mask's tallest columns don't overflow" {
  mask = even_mask(70, 600)
  (scorer, grid) = (Scorer.new(mask, 255), Grid.new(70, 600, mask, Options {}))
  expect scorer.best_points == 70 * 600 * 255 * 255
  clear = scorer.tally_clear(grid, Rect { x: 0, y: 0, width: 70, height: 600 })
  expect points_of(clear, 0, 0, samples.shifts[0]) == scorer.best_points
}
