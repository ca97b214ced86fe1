import random
import ./options { Options }
import ./plain
import ./samples { mottled, points_of }

fn expect_plain_earnings(picture: Picture, area: Rect, edit rng: random.Rng) {
  (width, height) = (picture.width, picture.height)
  strength = Strength { visibility: u8(1 + rng.below(255)), max_opacity: u8(rng.between(100, 255)) }
  mask = samples.ragged_mask(20, 3, edit rng)
  mark = Scorer.new(mask, strength.visibility)
  grid = Grid.new(width, height, mask, Options { columns: 2, rows: 2 })
  protected = samples.scattered_rects(2, width, height, edit rng)
  request = Request { picture, strength, protected, mark, grid, credit: mark, spots: [] }

  surveyed = plain.survey_of(picture, strength)
  earned = request.earned_in(area, surveyed.pivot)
  for shift in samples.shifts {
    for index in 0..4 {
      (column, row) = (index % 2, index / 2)
      expect points_of(earned, column, row, shift)
        == plain.reached_on(area, surveyed, mask, grid.area(column, row, shift), protected)
    }
  }
}

test "what each copy earns in any area is as in the plain version" (seed: u32) {
  var rng = random.new(seed)
  picture = mottled(rng.between(40, 160), rng.between(6, 12), 90, edit rng)
  area = samples.scattered_rects(1, picture.width, picture.height, edit rng)[0]
  expect_plain_earnings(picture, area, edit rng)
}

test "what each copy earns is as in the plain version in an area of several tiles and blocks" {
  set_time_limit(120s)
  var rng = random.new(1)
  area = Rect { x: each(-5, 7), y: 3, width: 135, height: 70 }
  expect_plain_earnings(mottled(150, 80, 90, edit rng), area, edit rng)
}
