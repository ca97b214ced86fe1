import random
import ./image { Mask, Picture }
import ./layout { Grid }
import ./options { Options }
import ./pixel { Strength }
import ./plain
import ./samples { mottled, points_of, usual }
import ./score { Percent, Scorer }
import ./spots

fn expect_plain_scores(picture: Picture, edit rng: random.Rng, fence: [Rect] = []) {
  (width, height) = (picture.width, picture.height)
  strength = Strength { visibility: u8(1 + rng.below(255)), max_opacity: u8(rng.between(100, 255)) }
  options = Options { columns: 2, rows: 2 }
  (mask, line) = (samples.ragged_mask(20, 3, edit rng), samples.ragged_mask(70, 2, edit rng))
  (mark, credit) = (Scorer.new(mask, strength.visibility), Scorer.new(line, strength.visibility))
  grid = Grid.new(width, height, mask, options)
  protected = samples.scattered_rects(2, width, height, edit rng) + fence
  edges = spots.edge_spots(width, height, line, 1)
  seen = Glance.new(picture)
  survey =
    Survey.new(seen, Request { picture, strength, protected, mark, grid, credit, spots: edges })

  surveyed = plain.survey_of(picture, strength)
  expect seen.pivot == surveyed.pivot
  for spot in survey.spots {
    expect spot.line.legibility == plain.line_legibility(surveyed, line, spot.line.area)
  }

  for shift in samples.shifts {
    for index in 0..4 {
      area = grid.area(index % 2, index / 2, shift)
      lost = survey.lost.sum(tally => points_of(tally, index % 2, index / 2, shift))
      expect mark.legibility(mark.best_points - lost)
        == plain.legibility(surveyed, mask, area, protected)
    }
  }
}

test "every copy and spot scores as in the plain version" (seed: u32) {
  var rng = random.new(seed)
  expect_plain_scores(mottled(rng.between(70, 330), rng.between(6, 12), 90, edit rng), edit rng)
}

test "the scores are the plain version's in a picture that has several bands and blocks" {
  set_time_limit(120s)
  var rng = random.new(each(1, 2))
  expect_plain_scores(mottled(330, 140, 90, edit rng), edit rng)
}

// Strips along every other row and column of a square.
fn fence_of(side: Size) -> List<Rect> {
  rails = List.filled_by(side / 2, index => Rect { x: 0, y: 2 * index, width: side, height: 1 })
  rails + rails.map(rail => Rect { x: rail.y, y: 0, width: 1, height: side })
}

test "the scores are the plain version's if so much is protected that the whole picture is swept" {
  set_time_limit(120s)
  var rng = random.new(each(1, 2))
  expect_plain_scores(mottled(150, 140, 90, edit rng), edit rng, fence_of(70))
}

// The score of a line that has the picture to itself, which has to be the plain version's too.
fn score_alone(picture: Picture, line: Mask, strength: Strength) -> Percent {
  area = Rect { x: 0, y: 0, width: picture.width, height: picture.height }
  credit = Scorer.new(line, strength.visibility)
  grid = Grid.new(picture.width, picture.height, line, Options {})
  request = Request { picture, strength, protected: [], mark: credit, grid, credit, spots: [area] }
  score = Survey.new(Glance.new(picture), request).spots[0].line.legibility
  expect score == plain.line_legibility(plain.survey_of(picture, strength), line, area)
  score
}

test "a line whose pieces cross strips and blocks scores as in the plain version" {
  set_time_limit(120s)
  (width, height) = (each(1, 33, 34, 64, 131), each(1, 7, 33))
  var rng = random.new(width * height)
  (picture, line) =
    (mottled(width, height, 120, edit rng), samples.ragged_mask(width, height, edit rng))
  _ = score_alone(picture, line, Strength { visibility: each(40, 255), max_opacity: 200 })
}

test "a line with gaps anywhere in a strip or a block scores as in the plain version" (seed: u32) {
  set_time_limit(120s)
  var rng = random.new(seed)
  (long, short) = (rng.between(1, 140), rng.between(1, [8, 8, 8, 70][rng.below(4)]))
  (width, height) = if rng.below(2) == 0 { (long, short) } else { (short, long) }
  (picture, line) =
    (mottled(width, height, 120, edit rng), samples.gapped_mask(width, height, edit rng))
  _ = score_alone(picture, line, Strength {
    visibility: u8(rng.between(20, 255)),
    max_opacity: 200,
  })
}

test "rows of lettering count as one unless the gap between them has no weight all along it" {
  picture = samples.gray_picture(70, 30, (x, y) => if y < 10 { samples.checker(x, y) } else { 240 })
  (speck, is_parted) = each((u8(11), true), (u8(12), false))
  line = samples.mask_of(70, 30, (x, y) => if y != 4 { 255 } else if x == 69 { speck } else { 0 })
  expect (score_alone(picture, line, usual) < 60) == is_parted
}

test "a loss down one side of a square or upright line only counts toward its pieces' means" {
  picture = samples.gray_picture(40, each(40, 70), (x, y) => if x < 10 {
    samples.checker(x, y)
  } else {
    240
  })

  line = samples.even_mask(picture.width, picture.height)
  area = Rect { x: 0, y: 0, width: line.width, height: line.height }
  mean = plain.legibility(plain.survey_of(picture, usual), line, area, [])
  expect mean == 80 and score_alone(picture, line, usual) == mean
}

// How many copies' points a survey keeps for the areas where they lose some. Each takes 768 bytes.
fn points_kept(picture: Picture, protected: [Rect], options: Options) -> Int {
  dot = samples.even_mask(1, 1)
  mark = Scorer.new(dot, usual.visibility)
  grid = Grid.new(picture.width, picture.height, dot, options)
  request = Request { picture, strength: usual, protected, mark, grid, credit: mark, spots: [] }
  Survey.new(Glance.new(picture), request).lost
    .sum(tally => (tally.end_column - tally.first_column) * (tally.end_row - tally.first_row))
}

test "on a calm picture, only the copies near a protected area are visited" {
  speck = Rect { x: 0, y: 0, width: 1, height: 1 }
  expect points_kept(samples.flat_picture(60, 60, 0), [speck], Options { columns: 3, rows: 3 }) == 1
}

test "a protected fence doesn't take memory for each of its crossings" {
  expect points_kept(samples.flat_picture(160, 160, 0), fence_of(160), Options {}) <= 160
}

// A grid is finest, and slides furthest, when it has about one copy for every two pixels.
test "a survey's memory depends on the copies, and not on the areas that it visits" (seed: u32) {
  set_time_limit(120s)
  var rng = random.new(seed)
  (width, height) = if rng.below(3) == 0 {
    (3, rng.between(3000, 4000))
  } else {
    (rng.between(40, 60), 59)
  }

  gap = rng.between(64, 100)
  picture = samples.gray_picture(width, height, (x, y) => if x + y % gap == 0 { 255 } else { 0 })
  protected = samples.thin_rects(rng.below(80), width, height, edit rng)
  (columns, rows) = (width / rng.between(2, 3) + 1, height / rng.between(2, 3) + 1)
  expect points_kept(picture, protected, Options { columns, rows }) <= 4 * columns * rows + 4096
}
