// Where the mark and the credit line go, if there's no subject and no named spot.

import random
import watermark { Options, stamp }
import /src/options as settings
import /src/plain
import /src/samples { Job, even_mask, flat_picture, gray_picture, rect_at }
import ./helpers { expect_placed }

test "the mark doesn't go to the edge for one point" {
  set_time_limit(120s)
  tiles = gray_picture(600, 400, (x, y) => [150, 250][(x / 8 + y / 8) % 2])
  job = Job { picture: tiles, mark: even_mask(150, 30) }
  expect_placed(job, [(225, 185, 81)], [], (512, 382, 74))
}

test "the mark leaves the middle for more than 2 points a step, and a tie keeps it there" {
  (protected, placed) = each(
    (rect_at(120, 40, 12, 2), (120, 40, 98)),
    (rect_at(120, 40, 13, 2), (150, 40, 100)),
    (rect_at(0, 20, 300, 62), (120, 0, 100)),
  )
  expect_placed(Job { protected: [protected] }, [placed], [])
}

test "a step costs the grid 2 points, however many copies it has" {
  nicks = [rect_at(45, 40, 12, 2), rect_at(195, 40, 12, 2)]
  job = Job { protected: nicks, options: Options { columns: 2 } }
  expect_placed(job, [(45, 50, 100), (195, 50, 100)], [])
}

test "on an evenly busy picture, the mark only leaves the middle for what it gains" (seed: u32) {
  var rng = random.new(seed)
  (across, down, grain) = (rng.between(2, 8), rng.between(1, 3), rng.between(70, 110))
  mark = even_mask(rng.between(3, 20), rng.between(2, 6))
  picture = gray_picture(mark.width + 8 * across, mark.height + 8 * down, (_, _) => {
    140 + rng.between(-grain, grain)
  })

  options = Options { min_legibility: 1, credit_margin: 0 }
  preview = stamp(picture, mark, even_mask(2, 2), options: options)
  (placed, middle) = (preview.copies[0], rect_at(4 * across, 4 * down, mark.width, mark.height))
  surveyed = plain.survey_of(picture, settings.strength_of(options))
  gain = placed.legibility - plain.legibility(surveyed, mark, middle, [preview.credit.area])
  moves = (placed.area.x - middle.x).abs() / across + (placed.area.y - middle.y).abs() / down
  expect moves == 0 or gain > 2 * moves
}

test "among equal grids the higher one wins, and then the one further left" {
  (protected, placed) =
    each((rect_at(140, 48, 20, 4), (140, 36, 100)), (rect_at(145, 0, 10, 100), (105, 48, 100)))
  expect_placed(Job { mark: even_mask(20, 4), protected: [protected] }, [placed], [])
}

test "among equal spots the line prefers the bottom to the top, and then right, left and middle" {
  specks = [(290, 90), (8, 90), (150, 90), (290, 8), (8, 8)].map(((x, y)) => rect_at(x, y, 1, 1))
  (count, x, y) = each((1, 8, 82), (2, 110, 82), (3, 212, 8), (4, 8, 8), (5, 110, 8))
  expect_placed(Job { protected: specks[..count] }, [(120, 40, 100)], [], (x, y, 100))
}

test "the copies are a whole number of pixels apart, and what's left goes to the margins" {
  job = Job {
    picture: flat_picture(599, 100, 240),
    mark: even_mask(4, 4),
    options: Options { columns: 100 },
  }

  copies = List.filled_by(100, index => (50 + 5 * index, 48, 100))
  expect_placed(job, copies, [], (511, 82, 100))
}
