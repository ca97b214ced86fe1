import random
import ./plain
import ./samples { checker, flat_picture, gray_picture, usual }

test "flat, grainy and sloping pictures are calm" {
  pictures = [
    flat_picture(150, 30, each(0, 128, 255)),
    gray_picture(150, 30, (x, y) => 200 + checker(x, y) / 8),
    gray_picture(150, 30, (x, _) => 50 + x / 2),
  ]

  for picture in pictures { expect not Glance.new(picture).busy_tiles(usual).has(true) }
}

test "a star makes only the tiles near it busy" {
  night = gray_picture(192, 48, (x, y) => if x == 100 and y == 4 { 255 } else { 0 })
  busy = Glance.new(night).busy_tiles(usual)
  for at, is_busy in busy { expect is_busy == (at % 3 == 1 and at / 3 <= 2) }
}

test "every pixel that falls short is in a busy tile" (seed: u32) {
  var rng = random.new(seed)
  (width, height) = (1 + rng.below(140), 1 + rng.below(50))

  // A few specks and one edge on a plain ground, so that some tiles are only just busy.
  (ground, edge_x, edge_y, step) =
    (rng.below(256), rng.below(width), rng.below(height), rng.between(-90, 90))
  picture = gray_picture(width, height, (x, y) => {
    speck = if rng.below(1500) == 0 { rng.between(-120, 120) } else { 0 }
    (ground + speck + if x >= edge_x and y >= edge_y { step } else { 0 }).clamp(0, 255)
  })

  strength = Strength {
    visibility: u8(rng.between(30, 110)),
    max_opacity: u8(rng.between(110, 255)),
  }

  (seen, surveyed) = (Glance.new(picture), plain.survey_of(picture, strength))
  busy = seen.busy_tiles(strength)
  for at, clarity in surveyed.clarity.values {
    expect clarity == strength.visibility
      or busy[at / width / cell * seen.tiles + at % width / lanes]
  }
}

test "the samples are the plain version's backdrop at every eighth pixel" (seed: u32) {
  var rng = random.new(seed)
  (width, height) = (1 + rng.below(140), 1 + rng.below(30))
  picture = gray_picture(width, height, (x, y) => rng.between(30, 150) + (x + 3 * y) % 90)
  backdrop = plain.survey_of(picture, usual).backdrop

  // A band may start at any row of cells.
  first_row = rng.below(height.ceil_div(cell))
  rows = height.ceil_div(cell) - first_row
  size = cells_in_tile * (width.ceil_div(lanes) + 1) * rows
  var lightest = List.filled(size, u8(0)), darkest = List.filled(size, u8(0))
  counts = glance_at_band(picture, first_row, rows, edit lightest, edit darkest).counts

  var expected = [0; 256]
  for y in cell * first_row..height by 8 {
    for x in 0..width by 8 { expected[backdrop.at(x, y)] += 1 }
  }

  expect counts.map(pair => pair.sum()) == expected[100..156]
}

test "a batch of rows is as busy as it is in the whole picture" (seed: u32) {
  var rng = random.new(seed)
  seen = Glance.new(samples.mottled(1 + rng.below(200), 1 + rng.below(90), 40, edit rng))
  first = rng.below(seen.rows)
  var batch = List.filled(seen.tiles * (1 + rng.below(seen.rows - first)), false)
  seen.find_busy(edit batch, first, batch.size / seen.tiles, usual)
  expect batch == seen.busy_tiles(usual)[first * seen.tiles..][..batch.size]
}
