import random
import ./glance { Glance }
import ./plain
import ./samples { checker, flat_picture, gray_picture, patchwork, usual }

fn pivot_of(picture: Picture) -> u8 { Glance.new(picture).pivot }

fn clarity_of(picture: Picture, strength: Strength) -> List<u8> {
  var clarity = List<u8>()
  whole = Rect { x: 0, y: 0, width: picture.width, height: picture.height }
  var rows = Sweep.new(picture, whole, pivot_of(picture), strength), block = block_for(whole)
  while not rows.is_done() {
    rows.fill(edit block)
    for index in 0..block.rows {
      for value in block.row(index)[..picture.width] {
        clarity.push(u8(strength.visibility - (Int(value) + patch.bias)))
      }
    }
  }

  clarity
}

test "the whole visibility can be reached on night, gray and snow" {
  picture = flat_picture(20, 20, each(0, 127, 128, 255))
  expect clarity_of(picture, usual).all(value => value == 40)
}

test "a busy picture drowns the mark" {
  picture = gray_picture(40, 40, checker)
  clarity = clarity_of(picture, usual)
  expect clarity[20 * 40 + 20] <= 1 and clarity[20 * 40 + 21] <= 1
}

test "a gray wall gets one ink, though its shade wavers around the middle" {
  wall = gray_picture(120, 8, (x, _) => 126 + x / 20 % 2 * 4)
  backdrop = plain.survey_of(wall, usual).backdrop.values
  expect backdrop.has(126) and backdrop.has(130)

  chosen = pivot_of(wall)
  expect Set.of(backdrop.map(value => pixel.ink(value, chosen))).size == 1
}

test "the clarity at every pixel matches the plain version's" (seed: u32, strength: Strength) {
  var rng = random.new(seed)
  picture = patchwork(1 + rng.below(70), 1 + rng.below(30), edit rng)
  surveyed = plain.survey_of(picture, strength)
  expect pivot_of(picture) == surveyed.pivot
  expect clarity_of(picture, strength) == surveyed.clarity.values
}
