import random
import ./plain
import ./samples { checker, flat_picture, gray_picture, patchwork }

const usual = Strength { visibility: 40, max_opacity: 128 }

test "the whole visibility can be reached on night, gray and snow" {
  survey = Survey.new(flat_picture(20, 20, each(0, 127, 128, 255)), usual)
  expect survey.texture.values.all(value => value == 0)
  expect survey.clarity.values.all(value => value == 40)
}

test "a busy picture drowns the mark" {
  survey = Survey.new(gray_picture(40, 40, checker), usual)
  expect survey.texture.at(20, 20) == 127
  expect survey.clarity.at(20, 20) <= 1 and survey.clarity.at(21, 20) <= 1
}

test "a gray wall gets one ink, though its shade wavers around the middle" {
  survey = Survey.new(gray_picture(120, 8, (x, _) => 126 + x / 20 % 2 * 4), usual)
  expect survey.backdrop.values.has(126) and survey.backdrop.values.has(130)
  expect Set.of(survey.backdrop.values.map(value => pixel.ink(value, survey.pivot))).size == 1
}

test "it matches the plain version" (seed: u32, strength: Strength) {
  var rng = random.new(seed)
  picture = patchwork(1 + rng.below(70), 1 + rng.below(30), edit rng)
  expect Survey.new(picture, strength) == plain.survey_of(picture, strength)
}
