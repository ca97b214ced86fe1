import random
import ./plain

fn noise(width: Size, height: Size, seed: u32) -> Plane {
  var rng = random.new(seed)
  Plane { width, height, values: List.filled_by(width * height, _ => u8(rng.below(256))) }
}

test "a flat plane stays flat" {
  flat = Plane.new(40, 20, List.filled(800, u8(each(0, 1, 254, 255))))
  expect blur(flat) == flat
}

test "a point spreads seven pixels each way" {
  var values = List.filled(31 * 31, u8(0))
  values[15 * 31 + 15] = 225
  blurred = blur(Plane.new(31, 31, values))
  expect blurred.values.count(value => value == 1) == 225
  expect blurred.at(8, 8) == 1 and blurred.at(22, 22) == 1
}

test "it matches the plain version around the sizes of a window, a vector and a band" {
  plane = noise(each(1, 7, 15, 33), each(1, 8, 64, 65, 130), 1)
  expect blur(plane) == plain.blur(plane)
}

test "it matches the plain version at any size" (width: u8, height: u8, seed: u32) {
  plane = noise(1 + width % 70, 1 + height % 20, seed)
  expect blur(plane) == plain.blur(plane)
}
