import ./samples { usual }

fn clarity(room: u8, texture: u8, strength: Strength) -> u8 {
  strength.visibility - shortfall(reach(room, strength.max_opacity), texture, strength.visibility)
}

test brightness {
  0, 0, 0       => 0
  255, 255, 255 => 255
  255, 0, 0     => 77
  0, 255, 0     => 149
  0, 0, 255     => 29
}

test opacity {
  255, 0, usual   => 40
  128, 0, usual   => 80
  128, 10, usual  => 100
  128, 100, usual => 128
  0, 0, usual     => 128
  255, 255, usual => 128
}

test clarity {
  255, 0, usual   => 40
  128, 34, usual  => 30
  128, 100, usual => 0
  0, 0, usual     => 0
}

test "fading divides by 255, to the nearest" {
  for full in 0..256 {
    for coverage in 0..256 {
      expect fade(u8(full), u8(coverage)) == (full * coverage + 127) / 255
    }
  }
}

test alpha {
  40, 255, 255 => 40
  40, 255, 128 => 20
  1, 255, 12   => 1
  1, 255, 11   => 0
  3, 105, 60   => 2
  1, 105, 60   => 1
  0, 255, 255  => 0
}

test blend {
  100, 255, 0   => 100
  100, 255, 255 => 255
  100, 0, 128   => 50
}

// How many more levels of clarity a blended pixel shows than it was scored with.
fn surplus(color: [u8; 3], backdrop: u8, texture: u8, strength: Strength) -> Int {
  target = ink(backdrop, 128)
  before = brightness(color[0], color[1], color[2])
  room = distance(before, target)
  alpha = opacity(room, texture, strength)
  stamped = color.map(channel => blend(channel, target, alpha))

  moved = Int(distance(before, brightness(stamped[0], stamped[1], stamped[2])))
  max(moved - texture, 0) - clarity(room, texture, strength)
}

// The two brightnesses and the channels are each rounded by up to half a level, and the score is
// also rounded down.
test "a blended pixel shows the clarity that it was scored with, to within rounding" (
  color: [u8; 3],
  backdrop: u8,
  texture: u8,
  strength: Strength,
) {
  expect -1 <= surplus(color, backdrop, texture, strength) <= 2
}

test "when every rounding goes the same way, a pixel shows two levels more than it scored" {
  expect surplus([254, 223, 181], 128, 0, Strength { visibility: 110, max_opacity: 123 }) == 2
}
