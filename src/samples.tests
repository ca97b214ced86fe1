// Images that several modules' tests use.

import random
import ./image { Picture }

pub fn gray_picture(width: Size, height: Size, shade: fn(Int, Int) -> Int) -> Picture {
  rgb = List.filled_by(3 * width * height, at => u8(shade(at / 3 % width, at / 3 / width)))
  Picture { width, height, rgb }
}

pub fn flat_picture(width: Size, height: Size, shade: u8) -> Picture {
  gray_picture(width, height, (_, _) => shade)
}

// Black and white by turns, which is as busy as a picture gets.
pub fn checker(x: Int, y: Int) -> Int { (x + y) % 2 * 255 }

// Patches of random colors, each of which is smooth, grainy or very busy.
pub fn patchwork(width: Size, height: Size, edit rng: random.Rng) -> Picture {
  shades = List.filled_by(3 * 5, _ => rng.below(256))
  grains = List.filled_by(5, _ => [0, 0, 10, 60, 255][rng.below(5)])
  rgb = List.filled_by(3 * width * height, at => {
    patch = (at / 3 % width / 19 + 2 * (at / 3 / width / 13)) % 5
    grain = rng.below(2 * grains[patch] + 1) - grains[patch]
    u8((shades[3 * patch + at % 3] + grain).clamp(0, 255))
  })

  Picture { width, height, rgb }
}
