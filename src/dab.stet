// Blends the ink into a row, 64 pixels at a time.

part lemmas/dab

import ./model { Scene }
import ./pixel { Strength }
import ./scan { Pixels }
import ./vector {
  Vector, Words, evens, interleave, is_zero, lanes, load, odds, store, vector_of, words_of,
}

// How to blend 64 pixels of a row. All is kept of any that run past its end.
pub data Dab {
  ink: Vector = [0; 64],
  kept: Vector = [0; 64],  // How many 255ths of each channel's distance from the ink are left.
}

spec fn Dab.is_black_or_white(self) -> Bool {
  every k in 0..64 { @ink[k] == 0 or @ink[k] == 255 }
}

spec fn Dab.applied(self, level: Int, lane: Int) -> Int {
  opaque

  require 0 <= lane < 64

  model.mixed(level, @ink[lane], 255 - @kept[lane])
}

// The dab stamps the pixels from (`x`, `y`) on, through that coverage.
pub spec fn Dab.is_for(self, scene: Scene, x: Int, y: Int, coverage: [u8]) -> Bool {
  opaque
  coverage.size == 64 and @is_black_or_white() and every k in 0..64 {
    @kept[k] == 255 - model.through_mask(scene.opacity(x + k, y), scene.room(x + k, y), coverage[k])
      and (coverage[k] == 0 or @ink[k] == scene.ink(x + k, y))
  }
}

pub inline fn dab_of(pixels: Pixels, coverage: Vector, pivot: u8, strength: Strength) -> Dab {
  claim result.is_black_or_white()
  claim every k in 0..64 {
    result.ink[k] == if pixels.backdrop[k] < pivot { 255 } else { 0 }
  }

  claim every k in 0..64 {
    result.kept[k]
      == 255 - alpha_of(
        (Int(result.ink[k]) - pixels.brightness[k]).abs(),
        pixels.texture[k],
        coverage[k],
        strength,
      )
  }

  ink = vector_of(k => pixel.ink(pixels.backdrop[k], pivot))
  room = vector_of(k => pixel.room(pixels.brightness[k], ink[k]))
  even = alphas(evens(room), evens(pixels.texture), evens(coverage), strength)
  odd = alphas(odds(room), odds(pixels.texture), odds(coverage), strength)
  alpha = interleave(even, odd)
  prove every k in 0..64 {
    alpha[k] == alpha_of(room[k], pixels.texture[k], coverage[k], strength)
  }

  Dab { ink, kept: vector_of(k => 255 - alpha[k]) }
}

spec fn alpha_of(room: Int, texture: Int, coverage: Int, strength: Strength) -> Int {
  opaque
  model.through_mask(
    model.least_opacity(room, strength.visibility + texture, strength.max_opacity),
    room,
    coverage,
  )
}

inline fn alphas(room: Words, texture: Words, coverage: Words, strength: Strength) -> Words {
  proved require every k in 0..32 { room[k] <= 255 and texture[k] <= 255 and coverage[k] <= 255 }
  claim every k in 0..32 {
    result[k] == alpha_of(room[k], texture[k], coverage[k], strength) <= 255
  }

  words_of(k => {
    full = pixel.opacity(u8(room[k]), u8(texture[k]), strength)
    pixel.alpha(full, u8(room[k]), u8(coverage[k]))
  })
}

// One dab for each 64 lanes of `coverage`, from (`x`, `y`) on. A dab isn't used if its lanes are
// all clear.
pub spec fn are_dabs_for(
  dabs: [Dab],
  scene: Scene,
  x: Int,
  y: Int,
  coverage: [u8],
  first: Int,
) -> Bool {
  coverage.size == lanes * dabs.size and every index in max(first, 0)..dabs.size {
    spec masked = coverage[lanes * index..][..lanes]
    (every k in 0..64 { masked[k] == 0 }) or dabs[index].is_for(scene, x + lanes * index, y, masked)
  }
}

// `rgb` starts with the pixel at (`x`, `y`), and may run on into later rows.
pub inline fn blend_row(
  edit rgb: [u8],
  coverage: [u8],
  dabs: [Dab],
  scene: ProofOnly<Scene>,
  x: ProofOnly<Int>,
  y: ProofOnly<Int>,
) {
  proved require are_dabs_for(dabs, scene, x, y, coverage, 0)
  proved require 3 * coverage.size <= rgb.size + 3 * lanes
  claim every at in 0..rgb.size {
    rgb[at] == scene.inked((old rgb)[at], x + at / 3, y, coverage.get(at / 3) else 0)
  }

  for index in 0..coverage.size / lanes {
    invariant every at in 0..min(3 * lanes * index, rgb.size) {
      rgb[at] == scene.inked((old rgb)[at], x + at / 3, y, coverage[at / 3])
    }

    invariant every at in 3 * lanes * index..rgb.size { rgb[at] == (old rgb)[at] }

    spec start = 3 * lanes * index
    spec masked = coverage[lanes * index..][..lanes]
    if not is_zero(load(coverage, lanes * index)) {
      blend(edit rgb, 3 * lanes * index, dabs[index])
      prove every at in start..min(start + 3 * lanes, rgb.size) {
        rgb[at] == scene.inked((old rgb)[at], x + at / 3, y, coverage[at / 3])
      } by {
        dab_stamps(
          dabs[index],
          scene,
          x + lanes * index,
          y,
          masked,
          (old rgb)[at],
          (at - start) / 3,
        )
      }
    }
  }
}

inline fn blend(edit rgb: [u8], at: Size, dab: Dab) {
  proved require dab.is_black_or_white(), at <= rgb.size
  claim every each in 0..rgb.size {
    rgb[each]
      == if at <= each < at + 3 * lanes {
        dab.applied((old rgb)[each], (each - at) / 3)
      } else {
        (old rgb)[each]
      }
  }

  if at + 3 * lanes <= rgb.size {
    blend_third<0>(edit rgb, at, dab)
    blend_third<64>(edit rgb, at, dab)
    blend_third<128>(edit rgb, at, dab)
    return
  }

  // This is the end of the band.
  for index, edit channel in rgb[at..] {
    channel = pixel.blend(channel, dab.ink[index / 3], 255 - dab.kept[index / 3])
  }
}

// Does what `pixel.blend` does, to 64 of the 192 channels that start at `at`.
inline fn blend_third<offset>(edit rgb: [u8], at: Size, dab: Dab) {
  require at + offset + lanes <= rgb.size
  proved require dab.is_black_or_white(), 0 <= offset <= 128
  claim every each in 0..rgb.size {
    rgb[each]
      == if at + offset <= each < at + offset + lanes {
        dab.applied((old rgb)[each], (each - at) / 3)
      } else {
        (old rgb)[each]
      }
  }

  channels = load(rgb, at + offset)
  ink = vector_of(k => dab.ink[(offset + k) / 3])
  room = vector_of(k => pixel.room(channels[k], ink[k]))
  left = vector.widened(k => pixel.fade(room[k], dab.kept[(offset + k) / 3]))
  blended = vector_of(k => pixel.room(left[k], ink[k]))

  store(edit rgb, at + offset, blended)
}
