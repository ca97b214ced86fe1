// The rules for one pixel. They're inlined into vector loops, so their arithmetic stays in 16 bits.

import ./image { Picture }
import ./model { Scene }

// How far a mark should move a pixel's brightness, over and above the texture around it.
pub type Visibility = u8 where it >= 1

// An opacity runs from 0, which changes nothing, to 255, which is solid ink.
pub data Strength { visibility: Visibility, max_opacity: u8 }

pub spec fn scene_of(picture: Picture, pivot: u8, strength: Strength) -> Scene {
  Scene { picture, pivot, visibility: strength.visibility, max_opacity: strength.max_opacity }
}

// Rec. 601 luma.
pub inline fn brightness(red: u8, green: u8, blue: u8) -> u8 {
  u8((77 * u16(red) + 150 * u16(green) + 29 * u16(blue) + 128) / 256)
}

pub inline fn distance(a: u8, b: u8) -> u8 { max(a, b) - min(a, b) }

// White on a dark backdrop, and black on a light one.
pub inline fn ink(backdrop: u8, pivot: u8) -> u8 {
  if backdrop < pivot { 255 } else { 0 }
}

// How far a level is from the ink, which is 0 or 255. This is its own inverse.
pub inline fn room(level: u8, ink: u8) -> u8 {
  claim if ink == 0 { result == level }
  claim if ink == 255 { result == 255 - level }

  level ^ ink
}

// The least opacity that reaches the visibility, or the ceiling if that's lower. `room` is how far
// the pixel's brightness is from the ink's.
pub inline fn opacity(room: u8, texture: u8, strength: Strength) -> u8 {
  spec goal = 255 * (strength.visibility + texture)

  claim result <= strength.max_opacity
  claim result == strength.max_opacity or result * room >= goal
  claim (result - 1) * room < goal
  claim result == model.least_opacity(room, strength.visibility + texture, strength.max_opacity)

  // A contrast of 255, or a room of 1, already calls for solid ink.
  contrast = min(u16(strength.visibility) + u16(texture), 255)
  divisor = max(u16(room), 1)
  u8(min((255 * contrast + divisor - 1) / divisor, u16(strength.max_opacity)))
}

// How far a pixel's brightness can be moved under the ceiling.
pub inline fn reach(room: u8, max_opacity: u8) -> u8 {
  claim result == room * max_opacity / 255

  u8(u16(room) * u16(max_opacity) / 255)
}

// How much of the visibility is out of reach. The rest of it is the pixel's clarity.
pub inline fn shortfall(reach: u8, texture: u8, visibility: Visibility) -> u8 {
  claim result == visibility - max(min(reach - texture, visibility), 0)

  visibility.saturating_sub(reach.saturating_sub(texture))
}

// The opacity on a mask's soft edge.
pub inline fn fade(full: u8, coverage: u8) -> u8 {
  claim result <= full
  claim if coverage == 0 { result == 0 }
  claim result == model.scaled(full, coverage)

  // This divides by 255, to the nearest, in one multiplication.
  u8(u32(u16(full) * u16(coverage) + 128) * 257 / 65_536)
}

// A mask's pixel has no weight in a score if its coverage is less than this.
const least_weighed = 12

// The opacity through that much of a mask. Where the mask has any weight, it's enough to move the
// pixel by a level, if the full opacity is. Otherwise rounding could erase what had been scored.
pub inline fn alpha(full: u8, room: u8, coverage: u8) -> u8 {
  claim result == model.through_mask(full, room, coverage)

  one_level = min(u8(127 / max(u16(room), 1) + 1), full)
  max(fade(full, coverage), if coverage >= least_weighed { one_level } else { 0 })
}

// Moves a channel `alpha` 255ths of the way to `target`, to the nearest level.
pub inline fn blend(channel: u8, target: u8, alpha: u8) -> u8 {
  claim is_within_opacity(channel, result, alpha)
  claim result == model.mixed(channel, target, alpha)

  u8((u16(channel) * u16(255 - alpha) + u16(target) * u16(alpha) + 127) / 255)
}

// A channel has gone no more than `limit` 255ths of the way to black or white, to the nearest
// level.
pub spec fn is_within_opacity(before: u8, after: u8, limit: u8) -> Bool {
  255 * (before - after) <= limit * before + 127
    and 255 * (after - before) <= limit * (255 - before) + 127
}

// A channel has gone at least `least` 255ths of the way to black or white, to the nearest level.
pub spec fn reaches_opacity(before: u8, after: u8, least: u8) -> Bool {
  255 * (before - after) >= least * before - 127
    or 255 * (after - before) >= least * (255 - before) - 127
}
