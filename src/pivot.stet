// The pivot is the backdrop at which the ink turns from white to black. A mark breaks up into
// blotches where the backdrop hovers around it, as a gray wall would around 128. So it's the middle
// gray that the picture has least of.

import ./vector { lanes, load, vector_of }

// The pivot is somewhere from `low` to `high`.
pub data Pivots { low: u8, high: u8 }

const lowest = 104
const highest = 152

pub const any_pivot = Pivots { low: lowest, high: highest }

// The backdrop is sampled at every eighth pixel of every eighth row.
pub const spacing = 8

// A sample counts against the pivots that it's this close to.
const nearness = 4

const darkest = lowest - nearness
const grays = highest + nearness - darkest

// How many samples have each gray that matters, and then all the rest. Neighbors are counted apart,
// since they're often the same gray, and each would wait for the last.
pub data Samples { counts: [[Int; 4]; grays + 1] = [[0; 4]; grays + 1] }

// `backdrop` is a whole row, filled out to whole vectors.
pub inline fn Samples.add_row(edit self, backdrop: [u8], width: Size) {
  for index in 0..backdrop.size / lanes {
    at = lanes * index
    levels = load(backdrop, at)
    if vector.is_zero(vector_of(k => u8(slot_of(levels[k]) < grays))) { continue }

    for k in 0..lanes / spacing {
      if at + spacing * k < width { @counts[slot_of(backdrop[at + spacing * k])][k % 4] += 1 }
    }
  }
}

// A level below the darkest wraps around, to join those above the lightest.
inline fn slot_of(level: u8) -> u8 { min(level -% darkest, u8(grays)) }

// A tie goes to the gray that's nearest to 128, and then to the darker.
pub fn choose(bands: [Samples]) -> u8 {
  var counts = [0; grays]
  for band in bands {
    for slot, edit count in counts { count += band.counts[slot].sum() }
  }

  var best = 128, fewest = count_near(counts, best)
  for offset in 1..=24 {
    for pivot in [128 - offset, 128 + offset] {
      count = count_near(counts, pivot)
      if count < fewest { (best, fewest) = (pivot, count) }
    }
  }

  u8(best)
}

fn count_near(counts: [Int; grays], pivot: Int) -> Int {
  counts[pivot - darkest - nearness..pivot - darkest + nearness].sum()
}
