// The pivot is the backdrop at which the ink turns from white to black. A mark breaks up into
// blotches where the backdrop hovers around it, as a gray wall would around 128. So it's the middle
// gray that the picture has least of.

import ./vector { Sums }

const lowest = 104
const highest = 152

// A sample counts against the pivots that it's this close to.
const nearness = 4

const darkest = lowest - nearness
const grays = highest + nearness - darkest

// A sample of the backdrop is the mean of this many pixels.
const window_area = 15 * 15

// The least total brightness whose mean rounds to `darkest`.
const least_total = darkest * window_area - window_area / 2

// How many samples have each gray that matters. Neighbors are counted apart, since they're often
// the same gray, and each would wait for the last.
pub data Samples { counts: [[Int; 2]; grays] = [[0; 2]; grays] }

// Adds the first `count` samples, which are given as the total brightness of their windows.
pub inline fn Samples.add(edit self, windows: Sums, count: Size) {
  var matters: u32 = 0
  for k in 0..16 {
    is_near = (windows[k] >= least_total) & (windows[k] < least_total + grays * window_area)
    matters |= if is_near { u32(1) << k } else { 0 }
  }

  if matters == 0 { return }

  for k in 0..8 {
    if k < count and matters & (1 << k) != 0 {
      @counts[(windows[k] - least_total) / window_area][k % 2] += 1
    }
  }
}

// A tie goes to the gray that's nearest to 128, and then to the darker.
pub fn choose(bands: [Samples]) -> u8 {
  var counts = [0; grays]
  for band in bands {
    for slot, edit count in counts { count += band.counts[slot].sum() }
  }

  var best = 128, fewest = count_near(counts, best)
  for offset in 1..=24 {
    for pivot in [128 - offset, 128 + offset] {
      count = count_near(counts, pivot)
      if count < fewest { (best, fewest) = (pivot, count) }
    }
  }

  u8(best)
}

fn count_near(counts: [Int; grays], pivot: Int) -> Int {
  counts[pivot - darkest - nearness..pivot - darkest + nearness].sum()
}
