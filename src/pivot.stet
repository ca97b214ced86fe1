// The pivot is the backdrop at which the ink turns from white to black. A mark breaks up into
// blotches where the backdrop hovers around it, as a gray wall would around 128. So it's the middle
// gray that the picture has least of.

part lemmas/pivot

import ./image { Picture }
import ./model { samples_in_row }
import ./vector { Sums }

const lowest = 104
const highest = 152

// A sample counts against the pivots that it's this close to.
const nearness = 4

const darkest = lowest - nearness
const grays = highest + nearness - darkest

// A sample of the backdrop is the mean of this many pixels.
const window_area = 15 * 15

// The least total brightness whose mean rounds to `darkest`.
const least_total = darkest * window_area - window_area / 2

// How many samples have each gray that matters. Neighbors are counted apart, since they're often
// the same gray, and each would wait for the last.
pub data Samples { counts: [[Int; 2]; grays] = [[0; 2]; grays] }

spec fn Samples.count(self, slot: Int) -> Int {
  if 0 <= slot < grays { @counts[slot][0] + @counts[slot][1] } else { 0 }
}

spec fn Samples.are_positive(self) -> Bool {
  every slot in 0..grays { @counts[slot][0] >= 0 and @counts[slot][1] >= 0 }
}

pub spec fn Samples.are_few(self) -> Bool {
  @are_positive() and every slot in 0..grays { @count(slot) <= 1 << 50 }
}

// How many samples have that shade, in the rows of them from `first` up to `end`.
spec fn samples_in_rows(picture: Picture, shade: Int, first: Int, end: Int) -> Int {
  claim 0 <= result <= max(end - first, 0) * picture.width

  range_list(first, end).sum(row => samples_in_row(picture, shade, row, (picture.width + 7) / 8))
}

// They're the samples from row `first` up to `row`, and the first `count` of that one.
pub spec fn Samples.are_of(self, picture: Picture, first: Int, row: Int, count: Int) -> Bool {
  opaque
  @are_positive() and every slot in 0..grays {
    @count(slot)
      == samples_in_rows(picture, darkest + slot, first, row)
        + samples_in_row(picture, darkest + slot, row, count)
  }
}

// How many of the first `count` windows have that shade.
spec fn windows_of(windows: Sums, shade: Int, count: Int) -> Int {
  claim 0 <= result <= max(count, 0)

  if not (0 < count <= 16) { return 0 }
  windows_of(windows, shade, count - 1)
    + Int(windows[count - 1] >= 0 and (windows[count - 1] + 112) / 225 == shade)
}

pub spec fn Samples.has_gained(self, before: Samples, windows: Sums, count: Int) -> Bool {
  (if before.are_positive() { @are_positive() }) and every slot in 0..grays {
    @count(slot) == before.count(slot) + windows_of(windows, darkest + slot, count)
  }
}

// Adds the first `count` samples, which are given as the total brightness of their windows.
pub inline fn Samples.add(edit self, windows: Sums, count: Size) {
  proved require count <= 8
  proved require @are_few()
  claim never panics
  claim @has_gained(old self, windows, count)

  matters = lanes_that_matter(windows)
  if matters == 0 { return }

  for k in 0..8 {
    invariant @has_gained(old self, windows, min(k, count))

    if k < count and matters & (1 << k) != 0 {
      @counts[(windows[k] - least_total) / window_area][k % 2] += 1
    }
  }
}

// A bit for each window whose gray is counted.
inline fn lanes_that_matter(windows: Sums) -> u32 {
  claim every k in 0..16 {
    (result & (1 << k) != 0) == (least_total <= windows[k] < least_total + grays * window_area)
  }

  claim result != 0 or every k in 0..16 {
    not (least_total <= windows[k] < least_total + grays * window_area)
  }

  var matters: u32 = 0
  for k in 0..16 {
    is_near = (windows[k] >= least_total) & (windows[k] < least_total + grays * window_area)
    matters |= if is_near { u32(1) << k } else { 0 }
  }

  matters
}

// Between them, the bands have the first `rows` rows of samples.
pub spec fn are_bands_of(bands: [Samples], picture: Picture, rows: Int) -> Bool {
  (every band in bands { band.are_positive() }) and every slot in 0..grays {
    bands.sum(band => band.count(slot)) == samples_in_rows(picture, darkest + slot, 0, rows)
  }
}

// A tie goes to the gray that's nearest to 128, and then to the darker.
pub fn choose(bands: [Samples], picture: Picture) -> u8 {
  proved require are_bands_of(bands, picture, (picture.height + 7) / 8)
  claim never panics
  claim result == model.pivot(picture)

  var counts = [0; grays]
  for slot in 0..grays {
    var total = 0
    for index, band in bands {
      invariant total == bands[..index].sum(done => done.count(slot))

      prove 0 <= total and total + band.count(slot) <= bands.sum(each => each.count(slot))
      total += band.counts[slot][0] + band.counts[slot][1]
    }

    counts[slot] = total
  }

  var best = 128, fewest = count_near(counts, best, picture)
  for offset in 1..25 {
    invariant (best - 128).abs() < offset and fewest == model.samples_near(picture, best)
    invariant every other in 129 - offset..128 + offset { model.is_as_good(picture, best, other) }

    (darker, lighter) =
      (count_near(counts, 128 - offset, picture), count_near(counts, 128 + offset, picture))
    if darker < fewest { (best, fewest) = (128 - offset, darker) }
    if lighter < fewest { (best, fewest) = (128 + offset, lighter) }
  }

  proof pivot_is_unique(picture, best)
  u8(best)
}

fn count_near(counts: [Int; grays], pivot: Int, picture: Picture) -> Int {
  proved require lowest <= pivot <= highest,
    every slot in 0..grays { counts[slot] == model.samples_of(picture, darkest + slot) }
  claim result == model.samples_near(picture, pivot)

  var total = 0
  for shade in pivot - nearness..pivot + nearness {
    invariant 0 <= total <= (shade - pivot + 4) * (1 << 48)

    proof all_samples_are_few(picture, shade)
    total += counts[shade - darkest]
  }

  total
}
