// Slides a window of 15 by 15 pixels down the rows of a ring, and works out its mean.

part lemmas/blur

import ./image { Side }
import ./model
import ./vector { Vector, Words, evens, interleave, lanes, load, odds, words_of }

pub const radius = 7
const window = 2 * radius + 1

// The latest rows of a stage are kept in a ring, where row `y` replaces row `y - 16`.
pub const ring_rows = window + 1

pub inline fn slot(y: Size, vectors: Side) -> Size { y % ring_rows * lanes * vectors }

// The ring has room for each row of a picture whose last row is `last`, and for one more vector.
pub spec fn has_room(ring: [u8], vectors: Int, last: Int) -> Bool {
  ring.size == lanes * (min(ring_rows, last + 1) * vectors + 1)
}

// What the ring has in one lane of row `y`.
pub spec fn held(ring: [u8], vectors: Int, y: Int, lane: Int) -> Int {
  claim 0 <= result <= 255

  ring.get(y % ring_rows * lanes * vectors + lane) else 0
}

// The rings only differ in the slot of row `y`.
pub spec fn differ_in_row(ring: [u8], other: [u8], vectors: Int, y: Int) -> Bool {
  spec start = y % ring_rows * lanes * vectors
  ring.size == other.size and every at in 0..ring.size {
    start <= at < start + lanes * vectors or ring[at] == other[at]
  }
}

// The sum down one column of the window around row `y`. There's nothing beyond a row's end.
pub spec fn column_total(ring: [u8], vectors: Int, y: Int, last: Int, lane: Int) -> Int {
  opaque

  claim 0 <= result <= 15 * 255

  if lane >= lanes * vectors { return 0 }
  range_list(0, 15).sum(down => held(ring, vectors, model.nearest(y - 7 + down, last + 1), lane))
}

// The mean of the window around row `y` that starts at `lane`.
pub spec fn mean_at(ring: [u8], vectors: Int, y: Int, last: Int, lane: Int) -> Int {
  opaque
  total = range_list(0, 15).sum(across => column_total(ring, vectors, y, last, lane + across))
  (total + 112) / 225
}

// The sums down 64 columns of a window.
pub data Columns { even: Words = [0; 32], odd: Words = [0; 32] }

pub spec fn Columns.at(self, lane: Int) -> Int {
  if not (0 <= lane < 64) { 0 } else if lane % 2 == 0 { @even[lane / 2] } else { @odd[lane / 2] }
}

// `sums` are those of the window around row `y`.
pub spec fn are_sums_of(sums: [Columns], ring: [u8], y: Int, last: Int) -> Bool {
  opaque
  every index in 0..sums.size {
    every k in 0..64 {
      sums[index].at(k) == column_total(ring, sums.size, y, last, lanes * index + k)
    }
  }
}

// Sums the window of the row above `y`. Its top row may never have been filled, but whatever it
// holds is taken away again as the window slides down to `y`.
pub inline fn start_sums(edit sums: [Columns], ring: [u8], y: Size, last: Size) {
  proved require sums.size >= 1, has_room(ring, sums.size, last), y <= last
  claim are_sums_of(sums, ring, y - 1, last)

  sums.fill(Columns {})
  for down in 0..window {
    invariant every index in 0..sums.size {
      every k in 0..64 {
        sums[index].at(k) == top_of_column(ring, sums.size, y - 1, last, lanes * index + k, down)
      }
    }

    row = (y - radius - 1 + down).clamp(0, last)
    proof row_is_in_ring(ring, sums.size, last, row)
    values = ring[slot(row, sums.size)..][..lanes * sums.size]
    for index in 0..sums.size {
      invariant every each in 0..sums.size {
        every k in 0..64 {
          sums[each].at(k) == top_of_column(
            ring,
            sums.size,
            y - 1,
            last,
            lanes * each + k,
            if each < index { down + 1 } else { down },
          )
        }
      }

      vector = load(values, lanes * index)
      prove every k in 0..64 { vector[k] == held(ring, sums.size, row, lanes * index + k) }
      sums[index] = sums[index].moved(vector, [0; 64])
    }
  }
}

// The first `rows` rows of a `column_total`.
spec fn top_of_column(ring: [u8], vectors: Int, y: Int, last: Int, lane: Int, rows: Int) -> Int {
  claim 0 <= result <= 255 * max(rows, 0)

  range_list(0, rows).sum(down => held(ring, vectors, model.nearest(y - 7 + down, last + 1), lane))
}

// Adds one row to the sums, and takes another away.
inline fn Columns.moved(self, entering: Vector, leaving: Vector) -> Columns {
  proved require every k in 0..64 { 0 <= @at(k) + entering[k] - leaving[k] <= 15 * 255 }
  claim every k in 0..64 { result.at(k) == @at(k) + entering[k] - leaving[k] }

  Columns {
    even: subtract_words(add_words(@even, evens(entering)), evens(leaving)),
    odd: subtract_words(add_words(@odd, odds(entering)), odds(leaving)),
  }
}

// Slides the window down to row `y`, and emits the means of each 15 columns, from right to left.
pub inline fn slide(edit sums: [Columns], ring: [u8], y: Size, last: Size, emit: fn(Int, Vector)) {
  proved require sums.size >= 1, has_room(ring, sums.size, last), y <= last
  proved require are_sums_of(sums, ring, y - 1, last)

  proof row_is_in_ring(ring, sums.size, last, min(y + radius, last))
  proof row_is_in_ring(ring, sums.size, last, max(y - radius - 1, 0))
  entering = ring[slot(min(y + radius, last), sums.size)..][..lanes * sums.size]
  leaving = ring[slot(max(y - radius - 1, 0), sums.size)..][..lanes * sums.size]

  var spill = Spill {}
  for index in reverse 0..sums.size {
    invariant every each in 0..sums.size {
      every k in 0..64 {
        sums[each].at(k) == column_total(
          ring,
          sums.size,
          if each < index { y - 1 } else { y },
          last,
          lanes * each + k,
        )
      }
    }

    invariant every k in 0..64 {
      spill.right.at(k) == column_total(ring, sums.size, y, last, lanes * index + k)
    }

    (below, above) = (load(entering, lanes * index), load(leaving, lanes * index))
    prove every k in 0..64 {
      column_total(ring, sums.size, y, last, lanes * index + k)
        == sums[index].at(k) + below[k] - above[k]
    } by {
      column_slides(ring, sums.size, y, last, lanes * index + k)
    }

    columns = sums[index].moved(below, above)
    sums[index] = columns

    spec right = spill.right
    means = spill.means(columns)
    prove every k in 0..64 {
      means[k] == mean_at(ring, sums.size, y, last, lanes * index + k)
    } by {
      window_is_mean(columns, right, ring, sums.size, y, last, lanes * index, k)
    }

    emit(lanes * index, means)
  }
}

// The total of `count` columns from `first` on, which may run into those to the `right`.
spec fn run(columns: Columns, right: Columns, first: Int, count: Int) -> Int {
  if count <= 0 { return 0 }

  lane = first + count - 1
  run(columns, right, first, count - 1)
    + if lane < 64 { columns.at(lane) } else { right.at(lane - 64) }
}

spec fn are_bounded(columns: Columns) -> Bool {
  every k in 0..64 { columns.at(k) <= 15 * 255 }
}

// The first `size` words are the totals of `count` columns, from each even lane.
spec fn are_runs(words: Words, size: Int, columns: Columns, right: Columns, count: Int) -> Bool {
  every k in 0..min(size, 32) { words[k] == run(columns, right, 2 * k, count) }
}

// What the vector to the right held, for the windows that run into it.
type Spill {
  odd: Words = [0; 32],
  twos: Words = [0; 32],
  fours: Words = [0; 32],
  eights: Words = [0; 32],
  right: ProofOnly<Columns> = proof_only(Columns {}),
}
  claim are_bounded(@right) and @odd == @right.odd
  claim are_runs(@twos, 4, @right, @right, 2)
  claim are_runs(@fours, 4, @right, @right, 4)
  claim are_runs(@eights, 4, @right, @right, 8)

// The mean of the 15 columns from each lane on.
inline fn Spill.means(edit self, columns: Columns) -> Vector {
  spec right = old @right

  proved require are_bounded(columns)
  claim @right == columns
  claim every k in 0..64 { result[k] == (run(columns, right, k, 15) + 112) / 225 }

  // Two neighboring windows are the same 16 columns, less the last or the first.
  twos = add_words(columns.even, columns.odd)
  fours = doubled<1>(twos, @twos, proof_only(columns), proof_only(right))
  eights = doubled<2>(fours, @fours, proof_only(columns), proof_only(right))
  sixteens = doubled<4>(eights, @eights, proof_only(columns), proof_only(right))

  rounded = add_words(sixteens, [window * window / 2; 32])
  lasts = from_lane<7>(columns.odd, @odd)
  even_totals = subtract_words(rounded, lasts)
  odd_totals = subtract_words(rounded, columns.even)
  prove every k in 0..32 {
    even_totals[k] == run(columns, right, 2 * k, 15) + 112 <= 225 * 255 + 112
  } by {
    run_is_bounded(columns, right, 2 * k, 16)
  }

  prove every k in 0..32 {
    odd_totals[k] == run(columns, right, 2 * k + 1, 15) + 112 <= 225 * 255 + 112
  } by {
    runs_join(columns, right, 2 * k, 1, 15)
  }

  self = Spill { odd: columns.odd, twos, fours, eights, right: proof_only(columns) }
  interleave(means_of(even_totals), means_of(odd_totals))
}

// From the totals of each `2 * n` columns to those of twice as many.
inline fn doubled<n>(
  runs: Words,
  following: Words,
  columns: ProofOnly<Columns>,
  right: ProofOnly<Columns>,
) -> Words {
  proved require are_bounded(columns), are_bounded(right), 1 <= n <= 4
  proved require are_runs(runs, 32, columns, right, 2 * n),
    are_runs(following, 4, right, right, 2 * n)
  claim are_runs(result, 32, columns, right, 4 * n)

  next = from_lane<n>(runs, following)

  prove every k in 0..32 {
    runs[k] + next[k] == run(columns, right, 2 * k, 4 * n) <= 16 * 15 * 255
  } by {
    runs_join(columns, right, 2 * k, 2 * n, 2 * n)
    run_is_bounded(columns, right, 2 * k, 4 * n)
  }

  add_words(runs, next)
}

// A whole window adds up to at most 225 * 255, so no sum wraps. `+%` only spares the guards.
inline fn add_words(a: Words, b: Words) -> Words {
  claim every k in 0..32 { result[k] == a[k] +% b[k] }

  words_of(k => a[k] +% b[k])
}

inline fn subtract_words(a: Words, b: Words) -> Words {
  claim every k in 0..32 { result[k] == a[k] -% b[k] }

  words_of(k => a[k] -% b[k])
}

inline fn from_lane<n>(words: Words, following: Words) -> Words {
  claim every k in 0..32 {
    result[k] == if k + n < 32 { words[k + n] } else { following[k + n - 32] }
  }

  words_of(k => if k + n < 32 { words[k + n] } else { following[k + n - 32] })
}

// A window holds 225 bytes, so its mean fits in one.
inline fn means_of(totals: Words) -> Words {
  claim every k in 0..32 { result[k] == totals[k] / 225 }

  words_of(k => totals[k] / (window * window))
}
