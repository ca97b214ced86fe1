// The lemmas that ../blur.stet relies on.

part of blur

pub proof fn row_is_in_ring(ring: [u8], vectors: Int, last: Int, y: Int) {
  require has_room(ring, vectors, last), vectors >= 1, 0 <= y <= last
  claim 0 <= y % ring_rows * lanes * vectors <= ring.size - lanes * (vectors + 1)
}

// Writing a row leaves the 15 above it alone, and so the sums of any window among those.
pub proof fn earlier_rows_stay(ring: [u8], before: [u8], vectors: Int, y: Int) {
  require differ_in_row(ring, before, vectors, y), vectors >= 1
  claim every row in max(y - window, 0)..y {
    every lane in 0..lanes * vectors {
      held(ring, vectors, row, lane) == held(before, vectors, row, lane)
    }
  }
}

// Writing the row below a window leaves its sums as they were.
pub proof fn sums_stay(sums: [Columns], ring: [u8], before: [u8], y: Int, last: Int) {
  require differ_in_row(ring, before, sums.size, y + 8), sums.size >= 1, 0 <= y, y + 8 <= last
  require are_sums_of(sums, before, y, last)
  claim are_sums_of(sums, ring, y, last)

  prove every lane in 0..lanes * sums.size {
    column_total(ring, sums.size, y, last, lane) == column_total(before, sums.size, y, last, lane)
  }
}

proof fn column_slides(ring: [u8], vectors: Int, y: Int, last: Int, lane: Int) {
  require lane < lanes * vectors, 0 <= y <= last
  claim column_total(ring, vectors, y, last, lane)
    == column_total(ring, vectors, y - 1, last, lane)
      + held(ring, vectors, min(y + 7, last), lane)
      - held(ring, vectors, max(y - 8, 0), lane)

  prove every n in 0..=15 {
    top_of_column(ring, vectors, y, last, lane, n)
      == top_of_column(ring, vectors, y - 1, last, lane, n + 1)
        - held(ring, vectors, max(y - 8, 0), lane)
  }
}

proof fn window_is_mean(
  columns: Columns,
  right: Columns,
  ring: [u8],
  vectors: Int,
  y: Int,
  last: Int,
  at: Int,
  lane: Int,
) {
  require 0 <= lane < 64
  require every k in 0..64 {
    columns.at(k) == column_total(ring, vectors, y, last, at + k)
  }

  require every k in 0..64 {
    right.at(k) == column_total(ring, vectors, y, last, at + 64 + k)
  }

  claim (run(columns, right, lane, 15) + 112) / 225 == mean_at(ring, vectors, y, last, at + lane)
}

proof fn runs_join(columns: Columns, right: Columns, first: Int, count: Int, more: Int) {
  require count >= 0, more >= 0
  claim run(columns, right, first, count + more)
    == run(columns, right, first, count) + run(columns, right, first + count, more)
}

proof fn run_is_bounded(columns: Columns, right: Columns, first: Int, count: Int) {
  require count >= 0, are_bounded(columns), are_bounded(right)
  claim 0 <= run(columns, right, first, count) <= 15 * 255 * count
}
