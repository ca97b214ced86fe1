// The lemmas that ../vector.stet relies on.

part of vector

// `first` and `factor` times `second` have all 64 values between them.
pub proof fn quads_add_up(first: Sums, factor: Int, second: Sums, value: fn(Int) -> Int) {
  require every k in 0..16 { first[k] + factor * second[k] == quad(k, value) }
  claim lane_total(first) + factor * lane_total(second) == range_list(0, 64).sum(value)

  prove every n in 0..=16 {
    range_list(0, 4 * n).sum(value) == first[..n].sum() + factor * second[..n].sum()
  }

  prove first[..16].sum() == lane_total(first) and second[..16].sum() == lane_total(second)
}
