// The lemmas that ../gaps.stet relies on.

part of gaps

pub proof fn ink_runs_between(mask: Mask, slices: Slices, first: Int, last: Int) {
  spec all = range_list(0, model.count_of(mask, slices))

  require 0 <= first <= last < all.size,
    has_weight(mask, slices, first),
    has_weight(mask, slices, last)
  require every at in 0..all.size { first <= at <= last or not has_weight(mask, slices, at) }

  claim model.ink_span(mask, slices) == last - first + 1

  prove all.find_where(at => has_weight(mask, slices, at)) == first by {
    prove has_weight(mask, slices, all[first])
  }

  prove all.find_last_where(at => has_weight(mask, slices, at)) == last by {
    prove has_weight(mask, slices, all[last])
  }
}
