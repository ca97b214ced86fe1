// General facts about sums.

pub proof fn sum_has_term(from: Int, at: Int, to: Int, value: fn(Int) -> Int) {
  require from <= at < to, every each in from..to { value(each) >= 0 }
  claim range_list(from, to).sum(value) >= value(at)
}
