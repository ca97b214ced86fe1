// The lemmas that ../search.stet relies on.

part of search

pub proof fn best_only_moves_to_gain(
  copies: [Imprint],
  credit: Imprint,
  covers: [Percent],
  task: Task,
) {
  require promises.is_best_placement(copies, credit, covers, task)
  claim promises.only_moves_to_gain(copies, credit, task)
}

proof fn lower_is_reached(task: Task, low: Int, high: Int, cover: Int) {
  require low <= high
  claim if task.can_cover(high, cover) { task.can_cover(low, cover) }

  prove every spot in 0..task.spots().size {
    every shift in 0..81 {
      if task.is_legible(spot, shift, high) {
        task.is_legible(spot, shift, low)
          and task.least_cover(spot, shift, high) <= task.least_cover(spot, shift, low)
      }
    }
  } by {
    prove every row in 0..task.options.rows {
      range_list(0, task.options.columns)
          .sum(column => model.worth(:copies, task.copy_score(spot, shift, column, row), high))
        <= range_list(0, task.options.columns)
          .sum(column => model.worth(:copies, task.copy_score(spot, shift, column, row), low))
    }

    prove task.total(:copies, spot, shift, high) <= task.total(:copies, spot, shift, low)
    covering.lower_covers_more(task, spot, shift, low, high)
  }
}
