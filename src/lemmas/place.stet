// The lemmas that ../place.stet relies on.

part of place

proof fn scores_are_true(scores: Scores, request: Request) {
  require are_found(scores, request)
  claim scores.are_true()

  prove every spot in scores.spots { spot.hidden.is_within(scores.grid) } by {
    measuring.tally_is_within(
      request,
      spot.hidden,
      accounting.layer_of(scores.task.scene(), :clarity, [spot.line.area], []),
    )
  }

  prove every spot in 0..scores.spots.size {
    every column in 0..scores.grid.across.count {
      every row in 0..scores.grid.down.count {
        every at in 0..slots { scores.is_true(spot, column, row, at) }
      }
    }
  } by {
    score_is_true(scores, request, spot, column, row, at)
  }
}

proof fn score_is_true(
  scores: Scores,
  request: Request,
  spot: Int,
  column: Int,
  row: Int,
  at: Int,
) {
  require are_found(scores, request), 0 <= spot < scores.spots.size, 0 <= at < slots
  require 0 <= column < scores.grid.across.count, 0 <= row < scores.grid.down.count
  claim scores.is_true(spot, column, row, at)

  task = scores.task
  (scene, line, left, top) = (
    task.scene(),
    scores.spots[spot].line.area,
    scores.grid.left(column, at),
    scores.grid.top(row, at),
  )
  under = accounting.layer_of(scene, :clarity, [line], [])
  prove scores.spots[spot].hidden.points(column, row, at)
    == request.points_in(under, column, row, at)
  if at < 81 {
    prove left == task.left(at, column) and top == task.top(at, row)
    measuring.copy_is_in_picture(request, scene.pivot, column, row, at)
    accounting.line_hides_points(scene, task.protected, line, task.mark, left, top)
    accounting.points_are_bounded(under, task.mark, left, top)
    accounting.points_are_shown(scene, task.protected, task.mark, left, top)
    accounting.points_are_shown(scene, task.protected + [line], task.mark, left, top)
  }
}
