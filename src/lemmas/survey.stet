// The lemmas that ../survey.stet relies on.

part of survey

proof fn losses_are_all_found(request: Request, jobs: Jobs, lost: [Tally], pivot: u8) {
  spec scene = request.scene(pivot)
  spec measure = measure_of(jobs.is_whole)

  require request.is_sound(), lost.size == jobs.busy.size + jobs.protected.size
  require every index, tally in lost {
    request.is_tally_of(tally, layer_at(request, jobs, index, pivot))
  }

  require rect.are_apart(jobs.busy, 0), rect.are_apart(jobs.protected, 0)
  require accounting.hold_all_losses(scene, measure, jobs.busy, request.protected, jobs.protected)

  claim are_losses(request, lost, pivot)

  prove every index in 0..lost.size { lost[index].is_within(request.grid) } by {
    measuring.tally_is_within(request, lost[index], layer_at(request, jobs, index, pivot))
  }

  prove every column in 0..request.grid.across.count {
    every row in 0..request.grid.down.count {
      every at in 0..slots {
        request.mark.best_points - total_points(lost, column, row, at)
          == if at >= steps * steps {
            request.mark.best_points
          } else {
            scene.points(
              request.mark.mask,
              request.grid.left(column, at),
              request.grid.top(row, at),
              request.protected,
            )
          }
      }
    }
  } by {
    prove every index in 0..lost.size {
      lost[index].points(column, row, at)
        == request.points_in(layer_at(request, jobs, index, pivot), column, row, at)
    }

    if at < steps * steps {
      measuring.copy_is_in_picture(request, pivot, column, row, at)
      losses_add_up(request, jobs, lost, pivot, column, row, at, lost.size)
      accounting.losses_leave_points(
        scene,
        measure,
        jobs.busy,
        request.protected,
        jobs.protected,
        request.mark.mask,
        request.grid.left(column, at),
        request.grid.top(row, at),
      )
    }
  }
}

// The first `count` tallies have a copy's points in all of their areas.
proof fn losses_add_up(
  request: Request,
  jobs: Jobs,
  lost: [Tally],
  pivot: u8,
  column: Int,
  row: Int,
  at: Int,
  count: Int,
) {
  spec scene = request.scene(pivot)
  spec left = request.grid.left(column, at)
  spec top = request.grid.top(row, at)
  spec measure = measure_of(jobs.is_whole)
  spec short = layer_of(scene, measure, jobs.busy[..min(count, jobs.busy.size)], request.protected)
  spec hidden = layer_of(scene, :visibility, jobs.protected[..max(count - jobs.busy.size, 0)], [])

  require 0 <= count <= lost.size,
    lost.size == jobs.busy.size + jobs.protected.size,
    at < steps * steps
  require rect.are_apart(jobs.busy, 0), rect.are_apart(jobs.protected, 0)
  require every index in 0..lost.size {
    lost[index].points(column, row, at)
      == request.points_in(layer_at(request, jobs, index, pivot), column, row, at)
  }

  claim total_points(lost[..count], column, row, at)
    == short.points(request.mark.mask, left, top) + hidden.points(request.mark.mask, left, top)

  decreases count

  if count == 0 {
    accounting.nothing_has_no_points(short, request.mark.mask, left, top)
  } else {
    losses_add_up(request, jobs, lost, pivot, column, row, at, count - 1)
    if count <= jobs.busy.size {
      accounting.area_adds_its_points(
        scene,
        measure,
        jobs.busy,
        count - 1,
        request.protected,
        request.mark.mask,
        left,
        top,
      )
    } else {
      accounting.area_adds_its_points(
        scene,
        :visibility,
        jobs.protected,
        count - 1 - jobs.busy.size,
        [],
        request.mark.mask,
        left,
        top,
      )
    }
  }
}
