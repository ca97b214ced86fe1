// The lemmas that ../survey.stet relies on.

part of survey

proof fn losses_are_all_found(
  request: Request,
  areas: LossAreas,
  jobs: [Job],
  lost: [Tally],
  pivot: u8,
) {
  spec scene = request.scene(pivot)
  spec measure = areas.measure

  require request.is_sound(), are_jobs_for(jobs, areas, request.spots), lost.size == areas.count()
  require every index, tally in lost {
    request.is_tally_of(tally, jobs[index].layer(request, pivot))
  }

  require rect.are_apart(areas.busy, 0), rect.are_apart(areas.protected, 0)
  require accounting.hold_all_losses(scene, measure, areas.busy, request.protected, areas.protected)

  claim are_losses(request, lost, pivot)

  prove every index in 0..lost.size { lost[index].is_within(request.grid) } by {
    measuring.tally_is_within(request, lost[index], jobs[index].layer(request, pivot))
  }

  prove every column in 0..request.grid.across.count {
    every row in 0..request.grid.down.count {
      every at in 0..slots {
        request.mark.best_points - total_points(lost, column, row, at)
          == if at >= steps * steps {
            request.mark.best_points
          } else {
            scene.points(
              request.mark.mask,
              request.grid.left(column, at),
              request.grid.top(row, at),
              request.protected,
            )
          }
      }
    }
  } by {
    prove every index in 0..lost.size {
      lost[index].points(column, row, at)
        == request.points_in(jobs[index].layer(request, pivot), column, row, at)
    }

    if at < steps * steps {
      measuring.copy_is_in_picture(request, pivot, column, row, at)
      losses_add_up(request, areas, jobs, lost, pivot, column, row, at, lost.size)
      accounting.losses_leave_points(
        scene,
        measure,
        areas.busy,
        request.protected,
        areas.protected,
        request.mark.mask,
        request.grid.left(column, at),
        request.grid.top(row, at),
      )
    }
  }
}

// The first `count` tallies have a copy's points in all of their areas.
proof fn losses_add_up(
  request: Request,
  areas: LossAreas,
  jobs: [Job],
  lost: [Tally],
  pivot: u8,
  column: Int,
  row: Int,
  at: Int,
  count: Int,
) {
  spec scene = request.scene(pivot)
  spec left = request.grid.left(column, at)
  spec top = request.grid.top(row, at)
  spec measure = areas.measure
  spec short =
    layer_of(scene, measure, areas.busy[..min(count, areas.busy.size)], request.protected)
  spec hidden = layer_of(scene, :visibility, areas.protected[..max(count - areas.busy.size, 0)], [])

  require 0 <= count <= lost.size, lost.size == areas.count(), at < steps * steps
  require are_jobs_for(jobs, areas, request.spots)
  require rect.are_apart(areas.busy, 0), rect.are_apart(areas.protected, 0)
  require every index in 0..lost.size {
    lost[index].points(column, row, at)
      == request.points_in(jobs[index].layer(request, pivot), column, row, at)
  }

  claim total_points(lost[..count], column, row, at)
    == short.points(request.mark.mask, left, top) + hidden.points(request.mark.mask, left, top)

  decreases count

  if count == 0 {
    accounting.nothing_has_no_points(short, request.mark.mask, left, top)
  } else {
    losses_add_up(request, areas, jobs, lost, pivot, column, row, at, count - 1)
    if count <= areas.busy.size {
      accounting.area_adds_its_points(
        scene,
        measure,
        areas.busy,
        count - 1,
        request.protected,
        request.mark.mask,
        left,
        top,
      )
    } else {
      accounting.area_adds_its_points(
        scene,
        :visibility,
        areas.protected,
        count - 1 - areas.busy.size,
        [],
        request.mark.mask,
        left,
        top,
      )
    }
  }
}
