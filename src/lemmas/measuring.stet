// The lemmas that ../measuring.stet relies on.

part of measuring

pub proof fn copy_is_in_picture(request: Request, pivot: u8, column: Int, row: Int, at: Int) {
  require request.is_sound(),
    0 <= column < request.grid.across.count,
    0 <= row < request.grid.down.count,
    0 <= at < steps * steps
  claim accounting.is_in_picture(
    request.scene(pivot),
    request.mark.mask,
    request.grid.left(column, at),
    request.grid.top(row, at),
  )
}

// The copies that a tally doesn't have can't reach its area.
proof fn tally_is_whole(request: Request, tally: Tally, layer: Layer, area: Rect) {
  require request.is_sound(),
    layer.areas == [area],
    tally.is_for(request.grid, area),
    request.has_points_in(tally, layer)
  claim request.is_tally_of(tally, layer)

  prove every column in 0..request.grid.across.count {
    every row in 0..request.grid.down.count {
      every at in 0..slots {
        tally.points(column, row, at) == request.points_in(layer, column, row, at)
      }
    }
  } by {
    if at < steps * steps and not tally.has(column, row) {
      accounting.nothing_has_no_points(
        layer,
        request.mark.mask,
        request.grid.left(column, at),
        request.grid.top(row, at),
      )
    }
  }
}

pub proof fn tally_is_within(request: Request, tally: Tally, layer: Layer) {
  require request.is_tally_of(tally, layer)
  claim tally.is_within(request.grid)

  prove every column in 0..request.grid.across.count {
    every row in 0..request.grid.down.count {
      every at in 0..slots { tally.points(column, row, at) >= 0 }
    }
  } by {
    accounting.points_are_bounded(
      layer,
      request.mark.mask,
      request.grid.left(column, at),
      request.grid.top(row, at),
    )
  }
}

proof fn tally_is_done(request: Request, tally: Tally, layer: Layer, area: Rect) {
  require request.is_sound(),
    layer.areas == [area],
    tally.is_for(request.grid, area),
    area.y + area.height <= layer.bottom
  require request.has_points_in(tally, layer.above(area.y + area.height))
  claim request.is_tally_of(tally, layer)

  tally_is_same(request, tally, layer.above(area.y + area.height), layer, area)
}

// Two layers of one area that agree there have the same tally.
pub proof fn tally_is_same(request: Request, tally: Tally, layer: Layer, other: Layer, area: Rect) {
  require request.is_sound(),
    layer.areas == [area],
    other.areas == [area],
    tally.is_for(request.grid, area),
    request.has_points_in(tally, layer)
  require every y in area.y..area.y + area.height {
    every x in area.x..area.x + area.width { layer.value(x, y) == other.value(x, y) }
  }

  claim request.is_tally_of(tally, other)

  prove every column in tally.first_column..tally.end_column {
    every row in tally.first_row..tally.end_row {
      every at in 0..slots {
        request.points_in(layer, column, row, at) == request.points_in(other, column, row, at)
      }
    }
  } by {
    accounting.same_values_have_same_points(
      layer,
      other,
      request.mark.mask,
      request.grid.left(column, at),
      request.grid.top(row, at),
    )
  }

  tally_is_whole(request, tally, other, area)
}

// A copy earns the clarity of the part of an area that's inside the picture.
proof fn clarity_is_earned(request: Request, tally: Tally, area: Rect, inside: Rect, pivot: u8) {
  spec scene = request.scene(pivot)
  spec layer = layer_of(scene, :clarity, [inside], request.protected)

  require request.is_sound(),
    inside == area.shared_with(Rect {
      x: 0,
      y: 0,
      width: scene.picture.width,
      height: scene.picture.height,
    })

  require if inside.width == 0 {
    tally.end_column <= request.grid.across.count and every column in 0..request.grid.across.count {
      every row in 0..request.grid.down.count {
        every at in 0..slots { tally.points(column, row, at) == 0 }
      }
    }
  } else {
    request.is_tally_of(tally, layer)
  }

  claim request.is_earned_in(tally, area, pivot)

  prove every column in 0..request.grid.across.count {
    every row in 0..request.grid.down.count {
      every at in 0..steps * steps {
        tally.points(column, row, at) == scene.points_on(
          area,
          request.mark.mask,
          request.grid.left(column, at),
          request.grid.top(row, at),
          request.protected,
        )
      }
    }
  } by {
    (left, top) = (request.grid.left(column, at), request.grid.top(row, at))
    copy_is_in_picture(request, pivot, column, row, at)
    accounting.clarity_is_points_on(
      scene, area, inside, request.protected, request.mark.mask, left, top,
    )
    if inside.width == 0 {
      accounting.nothing_has_no_points(layer, request.mark.mask, left, top)
    }
  }
}
