// The lemmas that ../scan.stet relies on.

part of scan

proof fn row_is_added(
  ring: [u8],
  before: [u8],
  vectors: Int,
  stage: Stage,
  picture: Picture,
  area: Rect,
  y: Int,
) {
  require lanes * vectors == stride_of(area), blur.differ_in_row(ring, before, vectors, y)
  require holds_rows(before, vectors, stage, picture, area, y),
    holds_row(ring, vectors, stage, picture, area, y)
  claim holds_rows(ring, vectors, stage, picture, area, y + 1)

  blur.earlier_rows_stay(ring, before, vectors, y)
}

// A window of the ring has the same mean as the picture has there.
proof fn mean_is_true(
  ring: [u8],
  vectors: Int,
  stage: Stage,
  picture: Picture,
  area: Rect,
  y: Int,
  lane: Int,
) {
  spec x = area.x - margin(stage) + lane + 7

  require lanes * vectors == stride_of(area), 0 <= lane < area.width + 2 * margin(stage) - 14
  require max(area.y - margin(stage) + 7, 0) <= y < picture.height, stage is not :backdrop
  require holds_rows(ring, vectors, stage, picture, area, min(y + 8, picture.height))

  claim blur.mean_at(ring, vectors, y, picture.height - 1, lane)
    == if stage is :brightness {
      model.backdrop(picture, x, y)
    } else {
      model.texture(picture, x, y)
    }

  prove every across in 0..15 {
    blur.column_total(ring, vectors, y, picture.height - 1, lane + across)
      == range_list(0, 15).sum(down => true_value(stage, picture, x - 7 + across, y - 7 + down))
  } by {
    prove every down in 0..15 {
      blur.held(ring, vectors, model.nearest(y - 7 + down, picture.height), lane + across)
        == true_value(stage, picture, x - 7 + across, y - 7 + down)
    } by {
      prove holds_row(
        ring,
        vectors,
        stage,
        picture,
        area,
        model.nearest(y - 7 + down, picture.height),
      )
    }
  }

  if stage is :brightness {
    sum_same(
      range_list(0, 15),
      across => blur.column_total(ring, vectors, y, picture.height - 1, lane + across),
      across => range_list(0, 15)
        .sum(down => model.brightness(picture, x - 7 + across, y - 7 + down)),
    )
  } else {
    sum_same(
      range_list(0, 15),
      across => blur.column_total(ring, vectors, y, picture.height - 1, lane + across),
      across => range_list(0, 15)
        .sum(down => model.deviation(picture, x - 7 + across, y - 7 + down)),
    )
  }
}
