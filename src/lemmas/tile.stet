// The lemmas that ../tile.stet relies on.

part of tile

proof fn columns_join(picture: Picture, x: Int, top: Int, count: Int, more: Int) {
  require count >= 0, more >= 0
  claim column_sum(picture, x, top, count + more)
    == column_sum(picture, x, top, count) + column_sum(picture, x, top + count, more)
}

pub proof fn rows_are_in_place(picture: Picture, top: Int) {
  require top >= 0,
    3 * ((top + cell - 1) * picture.width + lanes * ((picture.width + lanes - 1) / lanes))
      <= picture.rgb.size
  claim starts_with_rows(picture.rgb[3 * top * picture.width..], picture, top)
}

proof fn window_is_backdrop(picture: Picture, x: Int, y: Int) {
  spec right = quad(0, lane => window_column(picture, x + lane, y))
    + quad(1, lane => window_column(picture, x + lane, y))

  claim (left_columns(picture, x, y) + right + 112) / 225 == model.backdrop(picture, x, y)

  prove every across in 0..15 {
    window_column(picture, x - 7 + across, y)
      == range_list(0, 15).sum(down => model.brightness(picture, x - 7 + across, y - 7 + down))
  }

  sum_same(
    range_list(0, 15),
    across => window_column(picture, x - 7 + across, y),
    across => range_list(0, 15)
      .sum(down => model.brightness(picture, x - 7 + across, y - 7 + down)),
  )

  // Without these steps, the search is too long for a program that imports the package.
  five_more_columns(picture, x, y, 0)
  five_more_columns(picture, x, y, 5)
  five_more_columns(picture, x, y, 10)
  prove window_columns(picture, x, y, 15) == left_columns(picture, x, y) + right
}

proof fn five_more_columns(picture: Picture, x: Int, y: Int, count: Int) {
  require count >= 0
  claim window_columns(picture, x, y, count + 5)
    == window_columns(picture, x, y, count)
      + quad(0, lane => window_column(picture, x - 7 + count + lane, y))
      + window_column(picture, x - 3 + count, y)

  // One column at a time keeps the search short.
  prove every done in count..count + 5 {
    window_columns(picture, x, y, done + 1)
      == window_columns(picture, x, y, done) + window_column(picture, x - 7 + done, y)
  }
}
