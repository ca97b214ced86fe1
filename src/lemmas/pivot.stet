// The lemmas that ../pivot.stet relies on.

part of pivot

proof fn all_samples_are_few(picture: Picture, shade: Int) {
  claim 0 <= model.samples_of(picture, shade) <= 1 << 48

  prove model.samples_of(picture, shade)
    == samples_in_rows(picture, shade, 0, (picture.height + 7) / 8)
}

pub proof fn cells_are_added(
  samples: Samples,
  before: Samples,
  windows: Sums,
  picture: Picture,
  first: Int,
  row: Int,
  column: Int,
  count: Int,
) {
  require before.are_of(picture, first, row, column),
    samples.has_gained(before, windows, count),
    column >= 0,
    0 <= count <= 8
  require every k in 0..8 {
    windows[k] >= 0
      and (windows[k] + 112) / 225 == model.backdrop(picture, 8 * column + 8 * k, 8 * row)
  }

  claim samples.are_of(picture, first, row, column + count)

  prove every slot in 0..grays {
    samples_in_row(picture, darkest + slot, row, column + count)
      == samples_in_row(picture, darkest + slot, row, column)
        + windows_of(windows, darkest + slot, count)
  } by {
    prove every n in 0..=count {
      samples_in_row(picture, darkest + slot, row, column + n)
        == samples_in_row(picture, darkest + slot, row, column)
          + windows_of(windows, darkest + slot, n)
    }
  }
}

pub proof fn row_is_done(samples: Samples, picture: Picture, first: Int, row: Int) {
  require samples.are_of(picture, first, row, (picture.width + 7) / 8), first <= row
  claim samples.are_of(picture, first, row + 1, 0)
}

pub proof fn band_is_added(
  bands: [Samples],
  band: Samples,
  picture: Picture,
  first: Int,
  end: Int,
) {
  require are_bands_of(bands, picture, first),
    band.are_of(picture, first, end, 0),
    0 <= first <= end
  claim are_bands_of(bands + [band], picture, end)
}

pub proof fn pivot_is_unique(picture: Picture, gray: Int) {
  require lowest <= gray <= highest, model.is_pivot(picture, gray)
  claim model.pivot(picture) == gray

  prove range_list(104, 153)[gray - 104] == gray
}
