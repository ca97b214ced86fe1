// The lemmas that ../weights.stet relies on.

part of weights

pub proof fn blocks_stack(mask: Mask, left: Int, right: Int, top: Int, middle: Int, bottom: Int) {
  require top <= middle <= bottom
  claim block_weight(mask, left, right, top, bottom)
    == block_weight(mask, left, right, top, middle)
      + block_weight(mask, left, right, middle, bottom)
  claim block_coverage(mask, left, right, top, bottom)
    == block_coverage(mask, left, right, top, middle)
      + block_coverage(mask, left, right, middle, bottom)

  prove every across in left..right {
    column_weight(mask, across, top, bottom)
        == column_weight(mask, across, top, middle) + column_weight(mask, across, middle, bottom)
      and column_coverage(mask, across, top, bottom)
        == column_coverage(mask, across, top, middle)
          + column_coverage(mask, across, middle, bottom)
  }
}

proof fn nothing_is_beyond(mask: Mask, right: Int) {
  require right >= mask.width
  claim block_coverage(mask, 0, right, 0, mask.height) == model.total_coverage(mask)
  claim block_weight(mask, 0, right, 0, mask.height)
    == block_weight(mask, 0, mask.width, 0, mask.height)

  prove every across in mask.width..right {
    column_coverage(mask, across, 0, mask.height) == 0
      and column_weight(mask, across, 0, mask.height) == 0
  }

  prove block_coverage(mask, 0, mask.width, 0, mask.height) == model.total_coverage(mask)
}

proof fn strip_is_block(mask: Mask, left: Int, top: Int, bottom: Int) {
  claim range_list(0, 64).sum(lane => column_weight(mask, left + lane, top, bottom))
    == block_weight(mask, left, left + 64, top, bottom)
  claim range_list(0, 64).sum(lane => column_coverage(mask, left + lane, top, bottom))
    == block_coverage(mask, left, left + 64, top, bottom)
}

pub proof fn running_gives_block(
  running: [Running],
  mask: Mask,
  left: Int,
  from: Size,
  to: Size,
  top: Int,
  bottom: Int,
) {
  require are_running(running, mask, left, top, bottom), from <= to <= lanes * running.size
  claim weight_before(running, to) - weight_before(running, from)
    == block_weight(mask, left + from, left + to, top, bottom)

  prove weight_before(running, to) == block_weight(mask, left, left + to, top, bottom)
  prove weight_before(running, from) == block_weight(mask, left, left + from, top, bottom)
}
