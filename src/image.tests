test "pixels are read in rows from the top down" {
  picture = Picture.new(1, 2, [1, 2, 3, 4, 5, 6])
  expect picture.at(0, 1) == [4, 5, 6]

  mask = Mask.new(3, 2, [1, 2, 3, 4, 5, 6])
  expect mask.at(2, 0) == 3
  expect mask.row(1) == [4, 5, 6]
}

test "bytes that don't match the size are refused" {
  expect Picture.new(1, 1, List.filled(each(0, 1, 2, 4, 6), u8(0))) fails WrongSize { .. }
  expect Mask.new(2, 2, [0, 0, 0]) fails WrongSize { width: 2, height: 2, bytes: 3 }
}

test "an empty, negative or overflowing size is refused" {
  side = each(0, -1, 1 << 32, Int.max_value(), Int.min_value())
  expect Picture.new(side, side, List.filled(each(0, 3), u8(0))) fails WrongSize { .. }
  expect Mask.new(side, side, List.filled(each(0, 1), u8(0))) fails WrongSize { .. }
}
