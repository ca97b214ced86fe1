test "rectangles that only touch, or are empty, don't overlap" {
  square = Rect { x: 0, y: 0, width: 4, height: 4 }
  expect square.overlap(Rect { ..square, x: 4 }) is none
  expect square.overlap(Rect { ..square, x: 2, width: 0 }) is none
  expect square.overlap(Rect { ..square, x: 3, y: -2 }) == Rect { x: 3, y: 0, width: 1, height: 2 }
}
