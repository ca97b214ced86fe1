import ./samples { even_mask }

// Where a line of 40 by 10 can go, with a margin of 8.
fn corners_in(width: Side, height: Side) -> List<(Int, Int)> {
  edge_spots(width, height, even_mask(40, 10), 8).map(spot => (Int(spot.x), Int(spot.y)))
}

test "the credit line keeps its margin, and prefers the bottom right" {
  expect corners_in(100, 60) == [(52, 42), (8, 42), (30, 42), (52, 8), (8, 8), (30, 8)]
}

test "the margin gives way before the credit line is cropped" {
  expect corners_in(40, 14).all(corner => corner == (0, 2))
}
