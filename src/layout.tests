import ./samples { even_mask, shifts }

type Small = Int where 1 <= it <= 6

// Where each copy goes, in reading order.
fn grid(width: Side, height: Side, mark: Mask, options: Options, shift: Shift) -> List<Rect> {
  spaced = Grid.new(width, height, mark, options)
  List.filled_by(options.columns * options.rows, index => {
    spaced.area(index % options.columns, index / options.columns, shift)
  })
}

fn corners(areas: [Rect]) -> List<(Int, Int)> { areas.map(area => (Int(area.x), Int(area.y))) }

test "the first grid is centered" {
  areas = grid(100, 60, even_mask(30, 10), Options { columns: 2, rows: 2 }, shifts[0])
  expect corners(areas) == [(10, 10), (60, 10), (10, 40), (60, 40)]
}

test "a grid slides right up to the edges" {
  mark = even_mask(30, 10)
  expect corners(grid(101, 60, mark, Options { columns: 2 }, Shift { across: 8, down: 0 }))
    == [(21, 0), (71, 0)]
}

test "copies stay inside the picture, and apart" (
  columns: Small,
  rows: Small,
  side: Small,
  spare: u8,
  shift: Shift,
) {
  (width, height) = (columns * side + spare % 16, rows * side + spare / 16)
  areas = grid(width, height, even_mask(side, side), Options { columns, rows }, shift)
  expect areas.size == columns * rows
  for area in areas {
    expect area.overlap(Rect { x: 0, y: 0, width, height }) == area
    expect areas.count(other => other.overlap(area) is not none) == 1
  }
}
