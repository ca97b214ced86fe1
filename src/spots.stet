// The spots where the credit line can go.

import ./answer { Refusal }
import ./image { Mask, Side }
import ./model
import ./options { Options }
import ./promises
import ./rect { Rect }

// The right, left and middle of the bottom edge, and then of the top edge.
pub fn edge_spots(width: Side, height: Side, credit: Mask, margin: Size) -> List<Rect> {
  require credit.width <= width, credit.height <= height
  claim every spot in result {
    spot.is_within(width, height) and spot.width == credit.width and spot.height == credit.height
  }

  claim result == model.edge_spots(width, height, credit, margin)

  (spare_width, spare_height) = (width - credit.width, height - credit.height)
  (left, top) = (min(margin, spare_width / 2), min(margin, spare_height / 2))

  (xs, ys) = ([spare_width - left, left, spare_width / 2], [spare_height - top, top])
  List.filled_by(6, index => Rect {
    x: xs[index % 3],
    y: ys[index / 3],
    width: credit.width,
    height: credit.height,
  })
}

// The spot that the options name, if any. It may touch a protected area.
pub fn named_spot(width: Side, height: Side, credit: Mask, options: Options) -> Rect? {
  require credit.width <= width, credit.height <= height
  claim result == model.named_spot(width, height, credit, options)

  name = try options.credit_spot
  edge_spots(width, height, credit, options.credit_margin)[Int(name)]
}

// The spots where the credit line would be whole.
pub fn unprotected_spots(
  width: Side,
  height: Side,
  credit: Mask,
  protected: [Rect],
  margin: Size,
) -> List<Rect> fails Refusal {
  spec open = model.edge_spots(width, height, credit, margin)
    .filter(area => model.is_unprotected(area, protected))

  claim if succeeds {
    every area in result { promises.is_whole(area, credit, width, height, protected) }
  }

  claim (fails :credit_too_large) == (credit.width > width or credit.height > height)
  claim (fails :credit_blocked)
    == (credit.width <= width and credit.height <= height and open.is_empty())
  claim fails :credit_too_large or fails :credit_blocked or (succeeds and result == open)

  if credit.width > width or credit.height > height { fail :credit_too_large }

  edges = edge_spots(width, height, credit, margin)
  var spots = List<Rect>()
  for index, spot in edges {
    invariant spots == edges[..index].filter(area => model.is_unprotected(area, protected))

    if is_unprotected(spot, protected) { spots.push(spot) }
  }

  if spots.is_empty() { fail :credit_blocked }
  spots
}

fn is_unprotected(spot: Rect, protected: [Rect]) -> Bool {
  claim result == model.is_unprotected(spot, protected)
  claim if result {
    every area in protected { area.is_clear_of(spot) }
  }

  for area in protected {
    if area.overlap(spot) is some(both) {
      prove model.is_in_any(protected, both.x, both.y)
      return false
    }
  }

  true
}
