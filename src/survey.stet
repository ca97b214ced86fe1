// Scores every place that a copy of the mark or the credit line could go, as it reads the picture.
//
// The ink on a middle gray depends on the pivot, which isn't known until all of the picture has
// been read. But the score only depends on it where such a gray is also busy, so those tiles alone
// are swept a second time.

import parallel
import ./image { Picture }
import ./layout { Grid }
import ./patch { Patch, Rows }
import ./pivot { Pivots, Samples }
import ./pixel { Strength }
import ./rect { Rect }
import ./revisit { Visit }
import ./scan
import ./score { Scorer, Tally }
import ./search { Imprint, Spot }
import ./sweep { Sweep }
import ./vector { lanes }

pub data Request {
  picture: read Picture,
  strength: Strength,
  protected: [Rect],
  mark: read Scorer,
  grid: Grid,
  credit: read Scorer,
  spots: [Rect],  // Where the credit line could go.
}

pub data Survey {
  pivot: u8,
  lost: List<Tally>,  // The points that the mark loses to texture and to protected areas.
  spots: List<Spot>,
}

// What the first sweep finds in one band.
type Band {
  lost: Tally,
  waiting: List<Rect>,
  samples: Samples,
  is_busy: List<Bool>,  // Whether anything might fall short in each of the credit line's spots.
}

pub fn Survey.new(request: Request) -> Survey {
  (width, height) = (request.picture.width, request.picture.height)
  even_share = height.ceil_div(scan.band_count(width * height))
  blocks = even_share.ceil_div(patch.max_rows)
  block_height = even_share.ceil_div(blocks)
  band_height = blocks * block_height
  bands = parallel.filled_by(height.ceil_div(band_height), index => {
    y = index * band_height
    request.first_sweep(Rect { x: 0, y, width, height: min(band_height, height - y) }, block_height)
  })

  chosen = pivot.choose(bands.map(band => band.samples))
  known = Pivots { low: chosen, high: chosen }
  visits = revisit.plan(bands.flat_map(band => band.waiting))
  var lost = parallel.map(visits, visit => request.second_sweep(visit, block_height, known))
  spots = parallel.filled_by(request.spots.size, index => {
    request.spot(request.spots[index], bands.any(band => band.is_busy[index]), known)
  })

  for band in take bands { lost.push(take band.lost) }
  Survey { pivot: chosen, lost, spots }
}

simd fn Request.first_sweep(self, area: Rect, block_height: Rows) -> Band {
  var sweep = Sweep.new(@picture, area, block_height, pivot.any_pivot, @strength)
  var lost = Tally.new(@grid), waiting = List<Rect>(), is_busy = List.filled(@spots.size, false)
  while sweep.advance(@picture) {
    for index, spot in @spots { is_busy[index] |= sweep.shortfall.is_live_in(spot) }

    block = Rect { ..area, y: sweep.shortfall.y, height: sweep.shortfall.rows }
    runs = revisit.runs_in(block, tile => sweep.is_in_doubt(tile))
    @add_losses(edit lost, edit sweep.shortfall, (x, y) => not runs.any(run => run.contains(x, y)))
    waiting.append(runs)
  }

  Band { lost, waiting, samples: sweep.samples, is_busy }
}

fn Request.second_sweep(self, visit: Visit, block_height: Rows, known: Pivots) -> Tally {
  var sweep = Sweep.new(@picture, visit.area, block_height, known, @strength)
  var lost = Tally.new(@grid)
  while sweep.advance(@picture) {
    runs = visit.runs.filter(run => run.y == sweep.shortfall.y)
    @add_losses(edit lost, edit sweep.shortfall, (x, y) => runs.any(run => run.contains(x, y)))
  }

  lost
}

// Tallies the tiles of a block that count, which are given by their top left corners.
fn Request.add_losses(self, edit lost: Tally, edit shortfall: Patch, counts: fn(Int, Int) -> Bool) {
  // Nothing shows in a protected area.
  for area in @protected { shortfall.fill(area, @strength.visibility) }

  (x, y) = (shortfall.x, shortfall.y)
  shortfall.retain(tile => counts(x + lanes * tile, y))
  @mark.tally(@grid, shortfall, edit lost)
}

fn Request.spot(self, area: Rect, is_busy: Bool, known: Pivots) -> Spot {
  var points = 0, hidden = Tally.new(@grid)
  @each_clarity(area, is_busy, known, clarity => {
    points += @credit.points_in(clarity, area.x, area.y)
    @mark.tally(@grid, clarity, edit hidden)
  })

  Spot { line: Imprint { area, legibility: @credit.legibility(points) }, hidden }
}

// Visits the clarity of `area`, a block at a time. An area that isn't busy needs no sweep.
fn Request.each_clarity(self, area: Rect, is_busy: Bool, known: Pivots, visit: fn(Patch)) {
  if is_busy {
    var sweep = Sweep.new(@picture, area, patch.max_rows, known, @strength)
    while sweep.advance(@picture) {
      sweep.shortfall.subtract_from(@strength.visibility, area.width)
      visit(sweep.shortfall)
    }
  } else {
    var clarity = Patch.new(area, min(area.height, patch.max_rows))
    clarity.fill(area, @strength.visibility)
    for y in area.y..area.bottom() by patch.max_rows {
      clarity.move_to(y, min(area.bottom() - y, patch.max_rows))
      visit(clarity)
    }
  }
}
