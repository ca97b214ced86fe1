// Scores every place that a copy of the mark or the credit line could go. A copy starts with the
// points that it would earn on a calm picture, so only the busy and the protected parts are
// visited.

import parallel
import ./glance { Glance }
import ./image { Picture }
import ./layout { Grid }
import ./patch { Patch }
import ./pixel { Strength }
import ./plan { Flags }
import ./rect { Rect }
import ./score { Scorer }
import ./search { Imprint, Spot }
import ./sweep { sweep }
import ./tally { Tally }

pub data Request {
  picture: read Picture,
  strength: Strength,
  protected: [Rect],
  mark: read Scorer,
  grid: Grid,
  credit: read Scorer,
  spots: [Rect],  // Where the credit line could go.
}

pub data Survey {
  pivot: u8,
  lost: List<Tally> = [],  // The points that the mark loses to texture and to protected areas.
  spots: List<Spot> = [],
}

type Job = busy(Rect) | protected(Rect) | spot(Rect)
type Finding = lost(Tally) | spot(Spot)

pub fn Survey.new(request: Request) -> Survey {
  (width, height) = (request.picture.width, request.picture.height)
  seen = Glance.new(request.picture)
  busy = Flags { width, height, values: seen.busy_tiles(request.strength) }

  // The small jobs come last, to even out the threads' shares.
  jobs = busy.cover().map(area => Job.busy(area))
    + Flags.of(width, height, request.protected).cover().map(area => Job.protected(area))
    + request.spots.map(area => Job.spot(area))
  findings = parallel.map(jobs, job => match job {
    :busy(area) => Finding.lost(request.lost_to_texture(area, seen.pivot))
    :protected(area) => Finding.lost(request.lost_to_protection(area))
    :spot(area) => Finding.spot(request.spot(area, busy.any_in(area), seen.pivot))
  })

  var survey = Survey { pivot: seen.pivot }
  for finding in take findings {
    match take finding {
      :lost(tally) => survey.lost.push(tally)
      :spot(spot) => survey.spots.push(spot)
    }
  }

  survey
}

// This leaves out the protected pixels, which lose all their points anyway.
fn Request.lost_to_texture(self, area: Rect, pivot: u8) -> Tally {
  holes = @protected.filter_map(hole => hole.overlap(area))
  var lost = Tally.new(@grid, area)
  sweep(@picture, area, pivot, @strength, (edit shortfall) => {
    for hole in holes { shortfall.fill(hole, 0) }
    @mark.tally(@grid, shortfall, edit lost)
  })

  lost
}

fn Request.lost_to_protection(self, area: Rect) -> Tally {
  holes = @protected.filter_map(hole => hole.overlap(area))
  var lost = Tally.new(@grid, area)
  patch.each_block(area, (edit block) => {
    block.clear()
    for hole in holes { block.fill(hole, @strength.visibility) }
    @mark.tally(@grid, block, edit lost)
  })

  lost
}

fn Request.spot(self, area: Rect, is_busy: Bool, pivot: u8) -> Spot {
  var points = 0, hidden = Tally.new(@grid, area)
  @each_clarity(area, is_busy, pivot, clarity => {
    points += @credit.points_in(clarity, area.x, area.y)
    @mark.tally(@grid, clarity, edit hidden)
  })

  Spot { line: Imprint { area, legibility: @credit.legibility(points) }, hidden }
}

// Visits the clarity of each block of `area`.
fn Request.each_clarity(self, area: Rect, is_busy: Bool, pivot: u8, visit: fn(Patch)) {
  if is_busy {
    sweep(@picture, area, pivot, @strength, (edit block) => {
      block.subtract_from(@strength.visibility, area.width)
      visit(block)
    })
  } else {
    patch.each_block(area, (edit block) => {
      if block.y == area.y { block.fill(area, @strength.visibility) }
      visit(block)
    })
  }
}
