// Scores every place that a copy of the mark or the credit line could go. A copy starts with the
// points that it would earn on a calm picture, so only the busy and the protected parts are
// visited.

import parallel
import ./glance { Glance }
import ./image { Picture }
import ./layout { Grid }
import ./pixel { Strength }
import ./plan { Flags }
import ./rect { Rect }
import ./score { Scorer }
import ./search { Imprint, Spot }
import ./sweep { sweep }
import ./tally { Tally }

pub data Request {
  picture: read Picture,
  strength: Strength,
  protected: [Rect],
  mark: read Scorer,
  grid: Grid,
  credit: read Scorer,
  spots: [Rect],  // Where the credit line could go.
}

pub data Survey {
  lost: List<Tally> = [],  // The points that the mark loses to texture and to protected areas.
  spots: List<Spot> = [],
}

type Job = busy(Rect) | protected(Rect) | spot(Rect)
type Finding = lost(Tally) | spot(Spot)

pub fn Survey.new(seen: Glance, request: Request) -> Survey {
  claim every spot in result.spots { request.spots.has(spot.line.area) }

  (width, height) = (request.picture.width, request.picture.height)
  busy = Flags { width, height, values: seen.busy_tiles(request.strength) }

  // The small jobs come last, to even out the threads' shares.
  jobs = busy.cover().map(area => Job.busy(area))
    + rect.disjoint_parts(request.protected, Rect { x: 0, y: 0, width, height })
      .map(area => Job.protected(area))
    + request.spots.map(area => Job.spot(area))
  findings = parallel.map(jobs, job => match job {
    :busy(area) => Finding.lost(request.lost_to_texture(area, seen.pivot))
    :protected(area) => Finding.lost(request.mark.tally_clear(request.grid, area))
    :spot(area) => Finding.spot(
      if busy.any_in(area) { request.busy_spot(area, seen.pivot) } else { request.calm_spot(area) }
    )
  })

  var survey = Survey {}
  for finding in take findings {
    match take finding {
      :lost(tally) => survey.lost.push(tally)
      :spot(spot) => survey.spots.push(spot)
    }
  }

  survey
}

// This leaves out the protected pixels, which lose all their points anyway.
fn Request.lost_to_texture(self, area: Rect, pivot: u8) -> Tally {
  holes = @protected.filter_map(hole => hole.overlap(area))
  var lost = Tally.new(@grid, area)
  sweep(@picture, area, pivot, @strength, (edit shortfall) => {
    for hole in holes { shortfall.fill(hole, 0) }
    @mark.tally(@grid, shortfall, edit lost)
  })

  lost
}

fn Request.calm_spot(self, area: Rect) -> Spot {
  claim result.line.area == area

  Spot {
    line: Imprint { area, legibility: @credit.legibility(@credit.best_points) },
    hidden: @mark.tally_clear(@grid, area),
  }
}

fn Request.busy_spot(self, area: Rect, pivot: u8) -> Spot {
  claim result.line.area == area

  var points = 0, hidden = Tally.new(@grid, area)
  sweep(@picture, area, pivot, @strength, (edit block) => {
    block.subtract_from(@strength.visibility, area.width)
    points += @credit.points_in(block, area.x, area.y)
    @mark.tally(@grid, block, edit hidden)
  })

  Spot { line: Imprint { area, legibility: @credit.legibility(points) }, hidden }
}
