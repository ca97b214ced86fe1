// Scores every place that a copy of the mark or the credit line could go. A copy starts with the
// points that it would earn on a calm picture, so only the busy and the protected parts are
// visited.

import parallel
import ./glance { Glance }
import ./image { Picture }
import ./layout { Grid }
import ./pixel { Strength }
import ./plan { Flags }
import ./rect { Rect }
import ./score { Percent, Scorer }
import ./search { Imprint, Spot }
import ./stencil
import ./sweep { Sweep }
import ./tally { Tally }

pub data Request {
  picture: read Picture,
  strength: Strength,
  protected: [Rect],
  mark: read Scorer,
  grid: Grid,
  credit: read Scorer,
  spots: [Rect],  // Where the credit line could go.
}

pub data Survey {
  lost: List<Tally> = [],  // The points that the mark loses to texture and to protected areas.
  spots: List<Spot> = [],
}

// The points that the mark loses in one area. If that's a spot, it has the credit line's score too.
type Finding { tally: Tally, legibility: Percent = 0 }

pub fn Survey.new(seen: Glance, request: Request) -> Survey {
  proved require seen.picture == request.picture
  proved require every spot in request.spots {
    spot.is_part_of(request.picture.width, request.picture.height)
  }

  claim every spot in result.spots { request.spots.has(spot.line.area) }

  (width, height) = (request.picture.width, request.picture.height)
  busy = Flags { width, height, values: seen.busy_tiles(request.strength) }
  swept = busy.cover()
  protected = rect.disjoint_parts(request.protected, Rect { x: 0, y: 0, width, height })

  // The small jobs come last, to even out the threads' shares.
  first_spot = swept.size + protected.size
  findings = parallel.filled_by(first_spot + request.spots.size, index => {
    if index < swept.size {
      return Finding { tally: request.lost_to_texture(swept[index], seen.pivot) }
    }

    if index < first_spot {
      return Finding {
        tally: request.mark.tally_clear(request.grid, protected[index - swept.size]),
      }
    }

    area = request.spots[index - first_spot]
    if busy.any_in(area) { request.busy_spot(area, seen.pivot) } else { request.calm_spot(area) }
  })

  var survey = Survey {}
  for index, finding in take findings {
    invariant every spot in survey.spots { request.spots.has(spot.line.area) }

    Finding { tally, legibility } = take finding
    if index < first_spot {
      survey.lost.push(tally)
    } else {
      survey.spots.push(Spot {
        line: Imprint { area: request.spots[index - first_spot], legibility },
        hidden: tally,
      })
    }
  }

  survey
}

// This leaves out the protected pixels, which lose all their points anyway.
fn Request.lost_to_texture(self, area: Rect, pivot: u8) -> Tally {
  proved require area.is_part_of(@picture.width, @picture.height)

  holes = stencil.holes_in(@protected, area)
  var lost = Tally.new(@grid, area)
  var rows = Sweep.new(@picture, area, pivot, @strength), shortfall = sweep.block_for(area)
  while not rows.is_done() {
    invariant rows.area() == area and sweep.is_block_for(shortfall, area)

    rows.fill(edit shortfall)
    for hole in holes {
      invariant sweep.is_block_for(shortfall, area)

      shortfall.fill(hole, 0)
    }

    @mark.tally(@grid, shortfall, edit lost)
  }

  lost
}

fn Request.calm_spot(self, area: Rect) -> Finding {
  Finding {
    tally: @mark.tally_clear(@grid, area),
    legibility: @credit.legibility(@credit.best_points),
  }
}

fn Request.busy_spot(self, area: Rect, pivot: u8) -> Finding {
  proved require area.is_part_of(@picture.width, @picture.height)

  var points = 0, hidden = Tally.new(@grid, area)
  var rows = Sweep.new(@picture, area, pivot, @strength), block = sweep.block_for(area)
  while not rows.is_done() {
    invariant rows.area() == area and sweep.is_block_for(block, area)
    invariant rows.scene() == pixel.scene_of(@picture, pivot, @strength)

    rows.fill(edit block)
    block.subtract_from(@strength.visibility, area.width)
    points += @credit.points_in(block, area.x, area.y)
    @mark.tally(@grid, block, edit hidden)
  }

  Finding { tally: hidden, legibility: @credit.legibility(points) }
}
