// Scores every place that a copy of the mark or the credit line could go. A copy starts with the
// points that it would earn on a calm picture, so only the busy and the protected parts are
// visited, unless there are a great many of them.

part lemmas/survey

import parallel
import ./answer { Imprint }
import ./glance { Glance }
import ./layout { steps }
import ./lemmas/accounting { Layer, layer_of }
import ./levels { Spot }
import ./measuring { Pass, Request }
import ./model { Scene }
import ./pieces { Lettering, Reader }
import ./plan { Flags }
import ./promises
import ./rect { Rect }
import ./score { Percent }
import ./tally { Measure, Tally, slots, total_points }

pub data Survey {
  lost: List<Tally> = [],  // The points that the mark loses to texture and to protected areas.
  spots: List<Spot> = [],
}

// The points that the mark loses in one area. If that's a spot, it has the credit line's score too.
type Finding { tally: Tally, legibility: Percent = 0 }

// The line has its true score, and the tally has the clarity that it would hide.
pub spec fn is_spot(
  request: Request,
  area: Rect,
  legibility: Int,
  hidden: Tally,
  pivot: u8,
) -> Bool {
  opaque
  legibility == request.scene(pivot).line_score(request.credit.mask, area.x, area.y)
    and request.is_tally_of(hidden, layer_of(request.scene(pivot), :clarity, [area], []))
}

// What the tallies take from each copy leaves its true points, without the credit line.
pub spec fn are_losses(request: Request, lost: [Tally], pivot: u8) -> Bool {
  opaque
  (every tally in lost { tally.is_within(request.grid) })
    and every column in 0..request.grid.across.count {
      every row in 0..request.grid.down.count {
        every at in 0..slots {
          request.mark.best_points - total_points(lost, column, row, at)
            == if at >= steps * steps {
              request.mark.best_points
            } else {
              request.scene(pivot).points(
                request.mark.mask,
                request.grid.left(column, at),
                request.grid.top(row, at),
                request.protected,
              )
            }
        }
      }
    }
}

pub fn Survey.new(seen: Glance, request: Request) -> Survey {
  proved require seen.picture == request.picture, request.is_sound()
  proved require every spot in request.spots {
    promises.fits(spot, request.credit.mask, request.picture.width, request.picture.height)
  }

  claim never panics
  claim are_losses(request, result.lost, seen.pivot)
  claim result.spots.size == request.spots.size
  claim every index, spot in result.spots {
    spot.line.area == request.spots[index]
      and is_spot(request, spot.line.area, spot.line.legibility, spot.hidden, seen.pivot)
  }

  (width, height) = (request.picture.width, request.picture.height)
  busy = Flags { width, height, values: seen.busy_tiles(request.strength) }
  prove are_busy(busy, request.scene(seen.pivot))
  jobs = jobs_for(request, busy, seen.pivot)

  // The small jobs come last, to even out the threads' shares.
  first_spot = jobs.busy.size + jobs.protected.size
  findings = parallel.filled_by(
    first_spot + request.spots.size,
    index => finding_at(request, jobs, index, busy, seen.pivot),
  )
  spec found = findings
  prove every index in 0..found.size { is_finding(request, found[index], jobs, index, seen.pivot) }

  var survey = Survey {}
  for index, finding in take findings {
    invariant survey.lost.size == min(index, first_spot)
      and survey.spots.size == max(index - first_spot, 0)
    invariant every done, tally in survey.lost {
      request.is_tally_of(tally, layer_at(request, jobs, done, seen.pivot))
    }

    invariant every done, spot in survey.spots {
      spot.line.area == request.spots[done]
        and is_spot(request, spot.line.area, spot.line.legibility, spot.hidden, seen.pivot)
    }

    Finding { tally, legibility } = take finding
    if index < first_spot {
      survey.lost.push(tally)
    } else {
      line = Imprint { area: request.spots[index - first_spot], legibility }
      survey.spots.push(Spot { line, hidden: tally })
    }
  }

  proof losses_are_all_found(request, jobs, survey.lost, seen.pivot)
  survey
}

// The areas where the mark loses points. They're numbered in this order, and the spots come next.
// If the whole picture is swept, that takes care of the protected pixels too.
type Jobs { busy: List<Rect>, protected: List<Rect>, is_whole: Bool = false }

// A protected pixel loses all of its points, but those are left to other jobs unless the whole
// picture is swept.
fn measure_of(is_whole: Bool) -> Measure {
  if is_whole { :loss } else { :shortfall }
}

// Beyond this many, the parts of the protected areas take longer to find than a sweep does.
const most_parts = 512

// Each area gets a tally of all the copies that can reach it. If there would be too many, the whole
// picture is swept in a few bands instead.
fn jobs_for(request: Request, busy: Flags, pivot: u8) -> Jobs {
  proved require request.is_sound(), are_busy(busy, request.scene(pivot))
  claim every area in result.busy {
    plan.is_tiled(area, request.picture.width, request.picture.height)
  }

  claim every area in result.protected {
    area.is_part_of(request.picture.width, request.picture.height)
  }

  claim rect.are_apart(result.busy, 0) and rect.are_apart(result.protected, 0)
  claim accounting.hold_all_losses(
    request.scene(pivot),
    measure_of(result.is_whole),
    result.busy,
    request.protected,
    result.protected,
  )

  (width, height) = (request.picture.width, request.picture.height)
  if rect.disjoint_parts(request.protected, Rect { x: 0, y: 0, width, height }, most_parts)
      is some(parts) {
    areas = busy.cover()
    prove accounting.is_calm_outside(request.scene(pivot), areas)
    if tally.are_small(request.grid, areas + parts) {
      return Jobs { busy: areas, protected: parts }
    }
  }

  Jobs { busy: plan.bands(width, height), protected: [], is_whole: true }
}

// The flags are set wherever the visibility isn't reached.
spec fn are_busy(flags: Flags, scene: Scene) -> Bool {
  flags.is_full()
    and flags.width == scene.picture.width
    and flags.height == scene.picture.height
    and every y in 0..flags.height {
      every x in 0..flags.width {
        flags.is_set(x / 64, y / 8) or scene.clarity(x, y) == scene.visibility
      }
    }
}

// What's lost in the area with that number.
spec fn layer_at(request: Request, jobs: Jobs, index: Int, pivot: u8) -> Layer {
  if jobs.busy.get(index) is some(area) {
    return layer_of(request.scene(pivot), measure_of(jobs.is_whole), [area], request.protected)
  }

  layer_of(
    request.scene(pivot),
    :visibility,
    if jobs.protected.get(index - jobs.busy.size) is some(area) { [area] } else { [] },
    [],
  )
}

spec fn is_finding(request: Request, finding: Finding, jobs: Jobs, index: Int, pivot: u8) -> Bool {
  if request.spots.get(index - jobs.busy.size - jobs.protected.size) is some(area) {
    is_spot(request, area, finding.legibility, finding.tally, pivot)
  } else {
    request.is_tally_of(finding.tally, layer_at(request, jobs, index, pivot))
  }
}

fn finding_at(request: Request, jobs: Jobs, index: Size, busy: Flags, pivot: u8) -> Finding {
  proved require request.is_sound(),
    are_busy(busy, request.scene(pivot)),
    index < jobs.busy.size + jobs.protected.size + request.spots.size
  proved require every area in jobs.busy {
    plan.is_tiled(area, request.picture.width, request.picture.height)
  }

  proved require every area in jobs.protected {
    area.is_part_of(request.picture.width, request.picture.height)
  }

  proved require every spot in request.spots {
    promises.fits(spot, request.credit.mask, request.picture.width, request.picture.height)
  }

  claim is_finding(request, result, jobs, index, pivot)

  if jobs.busy.get(index) is some(area) {
    return Finding { tally: request.swept(area, pivot, measure_of(jobs.is_whole)) }
  }

  if jobs.protected.get(index - jobs.busy.size) is some(area) {
    return Finding { tally: request.all_points(area, pivot) }
  }

  spot = request.spots[index - jobs.busy.size - jobs.protected.size]
  if busy.any_in(spot) { busy_spot(request, spot, pivot) } else { calm_spot(request, spot, pivot) }
}

fn calm_spot(request: Request, area: Rect, pivot: u8) -> Finding {
  spec scene = request.scene(pivot)

  proved require request.is_sound(),
    promises.fits(area, request.credit.mask, request.picture.width, request.picture.height)
  proved require every y in area.y..area.y + area.height {
    every x in area.x..area.x + area.width { scene.clarity(x, y) == scene.visibility }
  }

  claim is_spot(request, area, result.legibility, result.tally, pivot)

  tally = request.all_points(area, pivot)
  proof measuring.tally_is_same(
    request,
    tally,
    layer_of(scene, :visibility, [area], []),
    layer_of(scene, :clarity, [area], []),
    area,
  )
  proof accounting.calm_line_has_best_points(scene, request.credit.mask, area.x, area.y)
  proof pieces.calm_pieces_cost_nothing(Lettering { scene, mask: request.credit.mask, area })
  Finding { tally, legibility: request.credit.legibility(request.credit.best_points) }
}

fn busy_spot(request: Request, area: Rect, pivot: u8) -> Finding {
  spec layer = layer_of(request.scene(pivot), :clarity, [area], [])
  spec line = Lettering { scene: request.scene(pivot), mask: request.credit.mask, area }

  proved require request.is_sound(),
    promises.fits(area, request.credit.mask, request.picture.width, request.picture.height)
  claim is_spot(request, area, result.legibility, result.tally, pivot)

  var reader = Reader.new(request.credit, proof_only(line))
  var pass = Pass.new(request, area, pivot, :clarity, [])
  while not pass.is_done() {
    invariant pass.request == request and pass.area == area and pass.layer == layer
    invariant reader.has_read(line, pass.top() - area.y)

    pass.advance()
    reader.add_block(request.credit, area, pass.block, proof_only(line))
  }

  Finding { legibility: reader.line_score(request.credit, proof_only(line)), tally: pass.finish() }
}
