// Scores every place that a copy of the mark or the credit line could go. A copy starts with the
// points that it would earn on a calm picture, so only the busy and the protected parts are
// visited, unless there are a great many of them.

part lemmas/survey

import parallel
import ./answer { Imprint }
import ./glance { Glance }
import ./layout { steps }
import ./lemmas/accounting { Layer, layer_of }
import ./levels { Spot }
import ./measuring { Pass, Request }
import ./model { Scene }
import ./pieces { Lettering, Reader }
import ./plan { Flags }
import ./promises
import ./rect { Rect }
import ./tally { Measure, Tally, slots, total_points }

pub data Survey {
  lost: List<Tally> = [],  // The points that the mark loses to texture and to protected areas.
  spots: List<Spot> = [],
}

// The line is at `area` and has its true score, and the tally has the clarity that it would hide.
pub spec fn is_spot(request: Request, spot: Spot, area: Rect, pivot: u8) -> Bool {
  opaque
  spot.line.area == area
    and spot.line.legibility == request.scene(pivot).line_score(request.credit.mask, area.x, area.y)
    and request.is_tally_of(spot.hidden, layer_of(request.scene(pivot), :clarity, [area], []))
}

// What the tallies take from each copy leaves its true points, without the credit line.
pub spec fn are_losses(request: Request, lost: [Tally], pivot: u8) -> Bool {
  opaque
  (every tally in lost { tally.is_within(request.grid) })
    and every column in 0..request.grid.across.count {
      every row in 0..request.grid.down.count {
        every at in 0..slots {
          request.mark.best_points - total_points(lost, column, row, at)
            == if at >= steps * steps {
              request.mark.best_points
            } else {
              request.scene(pivot).points(
                request.mark.mask,
                request.grid.left(column, at),
                request.grid.top(row, at),
                request.protected,
              )
            }
        }
      }
    }
}

pub fn Survey.new(seen: Glance, request: Request) -> Survey {
  proved require seen.picture == request.picture, request.is_sound()
  proved require every spot in request.spots {
    promises.fits(spot, request.credit.mask, request.picture.width, request.picture.height)
  }

  claim never panics
  claim are_losses(request, result.lost, seen.pivot)
  claim result.spots.size == request.spots.size
  claim every index, spot in result.spots {
    is_spot(request, spot, request.spots[index], seen.pivot)
  }

  (width, height) = (request.picture.width, request.picture.height)
  busy = Flags { width, height, values: seen.busy_tiles(request.strength) }
  prove are_busy(busy, request.scene(seen.pivot))
  areas = loss_areas(request, busy, seen.pivot)
  jobs = jobs_for(areas, request.spots)
  prove every job in jobs { job.is_for(request) }

  // With `parallel.map`, a caller's proof can't get past this (slow/as_a_proved_package.sh).
  findings = parallel.filled_by(jobs.size, index => jobs[index].run(request, busy, seen.pivot))
  spec found = findings
  prove every index in 0..found.size { jobs[index].gives(found[index], request, seen.pivot) }

  var survey = Survey {}
  for index, finding in take findings {
    invariant survey.lost.size == min(index, areas.count())
      and survey.spots.size == max(index - areas.count(), 0)
    invariant every done, tally in survey.lost {
      request.is_tally_of(tally, jobs[done].layer(request, seen.pivot))
    }

    invariant every done, spot in survey.spots {
      is_spot(request, spot, request.spots[done], seen.pivot)
    }

    match take finding {
      :lost(tally) => survey.lost.push(tally)
      :spot(spot) => survey.spots.push(spot)
    }
  }

  proof losses_are_all_found(request, areas, jobs, survey.lost, seen.pivot)
  survey
}

// The areas where the mark loses points. A protected pixel loses all of them, but the shortfall
// leaves it to the `protected` areas. If the whole picture is swept, it's measured by its loss
// instead, which takes in the protected pixels too.
type LossAreas { busy: List<Rect>, measure: Measure, protected: List<Rect> }

spec fn LossAreas.count(self) -> Int { @busy.size + @protected.size }

// Beyond this many, the parts of the protected areas take longer to find than a sweep does.
const most_parts = 512

// Each area gets a tally of all the copies that can reach it. If there would be too many, the whole
// picture is swept in a few bands instead.
fn loss_areas(request: Request, busy: Flags, pivot: u8) -> LossAreas {
  proved require request.is_sound(), are_busy(busy, request.scene(pivot))
  claim every area in result.busy { measuring.can_sweep(area, result.measure, request.picture) }

  claim every area in result.protected {
    area.is_part_of(request.picture.width, request.picture.height)
  }

  claim rect.are_apart(result.busy, 0) and rect.are_apart(result.protected, 0)
  claim accounting.hold_all_losses(
    request.scene(pivot),
    result.measure,
    result.busy,
    request.protected,
    result.protected,
  )

  (width, height) = (request.picture.width, request.picture.height)
  if rect.disjoint_parts(request.protected, Rect { x: 0, y: 0, width, height }, most_parts)
      is some(parts) {
    areas = busy.enclosing_areas()
    prove accounting.is_calm_outside(request.scene(pivot), areas)
    if tally.are_small(request.grid, areas + parts) {
      return LossAreas { busy: areas, measure: :shortfall, protected: parts }
    }
  }

  LossAreas { busy: plan.bands(width, height), measure: :loss, protected: [] }
}

// The flags are set wherever the visibility isn't reached.
spec fn are_busy(flags: Flags, scene: Scene) -> Bool {
  flags.is_full()
    and flags.width == scene.picture.width
    and flags.height == scene.picture.height
    and every y in 0..flags.height {
      every x in 0..flags.width {
        flags.is_set(x / 64, y / 8) or scene.clarity(x, y) == scene.visibility
      }
    }
}

// The three kinds of work that the threads share.
type Job = busy(area: Rect, measure: Measure) | protected(area: Rect) | spot(area: Rect)

// The points that the mark loses in an area, or what the credit line scores and hides at a spot.
type Finding = lost(Tally) | spot(Spot)

// The small jobs come last, to even out the threads' shares.
fn jobs_for(areas: LossAreas, spots: [Rect]) -> List<Job> {
  claim are_jobs_for(result, areas, spots)

  areas.busy.map(area => Job.busy(area, areas.measure))
    + areas.protected.map(area => Job.protected(area))
    + spots.map(area => Job.spot(area))
}

spec fn are_jobs_for(jobs: [Job], areas: LossAreas, spots: [Rect]) -> Bool {
  jobs.size == areas.count() + spots.size and every index, job in jobs {
    match job {
      :busy(area, measure) => areas.busy.get(index) == area and measure == areas.measure
      :protected(area) => areas.protected.get(index - areas.busy.size) == area
      :spot(area) => spots.get(index - areas.count()) == area
    }
  }
}

// The job's area is one that can be measured in the request's picture.
spec fn Job.is_for(self, request: Request) -> Bool {
  spec picture = request.picture
  match self {
    :busy(area, measure) => measuring.can_sweep(area, measure, picture)
    :protected(area) => area.is_part_of(picture.width, picture.height)
    :spot(area) => promises.fits(area, request.credit.mask, picture.width, picture.height)
  }
}

// What the job's tally counts.
spec fn Job.layer(self, request: Request, pivot: u8) -> Layer {
  match self {
    :busy(area, measure) => layer_of(request.scene(pivot), measure, [area], request.protected)
    :protected(area) => layer_of(request.scene(pivot), :visibility, [area], [])
    :spot(area) => layer_of(request.scene(pivot), :clarity, [area], [])
  }
}

spec fn Job.gives(self, finding: Finding, request: Request, pivot: u8) -> Bool {
  match finding {
    :lost(tally) => self is not :spot(_) and request.is_tally_of(tally, @layer(request, pivot))
    :spot(spot) => self is :spot(area) and is_spot(request, spot, area, pivot)
  }
}

fn Job.run(self, request: Request, busy: Flags, pivot: u8) -> Finding {
  proved require request.is_sound(), are_busy(busy, request.scene(pivot)), @is_for(request)
  claim @gives(result, request, pivot)

  match self {
    :busy(area, measure) => :lost(request.swept(area, pivot, measure))
    :protected(area) => :lost(request.all_points(area, pivot))
    :spot(area) if busy.any_in(area) => :spot(busy_spot(request, area, pivot))
    :spot(area) => :spot(calm_spot(request, area, pivot))
  }
}

fn calm_spot(request: Request, area: Rect, pivot: u8) -> Spot {
  spec scene = request.scene(pivot)

  proved require request.is_sound(),
    promises.fits(area, request.credit.mask, request.picture.width, request.picture.height)
  proved require every y in area.y..area.y + area.height {
    every x in area.x..area.x + area.width { scene.clarity(x, y) == scene.visibility }
  }

  claim is_spot(request, result, area, pivot)

  tally = request.all_points(area, pivot)
  proof measuring.tally_is_same(
    request,
    tally,
    layer_of(scene, :visibility, [area], []),
    layer_of(scene, :clarity, [area], []),
    area,
  )
  proof accounting.calm_line_has_best_points(scene, request.credit.mask, area.x, area.y)
  proof pieces.calm_pieces_cost_nothing(Lettering { scene, mask: request.credit.mask, area })
  legibility = request.credit.legibility(request.credit.best_points)
  Spot { line: Imprint { area, legibility }, hidden: tally }
}

fn busy_spot(request: Request, area: Rect, pivot: u8) -> Spot {
  spec layer = layer_of(request.scene(pivot), :clarity, [area], [])
  spec line = Lettering { scene: request.scene(pivot), mask: request.credit.mask, area }

  proved require request.is_sound(),
    promises.fits(area, request.credit.mask, request.picture.width, request.picture.height)
  claim is_spot(request, result, area, pivot)

  var reader = Reader.new(request.credit, proof_only(line))
  var pass = Pass.new(request, area, pivot, :clarity, [])
  while not pass.is_done() {
    invariant pass.request == request and pass.area == area and pass.layer == layer
    invariant reader.has_read(line, pass.top() - area.y)
    decreases area.y + area.height - pass.top()

    pass.advance()
    reader.add_block(request.credit, area, pass.block, proof_only(line))
  }

  legibility = reader.line_score(request.credit, proof_only(line))
  Spot { line: Imprint { area, legibility }, hidden: pass.finish() }
}
