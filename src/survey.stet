// Scores every place that a copy of the mark or the credit line could go. A copy starts with the
// points that it would earn on a calm picture, so only the busy and the protected parts are
// visited, unless there are a great many of them.

part lemmas/survey

import parallel
import ./answer { Imprint }
import ./glance { Glance }
import ./image { Picture }
import ./layout { Grid, steps }
import ./lemmas/accounting { Layer, layer_of }
import ./levels { Spot }
import ./model { Scene, is_in_any }
import ./patch { Patch }
import ./pieces { Lettering, Reader }
import ./pixel { Strength }
import ./plan { Flags }
import ./promises
import ./rect { Rect }
import ./score { Percent, Scorer }
import ./stencil
import ./sweep { Sweep }
import ./tally { Measure, Tally, slots, total_points }

pub data Request {
  picture: read Picture,
  strength: Strength,
  protected: [Rect],
  mark: read Scorer,
  grid: Grid,
  credit: read Scorer,
  spots: [Rect],  // Where the credit line could go.
}

pub spec fn Request.scene(self, pivot: u8) -> Scene { pixel.scene_of(@picture, pivot, @strength) }

// The request's parts belong together.
pub spec fn Request.is_sound(self) -> Bool {
  @mark.is_on(@grid)
    and @grid.across.span() == @picture.width
    and @grid.down.span() == @picture.height
    and @mark.visibility == @strength.visibility
    and @credit.visibility == @strength.visibility
}

// Each copy has its points in `layer`, at every shift.
pub spec fn Request.is_tally_of(self, tally: Tally, layer: Layer) -> Bool {
  opaque
  tally.end_column <= @grid.across.count and every column in 0..@grid.across.count {
    every row in 0..@grid.down.count {
      every at in 0..slots {
        tally.points(column, row, at) == @points_in(layer, column, row, at)
      }
    }
  }
}

// The same, as far as the tally goes.
spec fn Request.has_points_in(self, tally: Tally, layer: Layer) -> Bool {
  opaque
  every column in tally.first_column..tally.end_column {
    every row in tally.first_row..tally.end_row {
      every at in 0..slots {
        tally.points(column, row, at) == @points_in(layer, column, row, at)
      }
    }
  }
}

pub spec fn Request.points_in(self, layer: Layer, column: Int, row: Int, at: Int) -> Int {
  if at >= steps * steps {
    0
  } else {
    layer.points(@mark.mask, @grid.left(column, at), @grid.top(row, at))
  }
}

pub data Survey {
  lost: List<Tally> = [],  // The points that the mark loses to texture and to protected areas.
  spots: List<Spot> = [],
}

// The points that the mark loses in one area. If that's a spot, it has the credit line's score too.
type Finding { tally: Tally, legibility: Percent = 0 }

// The line has its true score, and the tally has the clarity that it would hide.
pub spec fn Request.is_spot(self, area: Rect, legibility: Int, hidden: Tally, pivot: u8) -> Bool {
  opaque
  legibility == @scene(pivot).line_score(@credit.mask, area.x, area.y)
    and @is_tally_of(hidden, layer_of(@scene(pivot), :clarity, [area], []))
}

// What the tallies take from each copy leaves its true points, without the credit line.
pub spec fn Request.are_losses(self, lost: [Tally], pivot: u8) -> Bool {
  opaque
  (every tally in lost { tally.is_within(@grid) }) and every column in 0..@grid.across.count {
    every row in 0..@grid.down.count {
      every at in 0..slots {
        @mark.best_points - total_points(lost, column, row, at)
          == if at >= steps * steps {
            @mark.best_points
          } else {
            @scene(pivot).points(@mark.mask, @grid.left(column, at), @grid.top(row, at), @protected)
          }
      }
    }
  }
}

pub fn Survey.new(seen: Glance, request: Request) -> Survey {
  proved require seen.picture == request.picture, request.is_sound()
  proved require every spot in request.spots {
    promises.fits(spot, request.credit.mask, request.picture.width, request.picture.height)
  }

  claim never panics
  claim request.are_losses(result.lost, seen.pivot)
  claim result.spots.size == request.spots.size
  claim every index, spot in result.spots {
    spot.line.area == request.spots[index]
      and request.is_spot(spot.line.area, spot.line.legibility, spot.hidden, seen.pivot)
  }

  (width, height) = (request.picture.width, request.picture.height)
  busy = Flags { width, height, values: seen.busy_tiles(request.strength) }
  prove are_busy(busy, request.scene(seen.pivot))
  jobs = request.jobs(busy, seen.pivot)

  // The small jobs come last, to even out the threads' shares.
  first_spot = jobs.busy.size + jobs.protected.size
  findings = parallel.filled_by(
    first_spot + request.spots.size,
    index => request.finding(jobs, index, busy, seen.pivot),
  )
  spec found = findings
  prove every index in 0..found.size { request.is_finding(found[index], jobs, index, seen.pivot) }

  var survey = Survey {}
  for index, finding in take findings {
    invariant survey.lost.size == min(index, first_spot)
      and survey.spots.size == max(index - first_spot, 0)
    invariant every done, tally in survey.lost {
      request.is_tally_of(tally, request.layer(jobs, done, seen.pivot))
    }

    invariant every done, spot in survey.spots {
      spot.line.area == request.spots[done]
        and request.is_spot(spot.line.area, spot.line.legibility, spot.hidden, seen.pivot)
    }

    Finding { tally, legibility } = take finding
    if index < first_spot {
      survey.lost.push(tally)
    } else {
      line = Imprint { area: request.spots[index - first_spot], legibility }
      survey.spots.push(Spot { line, hidden: tally })
    }
  }

  proof losses_are_all_found(request, jobs, survey.lost, seen.pivot)
  survey
}

// The areas where the mark loses points. They're numbered in this order, and the spots come next.
// If the whole picture is swept, that takes care of the protected pixels too.
type Jobs { busy: List<Rect>, protected: List<Rect>, is_whole: Bool = false }

// A protected pixel loses all of its points, but those are left to other jobs unless the whole
// picture is swept.
fn measure_of(is_whole: Bool) -> Measure {
  if is_whole { :loss } else { :shortfall }
}

// Beyond this many, the parts of the protected areas take longer to find than a sweep does.
const most_parts = 512

// Each area gets a tally of all the copies that can reach it. If there would be too many, the whole
// picture is swept in a few bands instead.
fn Request.jobs(self, busy: Flags, pivot: u8) -> Jobs {
  proved require @is_sound(), are_busy(busy, @scene(pivot))
  claim every area in result.busy { plan.is_tiled(area, @picture.width, @picture.height) }
  claim every area in result.protected { area.is_part_of(@picture.width, @picture.height) }
  claim rect.are_apart(result.busy, 0) and rect.are_apart(result.protected, 0)
  claim accounting.hold_all_losses(
    @scene(pivot),
    measure_of(result.is_whole),
    result.busy,
    @protected,
    result.protected,
  )

  (width, height) = (@picture.width, @picture.height)
  if rect.disjoint_parts(@protected, Rect { x: 0, y: 0, width, height }, most_parts)
      is some(parts) {
    areas = busy.cover()
    prove accounting.is_calm_outside(@scene(pivot), areas)
    if tally.are_small(@grid, areas + parts) { return Jobs { busy: areas, protected: parts } }
  }

  Jobs { busy: plan.bands(width, height), protected: [], is_whole: true }
}

// The flags are set wherever the visibility isn't reached.
spec fn are_busy(flags: Flags, scene: Scene) -> Bool {
  flags.is_full()
    and flags.width == scene.picture.width
    and flags.height == scene.picture.height
    and every y in 0..flags.height {
      every x in 0..flags.width {
        flags.is_set(x / 64, y / 8) or scene.clarity(x, y) == scene.visibility
      }
    }
}

// What's lost in the area with that number.
spec fn Request.layer(self, jobs: Jobs, index: Int, pivot: u8) -> Layer {
  if jobs.busy.get(index) is some(area) {
    return layer_of(@scene(pivot), measure_of(jobs.is_whole), [area], @protected)
  }

  layer_of(
    @scene(pivot),
    :visibility,
    if jobs.protected.get(index - jobs.busy.size) is some(area) { [area] } else { [] },
    [],
  )
}

spec fn Request.is_finding(self, finding: Finding, jobs: Jobs, index: Int, pivot: u8) -> Bool {
  if @spots.get(index - jobs.busy.size - jobs.protected.size) is some(area) {
    @is_spot(area, finding.legibility, finding.tally, pivot)
  } else {
    @is_tally_of(finding.tally, @layer(jobs, index, pivot))
  }
}

fn Request.finding(self, jobs: Jobs, index: Size, busy: Flags, pivot: u8) -> Finding {
  proved require @is_sound(),
    are_busy(busy, @scene(pivot)),
    index < jobs.busy.size + jobs.protected.size + @spots.size
  proved require every area in jobs.busy { plan.is_tiled(area, @picture.width, @picture.height) }
  proved require every area in jobs.protected { area.is_part_of(@picture.width, @picture.height) }
  proved require every spot in @spots {
    promises.fits(spot, @credit.mask, @picture.width, @picture.height)
  }

  claim @is_finding(result, jobs, index, pivot)

  if jobs.busy.get(index) is some(area) {
    return Finding { tally: @swept(area, pivot, measure_of(jobs.is_whole)) }
  }

  if jobs.protected.get(index - jobs.busy.size) is some(area) {
    return Finding { tally: @all_points(area, pivot) }
  }

  spot = @spots[index - jobs.busy.size - jobs.protected.size]
  if busy.any_in(spot) { @busy_spot(spot, pivot) } else { @calm_spot(spot, pivot) }
}

// Each copy has the points that it earns in `area`, without the credit line.
pub spec fn Request.is_earned_in(self, tally: Tally, area: Rect, pivot: u8) -> Bool {
  opaque
  tally.end_column <= @grid.across.count and every column in 0..@grid.across.count {
    every row in 0..@grid.down.count {
      every at in 0..steps * steps {
        tally.points(column, row, at) == @scene(pivot)
          .points_on(area, @mark.mask, @grid.left(column, at), @grid.top(row, at), @protected)
      }
    }
  }
}

// The area may be empty, or stick out of the picture.
pub fn Request.earned_in(self, area: Rect, pivot: u8) -> Tally {
  proved require @is_sound()
  claim @is_earned_in(result, area, pivot)

  inside = area.shared_with(Rect { x: 0, y: 0, width: @picture.width, height: @picture.height })
  earned = if inside.width == 0 {
    Tally.new(@grid, inside)
  } else {
    @swept(inside, pivot, :clarity)
  }

  proof clarity_is_earned(self, earned, area, inside, pivot)
  earned
}

// The points in one measure of `area`, which is gone over pixel by pixel.
fn Request.swept(self, area: Rect, pivot: u8, measure: Measure) -> Tally {
  spec layer = layer_of(@scene(pivot), measure, [area], @protected)

  proved require @is_sound(), area.is_part_of(@picture.width, @picture.height)
  proved require measure is :clarity
    or (measure is :shortfall | :loss and plan.is_tiled(area, @picture.width, @picture.height))
  claim @is_tally_of(result, layer)

  holes = stencil.holes_in(@protected, area)
  in_hole: u8 = if measure is :shortfall { 0 } else { @strength.visibility }
  var found = @empty_tally(area, proof_only(layer))
  var rows = Sweep.new(@picture, area, pivot, @strength), block = sweep.block_for(area)
  while not rows.is_done() {
    invariant rows.area() == area
      and rows.scene() == @scene(pivot)
      and sweep.is_block_for(block, area)
    invariant found.is_for(@grid, area) and @has_points_in(found, layer.above(rows.top()))

    rows.fill(edit block)
    spec filled = block
    for index, hole in holes {
      invariant every y in filled.y..filled.y + filled.rows {
        every x in area.x..area.x + area.width {
          block.value(x, y)
            == if is_in_any(holes[..index], x, y) { in_hole } else { filled.value(x, y) }
        }
      }

      block.fill(hole, in_hole)
    }

    if measure is :clarity { block.subtract_from(@strength.visibility, area.width) }

    prove every y in block.y..block.y + block.rows {
      every x in 0..@picture.width { block.value(x, y) == layer.value(x, y) }
    } by {
      prove is_in_any([area], x, y) == block.has_pixel(x, y)
    }

    @add_block(edit found, block, proof_only(layer), proof_only(area))
  }

  proof tally_is_done(self, found, layer, area)
  found
}

inline fn Request.empty_tally(self, area: Rect, layer: ProofOnly<Layer>) -> Tally {
  proved require layer.areas == [area], area.is_part_of(@picture.width, @picture.height)
  proved require @is_sound()
  claim result.is_for(@grid, area) and @has_points_in(result, layer.above(area.y))

  tally = Tally.new(@grid, area)
  prove every column in tally.first_column..tally.end_column {
    every row in tally.first_row..tally.end_row {
      every at in 0..slots { @points_in(layer.above(area.y), column, row, at) == 0 }
    }
  } by {
    accounting.nothing_has_no_points(
      layer.above(area.y),
      @mark.mask,
      @grid.left(column, at),
      @grid.top(row, at),
    )
  }

  tally
}

// Adds the next rows of `layer`, which `block` has, to a tally of those above.
inline fn Request.add_block(
  self,
  edit tally: Tally,
  block: Patch,
  layer: ProofOnly<Layer>,
  area: ProofOnly<Rect>,
) {
  proved require @is_sound(),
    block.is_sound(),
    accounting.is_block_of(block, layer),
    layer.scene == @scene(layer.scene.pivot)
  proved require area.y <= block.y,
    block.y + block.rows <= area.y + area.height <= layer.bottom <= @picture.height
  proved require tally.is_for(@grid, area), @has_points_in(tally, layer.above(block.y))
  claim tally.is_for(@grid, area) and @has_points_in(tally, layer.above(block.y + block.rows))

  prove every column in tally.first_column..tally.end_column {
    every row in tally.first_row..tally.end_row {
      every at in 0..slots {
        0 <= @points_in(layer.above(block.y), column, row, at) <= @mark.best_points
      }
    }
  } by {
    accounting.points_are_bounded(
      layer.above(block.y),
      @mark.mask,
      @grid.left(column, at),
      @grid.top(row, at),
    )
  }

  @mark.tally(@grid, block, edit tally)
  prove every column in tally.first_column..tally.end_column {
    every row in tally.first_row..tally.end_row {
      every at in 0..slots {
        tally.points(column, row, at)
          == @points_in(layer.above(block.y + block.rows), column, row, at)
      }
    }
  } by {
    if at < steps * steps {
      copy_is_in_picture(self, layer.scene.pivot, column, row, at)
      accounting.block_adds_its_rows(
        block,
        layer,
        @mark.mask,
        @grid.left(column, at),
        @grid.top(row, at),
      )
    }
  }
}

// The points that each copy would earn in `area`, if all of the visibility were reached there.
fn Request.all_points(self, area: Rect, pivot: u8) -> Tally {
  spec layer = layer_of(@scene(pivot), :visibility, [area], [])

  proved require @is_sound(), area.is_part_of(@picture.width, @picture.height)
  claim result.is_for(@grid, area) and @has_points_in(result, layer) and @is_tally_of(result, layer)

  tally = @mark.tally_clear(@grid, area)
  prove every column in tally.first_column..tally.end_column {
    every row in tally.first_row..tally.end_row {
      every at in 0..slots {
        tally.points(column, row, at) == @points_in(layer, column, row, at)
      }
    }
  } by {
    accounting.clear_points(
      @scene(pivot),
      area,
      @mark.mask,
      @grid.left(column, at),
      @grid.top(row, at),
    )
  }

  proof tally_is_whole(self, tally, layer, area)
  tally
}

fn Request.calm_spot(self, area: Rect, pivot: u8) -> Finding {
  spec scene = @scene(pivot)

  proved require @is_sound(), promises.fits(area, @credit.mask, @picture.width, @picture.height)
  proved require every y in area.y..area.y + area.height {
    every x in area.x..area.x + area.width { scene.clarity(x, y) == scene.visibility }
  }

  claim @is_spot(area, result.legibility, result.tally, pivot)

  tally = @all_points(area, pivot)
  proof tally_is_same(
    self,
    tally,
    layer_of(scene, :visibility, [area], []),
    layer_of(scene, :clarity, [area], []),
    area,
  )
  proof accounting.calm_line_has_best_points(scene, @credit.mask, area.x, area.y)
  proof pieces.calm_pieces_cost_nothing(Lettering { scene, mask: @credit.mask, area })
  Finding { tally, legibility: @credit.legibility(@credit.best_points) }
}

fn Request.busy_spot(self, area: Rect, pivot: u8) -> Finding {
  spec layer = layer_of(@scene(pivot), :clarity, [area], [])
  spec line = Lettering { scene: @scene(pivot), mask: @credit.mask, area }

  proved require @is_sound(), promises.fits(area, @credit.mask, @picture.width, @picture.height)
  claim @is_spot(area, result.legibility, result.tally, pivot)

  var reader = Reader.new(@credit, proof_only(line))
  var hidden = @empty_tally(area, proof_only(layer))
  var rows = Sweep.new(@picture, area, pivot, @strength), block = sweep.block_for(area)
  while not rows.is_done() {
    invariant rows.area() == area
      and rows.scene() == @scene(pivot)
      and sweep.is_block_for(block, area)

    // Both the tally and the reader have the rows above the next block.
    invariant hidden.is_for(@grid, area) and @has_points_in(hidden, layer.above(rows.top()))
    invariant reader.has_read(line, rows.top() - area.y)

    rows.fill(edit block)
    block.subtract_from(@strength.visibility, area.width)
    prove every y in block.y..block.y + block.rows {
      every x in 0..@picture.width { block.value(x, y) == layer.value(x, y) }
    } by {
      prove is_in_any([area], x, y) == (area.x <= x < area.x + area.width)
    }

    reader.add_block(@credit, area, block, proof_only(line))
    @add_block(edit hidden, block, proof_only(layer), proof_only(area))
  }

  proof tally_is_done(self, hidden, layer, area)
  Finding { tally: hidden, legibility: reader.line_score(@credit, proof_only(line)) }
}
