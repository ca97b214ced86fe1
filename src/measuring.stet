// Measures one area of the picture, into a tally of the points that each copy has there. The survey
// measures what the copies lose, and a cover measures what they earn on a subject.

part lemmas/measuring

import ./image { Picture }
import ./layout { Grid, steps }
import ./lemmas/accounting { Layer, layer_of }
import ./model { Scene, is_in_any }
import ./patch { Patch }
import ./pixel { Strength }
import ./plan
import ./rect { Rect }
import ./score { Scorer }
import ./stencil
import ./sweep { Sweep }
import ./tally { Measure, Tally, slots }

// What a call has to score, and on which picture.
pub data Request {
  picture: read Picture,
  strength: Strength,
  protected: [Rect],
  mark: read Scorer,
  grid: Grid,
  credit: read Scorer,
  spots: [Rect],  // Where the credit line could go.
}

pub spec fn Request.scene(self, pivot: u8) -> Scene { pixel.scene_of(@picture, pivot, @strength) }

// The request's parts belong together.
pub spec fn Request.is_sound(self) -> Bool {
  @mark.is_on(@grid)
    and @grid.across.span() == @picture.width
    and @grid.down.span() == @picture.height
    and @mark.visibility == @strength.visibility
    and @credit.visibility == @strength.visibility
}

// Each copy has its points in `layer`, at every shift.
pub spec fn Request.is_tally_of(self, tally: Tally, layer: Layer) -> Bool {
  opaque
  tally.end_column <= @grid.across.count and every column in 0..@grid.across.count {
    every row in 0..@grid.down.count {
      every at in 0..slots {
        tally.points(column, row, at) == @points_in(layer, column, row, at)
      }
    }
  }
}

// The same, as far as the tally goes.
pub spec fn Request.has_points_in(self, tally: Tally, layer: Layer) -> Bool {
  opaque
  every column in tally.first_column..tally.end_column {
    every row in tally.first_row..tally.end_row {
      every at in 0..slots {
        tally.points(column, row, at) == @points_in(layer, column, row, at)
      }
    }
  }
}

pub spec fn Request.points_in(self, layer: Layer, column: Int, row: Int, at: Int) -> Int {
  if at >= steps * steps {
    0
  } else {
    layer.points(@mark.mask, @grid.left(column, at), @grid.top(row, at))
  }
}

// Each copy has the points that it earns in `area`, without the credit line.
pub spec fn Request.is_earned_in(self, tally: Tally, area: Rect, pivot: u8) -> Bool {
  opaque
  tally.end_column <= @grid.across.count and every column in 0..@grid.across.count {
    every row in 0..@grid.down.count {
      every at in 0..steps * steps {
        tally.points(column, row, at) == @scene(pivot)
          .points_on(area, @mark.mask, @grid.left(column, at), @grid.top(row, at), @protected)
      }
    }
  }
}

// The area may be empty, or stick out of the picture.
pub fn Request.earned_in(self, area: Rect, pivot: u8) -> Tally {
  proved require @is_sound()
  claim @is_earned_in(result, area, pivot)

  inside = area.shared_with(Rect { x: 0, y: 0, width: @picture.width, height: @picture.height })
  earned = if inside.width == 0 {
    Tally.new(@grid, inside)
  } else {
    @swept(inside, pivot, :clarity)
  }

  proof clarity_is_earned(self, earned, area, inside, pivot)
  earned
}

// The points that each copy would earn in `area`, if all of the visibility were reached there.
pub fn Request.all_points(self, area: Rect, pivot: u8) -> Tally {
  spec layer = layer_of(@scene(pivot), :visibility, [area], [])

  proved require @is_sound(), area.is_part_of(@picture.width, @picture.height)
  claim result.is_for(@grid, area) and @has_points_in(result, layer) and @is_tally_of(result, layer)

  tally = @mark.tally_clear(@grid, area)
  prove every column in tally.first_column..tally.end_column {
    every row in tally.first_row..tally.end_row {
      every at in 0..slots {
        tally.points(column, row, at) == @points_in(layer, column, row, at)
      }
    }
  } by {
    accounting.clear_points(
      @scene(pivot),
      area,
      @mark.mask,
      @grid.left(column, at),
      @grid.top(row, at),
    )
  }

  proof tally_is_whole(self, tally, layer, area)
  tally
}

// The points in one measure of `area`, which is gone over pixel by pixel.
pub fn Request.swept(self, area: Rect, pivot: u8, measure: Measure) -> Tally {
  proved require @is_sound(), can_sweep(area, measure, @picture)
  claim @is_tally_of(result, layer_of(@scene(pivot), measure, [area], @protected))

  var pass = Pass.new(self, area, pivot, measure, @protected)
  while not pass.is_done() {
    decreases area.y + area.height - pass.top()

    pass.advance()
  }

  pass.finish()
}

// Only the clarity is cleared from the lanes beyond the area, so the other measures need whole
// tiles.
pub spec fn can_sweep(area: Rect, measure: Measure, picture: Picture) -> Bool {
  area.is_part_of(picture.width, picture.height)
    and (measure is :clarity
      or (measure is :shortfall | :loss and plan.is_tiled(area, picture.width, picture.height)))
}

// Goes down an area a block of rows at a time, and tallies one measure of it.
pub type Pass {
  pub readonly request: read Request,
  pub readonly area: Rect,
  pub readonly block: Patch,  // The values in the rows that were tallied last.
  pub readonly layer: ProofOnly<Layer>,
  measure: Measure,
  holes: List<Rect>,
  rows: Sweep,
  tally: Tally,
}
  claim @request.is_sound() and can_sweep(@area, @measure, @request.picture)
  claim @layer == layer_of(@request.scene(@layer.scene.pivot), @measure, [@area], @layer.holes)
  claim stencil.are_holes_in(@holes, @layer.holes, @area)
  claim @rows.area() == @area
    and @rows.scene() == @layer.scene
    and sweep.is_block_for(@block, @area)
  claim @tally.is_for(@request.grid, @area)
    and @request.has_points_in(@tally, @layer.above(@rows.top()))

// The first row that's still to come.
pub spec fn Pass.top(self) -> Int { @rows.top() }

pub fn Pass.new(
  request: Request,
  area: Rect,
  pivot: u8,
  measure: Measure,
  protected: [Rect],
) -> Pass {
  spec layer = layer_of(request.scene(pivot), measure, [area], protected)

  proved require request.is_sound(), can_sweep(area, measure, request.picture)
  claim result.request == request and result.area == area and result.layer == layer
  claim result.top() == area.y

  Pass {
    request,
    area,
    block: sweep.block_for(area),
    layer: proof_only(layer),
    measure,
    holes: stencil.holes_in(protected, area),
    rows: Sweep.new(request.picture, area, pivot, request.strength),
    tally: request.empty_tally(area, proof_only(layer)),
  }
}

pub fn Pass.is_done(self) -> Bool { @rows.is_done() }

// Tallies the next rows, and leaves their values in `block`.
pub fn Pass.advance(edit self) {
  proved require not @is_done()
  claim @request == old @request and @area == old @area and @layer == old @layer
  claim @block.is_sound() and accounting.is_block_of(@block, @layer)
  claim @area.y <= (old self).top() < @top()
    and @block.y == (old self).top()
    and @top() == @block.y + @block.rows <= @area.y + @area.height

  visibility = @request.strength.visibility
  in_hole: u8 = if @measure is :shortfall { 0 } else { visibility }
  @rows.fill(edit @block)
  spec filled = @block
  for index, hole in @holes {
    invariant every y in filled.y..filled.y + filled.rows {
      every x in @area.x..@area.x + @area.width {
        @block.value(x, y)
          == if is_in_any(@holes[..index], x, y) { in_hole } else { filled.value(x, y) }
      }
    }

    @block.fill(hole, in_hole)
  }

  if @measure is :clarity { @block.subtract_from(visibility, @area.width) }

  prove every y in @block.y..@block.y + @block.rows {
    every x in 0..@request.picture.width { @block.value(x, y) == @layer.value(x, y) }
  } by {
    prove is_in_any([@area], x, y) == @block.has_pixel(x, y)
  }

  @request.add_block(edit @tally, @block, @layer, proof_only(@area))
}

pub fn Pass.finish(take self) -> Tally {
  proved require @is_done()
  claim (old @request).is_tally_of(result, old @layer)

  proof tally_is_done(@request, @tally, @layer, @area)
  @tally
}

inline fn Request.empty_tally(self, area: Rect, layer: ProofOnly<Layer>) -> Tally {
  proved require layer.areas == [area], area.is_part_of(@picture.width, @picture.height)
  proved require @is_sound()
  claim result.is_for(@grid, area) and @has_points_in(result, layer.above(area.y))

  tally = Tally.new(@grid, area)
  prove every column in tally.first_column..tally.end_column {
    every row in tally.first_row..tally.end_row {
      every at in 0..slots { @points_in(layer.above(area.y), column, row, at) == 0 }
    }
  } by {
    accounting.nothing_has_no_points(
      layer.above(area.y),
      @mark.mask,
      @grid.left(column, at),
      @grid.top(row, at),
    )
  }

  tally
}

// Adds the next rows of `layer`, which `block` has, to a tally of those above.
inline fn Request.add_block(
  self,
  edit tally: Tally,
  block: Patch,
  layer: ProofOnly<Layer>,
  area: ProofOnly<Rect>,
) {
  proved require @is_sound(),
    block.is_sound(),
    accounting.is_block_of(block, layer),
    layer.scene == @scene(layer.scene.pivot)
  proved require area.y <= block.y,
    block.y + block.rows <= area.y + area.height <= layer.bottom <= @picture.height
  proved require tally.is_for(@grid, area), @has_points_in(tally, layer.above(block.y))
  claim tally.is_for(@grid, area) and @has_points_in(tally, layer.above(block.y + block.rows))

  prove every column in tally.first_column..tally.end_column {
    every row in tally.first_row..tally.end_row {
      every at in 0..slots {
        0 <= @points_in(layer.above(block.y), column, row, at) <= @mark.best_points
      }
    }
  } by {
    accounting.points_are_bounded(
      layer.above(block.y),
      @mark.mask,
      @grid.left(column, at),
      @grid.top(row, at),
    )
  }

  @mark.tally(@grid, block, edit tally)
  prove every column in tally.first_column..tally.end_column {
    every row in tally.first_row..tally.end_row {
      every at in 0..slots {
        tally.points(column, row, at)
          == @points_in(layer.above(block.y + block.rows), column, row, at)
      }
    }
  } by {
    if at < steps * steps {
      copy_is_in_picture(self, layer.scene.pivot, column, row, at)
      accounting.block_adds_its_rows(
        block,
        layer,
        @mark.mask,
        @grid.left(column, at),
        @grid.top(row, at),
      )
    }
  }
}
