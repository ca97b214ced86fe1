// Works out the brightness, the backdrop and the texture of part of a picture, a row at a time. It
// only keeps the rows that its two blurs still need, so they stay in the cache.

part lemmas/scan

import ./blur { Columns, radius, ring_rows, slide, slot, start_sums }
import ./image { Picture, Side }
import ./luma
import ./model
import ./pixel
import ./rect { Rect }
import ./vector { Vector, lanes, load, store, vector_of }

// A pixel's texture depends on the pixels up to this far away.
pub const halo = 2 * radius

// The rows of a picture from `top` up to `bottom`. If a scan needs rows above or below them, their
// brightness has to have been saved.
pub data Source { rgb: [u8], top: Size, bottom: Size, above: [u8] = [], below: [u8] = [] }

// The source has what a scan of `area` needs of `picture`, from row `from` down.
pub spec fn Source.shows(self, picture: Picture, area: Rect, from: Int) -> Bool {
  spec first = max(area.y - halo, 0)
  spec end = min(area.y + area.height + halo, picture.height)
  @top <= area.y
    and area.y + area.height <= @bottom
    and @rgb.size == 3 * picture.width * (@bottom - @top)
    and are_rows_of(@above, picture, area, first, @top)
    and are_rows_of(@below, picture, area, @bottom, end)
    and every y in max(max(from, first), @top)..min(end, @bottom) {
      every x in max(area.x - halo, 0)..min(area.x + area.width + halo, picture.width) {
        model.luma(@rgb, 3 * ((y - @top) * picture.width + x)) == model.brightness(picture, x, y)
      }
    }
}

// `rows` are the brightness from `top` up to `bottom`, as a scan of `area` asks for it.
pub spec fn are_rows_of(rows: [u8], picture: Picture, area: Rect, top: Int, bottom: Int) -> Bool {
  opaque
  rows.size == max(bottom - top, 0) * stride_of(area) and every y in top..bottom {
    every x in max(area.x - halo, 0)..min(area.x + area.width + halo, picture.width) {
      (rows.get((y - top) * stride_of(area) + x - area.x + halo) else 0)
        == model.brightness(picture, x, y)
    }
  }
}

pub spec fn stride_of(area: Rect) -> Int { lanes * ((area.width + 2 * halo + lanes - 1) / lanes) }

// A blur's window starts at its own lane, so each stage's rows start 7 pixels to the right of the
// last one's, and the texture's start where the area does.
pub type Scan {
  width: Side,
  height: Side,
  pub readonly area: Rect,
  vectors: Side,  // In each row.
  brightness: List<u8>,
  brightness_sums: List<Columns>,
  backdrop: List<u8>,   // The mean brightness around each pixel.
  deviation: List<u8>,  // How far each pixel's brightness is from its backdrop.
  deviation_sums: List<Columns>,
  next_brightness: Size,
  next_backdrop: Size,
  pub readonly next_y: Size,
  pub readonly picture: ProofOnly<Picture>,
}
  claim @width == @picture.width and @height == @picture.height
  claim @area.is_within(@width, @height) and @area.width >= 1 and @area.height >= 1
  claim lanes * @vectors == stride_of(@area)
  claim @brightness_sums.size == @vectors and @deviation_sums.size == @vectors
  claim blur.has_room(@brightness, @vectors, @height - 1)
  claim @backdrop.size == @brightness.size and @deviation.size == @brightness.size

  // Each stage is about 7 rows ahead of the next, once that has started.
  claim max(@area.y - halo, 0) <= @next_brightness <= min(@next_backdrop + 8, @height)
  claim max(@area.y - radius, 0) <= @next_backdrop <= min(@next_y + 8, @height)
  claim @area.y <= @next_y <= @area.y + @area.height
  claim if @next_backdrop > max(@area.y - radius, 0) {
    @next_brightness >= min(@next_backdrop + 7, @height)
      and blur.are_sums_of(@brightness_sums, @brightness, @next_backdrop - 1, @height - 1)
  }
  claim if @next_y > @area.y {
    @next_backdrop >= min(@next_y + 7, @height)
      and blur.are_sums_of(@deviation_sums, @deviation, @next_y - 1, @height - 1)
  }

  // The rings have the picture's true values.
  claim holds_rows(@brightness, @vectors, :brightness, @picture, @area, @next_brightness)
  claim holds_rows(@backdrop, @vectors, :backdrop, @picture, @area, @next_backdrop)
  claim holds_rows(@deviation, @vectors, :deviation, @picture, @area, @next_backdrop)

type Stage = brightness | backdrop | deviation

// How far beyond the area a stage's rows go.
spec fn margin(stage: Stage) -> Int {
  if stage is :brightness { halo } else { radius }
}

spec fn true_value(stage: Stage, picture: Picture, x: Int, y: Int) -> Int {
  match stage {
    :brightness => model.brightness(picture, x, y)
    :backdrop => model.backdrop(picture, x, y)
    :deviation => model.deviation(picture, x, y)
  }
}

spec fn holds_row(
  ring: [u8],
  vectors: Int,
  stage: Stage,
  picture: Picture,
  area: Rect,
  y: Int,
) -> Bool {
  every lane in 0..area.width + 2 * margin(stage) {
    blur.held(ring, vectors, y, lane)
      == true_value(stage, picture, area.x - margin(stage) + lane, y)
  }
}

// The ring has the stage's last 16 rows before `end`.
spec fn holds_rows(
  ring: [u8],
  vectors: Int,
  stage: Stage,
  picture: Picture,
  area: Rect,
  end: Int,
) -> Bool {
  opaque
  every y in max(max(area.y - margin(stage), 0), end - ring_rows)..end {
    holds_row(ring, vectors, stage, picture, area, y)
  }
}

// 64 pixels of a row. Any lanes beyond the area mean nothing. The texture is the mean deviation
// around each pixel.
pub data Pixels { brightness: Vector, backdrop: Vector, texture: Vector }

// The first `count` lanes have the picture's true values, from (`x`, `y`) on.
pub spec fn Pixels.are_true(self, picture: Picture, x: Int, y: Int, count: Int) -> Bool {
  every k in 0..min(lanes, count) {
    @brightness[k] == model.brightness(picture, x + k, y)
      and @backdrop[k] == model.backdrop(picture, x + k, y)
      and @texture[k] == model.texture(picture, x + k, y)
  }
}

// The size of the rows of brightness that a scan of `area` asks for. They start `halo` pixels to
// its left.
pub fn stride_for(area: Rect) -> Size {
  proved require area.width <= 1 << 48
  claim result == stride_of(area)

  (area.width + 2 * halo).round_up(lanes)
}

// About how many pixels' worth of work it is to scan `area`, which includes warming up. This only
// guides how the work is shared, so it stops at a size that's already more than any picture's.
pub fn cost(area: Rect) -> Size {
  proved require area.width <= 1 << 48
  claim result <= most_cost

  Size(min(i128(area.height + 16) * i128(stride_for(area)), most_cost))
}

pub const most_cost = 1 << 50

// How many bands to share a scan of this many pixels among. Each band costs a halo above and below,
// so there are few, and a multiple of four keeps common processors evenly loaded.
pub fn band_count(pixels: Size) -> Size {
  if pixels < 20_000 { 1 } else { 4 * (1 + (pixels / 2_000_000).isqrt()) }
}

// `width` and `height` are the picture's, whose edges are repeated outward.
pub fn Scan.new(width: Side, height: Side, area: Rect, picture: ProofOnly<Picture>) -> Scan {
  proved require width == picture.width, height == picture.height
  proved require area.is_within(width, height), area.width >= 1, area.height >= 1
  claim result.picture == picture and result.area == area and result.next_y == area.y

  vectors = stride_for(area) / lanes

  // A row is also read from a few lanes in, which runs past its end.
  ring_size = lanes * (min(ring_rows, height) * vectors + 1)
  Scan {
    width,
    height,
    area,
    vectors,
    brightness: List.filled(ring_size, u8(0)),
    brightness_sums: List.filled(vectors, Columns {}),
    backdrop: List.filled(ring_size, u8(0)),
    deviation: List.filled(ring_size, u8(0)),
    deviation_sums: List.filled(vectors, Columns {}),
    next_brightness: max(area.y - halo, 0),
    next_backdrop: max(area.y - radius, 0),
    next_y: area.y,
    picture,
  }
}

// Visits each vector of the area's next row, from right to left, with how far into the area it is.
// The scan reads each row of the source once, `halo` rows ahead, so the caller may change the rows
// that it has visited.
pub inline fn Scan.advance(edit self, source: Source, visit: fn(Int, Pixels)) {
  proved require @can_advance(source)

  @catch_up(source)
  (y, last, vectors) = (@next_y, @height - 1, @vectors)
  (width, upcoming) = (@area.width, @upcoming(source) + lanes * (3 * vectors - 2))
  edit sums = @deviation_sums[..vectors]
  if y == @area.y { start_sums(edit sums, @deviation, y, last) }

  brightness = @brightness[slot(y, vectors) + halo..][..lanes * vectors]
  backdrop = @backdrop[slot(y, vectors) + radius..][..lanes * vectors]
  prove holds_row(@brightness, vectors, :brightness, @picture, @area, y)
  prove holds_row(@backdrop, vectors, :backdrop, @picture, @area, y)
  prove every lane in 0..width {
    brightness[lane] == model.brightness(@picture, @area.x + lane, y)
  }

  prove every lane in 0..width {
    backdrop[lane] == model.backdrop(@picture, @area.x + lane, y)
  }

  prove every lane in 0..width {
    blur.mean_at(@deviation, vectors, y, last, lane) == model.texture(@picture, @area.x + lane, y)
  } by {
    mean_is_true(@deviation, vectors, :deviation, @picture, @area, y, lane)
  }

  slide(edit sums, @deviation, y, last, (at, texture) => {
    source.rgb.prefetch(upcoming - 2 * at)
    source.rgb.prefetch(upcoming - 2 * at + lanes)
    if at < width {
      pixels = Pixels { brightness: load(brightness, at), backdrop: load(backdrop, at), texture }
      prove pixels.are_true(@picture, @area.x + at, y, width - at)
      visit(at, pixels)
    }
  })

  @next_y += 1
}

// There's another row, and the source has what hasn't been read yet.
pub spec fn Scan.can_advance(self, source: Source) -> Bool {
  @next_y < @area.y + @area.height
    and source.shows(@picture, @area, if @next_y == @area.y { 0 } else { @next_y })
}

// Works out the rows of brightness and backdrop that the next row of texture needs.
inline fn Scan.catch_up(edit self, source: Source) {
  proved require @can_advance(source)
  claim @picture == old @picture and @area == old @area and @next_y == old @next_y
  claim @next_backdrop == min(@next_y + 8, @height) and @next_brightness > @next_y

  (y, last) = (@next_y, @height - 1)
  while @next_backdrop <= min(y + radius, last) {
    invariant @picture == old @picture and @area == old @area and @next_y == y
    invariant y == @area.y or @next_brightness >= y

    spec row = @next_backdrop
    while @next_brightness <= min(@next_backdrop + radius, last) {
      invariant @picture == old @picture
        and @area == old @area
        and @next_y == y
        and @next_backdrop == row
      invariant y == @area.y or @next_brightness >= y

      @add_brightness(source, proof_only(if y == @area.y { 0 } else { y }))
    }

    @add_backdrop(source)
  }
}

// Where a row starts that will soon be read. Fetching it during the blurs hides the wait for it.
inline fn Scan.upcoming(self, source: Source) -> Int {
  rows_ahead = if @vectors < 16 { 2 } else { 0 }
  3 * ((@next_brightness + rows_ahead - source.top) * @width + @area.x - halo)
}

inline fn Scan.add_brightness(edit self, source: Source, from: ProofOnly<Size>) {
  proved require source.shows(@picture, @area, from), from <= @next_brightness
  proved require @next_brightness
    < min(min(@next_backdrop + 8, @height), @area.y + @area.height + halo)
  claim @picture == old @picture and @area == old @area and @next_y == old @next_y
  claim @next_backdrop == old @next_backdrop and @next_brightness == old @next_brightness + 1

  y = @next_brightness
  spec before = @brightness
  edit row = @brightness[slot(y, @vectors)..][..lanes * @vectors]
  source.read_row(edit row, y, @area, @width, @picture, from)

  proof row_is_added(@brightness, before, @vectors, :brightness, @picture, @area, y)
  proof if @next_backdrop > max(@area.y - radius, 0) {
    blur.sums_stay(@brightness_sums, @brightness, before, @next_backdrop - 1, @height - 1)
  }

  @next_brightness += 1
}

// Fills `row` with the brightness of row `y`, from `halo` pixels to the left of `area`.
inline fn Source.read_row(
  self,
  edit row: [u8],
  y: Size,
  area: Rect,
  width: Side,
  picture: ProofOnly<Picture>,
  from: ProofOnly<Size>,
) {
  proved require @shows(picture, area, from), width == picture.width, row.size == stride_of(area)
  proved require area.is_within(width, picture.height), area.width >= 1
  proved require max(from, area.y - halo) <= y < min(picture.height, area.y + area.height + halo)
  claim every lane in 0..area.width + 2 * halo {
    row[lane] == model.brightness(picture, area.x - halo + lane, y)
  }

  x = area.x - halo
  if y < @top {
    row.copy_from(
      saved_row(
        @above,
        y,
        max(area.y - halo, 0),
        row.size,
        picture,
        proof_only(area),
        proof_only(@top),
      )
    )
  } else if y >= @bottom {
    row.copy_from(
      saved_row(
        @below,
        y,
        @bottom,
        row.size,
        picture,
        proof_only(area),
        proof_only(min(area.y + area.height + halo, picture.height)),
      )
    )
  } else {
    luma.find_brightness(edit row, @rgb, (y - @top) * width + x)
  }

  repeat_edges(edit row, x, width)
}

// Row `y` of some that were saved, from `top` up to `bottom`.
inline fn saved_row(
  rows: [u8],
  y: Size,
  top: Size,
  stride: Size,
  picture: ProofOnly<Picture>,
  area: ProofOnly<Rect>,
  bottom: ProofOnly<Int>,
) -> [u8] {
  spec x = area.x - halo

  proved require are_rows_of(rows, picture, area, top, bottom),
    top <= y < bottom,
    stride == stride_of(area)
  claim result.size == stride
  claim every lane in max(-x, 0)..min(area.width + 2 * halo, picture.width - x) {
    result[lane] == model.brightness(picture, x + lane, y)
  }

  rows.chunk(y - top, stride)
}

inline fn Scan.add_backdrop(edit self, source: Source) {
  proved require @next_backdrop < min(@next_y + 8, @height),
    @next_brightness == min(@next_backdrop + 8, @height)
  claim @picture == old @picture and @area == old @area and @next_y == old @next_y
  claim @next_backdrop == old @next_backdrop + 1 and @next_brightness == old @next_brightness

  (y, last, vectors) = (@next_backdrop, @height - 1, @vectors)
  upcoming = @upcoming(source) + lanes * (vectors - 1)
  edit sums = @brightness_sums[..vectors]
  if y == max(@area.y - radius, 0) { start_sums(edit sums, @brightness, y, last) }

  spec old_backdrop = @backdrop
  spec old_deviation = @deviation
  proof blur.row_is_in_ring(@brightness, vectors, last, y)
  edit backdrop = @backdrop[slot(y, vectors)..][..lanes * vectors]
  edit deviation = @deviation[slot(y, vectors)..][..lanes * vectors]
  find_backdrop(
    edit backdrop,
    edit deviation,
    edit sums,
    @brightness,
    y,
    last,
    source.rgb,
    upcoming,
  )

  spec x = @area.x - radius
  prove holds_row(@brightness, vectors, :brightness, @picture, @area, y)
  prove every lane in 0..@area.width + halo {
    backdrop[lane] == model.backdrop(@picture, x + lane, y)
  } by {
    mean_is_true(@brightness, vectors, :brightness, @picture, @area, y, lane)
  }

  prove every lane in max(-x, 0)..min(@area.width + halo, @width - x) {
    deviation[lane] == model.deviation(@picture, x + lane, y)
  }

  repeat_edges(edit deviation, @area.x - radius, @width)
  prove every lane in 0..@area.width + halo {
    deviation[lane] == model.deviation(@picture, x + lane, y)
  }

  prove blur.differ_in_row(@backdrop, old_backdrop, vectors, y)
  prove blur.differ_in_row(@deviation, old_deviation, vectors, y)
  prove holds_row(@backdrop, vectors, :backdrop, @picture, @area, y)
  prove holds_row(@deviation, vectors, :deviation, @picture, @area, y)
  proof row_is_added(@backdrop, old_backdrop, vectors, :backdrop, @picture, @area, y)
  proof row_is_added(@deviation, old_deviation, vectors, :deviation, @picture, @area, y)
  proof if @next_y > @area.y {
    blur.sums_stay(@deviation_sums, @deviation, old_deviation, @next_y - 1, last)
  }

  @next_backdrop += 1
}

// Blurs row `y` of a ring of brightness. Meanwhile it fetches the part of `rgb` before `upcoming`.
inline fn find_backdrop(
  edit backdrop: [u8],
  edit deviation: [u8],
  edit sums: [Columns],
  brightness: [u8],
  y: Size,
  last: Size,
  rgb: [u8],
  upcoming: Int,
) {
  spec vectors = sums.size

  proved require vectors >= 1, backdrop.size == lanes * vectors, deviation.size == lanes * vectors
  proved require blur.has_room(brightness, vectors, last),
    y <= last,
    blur.are_sums_of(sums, brightness, y - 1, last)
  claim blur.are_sums_of(sums, brightness, y, last)
  claim every lane in 0..lanes * vectors {
    backdrop[lane] == blur.mean_at(brightness, vectors, y, last, lane)
      and deviation[lane]
        == (blur.held(brightness, vectors, y, lane + radius) - backdrop[lane]).abs()
  }

  proof blur.row_is_in_ring(brightness, vectors, last, y)
  centers = brightness[slot(y, sums.size) + radius..][..lanes * sums.size]
  slide(edit sums, brightness, y, last, (at, means) => {
    invariant every lane in at + lanes..lanes * vectors {
      backdrop[lane] == blur.mean_at(brightness, vectors, y, last, lane)
        and deviation[lane] == (Int(centers[lane]) - backdrop[lane]).abs()
    }

    rgb.prefetch(upcoming - at)
    center = load(centers, at)
    store(edit backdrop, at, means)
    store(edit deviation, at, vector_of(k => pixel.distance(center[k], means[k])))
  })
}

// Gives the lanes that are outside the picture the value at its edge. The row starts at `x`.
inline fn repeat_edges(edit row: [u8], x: Int, width: Side) {
  proved require -halo <= x < width, row.size >= lanes, row.size % lanes == 0
  claim every lane in 0..row.size { row[lane] == (old row)[model.nearest(x + lane, width) - x] }

  if x < 0 {
    (first, vector) = (u8(-x), load(row, 0))
    edge = row[first]
    store(edit row, 0, vector_of(k => if u8(k) < first { edge } else { vector[k] }))
  }

  spec before = row
  last = width - 1 - x
  if last < row.size {
    edge = row[last]
    for index in last / lanes..row.size / lanes {
      invariant every lane in 0..row.size {
        row[lane] == before[if lane < lanes * index { min(lane, last) } else { lane }]
      }

      at = lanes * index
      (kept, vector) = (u8(max(last - at, 0)), load(row, at))
      store(edit row, at, vector_of(k => if u8(k) < kept { vector[k] } else { edge }))
    }
  }
}
