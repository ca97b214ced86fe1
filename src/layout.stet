// The positions that the search tries for the grid of copies, and the order that settles a tie
// among them.

import ./image { Mask, Side }
import ./options { Options }
import ./rect { Rect }

// How far the grid has slid across and down, in eighths of the room that it has to slide in.
pub data Shift { across: Eighths, down: Eighths }
pub type Eighths = Int where 0 <= it <= 8

// How many places the grid can slide to, in each direction.
pub const steps = 9

pub fn Shift.index(self) -> Size { steps * @down + @across }

// What's taken off a placement's total score before it's compared with others, so that the mark
// doesn't go to an edge for a point or two.
pub fn Shift.penalty(self) -> Size { 2 * ((@across - 4).abs() + (@down - 4).abs()) }

// The most central come first, since a central mark is the hardest to crop away.
pub fn Shift.order(self) -> Size {
  (across, down) = (@across - 4, @down - 4)
  steps * steps * (across * across + down * down) + @index()
}

// Whether the copies fit in the picture without overlapping.
pub fn grid_fits(width: Side, height: Side, mark: Mask, options: Options) -> Bool {
  claim result == (options.columns * mark.width <= width and options.rows * mark.height <= height)

  mark.width <= width / options.columns and mark.height <= height / options.rows
}

// How `count` copies that are `length` long are spaced along one side of the picture. Together they
// can slide by up to `slack`.
pub data Axis { count: Side, length: Side, pitch: Side, slack: Size }

pub data Grid { across: Axis, down: Axis }

// Where the last copy ends, once it has slid all the way.
pub spec fn Axis.span(self) -> Int { (@count - 1) * @pitch + @slack + @length }

// No picture is larger than this.
pub spec fn Grid.is_small(self) -> Bool {
  @across.span() <= 1 << 48 and @down.span() <= 1 << 48 and @across.count * @down.count <= 1 << 48
}

// Each copy ends before the next one starts.
pub spec fn Grid.is_spaced(self) -> Bool {
  @across.length <= @across.pitch and @down.length <= @down.pitch
}

// `area` is the size of a copy, and inside the grid's picture.
pub spec fn Grid.holds(self, area: Rect) -> Bool {
  area.width == @across.length
    and area.height == @down.length
    and area.is_within(@across.span(), @down.span())
}

pub fn Grid.new(width: Side, height: Side, mark: Mask, options: Options) -> Grid {
  require grid_fits(width, height, mark, options)
  claim result.is_spaced() and result.across.span() == width and result.down.span() == height
  claim result.across.length == mark.width and result.down.length == mark.height
  claim result.across.count == options.columns and result.down.count == options.rows
  claim result.across.pitch == width / options.columns
    and result.down.pitch == height / options.rows

  Grid {
    across: Axis.new(width, mark.width, options.columns),
    down: Axis.new(height, mark.height, options.rows),
  }
}

pub fn Grid.area(self, column: Size, row: Size, shift: Shift) -> Rect {
  proved require @is_small(), column < @across.count, row < @down.count
  claim result.x == @across.position(column, shift.across)
    and result.y == @down.position(row, shift.down)
  claim @holds(result)

  Rect {
    x: @across.start(column, shift.across),
    y: @down.start(row, shift.down),
    width: @across.length,
    height: @down.length,
  }
}

// Where a copy starts, at the shift numbered `at`.
pub spec fn Grid.left(self, column: Int, at: Int) -> Int { @across.position(column, at % steps) }
pub spec fn Grid.top(self, row: Int, at: Int) -> Int { @down.position(row, at / steps) }

// One of the grid's rows, once it has slid `step` eighths of the way down. Its copies can still
// slide along it.
pub data Track { row: Size, step: Eighths, y: Size }

// The tracks whose copies reach the pixels from `top` up to `bottom`.
pub fn Grid.tracks_reaching(self, top: Size, bottom: Size) -> List<Track> {
  proved require @is_small()
  claim @are_tracks_reaching(result, top, bottom)

  var tracks = List<Track>()
  (first, end) = @down.reaching(top, bottom)
  tracks.reserve(steps * (end - first))
  for row in first..end {
    for step in 0..steps {
      invariant @are_tracks_before(tracks, steps * row + step, top, bottom)

      y = @down.start(row, step)
      if y < bottom and y + @down.length > top { tracks.push(Track { row, step, y }) }
    }
  }

  tracks
}

pub spec fn Track.order(self) -> Int { steps * @row + @step }

pub spec fn is_listed(tracks: [Track], row: Int, step: Int) -> Bool {
  any track in tracks { track.row == row and track.step == step }
}

// Each track that reaches those pixels is listed once, and no other is.
pub spec fn Grid.are_tracks_reaching(self, tracks: [Track], top: Int, bottom: Int) -> Bool {
  @are_tracks_before(tracks, steps * @down.count, top, bottom)
}

spec fn Grid.are_tracks_before(self, tracks: [Track], end: Int, top: Int, bottom: Int) -> Bool {
  (every track in tracks {
    track.order() < end
      and track.row < @down.count
      and track.y == @down.position(track.row, track.step)
      and @down.reaches(track.row, track.step, top, bottom)
  })
    and (every row in 0..@down.count {
      every step in 0..steps {
        if steps * row + step < end and @down.reaches(row, step, top, bottom) {
          is_listed(tracks, row, step)
        }
      }
    })
    and every later in 0..tracks.size {
      every earlier in 0..later { tracks[earlier].order() < tracks[later].order() }
    }
}

fn Axis.new(span: Side, length: Side, count: Side) -> Axis {
  require length <= span / count
  claim result.span() == span and result.count == count and result.length == length <= result.pitch
  claim result.pitch == span / count

  pitch = span / count
  Axis { count, length, pitch, slack: span - (count - 1) * pitch - length }
}

pub spec fn Axis.position(self, index: Int, shift: Int) -> Int {
  index * @pitch + @slack * shift / 8
}

pub inline fn Axis.start(self, index: Size, shift: Eighths) -> Size {
  proved require index < @count, @span() <= 1 << 48
  claim result == @position(index, shift)

  index * @pitch + @slack * shift / 8
}

// At that shift, the copy is on some of the pixels in `from..to`.
pub spec fn Axis.reaches(self, index: Int, shift: Int, from: Int, to: Int) -> Bool {
  @position(index, shift) < to and @position(index, shift) + @length > from
}

// Only the copies from `first` up to `end` can slide onto those pixels.
pub spec fn Axis.are_all_reaching(self, first: Int, end: Int, from: Int, to: Int) -> Bool {
  0 <= first <= end <= @count and every index in 0..@count {
    every shift in 0..steps {
      if @reaches(index, shift, from, to) { first <= index < end }
    }
  }
}

// The first copy that can slide onto the pixels in `from..to`, and the one after the last.
pub fn Axis.reaching(self, from: Size, to: Size) -> (Size, Size) {
  claim @are_all_reaching(result.0, result.1, from, to)
  claim every index in result.0..result.1 {
    @position(index, 0) < to and @position(index, 8) + @length > from
  }

  first = max(from - @slack - @length + 1, 0).ceil_div(@pitch)
  end = min(to.ceil_div(@pitch), @count)
  (min(first, end), end)
}
