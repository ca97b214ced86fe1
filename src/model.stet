// What the claims mean by brightness, texture and the like, a pixel at a time and in exact
// arithmetic. None of this runs. It has to share none of the fast code's rules or constants.

import ./image { Mask, Picture, Side, Slices }
import ./options { Options }
import ./rect { Rect }

// Rec. 601 luma, of the pixel whose three bytes start at `at`.
pub spec fn luma(rgb: [u8], at: Int) -> Int {
  claim 0 <= result <= 255

  if not (0 <= at <= rgb.size - 3) { return 0 }
  (77 * rgb[at] + 150 * rgb[at + 1] + 29 * rgb[at + 2] + 128) / 256
}

// The picture's edges are repeated outward.
pub spec fn nearest(position: Int, size: Int) -> Int { max(min(position, size - 1), 0) }

pub spec fn brightness(picture: Picture, x: Int, y: Int) -> Int {
  claim 0 <= result <= 255

  luma(picture.rgb, 3 * (nearest(y, picture.height) * picture.width + nearest(x, picture.width)))
}

// The mean of the 15 by 15 values around a pixel, to the nearest.
pub spec fn mean_around(x: Int, y: Int, value: fn(Int, Int) -> Int) -> Int {
  total = range_list(0, 15)
    .sum(across => range_list(0, 15).sum(down => value(x - 7 + across, y - 7 + down)))
  (total + 112) / 225
}

pub spec fn backdrop(picture: Picture, x: Int, y: Int) -> Int {
  opaque

  claim 0 <= result <= 255

  mean_around(x, y, (column, row) => brightness(picture, column, row))
}

pub spec fn deviation(picture: Picture, x: Int, y: Int) -> Int {
  claim 0 <= result <= 255

  (column, row) = (nearest(x, picture.width), nearest(y, picture.height))
  (brightness(picture, column, row) - backdrop(picture, column, row)).abs()
}

pub spec fn texture(picture: Picture, x: Int, y: Int) -> Int {
  opaque

  claim 0 <= result <= 255

  mean_around(x, y, (column, row) => deviation(picture, column, row))
}

// The backdrop is sampled at every eighth pixel of every eighth row. This is how many of the first
// `count` samples in one row of them have that shade.
pub spec fn samples_in_row(picture: Picture, shade: Int, row: Int, count: Int) -> Int {
  claim 0 <= result <= max(count, 0)

  range_list(0, count).count(column => backdrop(picture, 8 * column, 8 * row) == shade)
}

pub spec fn samples_of(picture: Picture, shade: Int) -> Int {
  range_list(0, (picture.height + 7) / 8)
    .sum(row => samples_in_row(picture, shade, row, (picture.width + 7) / 8))
}

pub spec fn samples_near(picture: Picture, gray: Int) -> Int {
  opaque
  range_list(gray - 4, gray + 4).sum(shade => samples_of(picture, shade))
}

// Fewer samples are better, and then a gray that's nearer to 128, and then a darker one.
pub spec fn is_as_good(picture: Picture, gray: Int, other: Int) -> Bool {
  (samples_near(picture, gray), (gray - 128).abs(), gray)
    <= (samples_near(picture, other), (other - 128).abs(), other)
}

pub spec fn is_pivot(picture: Picture, gray: Int) -> Bool {
  every other in 104..153 { is_as_good(picture, gray, other) }
}

// The gray from 104 to 152 that the picture has least of.
pub spec fn pivot(picture: Picture) -> u8 {
  opaque
  u8(104 + (range_list(104, 153).find_where(gray => is_pivot(picture, gray)) else 24))
}

// A picture, and how strongly it's to be stamped. The ink is white on a backdrop below the pivot.
pub spec data Scene { picture: Picture, pivot: u8, visibility: u8, max_opacity: u8 }

pub spec fn Scene.ink(self, x: Int, y: Int) -> Int {
  if backdrop(@picture, x, y) < @pivot { 255 } else { 0 }
}

// How far the pixel's brightness is from the ink's.
pub spec fn Scene.room(self, x: Int, y: Int) -> Int {
  (@ink(x, y) - brightness(@picture, x, y)).abs()
}

// The least opacity that moves the brightness by the visibility and the texture, or the ceiling.
pub spec fn Scene.opacity(self, x: Int, y: Int) -> Int {
  least_opacity(@room(x, y), @visibility + texture(@picture, x, y), @max_opacity)
}

pub spec fn least_opacity(room: Int, contrast: Int, ceiling: Int) -> Int {
  if room <= 0 { ceiling } else { min((255 * contrast + room - 1) / room, ceiling) }
}

// How much of the visibility can be reached above the texture.
pub spec fn Scene.clarity(self, x: Int, y: Int) -> Int {
  opaque

  claim 0 <= result <= @visibility

  max(min(@room(x, y) * @max_opacity / 255 - texture(@picture, x, y), @visibility), 0)
}

// `share` 255ths of `value`, to the nearest.
pub spec fn scaled(value: Int, share: Int) -> Int { (value * share + 127) / 255 }

// The opacity through that much of a mask. A pixel that has any weight gets at least the opacity
// that moves it by half a level, which rounds to a whole one, but never more than the full opacity.
pub spec fn through_mask(full: Int, room: Int, coverage: Int) -> Int {
  if scaled(coverage, coverage) == 0 { return scaled(full, coverage) }
  max(scaled(full, coverage), min(127 / max(room, 1) + 1, full))
}

// A level that has gone `alpha` 255ths of the way to the ink, to the nearest.
pub spec fn mixed(level: Int, ink: Int, alpha: Int) -> Int {
  (level * (255 - alpha) + ink * alpha + 127) / 255
}

// One channel of a pixel, once it's stamped through that much of a mask.
pub spec fn Scene.inked(self, level: Int, x: Int, y: Int, coverage: Int) -> Int {
  opaque

  claim if coverage == 0 and level >= 0 { result == level }

  mixed(level, @ink(x, y), through_mask(@opacity(x, y), @room(x, y), coverage))
}

// Where the masks go.
pub spec data Overlay {
  mark: Mask,
  copies: List<Rect>,
  credit: Mask,
  line: Rect,
  protected: List<Rect>,
}

// A mask is clear beyond its edges.
pub spec fn mask_at(mask: Mask, across: Int, down: Int) -> Int {
  claim 0 <= result <= 255

  if not (0 <= across < mask.width and 0 <= down < mask.height) { return 0 }
  mask.values.get(down * mask.width + across) else 0
}

// The coverage at a pixel of the picture, if the mask is placed at `area`.
pub spec fn laid(mask: Mask, area: Rect, x: Int, y: Int) -> Int {
  mask_at(mask, x - area.x, y - area.y)
}

pub spec fn is_inside(area: Rect, x: Int, y: Int) -> Bool {
  0 <= x - area.x < area.width and 0 <= y - area.y < area.height
}

pub spec fn is_in_any(areas: [Rect], x: Int, y: Int) -> Bool {
  any area in areas { is_inside(area, x, y) }
}

// A protected area hides everything, and the credit line hides the mark.
pub spec fn Overlay.coverage(self, x: Int, y: Int) -> Int {
  opaque

  claim 0 <= result <= 255

  if is_in_any(@protected, x, y) { return 0 }
  if is_inside(@line, x, y) { return laid(@credit, @line, x, y) }
  @mark_coverage(x, y)
}

pub spec fn Overlay.mark_coverage(self, x: Int, y: Int) -> Int {
  opaque

  claim 0 <= result <= 255

  found = @copies.find_where(area => is_inside(area, x, y)) else return 0
  laid(@mark, @copies[found], x, y)
}

// Which pixel a byte of a picture belongs to.
pub spec fn column_of(at: Int, width: Side) -> Int {
  opaque
  at % (3 * width) / 3
}

pub spec fn row_of(at: Int, width: Side) -> Int {
  opaque
  at / (3 * width)
}

// One byte of the preview.
pub spec fn stamped(scene: Scene, overlay: Overlay, at: Int) -> Int {
  (x, y) = (column_of(at, scene.picture.width), row_of(at, scene.picture.width))
  scene.inked(scene.picture.rgb.get(at) else 0, x, y, overlay.coverage(x, y))
}

// A half-covered pixel matters half as much, and is also stamped half as strongly.
pub spec fn weight(mask: Mask, across: Int, down: Int) -> Int {
  opaque

  claim 0 <= result <= mask_at(mask, across, down)

  scaled(mask_at(mask, across, down), mask_at(mask, across, down))
}

pub spec fn count_of(mask: Mask, slices: Slices) -> Int {
  if slices is :columns { mask.width } else { mask.height }
}

// That column or row has some weight, anywhere along it.
pub spec fn has_weight(mask: Mask, slices: Slices, at: Int) -> Bool {
  opaque
  match slices {
    :columns => any down in 0..mask.height { weight(mask, at, down) > 0 }
    :rows => any across in 0..mask.width { weight(mask, across, at) > 0 }
  }
}

// How many columns or rows there are from the first that has any weight to the last. That's a side
// of the smallest rectangle that holds all of the mask's weight.
pub spec fn ink_span(mask: Mask, slices: Slices) -> Int {
  opaque

  claim 0 <= result <= count_of(mask, slices)

  all = range_list(0, count_of(mask, slices))
  first = all.find_where(at => has_weight(mask, slices, at)) else return 0
  last = all.find_last_where(at => has_weight(mask, slices, at)) else return 0
  last - first + 1
}

pub spec fn ink_area(mask: Mask) -> Int { ink_span(mask, :columns) * ink_span(mask, :rows) }

pub spec fn total_coverage(mask: Mask) -> Int {
  opaque
  range_list(0, mask.width)
    .sum(across => range_list(0, mask.height).sum(down => mask_at(mask, across, down)))
}

// Adds up a value for each pixel under a mask whose corner is at (`left`, `top`), by its weight.
pub spec fn weighed(mask: Mask, left: Int, top: Int, value: fn(Int, Int) -> Int) -> Int {
  range_list(0, mask.width).sum(across => {
    range_list(0, mask.height)
      .sum(down => weight(mask, across, down) * value(left + across, top + down))
  })
}

// Rounds down, and is 0 if there's nothing to have a share of.
pub spec fn percent(part: Int, whole: Int) -> Int {
  if whole <= 0 { 0 } else { 100 * part / whole }
}

// The clarity under a mask, by its weights. What's hidden counts as 0.
pub spec fn Scene.points(self, mask: Mask, left: Int, top: Int, hidden: [Rect]) -> Int {
  opaque
  weighed(mask, left, top, (x, y) => if is_in_any(hidden, x, y) { 0 } else { @clarity(x, y) })
}

// The same, if all that's outside `area` is hidden too.
pub spec fn Scene.points_on(
  self,
  area: Rect,
  mask: Mask,
  left: Int,
  top: Int,
  hidden: [Rect],
) -> Int {
  opaque
  weighed(mask, left, top, (x, y) => {
    if is_inside(area, x, y) and not is_in_any(hidden, x, y) { @clarity(x, y) } else { 0 }
  })
}

// The percentage of the visibility that's reached, averaged over the mask.
pub spec fn Scene.legibility(self, mask: Mask, left: Int, top: Int, hidden: [Rect]) -> Int {
  percent(@points(mask, left, top, hidden), @visibility * total_coverage(mask))
}

// Whether the credit line is cut just before that column or row. Along the line, each piece is as
// long as the line's shorter side. The other way, it's cut where a gap begins. More cuts in the gap
// would only make pieces with no weight.
pub spec fn is_cut(mask: Mask, slices: Slices, at: Int) -> Bool {
  along = if mask.height > mask.width { Slices.rows } else { Slices.columns }
  if slices == along { return at % min(mask.width, mask.height) == 0 }
  has_weight(mask, slices, at - 1) and not has_weight(mask, slices, at)
}

// The cuts in order, with the mask's two edges.
pub spec fn cuts(mask: Mask, slices: Slices) -> [Int] {
  opaque

  claim result.size >= 2

  end = count_of(mask, slices)
  [0] + range_list(1, end).filter(at => is_cut(mask, slices, at)) + [end]
}

// A tier is the rows between two cuts. Each has the same number of pieces.
pub spec fn tier_count(mask: Mask) -> Int { cuts(mask, :rows).size - 1 }
pub spec fn pieces_in_tier(mask: Mask) -> Int { cuts(mask, :columns).size - 1 }

pub spec data Piece { left: Int, right: Int, top: Int, bottom: Int }

pub spec fn piece_at(mask: Mask, tier: Int, index: Int) -> Piece {
  Piece {
    left: cuts(mask, :columns).get(index) else 0,
    right: cuts(mask, :columns).get(index + 1) else 0,
    top: cuts(mask, :rows).get(tier) else 0,
    bottom: cuts(mask, :rows).get(tier + 1) else 0,
  }
}

pub spec fn piece_weight(mask: Mask, piece: Piece) -> Int {
  opaque
  range_list(piece.left, piece.right)
    .sum(across => range_list(piece.top, piece.bottom).sum(down => weight(mask, across, down)))
}

pub spec fn Scene.piece_points(self, mask: Mask, left: Int, top: Int, piece: Piece) -> Int {
  opaque
  range_list(piece.left, piece.right).sum(across => {
    range_list(piece.top, piece.bottom)
      .sum(down => weight(mask, across, down) * @clarity(left + across, top + down))
  })
}

// This is a share of the piece's weight, and not of its coverage, since the score of the whole line
// already counts soft edges for less. A piece that has no weight isn't held against the line.
pub spec fn Scene.piece_score(self, mask: Mask, left: Int, top: Int, tier: Int, index: Int) -> Int {
  opaque
  piece = piece_at(mask, tier, index)
  if piece_weight(mask, piece) == 0 { return 100 }
  percent(@piece_points(mask, left, top, piece), @visibility * piece_weight(mask, piece))
}

// Each piece in the line's first `tiers` tiers reaches `level`.
pub spec fn Scene.pieces_reach(
  self,
  mask: Mask,
  left: Int,
  top: Int,
  tiers: Int,
  level: Int,
) -> Bool {
  every tier in 0..tiers {
    every index in 0..pieces_in_tier(mask) { @piece_score(mask, left, top, tier, index) >= level }
  }
}

// The lowest score among the first `count` pieces of a tier, or 100 if there are none.
pub spec fn Scene.lowest_in_tier(
  self,
  mask: Mask,
  left: Int,
  top: Int,
  tier: Int,
  count: Int,
) -> Int {
  claim every index in 0..count { result <= @piece_score(mask, left, top, tier, index) }
  claim result == 100
    or any index in 0..count { result == @piece_score(mask, left, top, tier, index) }

  if count <= 0 { return 100 }
  min(
    @lowest_in_tier(mask, left, top, tier, count - 1),
    @piece_score(mask, left, top, tier, count - 1),
  )
}

// The same for all the pieces of the first `tiers` tiers.
pub spec fn Scene.lowest_score(self, mask: Mask, left: Int, top: Int, tiers: Int) -> Int {
  claim @pieces_reach(mask, left, top, tiers, result)
  claim if @pieces_reach(mask, left, top, tiers, 100) { result == 100 }

  if tiers <= 0 { return 100 }
  min(
    @lowest_score(mask, left, top, tiers - 1),
    @lowest_in_tier(mask, left, top, tiers - 1, pieces_in_tier(mask)),
  )
}

// The lowest of the whole line's score and those of its pieces.
pub spec fn Scene.line_score(self, mask: Mask, left: Int, top: Int) -> Int {
  min(@legibility(mask, left, top, []), @lowest_score(mask, left, top, tier_count(mask)))
}

// One call of `stamp`. A placement is a spot for the credit line, by its place in `spots`, and one
// of 81 shifts of the grid: `shift % 9` eighths of the way across, and `shift / 9` down.
pub spec data Task {
  picture: Picture,
  mark: Mask,
  credit: Mask,
  protected: List<Rect>,
  options: Options,
  subjects: List<Rect>,
}

pub spec fn Task.scene(self) -> Scene {
  Scene {
    picture: @picture,
    pivot: pivot(@picture),
    visibility: @options.visibility,
    max_opacity: @options.max_opacity,
  }
}

pub spec fn Task.mark_fits(self) -> Bool {
  @options.columns * @mark.width <= @picture.width
    and @options.rows * @mark.height <= @picture.height
}

pub spec fn Task.credit_fits(self) -> Bool {
  @credit.width <= @picture.width and @credit.height <= @picture.height
}

// The right, left and middle of the bottom edge, and then of the top edge.
pub spec fn edge_spots(width: Side, height: Side, credit: Mask, margin: Size) -> [Rect] {
  if credit.width > width or credit.height > height { return [] }

  (middle_x, middle_y) = ((width - credit.width) / 2, (height - credit.height) / 2)
  (left, top) = (min(margin, middle_x), min(margin, middle_y))
  (right, bottom) = (width - left - credit.width, height - top - credit.height)
  corner = Rect { x: right, y: bottom, width: credit.width, height: credit.height }
  [
    corner,
    Rect { ..corner, x: left },
    Rect { ..corner, x: middle_x },
    Rect { ..corner, y: top },
    Rect { ..corner, x: left, y: top },
    Rect { ..corner, x: middle_x, y: top },
  ]
}

pub spec fn is_unprotected(area: Rect, protected: [Rect]) -> Bool {
  every y in area.y..area.y + area.height {
    every x in area.x..area.x + area.width { not is_in_any(protected, x, y) }
  }
}

pub spec fn Task.spots(self) -> [Rect] {
  opaque
  edge_spots(@picture.width, @picture.height, @credit, @options.credit_margin)
    .filter(area => is_unprotected(area, @protected))
}

// Where the options ask for the credit line, if they do.
pub spec fn named_spot(width: Side, height: Side, credit: Mask, options: Options) -> Rect? {
  name = try options.credit_spot
  if credit.width > width or credit.height > height { return none }

  (middle_x, middle_y) = ((width - credit.width) / 2, (height - credit.height) / 2)
  (left, top) = (min(options.credit_margin, middle_x), min(options.credit_margin, middle_y))
  x = match name {
    :bottom_right | :top_right => width - left - credit.width
    :bottom_left | :top_left => left
    :bottom_middle | :top_middle => middle_x
  }

  y = if name is :top_right | :top_left | :top_middle { top } else { height - top - credit.height }
  Rect { x, y, width: credit.width, height: credit.height }
}

// It's one of the `spots` just when it touches no protected area.
pub spec fn Task.named_spot(self) -> Rect? {
  claim if result is some(area) { @spots().has(area) == is_unprotected(area, @protected) }

  named_spot(@picture.width, @picture.height, @credit, @options)
}

// Where one of `count` evenly spaced copies starts, once they've slid `eighths` of the way.
pub spec fn start(span: Int, length: Int, count: Side, index: Int, eighths: Int) -> Int {
  slack = span - ((count - 1) * (span / count) + length)
  index * (span / count) + slack * eighths / 8
}

pub spec fn Task.left(self, shift: Int, column: Int) -> Int {
  start(@picture.width, @mark.width, @options.columns, column, shift % 9)
}

pub spec fn Task.top(self, shift: Int, row: Int) -> Int {
  start(@picture.height, @mark.height, @options.rows, row, shift / 9)
}

pub spec fn Task.credit_score(self, spot: Int) -> Int {
  opaque
  line = @spots().get(spot) else return 0
  @scene().line_score(@credit, line.x, line.y)
}

pub spec fn Task.copy_score(self, spot: Int, shift: Int, column: Int, row: Int) -> Int {
  opaque
  line = @spots().get(spot) else return 0
  @scene().legibility(@mark, @left(shift, column), @top(shift, row), @protected + [line])
}

// Two things to add up over the copies that reach a level: how many they are, and their scores.
pub type Figure = copies | scores

pub spec fn worth(figure: Figure, score: Int, level: Int) -> Int {
  if score < level { 0 } else if figure is :copies { 1 } else { score }
}

pub spec fn Task.total(self, figure: Figure, spot: Int, shift: Int, level: Int) -> Int {
  opaque
  range_list(0, @options.rows).sum(row => {
    range_list(0, @options.columns)
      .sum(column => worth(figure, @copy_score(spot, shift, column, row), level))
  })
}

// What one copy earns on a subject. Over the points that would score 100, that's its score there.
pub spec fn Task.points_on(
  self,
  subject: Rect,
  spot: Int,
  shift: Int,
  column: Int,
  row: Int,
) -> Int {
  opaque
  line = @spots().get(spot) else return 0
  @scene().points_on(subject, @mark, @left(shift, column), @top(shift, row), @protected + [line])
}

// A copy that doesn't reach `level` is left out, and adds nothing.
pub spec fn Task.added_points(
  self,
  subject: Rect,
  spot: Int,
  shift: Int,
  level: Int,
  column: Int,
  row: Int,
) -> Int {
  if @copy_score(spot, shift, column, row) < level { return 0 }
  @points_on(subject, spot, shift, column, row)
}

// What the first `count` copies of a row add.
pub spec fn Task.row_points(
  self,
  subject: Rect,
  spot: Int,
  shift: Int,
  level: Int,
  row: Int,
  count: Int,
) -> Int {
  range_list(0, count).sum(column => @added_points(subject, spot, shift, level, column, row))
}

pub spec fn Task.stamped_points(self, subject: Rect, spot: Int, shift: Int, level: Int) -> Int {
  opaque
  range_list(0, @options.rows)
    .sum(row => @row_points(subject, spot, shift, level, row, @options.columns))
}

pub spec fn pixels_in(picture: Picture, area: Rect) -> Int {
  max(min(area.x + area.width, picture.width) - max(area.x, 0), 0)
    * max(min(area.y + area.height, picture.height) - max(area.y, 0), 0)
}

// The percentage of a subject that's legibly marked, by copies of `mark` that earn those points on
// it. It's rounded down once, and capped.
pub spec fn Scene.cover(self, subject: Rect, mark: Mask, earned: Int) -> Int {
  marked = earned * ink_area(mark)
  whole = @visibility * total_coverage(mark) * pixels_in(@picture, subject)
  min(percent(marked, whole), 100)
}

pub spec fn Task.cover(self, subject: Rect, spot: Int, shift: Int, level: Int) -> Int {
  opaque
  @scene().cover(subject, @mark, @stamped_points(subject, spot, shift, level))
}

// The lowest cover among the first `count` subjects, or 100 if there are none.
pub spec fn Task.lowest_cover(self, spot: Int, shift: Int, level: Int, count: Int) -> Int {
  claim result == 100 or any subject in @subjects { result == @cover(subject, spot, shift, level) }
  claim result <= 100
    and if count <= @subjects.size {
      every index in 0..count { result <= @cover(@subjects[index], spot, shift, level) }
    }

  if not (0 < count <= @subjects.size) { return 100 }
  min(
    @lowest_cover(spot, shift, level, count - 1),
    @cover(@subjects[count - 1], spot, shift, level),
  )
}

pub spec fn Task.least_cover(self, spot: Int, shift: Int, level: Int) -> Int {
  @lowest_cover(spot, shift, level, @subjects.size)
}

pub spec fn Task.needed(self) -> Int {
  if @options.min_copies is some(count) { count } else { @options.columns * @options.rows }
}

// The credit line and enough copies reach `level` in this placement.
pub spec fn Task.is_legible(self, spot: Int, shift: Int, level: Int) -> Bool {
  @credit_score(spot) >= level and @total(:copies, spot, shift, level) >= @needed()
}

pub spec fn Task.can_reach(self, level: Int) -> Bool {
  any spot in 0..@spots().size {
    any shift in 0..81 { @is_legible(spot, shift, level) }
  }
}

// Some placement would do, if `min_legibility` were `level` and `min_cover` were `cover`.
pub spec fn Task.can_cover(self, level: Int, cover: Int) -> Bool {
  any spot in 0..@spots().size {
    any shift in 0..81 {
      @is_legible(spot, shift, level) and @least_cover(spot, shift, level) >= cover
    }
  }
}

// Some placement that has the credit line at `line` would do.
pub spec fn Task.would_do_at(self, line: Rect) -> Bool {
  any spot in 0..@spots().size {
    any shift in 0..81 {
      @spots()[spot] == line
        and @is_legible(spot, shift, @options.min_legibility)
        and @least_cover(spot, shift, @options.min_legibility) >= @options.min_cover
    }
  }
}

// Where the credit line has to go. If that's none, it may go to any spot.
pub spec fn Task.kept_spot(self) -> Rect? {
  if @named_spot() is some(line) and @would_do_at(line) { line } else { none }
}

// This placement is legible, and has the credit line at `only_at`, unless that's none.
pub spec fn Task.competes(self, spot: Int, shift: Int, level: Int, only_at: Rect?) -> Bool {
  @is_legible(spot, shift, level) and (only_at is none or @spots().get(spot) == only_at)
}

// The best cover for the least covered subject wins, then the most legible copies, then the highest
// total score, less 2 points for each step from the middle, and then the most central grid. After
// that, the earlier shift and the earlier spot do.
pub spec fn Task.rank(self, spot: Int, shift: Int, level: Int) -> (Int, Int, Int, Int) {
  (
    @least_cover(spot, shift, level),
    @total(:copies, spot, shift, level),
    @total(:scores, spot, shift, level) + @credit_score(spot) - 2 * steps_from_middle(shift),
    -tie_break(spot, shift),
  )
}

pub spec fn steps_from_middle(shift: Int) -> Int { (shift % 9 - 4).abs() + (shift / 9 - 4).abs() }

// There are at most 6 spots and 81 shifts, so no two placements have the same number.
pub spec fn tie_break(spot: Int, shift: Int) -> Int {
  (across, down) = (shift % 9 - 4, shift / 9 - 4)
  6 * (81 * (across * across + down * down) + shift) + spot
}

pub spec fn Task.is_best(self, spot: Int, shift: Int, level: Int, only_at: Rect?) -> Bool {
  0 <= spot < @spots().size
    and 0 <= shift < 81
    and @competes(spot, shift, level, only_at)
    and every other_spot in 0..@spots().size {
      every other_shift in 0..81 {
        if @competes(other_spot, other_shift, level, only_at) {
          @rank(other_spot, other_shift, level) <= @rank(spot, shift, level)
        }
      }
    }
}
