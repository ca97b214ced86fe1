// The plain version, which says what the package should do, a pixel at a time. It shares the fast
// code's types, and has to share none of its rules or constants.

import ../watermark { Preview }
import ./answer { Imprint, Placement, Refusal }
import ./image { Mask, Picture, Plane }
import ./options { CreditSpot, Options }
import ./pixel { Strength }
import ./rect { Rect }
import ./score { Percent }

// What a mark would be up against at each pixel.
pub data Survey {
  strength: Strength,
  backdrop: Plane,  // The mean brightness around each pixel.
  pivot: u8,        // The backdrop at which the ink turns from white to black.
  texture: Plane,   // How far the brightness around each pixel strays from the backdrop.
  clarity: Plane,   // How much of the visibility can be reached at each pixel.
}

fn plane_of(width: Int, height: Int, value: fn(Int, Int) -> Int) -> Plane {
  var values = List<u8>()
  for y in 0..height {
    for x in 0..width { values.push(u8(value(x, y))) }
  }

  Plane { width, height, values }
}

fn rounded(dividend: Int, divisor: Int) -> Int { (2 * dividend + divisor) / (2 * divisor) }

fn blur(plane: Plane) -> Plane {
  plane_of(plane.width, plane.height, (x, y) => {
    var total = 0
    for row in y - 7..=y + 7 {
      for column in x - 7..=x + 7 {
        total += plane.at(column.clamp(0, plane.width - 1), row.clamp(0, plane.height - 1))
      }
    }

    rounded(total, 15 * 15)
  })
}

fn brightness_at(picture: Picture, x: Int, y: Int) -> Int {
  [red, green, blue] = picture.at(x, y)
  rounded(77 * Int(red) + 150 * Int(green) + 29 * Int(blue), 256)
}

fn ink_on(backdrop: u8, pivot: u8) -> Int {
  if backdrop < pivot { 255 } else { 0 }
}

// The gray from 104 to 152 with the fewest samples near it. A tie goes to the one nearest to 128.
fn pivot_for(backdrop: Plane) -> u8 {
  var samples = List<Int>()
  for y in 0..backdrop.height by 8 {
    for x in 0..backdrop.width by 8 { samples.push(backdrop.at(x, y)) }
  }

  grays = List.filled_by(49, index => 104 + index).sorted_by(gray => {
    (samples.count(sample => gray - 4 <= sample < gray + 4), (gray - 128).abs())
  })

  u8(grays[0])
}

pub fn survey_of(picture: Picture, strength: Strength) -> Survey {
  (width, height) = (picture.width, picture.height)
  backdrop = blur(plane_of(width, height, (x, y) => brightness_at(picture, x, y)))
  pivot = pivot_for(backdrop)
  texture = blur(
    plane_of(width, height, (x, y) => (brightness_at(picture, x, y) - backdrop.at(x, y)).abs())
  )
  clarity = plane_of(width, height, (x, y) => {
    room = (ink_on(backdrop.at(x, y), pivot) - brightness_at(picture, x, y)).abs()
    (room * strength.max_opacity / 255 - texture.at(x, y)).clamp(0, strength.visibility)
  })

  Survey { strength, backdrop, pivot, texture, clarity }
}

fn is_inside(area: Rect, x: Int, y: Int) -> Bool {
  0 <= x - area.x < area.width and 0 <= y - area.y < area.height
}

fn weight_at(mask: Mask, x: Int, y: Int) -> Int { rounded(Int(mask.at(x, y)).pow(2), 255) }

// What a mask at `area` reaches on the pixels of `part` that aren't hidden.
pub fn reached_on(part: Rect, surveyed: Survey, mask: Mask, area: Rect, hidden: [Rect]) -> Int {
  var reached = 0
  for y in max(area.y, part.y)..min(area.y + area.height, part.y + part.height) {
    for x in max(area.x, part.x)..min(area.x + area.width, part.x + part.width) {
      if not hidden.any(hole => is_inside(hole, x, y)) {
        reached += weight_at(mask, x - area.x, y - area.y) * surveyed.clarity.at(x, y)
      }
    }
  }

  reached
}

// What it would have to reach to score 100.
fn wanted_of(surveyed: Survey, mask: Mask) -> Int {
  mask.values.sum(coverage => Int(coverage)) * surveyed.strength.visibility
}

pub fn legibility(surveyed: Survey, mask: Mask, area: Rect, hidden: [Rect]) -> Int {
  wanted = wanted_of(surveyed, mask)
  if wanted == 0 {
    0
  } else {
    100 * reached_on(area, surveyed, mask, area, hidden) / wanted
  }
}

fn weight_in(mask: Mask, part: Rect) -> Int {
  var total = 0
  for y in part.y..part.y + part.height {
    for x in part.x..part.x + part.width { total += weight_at(mask, x, y) }
  }

  total
}

fn turned(area: Rect) -> Rect {
  Rect { x: area.y, y: area.x, width: area.height, height: area.width }
}

// A line that's taller than it's wide is cut on its side.
fn pieces_of(credit: Mask) -> List<Rect> {
  if credit.height <= credit.width { return level_pieces(credit) }
  level_pieces(plane_of(credit.height, credit.width, (x, y) => credit.at(y, x))).map(turned)
}

// Each piece is as wide as the line is tall, or else has what's left, and is cut again at every row
// that has no weight.
fn level_pieces(credit: Mask) -> List<Rect> {
  (width, height) = (credit.width, credit.height)
  var pieces = List<Rect>(), top = 0
  for y in 0..=height {
    if y < height and weight_in(credit, Rect { x: 0, y, width, height: 1 }) > 0 { continue }

    for x in 0..width by height {
      pieces.push(Rect { x, y: top, width: min(height, width - x), height: y - top })
    }

    top = y + 1
  }

  pieces
}

// The lowest of the whole line's score and its pieces' scores. One that has no weight isn't scored.
pub fn line_legibility(surveyed: Survey, credit: Mask, area: Rect) -> Int {
  var lowest = legibility(surveyed, credit, area, [])
  for piece in pieces_of(credit) {
    wanted = weight_in(credit, piece) * surveyed.strength.visibility
    part = Rect { ..piece, x: area.x + piece.x, y: area.y + piece.y }
    if wanted > 0 {
      lowest = min(lowest, 100 * reached_on(part, surveyed, credit, area, []) / wanted)
    }
  }

  lowest
}

// Where each of `count` copies starts along one side, when they've slid `eighths` of the way.
fn starts(span: Int, length: Int, count: Int, eighths: Int) -> List<Int> {
  packed = List.filled_by(count, index => index * (span / count))
  slack = span - (packed[count - 1] + length)
  packed.map(start => start + slack * eighths / 8)
}

fn credit_spots(width: Int, height: Int, credit: Mask, margin: Int) -> List<(CreditSpot, Rect)> {
  (middle_x, middle_y) = ((width - credit.width) / 2, (height - credit.height) / 2)
  (left, top) = (min(margin, middle_x), min(margin, middle_y))
  (right, bottom) = (width - left - credit.width, height - top - credit.height)
  corners: List<(CreditSpot, Int, Int)> = [
    (:bottom_right, right, bottom),
    (:bottom_left, left, bottom),
    (:bottom_middle, middle_x, bottom),
    (:top_right, right, top),
    (:top_left, left, top),
    (:top_middle, middle_x, top),
  ]
  corners.map(((name, x, y)) => (name, Rect { x, y, width: credit.width, height: credit.height }))
}

fn touches(area: Rect, protected: [Rect]) -> Bool {
  for y in area.y..area.y + area.height {
    for x in area.x..area.x + area.width {
      if protected.any(other => is_inside(other, x, y)) { return true }
    }
  }

  false
}

// A copy of the mark, with what it reaches on each subject.
type Trial { imprint: Imprint, on_subjects: List<Int> }

// A placement, before any copy is left out, with its grid's steps from the center, across and down.
type Candidate { copies: List<Trial>, credit: Imprint, spot: CreditSpot, off_center: (Int, Int) }

// What a cover is a share of: the mark's best score, the size of its ink, and each subject's size.
type Sizes { wanted: Int, mark: Int, subjects: List<Int> }

// The pixels in the smallest rectangle that holds all of the mask's pixels with any weight.
fn ink_pixels(mask: Mask) -> Int {
  var left = Int(mask.width), right = 0, top = Int(mask.height), bottom = 0
  for y in 0..mask.height {
    for x in 0..mask.width {
      if weight_at(mask, x, y) == 0 { continue }
      (left, right) = (min(left, x), max(right, x + 1))
      (top, bottom) = (min(top, y), max(bottom, y + 1))
    }
  }

  if left < right { (right - left) * (bottom - top) } else { 0 }
}

fn pixels_of(subject: Rect, width: Int, height: Int) -> Int {
  (left, right) = (subject.x.clamp(0, width), (subject.x + subject.width).clamp(0, width))
  (top, bottom) = (subject.y.clamp(0, height), (subject.y + subject.height).clamp(0, height))
  (right - left) * (bottom - top)
}

// What's left of a candidate at `level`, unless the credit line or too many copies fall short.
fn Candidate.at(self, level: Int, needed: Int, sizes: Sizes) -> Placement? {
  if @credit.legibility < level { return none }
  if @copies.count(each => each.imprint.legibility >= level) < needed { return none }

  kept = @copies.filter(each => each.imprint.legibility >= level)
  var covers = List<Percent>()
  for index, pixels in sizes.subjects {
    marked = 100 * i128(kept.sum(each => each.on_subjects[index])) * sizes.mark
    covers.push(if pixels == 0 { 0 } else { Int(min(marked / sizes.wanted / pixels, 100)) })
  }

  Placement { copies: kept.map(each => each.imprint), credit: @credit, covers }
}

pub fn best_placement(
  surveyed: Survey,
  mark: Mask,
  credit: Mask,
  protected: [Rect],
  options: Options,
  subjects: [Rect],
) -> Placement fails Refusal {
  (width, height) = (surveyed.clarity.width, surveyed.clarity.height)
  if options.columns > width / mark.width or options.rows > height / mark.height {
    fail :mark_too_large
  }

  if credit.width > width or credit.height > height { fail :credit_too_large }

  lines = credit_spots(width, height, credit, options.credit_margin)
    .filter(((_, area)) => not touches(area, protected))
    .map(
      ((spot, area)) => (
        spot,
        Imprint { area, legibility: line_legibility(surveyed, credit, area) },
      )
    )
  if lines.is_empty() { fail :credit_blocked }

  var candidates = List<Candidate>()
  for down in 0..=8 {
    for across in 0..=8 {
      for (spot, line) in lines {
        hidden = protected + [line.area]
        var copies = List<Trial>()
        for y in starts(height, mark.height, options.rows, down) {
          for x in starts(width, mark.width, options.columns, across) {
            area = Rect { x, y, width: mark.width, height: mark.height }
            copies.push(Trial {
              imprint: Imprint { area, legibility: legibility(surveyed, mark, area, hidden) },
              on_subjects: subjects.map(
                subject => reached_on(subject, surveyed, mark, area, hidden)
              ),
            })
          }
        }

        off_center = ((across - 4).abs(), (down - 4).abs())
        candidates.push(Candidate { copies, credit: line, spot, off_center })
      }
    }
  }

  sizes = Sizes {
    wanted: wanted_of(surveyed, mark),
    mark: ink_pixels(mark),
    subjects: subjects.map(subject => pixels_of(subject, width, height)),
  }

  // If nothing at the named spot will do, the answer is the one without the option.
  at_named_spot = candidates.filter(each => each.spot == options.credit_spot)
  pick(at_named_spot, options, sizes) catch _ { pick(candidates, options, sizes) }
}

fn least_cover(placement: Placement) -> Int { placement.covers.min() else 100 }

// The first of 100, 99 and so on that works, or else 0.
fn highest(works: fn(Int) -> Bool) -> Int {
  for value in reverse 1..101 {
    if works(value) { return value }
  }

  0
}

fn pick(candidates: [Candidate], options: Options, sizes: Sizes) -> Placement fails Refusal {
  needed = options.min_copies else (options.columns * options.rows)

  var ranked = List<(Placement, (Int, Int, Int, Int))>()
  for candidate in candidates {
    placement = candidate.at(options.min_legibility, needed, sizes) else continue
    (across, down) = candidate.off_center
    total = placement.credit.legibility
      + placement.copies.sum(each => each.legibility)
      - 2 * (across + down)
    distance = across.pow(2) + down.pow(2)
    ranked.push((placement, (-least_cover(placement), -placement.copies.size, -total, distance)))
  }

  cover = highest(value => ranked.any(entry => least_cover(entry.0) >= value))
  if cover >= options.min_cover { return ranked.sorted_by(entry => entry.1)[0].0 }

  level = highest(value => {
    candidates.any(each => {
      each.at(value, needed, sizes) is some(found) and least_cover(found) >= options.min_cover
    })
  })

  if ranked.is_empty() { fail :illegible(level) }
  fail :uncovered(cover, level)
}

fn coverage_at(x: Int, y: Int, mark: Mask, credit: Mask, placement: Placement) -> Int {
  line = placement.credit.area
  if is_inside(line, x, y) { return credit.at(x - line.x, y - line.y) }

  found = placement.copies.first_where(each => is_inside(each.area, x, y)) else return 0
  mark.at(x - found.area.x, y - found.area.y)
}

pub fn stamp(
  take picture: Picture,
  mark: Mask,
  credit: Mask,
  protected: [Rect],
  options: Options,
  subjects: [Rect],
) -> Preview fails Refusal {
  strength = Strength { visibility: options.visibility, max_opacity: options.max_opacity }
  surveyed = survey_of(picture, strength)
  placement = best_placement(surveyed, mark, credit, protected, options, subjects)

  var rgb = List<u8>()
  for y in 0..picture.height {
    for x in 0..picture.width {
      coverage = coverage_at(x, y, mark, credit, placement)
      if coverage == 0 or protected.any(area => is_inside(area, x, y)) {
        rgb.extend(picture.at(x, y))
        continue
      }

      ink = ink_on(surveyed.backdrop.at(x, y), surveyed.pivot)
      room = (ink - brightness_at(picture, x, y)).abs()
      contrast = Int(options.visibility) + surveyed.texture.at(x, y)
      var opacity = 0
      while opacity < options.max_opacity and opacity * room < 255 * contrast { opacity += 1 }

      // A pixel that counts toward the score mustn't be rounded away.
      var alpha = rounded(opacity * coverage, 255)
      if rounded(coverage * coverage, 255) > 0 {
        while alpha < opacity and rounded(alpha * max(room, 1), 255) == 0 { alpha += 1 }
      }

      for channel in picture.at(x, y) {
        rgb.push(u8(rounded(channel * (255 - alpha) + ink * alpha, 255)))
      }
    }
  }

  Preview {
    picture: Picture { ..picture, rgb },
    copies: placement.copies,
    credit: placement.credit,
    covers: placement.covers,
  }
}
