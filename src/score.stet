// Legibility: the share of the chosen visibility that a mask reaches, averaged over its ink.

import ./image { Mask, Plane }
import ./pixel
import ./rect { Rect }
import ./survey { Survey }

pub type Percent = Int where 0 <= it <= 100

// Scores one mask anywhere on one picture. It counts in points, which unlike percentages can be
// added and subtracted exactly.
pub type Scorer { clarity: read Plane, weights: Plane, full_points: Int }

pub fn Scorer.new(survey: Survey, mask: Mask) -> Scorer {
  // A half-covered pixel matters half as much, and is also stamped half as strongly. Without the
  // second factor, a mask that's too faint to see would score as well as a solid one.
  values = mask.values.map(coverage => pixel.fade(coverage, coverage))
  Scorer {
    clarity: survey.clarity,
    weights: Plane { width: mask.width, height: mask.height, values },
    full_points: mask.values.sum(coverage => Int(coverage)) * survey.strength.visibility,
  }
}

// The points that the mask earns inside `part` of the picture, if it's placed at `area`.
pub fn Scorer.points(self, area: Rect, part: Rect) -> Int {
  shown = area.overlap(part) else return 0
  weighted_sum(@clarity, @weights, area, shown)
}

// Rounds down. A blank mask has nothing to read, so it scores 0.
pub fn Scorer.legibility(self, points: Int) -> Percent {
  if @full_points == 0 { 0 } else { 100 * points / @full_points }
}

simd fn weighted_sum(clarity: Plane, weights: Plane, area: Rect, shown: Rect) -> Int {
  var total = 0
  for y in shown.y..shown.bottom() {
    total += dot(
      clarity.row(y)[shown.x..shown.right()],
      weights.row(y - area.y)[shown.x - area.x..],
    )
  }

  total
}

inline fn dot(values: [u8], weights: [u8]) -> Int {
  require weights.size >= values.size

  var total = 0
  for x in 0..values.size { total += Int(values[x]) * Int(weights[x]) }
  total
}
