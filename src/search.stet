// Compares every grid with every spot for the credit line, and picks the best pair.

import parallel
import ./image { Mask }
import ./layout
import ./options { Options }
import ./rect { Rect }
import ./score { Percent, Scorer }
import ./survey { Survey }

// One copy of the mark, or the credit line.
pub data Imprint { area: Rect, legibility: Percent }

pub data Placement { copies: List<Imprint>, credit: Imprint }

pub type Refusal =
  | mark_too_large            // The grid of copies doesn't fit in the picture.
  | credit_too_large          // The credit line is wider or taller than the picture.
  | credit_blocked            // Every spot for the credit line touches a protected area.
  | illegible(best: Percent)  // `best` is the highest min_legibility that some placement reaches.

pub Refusal is Shown {
  fn text(self) -> LogLine {
    match self {
      :mark_too_large => "the copies of the mark don't fit in the picture"
      :credit_too_large => "the credit line doesn't fit in the picture"
      :credit_blocked => "every spot for the credit line touches a protected area"
      :illegible(best) => "no placement is legible enough: the best scores {best} out of 100"
    }
  }
}

// `area` holds all of the mask, inside the picture and clear of every protected area.
pub spec fn is_whole(area: Rect, mask: Mask, width: Int, height: Int, protected: [Rect]) -> Bool {
  area.width == mask.width
    and area.height == mask.height
    and area.is_within(width, height)
    and every other in protected { other.is_clear_of(area) }
}

pub spec fn is_legible_enough(copies: [Imprint], credit: Imprint, options: Options) -> Bool {
  credit.legibility >= options.min_legibility
    and copies.size
      >= (if options.min_copies is some(count) { count } else { options.columns * options.rows })
    and every each in copies { each.legibility >= options.min_legibility }
}

pub fn best_placement(
  survey: Survey,
  mark: Mask,
  credit: Mask,
  protected: [Rect],
  options: Options,
) -> Placement fails Refusal {
  claim if succeeds {
    is_whole(result.credit.area, credit, survey.clarity.width, survey.clarity.height, protected)
  }

  claim if succeeds { is_legible_enough(result.copies, result.credit, options) }

  (width, height) = (survey.clarity.width, survey.clarity.height)
  if not layout.grid_fits(width, height, mark, options) { fail :mark_too_large }

  credits = credit_choices(survey, credit, protected, options.credit_margin)
  needed = options.min_copies else (options.columns * options.rows)

  // Nearly all of the work is here, so each grid is scored once, as if there were no credit line.
  scorer = Scorer.new(survey, mark)
  open_parts = rect.open_parts(width, height, protected)
  grids = parallel.map(layout.shifts, shift => {
    layout.grid(width, height, mark, options, shift)
      .map(area => { (area, open_parts.sum(part => scorer.points(area, part))) })
  })

  var best: Placement? = none, best_reached: Percent = 0
  for grid in grids {
    for line in credits {
      // The credit line is clear of the protected areas, so nothing is subtracted twice.
      copies = grid.map(((area, points)) => {
        Imprint { area, legibility: scorer.legibility(points - scorer.points(area, line.area)) }
      })

      best_reached = max(best_reached, min(line.legibility, reached_by(needed, copies)))
      legible = copies.filter(each => each.legibility >= options.min_legibility)
      if legible.size < needed or line.legibility < options.min_legibility { continue }

      placement = Placement { copies: legible, credit: line }
      if best is some(leader) and rank(leader) >= rank(placement) { continue }
      best = placement
    }
  }

  best else fail :illegible(best_reached)
}

// The spots where the credit line would be whole, with its score in each.
fn credit_choices(survey: Survey, credit: Mask, protected: [Rect], margin: Size) -> List<Imprint>
    fails Refusal {
  claim if succeeds {
    every line in result {
      is_whole(line.area, credit, survey.clarity.width, survey.clarity.height, protected)
    }
  }

  (width, height) = (survey.clarity.width, survey.clarity.height)
  if credit.width > width or credit.height > height { fail :credit_too_large }

  spots = layout.credit_spots(width, height, credit, margin)
    .filter(spot => protected.all(area => area.overlap(spot) is none))
  if spots.is_empty() { fail :credit_blocked }

  scorer = Scorer.new(survey, credit)
  spots.map(area => Imprint { area, legibility: scorer.legibility(scorer.points(area, area)) })
}

// The highest score that `count` of the copies reach.
fn reached_by(count: Int, copies: [Imprint]) -> Percent {
  copies.map(each => each.legibility).sorted()[copies.size - count]
}

// More legible copies win, and then higher scores.
fn rank(placement: Placement) -> (Int, Int) {
  (
    placement.copies.size,
    placement.credit.legibility + placement.copies.sum(each => each.legibility),
  )
}
