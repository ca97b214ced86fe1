// Decides where the mark and the credit line go.

import parallel
import ./glance { Glance }
import ./image { Mask, Picture }
import ./layout { Grid }
import ./options { Options }
import ./rect { Rect }
import ./score { Scorer }
import ./search { Placement, Refusal, Scores }
import ./survey { Request, Survey }

// Returns the best placement, and the backdrop at which the ink turns from white to black.
pub fn place(
  picture: Picture,
  mark: Mask,
  credit: Mask,
  protected: [Rect],
  wanted: Options,
) -> (Placement, u8) fails Refusal {
  claim if succeeds {
    search.is_whole(result.0.credit.area, credit, picture.width, picture.height, protected)
  }

  claim if succeeds {
    search.is_legible_enough(result.0.copies, result.0.credit, wanted)
  }

  claim if succeeds { search.are_in_order(result.0.copies) }
  claim if succeeds {
    every each in result.0.copies { search.fits(each.area, mark, picture.width, picture.height) }
  }

  (width, height) = (picture.width, picture.height)
  if not layout.grid_fits(width, height, mark, wanted) { fail :mark_too_large }

  spots = search.credit_spots(width, height, credit, protected, wanted.credit_margin)
  grid = Grid.new(width, height, mark, wanted)

  // The masks are prepared during the glance, which mostly waits for memory.
  (glance, (mark_scorer, credit_scorer)) = parallel.both_complete(
    () => Glance.new(picture),
    () => (Scorer.new(mark, wanted.visibility), Scorer.new(credit, wanted.visibility)),
  )

  survey = Survey.new(glance, Request {
    picture,
    strength: options.strength_of(wanted),
    protected,
    mark: mark_scorer,
    grid,
    credit: credit_scorer,
    spots,
  })

  scores = Scores { grid, mark: mark_scorer, lost: survey.lost, spots: survey.spots }
  (search.best_placement(scores, wanted), glance.pivot)
}
