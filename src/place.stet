// Decides where the mark and the credit line go.

import parallel
import ./image { Mask, Picture }
import ./layout { Grid }
import ./options { Options }
import ./rect { Rect }
import ./score { Scorer }
import ./search { Placement, Refusal, Scores }
import ./survey { Survey }

// Returns the best placement, and the backdrop at which the ink turns from white to black.
pub fn place(
  picture: Picture,
  mark: Mask,
  credit: Mask,
  protected: [Rect],
  wanted: Options,
) -> (Placement, u8) fails Refusal {
  tested claim if succeeds {
    search.is_whole(result.0.credit.area, credit, picture.width, picture.height, protected)
  }

  tested claim if succeeds {
    search.is_legible_enough(result.0.copies, result.0.credit, wanted)
  }

  (width, height) = (picture.width, picture.height)
  if not layout.grid_fits(width, height, mark, wanted) { fail :mark_too_large }

  areas = search.credit_spots(width, height, credit, protected, wanted.credit_margin)
  grid = Grid.new(width, height, mark, wanted)
  mark_scorer = Scorer.new(mark, wanted.visibility)
  credit_scorer = Scorer.new(credit, wanted.visibility)

  survey = Survey.new(picture, options.strength_of(wanted))
  lost = survey.lost(mark_scorer, grid, protected)
  spots = parallel.map(areas, area => survey.spot(area, credit_scorer, mark_scorer, grid))
  (search.best_placement(Scores { grid, mark: mark_scorer, lost, spots }, wanted), survey.pivot)
}
