// Decides where the mark and the credit line go.

part lemmas/place

import parallel
import ./answer { Placement, Refusal }
import ./cover { Subjects }
import ./glance { Glance }
import ./image { Mask, Picture }
import ./layout { Grid }
import ./lemmas/accounting
import ./levels { Scores }
import ./measuring { Request }
import ./model { Task }
import ./options { Options }
import ./promises
import ./rect { Rect }
import ./score { Scorer }
import ./search
import ./spots
import ./survey { Survey }
import ./tally { slots }

// Returns the best placement, and the backdrop at which the ink turns from white to black.
pub fn place(
  picture: Picture,
  mark: Mask,
  credit: Mask,
  protected: [Rect],
  wanted: Options,
  subjects: [Rect],
) -> (Placement, u8) fails Refusal {
  spec task = Task { picture, mark, credit, protected, options: wanted, subjects }

  proved require mark.values.size <= image.most_in_mask, credit.values.size <= image.most_in_mask
  claim if succeeds {
    promises.is_whole(result.0.credit.area, credit, picture.width, picture.height, protected)
  }

  claim if succeeds {
    promises.is_legible_enough(result.0.copies, result.0.credit, wanted)
  }

  claim if succeeds {
    promises.is_covered_enough(result.0.covers, subjects, wanted)
  }

  claim if succeeds { promises.are_in_order(result.0.copies) }
  claim if succeeds {
    every each in result.0.copies {
      promises.fits(each.area, mark, picture.width, picture.height)
    }
  }

  claim if succeeds {
    promises.is_best_placement(result.0.copies, result.0.credit, result.0.covers, task)
      and result.1 == model.pivot(picture)
  }

  claim (fails :mark_too_large) == not task.mark_fits()
  claim (fails :credit_too_large) == (task.mark_fits() and not task.credit_fits())
  claim (fails :credit_blocked)
    == (task.mark_fits() and task.credit_fits() and task.spots().is_empty())
  claim (fails :illegible(_))
    == (task.mark_fits()
      and not task.spots().is_empty()
      and not task.can_reach(wanted.min_legibility))
  claim succeeds == (task.mark_fits() and task.can_cover(wanted.min_legibility, wanted.min_cover))
  claim if fails :illegible(best) { promises.is_out_of_reach(task, best) }
  claim if fails :uncovered(cover, legibility) {
    promises.is_highest_cover(task, cover) and promises.is_out_of_reach(task, legibility)
  }

  (width, height) = (picture.width, picture.height)
  if not layout.grid_fits(width, height, mark, wanted) { fail :mark_too_large }

  unprotected = spots.unprotected_spots(width, height, credit, protected, wanted.credit_margin)
  named = spots.named_spot(width, height, credit, wanted)
  grid = Grid.new(width, height, mark, wanted)
  prove wanted.columns * wanted.rows <= width * height

  // The masks are prepared during the glance, which mostly waits for memory.
  (glance, (mark_scorer, credit_scorer)) = parallel.both_complete(
    () => Glance.new(picture),
    () => (Scorer.new(mark, wanted.visibility), Scorer.new(credit, wanted.visibility)),
  )

  request = Request {
    picture,
    strength: options.strength_of(wanted),
    protected,
    mark: mark_scorer,
    grid,
    credit: credit_scorer,
    spots: unprotected,
  }

  found = Survey.new(glance, request)
  scores = Scores {
    grid,
    mark: mark_scorer,
    lost: found.lost,
    spots: found.spots,
    task: proof_only(task),
  }

  proof scores_are_true(scores, request)
  measured = Subjects.new(request, subjects, glance.pivot, proof_only(task))
  (search.best_placement(scores, measured, wanted, named), glance.pivot)
}

// The request is for the task, and the scores have what its survey found.
spec fn are_found(scores: Scores, request: Request) -> Bool {
  spec task = scores.task
  request.is_sound()
    and levels.is_grid_of(scores.grid, task)
    and request.grid == scores.grid
    and request.mark == scores.mark
    and request.mark.mask == task.mark
    and request.credit.mask == task.credit
    and request.protected == task.protected
    and request.scene(model.pivot(task.picture)) == task.scene()
    and survey.are_losses(request, scores.lost, model.pivot(task.picture))
    and scores.spots.size == task.spots().size
    and 1 <= scores.spots.size <= 6
    and every index, spot in scores.spots {
      survey.is_spot(request, spot, task.spots()[index], model.pivot(task.picture))
    }
}
