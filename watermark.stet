// Stamps previews with a mark whose strength adapts to the picture.

pub module

import ./src/answer
import ./src/image
import ./src/lemmas/inked
import ./src/lemmas/stretches
import ./src/model
import ./src/options as settings
import ./src/paint { paint, solid_line_is_inked }
import ./src/pixel
import ./src/place { place }
import ./src/plain
import ./src/promises { is_changed_in, is_solid, may_change, overlay_of }
import ./src/rect
import ./src/score
import ./src/search

pub type Picture = image.Picture
pub type Mask = image.Mask
pub type WrongSize = image.WrongSize
pub type Rect = rect.Rect
pub type Options = settings.Options
pub type CreditSpot = settings.CreditSpot
pub type Imprint = answer.Imprint
pub type Refusal = answer.Refusal

// The ranges of those types' fields.
pub type Side = image.Side
pub type Coordinate = rect.Coordinate
pub type Visibility = pixel.Visibility
pub type Count = settings.Count
pub type MinLegibility = settings.MinLegibility
pub type MinCover = settings.MinCover
pub type Percent = score.Percent

// The stamped picture, with the place and score of each copy of the mark, in reading order, and of
// the credit line. `covers` has the percentage of each subject that's legibly marked.
pub data Preview {
  picture: Picture,
  copies: List<Imprint>,
  credit: Imprint,
  covers: List<Percent> = [],
}

// Finds the most legible placement for the mark and the credit line, favoring the middle for the
// mark, and blends them in. If there are subjects, it's the legible one that covers them best. If
// some placement with the line at `credit_spot` would do, only those at that spot are compared.
// Protected areas and subjects may be empty, overlap, or stick out of the picture. If the caller
// doesn't use `picture` again, the preview takes over its memory.
//
// A score only speaks for the preview at its own size, so stamp each size that's published.
pub fn stamp(
  take picture: Picture,
  mark: Mask,
  credit: Mask,
  protected: [Rect] = [],
  options: Options = Options {},
  subjects: [Rect] = [],
) -> Preview fails Refusal {
  spec original = old picture
  spec task = model.Task { picture: original, mark, credit, protected, options, subjects }

  require mark.values.size <= image.most_in_mask, credit.values.size <= image.most_in_mask

  // Every call returns or refuses: no index, sum or conversion can fail.
  claim never panics
  claim terminates

  claim if succeeds {
    result.picture.width == original.width and result.picture.height == original.height
  }

  // Pixels outside the masks, and inside protected areas, are exactly as they were.
  claim if succeeds {
    every at in 0..original.rgb.size {
      result.picture.rgb[at] == original.rgb[at]
        or may_change(
          at % (3 * original.width) / 3,
          at / (3 * original.width),
          mark,
          result.copies,
          credit,
          result.credit,
          protected,
        )
    }
  }

  // No pixel is stamped more opaquely than the ceiling.
  claim if succeeds {
    every at in 0..original.rgb.size {
      pixel.is_within_opacity(original.rgb[at], result.picture.rgb[at], options.max_opacity)
    }
  }

  // The credit line is never cropped.
  claim if succeeds {
    promises.is_whole(result.credit.area, credit, original.width, original.height, protected)
  }

  // Nor is any of it left out: wherever it's solid, it's as opaque as the visibility or the
  // ceiling.
  claim if succeeds {
    every at in 0..original.rgb.size {
      if is_solid(
        credit,
        result.credit.area,
        at % (3 * original.width) / 3,
        at / (3 * original.width),
      ) {
        pixel.reaches_opacity(
          original.rgb[at],
          result.picture.rgb[at],
          min(options.visibility, options.max_opacity),
        )
      }
    }
  } by {
    solid_line_is_inked(
      task.scene(),
      overlay_of(mark, result.copies, credit, result.credit, protected),
      at,
    )
  }

  // There are enough copies, and they and the credit line all score high enough.
  claim if succeeds {
    promises.is_legible_enough(result.copies, result.credit, options)
  }

  // So does every piece of the credit line that has any weight.
  claim if succeeds {
    task.scene().pieces_reach(
      credit,
      result.credit.area.x,
      result.credit.area.y,
      model.tier_count(credit),
      options.min_legibility,
    )
  } by {
    stretches.line_has_its_pieces(task, result.copies, result.credit, result.covers)
  }

  // However the line is scored, and whichever way it runs, no long stretch of any row of the name
  // is lost in texture.
  claim if succeeds {
    promises.has_no_lost_stretch(task.scene(), credit, result.credit.area, options.min_legibility)
  } by {
    // The line scores no more than any piece, and each piece has a pixel that's as clear as its
    // mean.
    stretches.line_has_its_pieces(task, result.copies, result.credit, result.covers)
    stretches.pieces_leave_no_lost_stretch(
      task.scene(),
      credit,
      result.credit.area,
      options.min_legibility,
    )
  }

  // A preview is never the original: the credit line changes some pixel, and so does each copy.
  claim if succeeds {
    is_changed_in(result.credit.area, [], original, result.picture)
      and every each in result.copies {
        is_changed_in(each.area, [result.credit.area], original, result.picture)
      }
  } by {
    inked.placement_shows(task, result.copies, result.credit, result.covers, result.picture)
  }

  // Every subject has the cover that was asked for.
  claim if succeeds { promises.is_covered_enough(result.covers, subjects, options) }

  // However covers are counted, a crop to a subject is never the original, and that isn't just
  // because of the credit line.
  claim if succeeds {
    every subject in subjects {
      is_changed_in(subject, [result.credit.area], original, result.picture)
    }
  } by {
    inked.covers_show(task, result.copies, result.credit, result.covers, result.picture)
  }

  // Each copy is the mark's size, and is inside the picture.
  claim if succeeds {
    every each in result.copies {
      promises.fits(each.area, mark, original.width, original.height)
    }
  }

  // They're in reading order, and no two of them overlap.
  claim if succeeds {
    every later in 0..result.copies.size {
      every earlier in 0..later {
        result.copies[earlier].area.comes_before(result.copies[later].area)
          and result.copies[earlier].area.is_clear_of(result.copies[later].area)
      }
    }
  }

  // Each byte is what src/model.stet says, so all of the credit line and of each copy is drawn.
  claim if succeeds {
    every at in 0..original.rgb.size {
      result.picture.rgb[at] == model.stamped(
        task.scene(),
        overlay_of(mark, result.copies, credit, result.credit, protected),
        at,
      )
    }
  }

  // The credit line never leaves the named spot for a better placement, but only if none with the
  // line there would do.
  claim if succeeds and task.named_spot() is some(line) {
    (result.credit.area == line) == task.would_do_at(line)
  }

  // The scores and covers are true, and no placement is better. If the line is at the named spot,
  // that's among those that have it there.
  claim if succeeds {
    promises.is_best_placement(result.copies, result.credit, result.covers, task)
  }

  // The mark never goes toward an edge, where a crop removes it, for just a point or two.
  claim if succeeds {
    promises.only_moves_to_gain(result.copies, result.credit, task)
  } by {
    search.best_only_moves_to_gain(result.copies, result.credit, result.covers, task)
  }

  // It only refuses when it has to, whatever spot is named, and gives the first reason that
  // applies.
  claim (fails :mark_too_large) == not task.mark_fits()
  claim (fails :credit_too_large) == (task.mark_fits() and not task.credit_fits())
  claim (fails :credit_blocked)
    == (task.mark_fits() and task.credit_fits() and task.spots().is_empty())
  claim (fails :illegible(_))
    == (task.mark_fits()
      and not task.spots().is_empty()
      and not task.can_reach(options.min_legibility))
  claim succeeds == (task.mark_fits() and task.can_cover(options.min_legibility, options.min_cover))

  // Each number in a refusal is the highest that would work.
  claim if fails :illegible(best) { promises.is_out_of_reach(task, best) }
  claim if fails :uncovered(cover, legibility) {
    promises.is_highest_cover(task, cover) and promises.is_out_of_reach(task, legibility)
  }

  tested claim same as plain.stamp

  (placement, pivot) = place(picture, mark, credit, protected, options, subjects)
  paint(edit picture, mark, credit, protected, placement, pivot, settings.strength_of(options))
  Preview { picture, copies: placement.copies, credit: placement.credit, covers: placement.covers }
}
