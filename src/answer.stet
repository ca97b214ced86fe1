// What a call of `stamp` comes to: a placement, or the reason that there's none.

import ./rect { Rect }
import ./score { Percent }

// One copy of the mark, or the credit line.
pub data Imprint { area: Rect, legibility: Percent }

pub data Placement { copies: List<Imprint>, credit: Imprint, covers: List<Percent> = [] }

pub type Refusal =
  | mark_too_large    // The grid of copies doesn't fit in the picture.
  | credit_too_large  // The credit line is wider or taller than the picture.
  | credit_blocked    // Every spot for the credit line touches a protected area.
  // No placement is legible. `best` is the highest min_legibility that would work, or else 0.
  | illegible(best: Percent)
  // No legible placement covers every subject enough. These are the highest min_cover and the
  // highest min_legibility that would work, if just that option were changed, or else 0.
  | uncovered(cover: Percent, legibility: Percent)

pub Refusal is Shown {
  fn text(self) -> LogLine {
    match self {
      :mark_too_large => "the copies of the mark don't fit in the picture"
      :credit_too_large => "the credit line doesn't fit in the picture"
      :credit_blocked => "every spot for the credit line touches a protected area"
      :illegible(best) => {
        "no placement is legible enough: the highest min_legibility that would work is {best}, where 0 means none"
      }
      :uncovered(cover, legibility) => {
        "no legible placement covers every subject enough: the highest min_cover that would work is {cover}, and the highest min_legibility is {legibility}, where 0 means none"
      }
    }
  }
}
