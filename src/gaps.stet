// Finds which of a mask's columns and rows have any weight.

part lemmas/gaps

import ./image { Mask, Slices }
import ./model { has_weight, weight }
import ./score { Scorer }
import ./vector { Vector, is_zero, lanes, vector_of }

// A flag for each column or row.
pub fn weighted(scorer: Scorer, slices: Slices) -> List<Bool> {
  claim never panics
  claim result.size == model.count_of(scorer.mask, slices)
  claim every at in 0..result.size { result[at] == has_weight(scorer.mask, slices, at) }

  match slices {
    :columns => weighted_columns(scorer)
    :rows => weighted_rows(scorer)
  }
}

// The size of the smallest rectangle that holds all of the mask's weight.
pub fn ink_area(scorer: Scorer) -> Size {
  claim never panics
  claim result == model.ink_area(scorer.mask) <= scorer.mask.values.size

  ink_span(scorer, :columns) * ink_span(scorer, :rows)
}

fn ink_span(scorer: Scorer, slices: Slices) -> Size {
  claim result == model.ink_span(scorer.mask, slices)

  flags = weighted(scorer, slices)
  first = flags.find(true) else return 0
  last = flags.find_last_where(flag => flag) else return 0
  proof ink_runs_between(scorer.mask, slices, first, last)
  last - first + 1
}

simd fn weighted_columns(scorer: Scorer) -> List<Bool> {
  claim result.size == scorer.width
  claim every at in 0..result.size { result[at] == has_weight(scorer.mask, :columns, at) }

  var flags = List.filled(scorer.width, false)
  for index, strip in scorer.strips {
    left = lanes * index
    rows = strip.rows(0, scorer.height, scorer.mask, proof_only(left))
    heaviest = heaviest_of(rows)
    prove every k in 0..64 {
      (heaviest[k] > 0) == has_weight(scorer.mask, :columns, left + k)
    }

    for k in 0..min(flags.size - left, lanes) { flags[left + k] = heaviest[k] > 0 }
  }

  flags
}

inline fn heaviest_of(rows: [Vector]) -> Vector {
  claim every k in 0..64 {
    (result[k] > 0) == any down in 0..rows.size { rows[down][k] > 0 }
  }

  var heaviest = [u8(0); 64]
  for row in rows { heaviest = vector_of(k => max(heaviest[k], row[k])) }

  heaviest
}

simd fn weighted_rows(scorer: Scorer) -> List<Bool> {
  claim result.size == scorer.height
  claim every at in 0..result.size { result[at] == has_weight(scorer.mask, :rows, at) }

  var flags = List.filled(scorer.height, false)
  for index, strip in scorer.strips {
    spec left = lanes * index
    for down, row in strip.rows(0, scorer.height, scorer.mask, proof_only(left)) {
      invariant every each in 0..flags.size {
        flags[each]
          == has_weight_before(scorer.mask, if each < down { left + lanes } else { left }, each)
      }

      flags[down] = flags[down] or not is_zero(row)
    }
  }

  flags
}

// The row has some weight to the left of column `right`.
spec fn has_weight_before(mask: Mask, right: Int, down: Int) -> Bool {
  any across in 0..right { weight(mask, across, down) > 0 }
}
