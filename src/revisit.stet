// Plans the second sweep, over the tiles whose shortfall had to wait for the pivot.

import ./rect { Rect }
import ./scan
import ./vector { lanes }

// One area to sweep. Only the tiles in its runs count, since the rest of it has been counted
// before, or belongs to another visit.
pub data Visit { area: Rect, runs: List<Rect> }

// The runs of tiles in a block that have to wait. A short gap waits too, since it costs less to
// sweep than to skip.
pub inline fn runs_in(block: Rect, must_wait: fn(Size) -> Bool) -> List<Rect> {
  var runs = List<Rect>()
  for tile in 0..block.width.ceil_div(lanes) {
    if not must_wait(tile) { continue }

    x = block.x + lanes * tile
    right = min(x + lanes, block.right())
    if edit runs.last() is some(run) and x - run.right() <= 2 * lanes {
      run.width = right - run.x
    } else {
      runs.push(Rect { ..block, x, width: right - x })
    }
  }

  runs
}

// Joins runs wherever that saves work, but leaves enough visits to share among the threads. The
// runs are in order from the top down.
pub fn plan(runs: [Rect]) -> List<Visit> {
  total = runs.sum(run => scan.stride_for(run) * run.height)
  share = total / (2 * scan.band_count(total))

  var visits = List<Visit>(), first_open: Size = 0
  for run in runs {
    while first_open < visits.size and visits[first_open].area.bottom() < run.y { first_open += 1 }

    found = visits[first_open..].find_where(visit => {
      scan.stride_for(visit.area) * visit.area.height < share
        and scan.cost(visit.area.union(run)) <= scan.cost(visit.area) + scan.cost(run)
    })

    if found is some(index) {
      edit visit = visits[first_open + index]
      visit.area = visit.area.union(run)
      visit.runs.push(run)
    } else {
      visits.push(Visit { area: run, runs: [run] })
    }
  }

  visits
}
