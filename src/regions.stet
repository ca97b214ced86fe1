// Divides the painting into regions that don't affect each other, and into bands for the threads.

import ./image { Side }
import ./rect { Rect }
import ./scan { halo }

// A narrower gap costs less to scan than to skip.
const least_gap_across = 2 * halo + 100

// Rectangles that hold all of `areas`, from the top down. No pixel in one is close enough to
// another to affect its texture. Areas whose halos would overlap share a region.
pub fn around(areas: [Rect]) -> List<Rect> {
  var regions = List<Rect>()
  for strip in groups(areas, 2 * halo, area => (area.y, area.bottom())) {
    for group in groups(strip, least_gap_across, area => (area.x, area.right())) {
      var region = group[0]
      for area in group { region = region.union(area) }
      regions.push(region)
    }
  }

  regions
}

// Splits the areas wherever there's a wide gap between their spans.
fn groups(areas: [Rect], least_gap: Size, span: fn(Rect) -> (Int, Int)) -> List<List<Rect>> {
  var found = List<List<Rect>>(), reached = 0
  for area in areas.sorted_by(area => span(area).0) {
    (start, end) = span(area)
    if found.is_empty() or start >= reached + least_gap { found.push([]) }
    found[found.size - 1].push(area)
    reached = max(reached, end)
  }

  found
}

// The rows at which to cut a picture into bands with about equal shares of the regions. The first
// is 0, and the last is `height`.
pub fn cuts(regions: [Rect], height: Side) -> List<Int> {
  total = work_above(regions, height)
  count = scan.band_count(total)
  starts = List.filled_by(count, band => {
    height.partition_point(y => work_above(regions, y) < total * band / count)
  })

  starts + [height]
}

fn work_above(regions: [Rect], y: Int) -> Int {
  regions.sum(region => {
    rows = (y - region.y).clamp(0, region.height)
    if rows == 0 { 0 } else { scan.cost(Rect { ..region, height: rows }) }
  })
}
