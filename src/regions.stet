// Divides the painting into regions that don't affect each other, and into bands for the threads.

import ./image { Side }
import ./rect { Rect, are_apart }
import ./scan { halo }

// A shorter distance costs less to scan than to skip.
const least_distance_across = 2 * halo + 100

// Rectangles that hold all of `areas`, from the top down. No pixel in one is close enough to
// another to affect its texture. Areas whose halos would overlap share a region.
pub fn around(areas: [Rect]) -> List<Rect> {
  proved require are_small(areas)
  claim never panics
  claim are_small(result)
  claim are_held(areas, result)
  claim are_apart(result, halo)

  strips = groups(areas, 2 * halo, :down)
  var regions = List<Rect>()
  for index, strip in strips {
    invariant every done in 0..index { are_held(strips[done], regions) }
    invariant every region in regions {
      every later in index..strips.size { is_before(region, strips[later], 2 * halo, :down) }
    }

    added = around_strip(strip)

    regions.extend(added)
  }

  regions
}

spec fn are_held(areas: [Rect], regions: [Rect]) -> Bool {
  every area in areas {
    any region in regions { region.holds(area) }
  }
}

// The regions of some areas that are side by side.
fn around_strip(strip: [Rect]) -> List<Rect> {
  proved require are_small(strip)
  claim are_small(result)
  claim are_held(strip, result)
  claim are_apart(result, halo)
  claim every region in result { has_edges_of(region, strip, :down) }

  found = groups(strip, least_distance_across, :across)
  var regions = List<Rect>()
  for index, group in found {
    invariant regions.size == index and are_small(regions)

    invariant every done in 0..index { has_edges_of(regions[done], found[done], :across) }
    invariant every region in regions { has_edges_of(region, strip, :down) }

    regions.push(bounds_of(group))
  }

  regions
}

fn bounds_of(group: [Rect]) -> Rect {
  require not group.is_empty()
  proved require are_small(group)
  claim result.is_within(1 << 48, 1 << 48)
  claim every area in group { result.holds(area) }
  claim has_edges_of(result, group, :across) and has_edges_of(result, group, :down)

  var region = group[0]
  for area in group {
    invariant has_edges_of(region, group, :across) and has_edges_of(region, group, :down)

    region = region.union(area)
  }

  region
}

type Direction = across | down

fn start_of(area: Rect, direction: Direction) -> Int {
  match direction {
    :across => area.x
    :down => area.y
  }
}

fn end_of(area: Rect, direction: Direction) -> Int {
  match direction {
    :across => area.right()
    :down => area.bottom()
  }
}

// The region starts where one of the areas does, and ends where one does.
spec fn has_edges_of(region: Rect, areas: [Rect], direction: Direction) -> Bool {
  (any area in areas { start_of(area, direction) == start_of(region, direction) })
    and any area in areas { end_of(area, direction) == end_of(region, direction) }
}

spec fn is_before(area: Rect, others: [Rect], distance: Int, direction: Direction) -> Bool {
  every other in others {
    end_of(area, direction) + distance <= start_of(other, direction)
  }
}

// Each group is that far from all the later ones.
spec fn are_split(groups: [List<Rect>], distance: Int, direction: Direction) -> Bool {
  every later in 0..groups.size {
    every earlier in 0..later {
      every area in groups[earlier] { is_before(area, groups[later], distance, direction) }
    }
  }
}

// Splits the areas wherever they're far enough apart.
fn groups(areas: [Rect], least_distance: Size, direction: Direction) -> List<List<Rect>> {
  claim every area in areas {
    any group in result { group.has(area) }
  }

  claim every group in result {
    group.size >= 1 and every area in group { areas.has(area) }
  }

  claim are_split(result, least_distance, direction)

  sorted = areas.sorted_by(area => start_of(area, direction))
  var found = List<List<Rect>>(), first: Size = 0
  while first < sorted.size {
    invariant every done in 0..first {
      any group in found { group.has(sorted[done]) }
    }

    invariant every group in found {
      every area in group { is_before(area, sorted[first..], least_distance, direction) }
    }

    var end = first + 1, reached = end_of(sorted[first], direction)
    while end < sorted.size and start_of(sorted[end], direction) < reached + least_distance {
      invariant every at in first..end { end_of(sorted[at], direction) <= reached }

      reached = max(reached, end_of(sorted[end], direction))
      end += 1
    }

    found.push(copy sorted[first..end])
    first = end
  }

  found
}

// The rows at which to cut a picture into bands with about equal shares of the regions. The first
// is 0, and the last is `height`.
pub fn cuts(regions: [Rect], height: Side) -> List<Int> {
  proved require are_small(regions)
  claim never panics
  claim result.size >= 2 and result[0] == 0 and result[result.size - 1] == height
  claim every index in 1..result.size { 0 <= result[index - 1] <= result[index] <= height }

  total = work_above(regions, height)
  count = scan.band_count(total)
  var found: List<Int> = [0]
  for band in 1..count {
    invariant found.size == band and found[0] == 0 and 0 <= found[band - 1] <= height

    (top, share) = (found[band - 1], total / count * band)
    found.push(
      top + (height - top).partition_point(rows => work_above(regions, top + rows) < share)
    )
  }

  found + [height]
}

fn work_above(regions: [Rect], y: Size) -> Size {
  proved require are_small(regions)

  var total: Size = 0
  for region in regions {
    rows = (y - region.y).clamp(0, region.height)
    if rows > 0 {
      total = min(total + scan.cost(Rect { ..region, height: rows }), scan.most_cost)
    }
  }

  total
}

// No picture is larger than this.
spec fn are_small(areas: [Rect]) -> Bool {
  every area in areas { area.is_within(1 << 48, 1 << 48) }
}
