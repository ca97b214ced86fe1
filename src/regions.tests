import random

fn grown(area: Rect) -> Rect {
  Rect {
    x: area.x - halo,
    y: area.y - halo,
    width: area.width + 2 * halo,
    height: area.height + 2 * halo,
  }
}

test "near areas share a region, and far ones don't" {
  first = Rect { x: 0, y: 0, width: 10, height: 10 }
  (near, far) = (Rect { ..first, x: 137, y: 5 }, Rect { ..first, x: 275 })
  expect around([far, first, near]) == [Rect { x: 0, y: 0, width: 147, height: 15 }, far]
}

test "each area is in a region, and no region is in another's halo" (seed: u32) {
  var rng = random.new(seed)
  areas = List.filled_by(1 + rng.below(12), _ => Rect {
    x: rng.below(1200),
    y: rng.below(400),
    width: 1 + rng.below(60),
    height: 1 + rng.below(60),
  })

  regions = around(areas)
  for area in areas { expect regions.any(region => region.overlap(area) == area) }
  for region in regions {
    expect regions.count(other => grown(other).overlap(region) is not none) == 1
  }
}

test "bands share the regions' rows evenly, and a small job gets one band" {
  expect cuts([Rect { x: 0, y: 100, width: 1000, height: 384 }], 1000) == [0, 184, 284, 384, 1000]
  expect cuts([Rect { x: 0, y: 100, width: 20, height: 20 }], 1000) == [0, 1000]
}
