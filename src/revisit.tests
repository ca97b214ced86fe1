import random

test "a run takes in a short gap, and ends with the picture" {
  block = Rect { x: 0, y: 30, width: 600, height: 30 }
  expect runs_in(block, tile => [0, 3, 7, 9].has(tile))
    == [Rect { ..block, width: 256 }, Rect { ..block, x: 448, width: 152 }]
}

test "each run is in exactly one visit, whose area holds it" (seed: u32) {
  var rng = random.new(seed), runs = List<Rect>()
  for block in 0..rng.below(12) {
    runs.append(
      runs_in(Rect { x: 0, y: 30 * block, width: 1800, height: 30 }, _ => rng.chance(0.2))
    )
  }

  visits = plan(runs)
  expect visits.flat_map(visit => visit.runs).sorted_by(run => (run.y, run.x)) == runs
  for visit in visits { expect visit.runs.all(run => run.overlap(visit.area) == run) }
}
