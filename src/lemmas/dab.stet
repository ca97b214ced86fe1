// The lemmas that ../dab.stet relies on.

part of dab

proof fn dab_stamps(dab: Dab, scene: Scene, x: Int, y: Int, coverage: [u8], level: u8, lane: Int) {
  require dab.is_for(scene, x, y, coverage), 0 <= lane < 64
  claim dab.applied(level, lane) == scene.inked(level, x + lane, y, coverage[lane])
}

// Pixels that are true wherever a mask is over them make the right dab.
pub proof fn dab_is_right(
  pixels: Pixels,
  coverage: Vector,
  strength: Strength,
  scene: Scene,
  x: Int,
  y: Int,
  count: Int,
) {
  require scene.visibility == strength.visibility, scene.max_opacity == strength.max_opacity
  require pixels.are_true(scene.picture, x, y, count),
    every k in max(count, 0)..64 { coverage[k] == 0 }
  claim dab_of(pixels, coverage, scene.pivot, strength).is_for(scene, x, y, coverage)
}
