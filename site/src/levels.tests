import ./helpers { expect_sound_map }
import ./solver

test "every level has a sound map" {
  for level in levels { expect_sound_map(level.round().start.traffic.streets) }
}

test "no route beats par" {
  set_time_limit(120s)
  for level in levels {
    round = level.round()
    some(:route(best)) = solver.solve(round.start, 100_000) else panic("{level.name} wasn't solved")
    expect best.size == round.par()
  }
}

// Saved scores are kept by name.
expect Set.of(levels.map(level => level.name)).size == levels.size
