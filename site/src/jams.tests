import ./helpers { expect_sound_map, expect_taxis_in_lane }

test "an attempt at any jam gives a sound map, or nothing" (number: Int, attempt: u8) {
  set_time_limit(120s)
  if attempt_jam(number, attempt) is some(round) { expect_sound_map(round.start.traffic.streets) }
}

pub fn first_jam(number: Int) -> Round {
  for attempt in 0..500 {
    if attempt_jam(number, attempt) is some(round) { return round }
  }

  panic("jam {number} took too many attempts")
}

test "two weeks of jams are each found soon, differ, and can't be finished under par" {
  set_time_limit(120s)
  var routes = Set<List<Move>>()
  for number in 20270101..=20270114 {
    round = first_jam(number)
    expect_sound_map(round.start.traffic.streets)
    expect_taxis_in_lane(round.start.traffic)
    expect routes.add(round.route) and 20 <= round.par() <= 33
    expect solver.solve(Ride(round.start.traffic, _ => round.par() - 1), 100_000) == some(:no_route)
  }
}
