import ./helpers { expect_sound_map, expect_taxis_in_lane }
import ./jams { first_jam }
import ./ride { Ride }
import ./solver
import ./traffic { all_moves }

test "every level has a sound map" {
  for level in levels {
    traffic = level.round().start.traffic
    expect_sound_map(traffic.streets)
    expect_taxis_in_lane(traffic)
  }
}

test "no route beats par" {
  set_time_limit(120s)
  for level in levels {
    round = level.round()
    some(:route(best)) = solver.solve(round.start, 100_000) else panic("{level.name} wasn't solved")
    expect best.size == round.par()
  }
}

// Saved scores are kept by name.
expect Set.of(levels.map(level => level.name)).size == levels.size

test "the rounds that teach the game survive any first move" {
  set_time_limit(120s)
  for level in levels[..3] {
    start = level.round().start
    for ride in all_moves.filter_map(move => start.after(move)) {
      expect solver.solve(ride, 100_000) is some(:route(_))
    }
  }
}

test "every level's deadlines leave its own number of spare moves" {
  for level in levels {
    round = level.round()
    end = round.start.replayed(round.route) else panic("{level.name} is blocked")
    expect end.orders.all(order => order.arrival == order.deadline - level.slack)
  }
}

test "a level or a jam can lose just its spare moves, and no route at all would win it any tighter" {
  set_time_limit(120s)
  number = each(0..=12)
  usual = if number == 0 { first_jam(20270109) } else { levels[number - 1].round() }
  spare = [5, 12, 10, 15, 6, 5, 5, 4, 4, 4, 3, 3, 3][number]
  for moves in 0..=spare {
    round = usual.tightened(moves) else panic("{moves} tighter was refused")
    some(:route(best)) = solver.solve(round.start, 100_000) else panic("{moves} wasn't solved")
    expect best.size == usual.par()
  }

  expect usual.tightened(spare + 1) is none
  too_tight = Ride(usual.start.traffic, dish => usual.start.order(dish).deadline - spare - 1)
  expect solver.solve(too_tight, 100_000) == some(:no_route)
}
