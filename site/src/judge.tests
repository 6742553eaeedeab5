import ./helpers { LevelNumber, moves }
import ./jams { first_jam }
import ./levels { levels }
import ./ride { Ride }
import ./round { Round }
import ./solver
import ./traffic { all_moves }

fn judged(round: Round, route: [Move], effort: Size = 200) -> List<Verdict> {
  var judge = Judge(Replay.of(round, route) else panic("it can't be ridden"))
  loop {
    if judge.advance(effort) is some(all) { return all }
  }
}

// Asks for a hint afresh in every position, even after the ride is lost.
pub fn judged_plainly(round: Round, route: [Move]) -> List<Verdict> {
  hints = List.filled_by(route.size + 1, clock => {
    ride = round.start.replayed(route[..clock]) else panic("blocked")
    match solver.solve(ride, 1_000_000) else panic("it gave up") {
      :route(rest) => some((clock + rest.size, rest.first()))
      :no_route => none
    }
  })

  List.filled_by(route.size, i => {
    match (hints[i], hints[i + 1]) {
      (none, none) => :late
      (some((_, some(better))), none) => :losing(better)
      (some((finish, _)), some((next, _))) if next == finish => :free
      (some((finish, some(better))), some((next, _))) => :costly(next - finish, better)
      else => panic("a lost ride has a finish again")
    }
  })
}

test "a delivered ride's slips each cost what they delayed the finish" {
  all = judged(levels[0].round(), moves("..>.<<v.^<.<<v"), effort: each(1, 200))
  expect all.size == 14 and all.count(verdict => verdict == :free) == 12
  expect all[7] == :costly(1, :go(:north)) and all[10] == :costly(1, :go(:west))
  expect before_first_slip(all) == 7
}

test "one move loses a cold ride, and those after it come too late" {
  all = judged(levels[6].round(), moves(".".repeat(11)))
  expect all[..3] == [:free, :free, :losing(:go(:west))]
    and all[3..] == List.filled(8, Verdict.late)
  expect before_first_slip(all) == 2
}

test "the last move of an unfinished ride is judged too" {
  expect judged(levels[6].round(), moves("...")).last() == :losing(:go(:west))
  expect judged(levels[0].round(), moves("..>.<<v.")).last() == :costly(1, :go(:north))
}

test "every move of a round's own route is free" {
  set_time_limit(120s)
  round = levels[each(0..levels.size)].round()
  all = judged(round, round.route)
  expect all == List.filled(round.par(), Verdict.free) and before_first_slip(all) == 0
}

type Count = Int where 0 <= it <= 12
type Detours = List<(Count, Move)> where it.size <= 3

// Follows the hints for a while before each detour, and then to the end. It waits if there's none.
fn ride_with(round: Round, detours: [(Count, Move)]) -> List<Move> {
  var ride = round.start, route = List<Move>()
  for (count, detour) in detours + [(12, Move.wait)] {
    advice = fastest(ride)
    for move in advice[..min(count, advice.size)] + [detour] {
      ride = ride.after(move) else continue
      route.push(move)
    }
  }

  for move in fastest(ride) + List.filled(45, Move.wait) {
    ride = ride.after(move) else break
    route.push(move)
  }

  route
}

fn fastest(ride: Ride) -> List<Move> {
  if solver.solve(ride, 1_000_000) is some(:route(route)) { route } else { [] }
}

fn expect_judged_rightly(round: Round, route: [Move]) {
  all = judged(round, route)
  expect all == judged_plainly(round, route)
  losing = all.count(verdict => verdict is :losing(_))
  if round.start.replayed(route)?.status() == :delivered {
    costs = all.sum(verdict => if verdict is :costly(cost, _) { cost } else { 0 })
    expect costs == route.size - round.par() and losing == 0
  } else {
    expect losing == 1
  }
}

test "a ride with detours is judged as by a hint in every position" (
  number: LevelNumber,
  detours: Detours,
) {
  set_time_limit(120s)
  round = levels[number - 1].round()
  expect_judged_rightly(round, ride_with(round, detours))
}

test "a slip in every round and in a jam is judged as by a hint in every position" {
  set_time_limit(120s)
  number = each(0..=12)
  round = if number == 0 { first_jam(20270109) } else { levels[number - 1].round() }
  expect_judged_rightly(round, ride_with(round, [(number, all_moves[number % 5])]))
}
