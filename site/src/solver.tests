import ./helpers { moves, street, three_doors }
import ./levels { Level, levels }
import ./notation { write_traffic }

test "the search finds the shortest route" {
  expect solve(Ride(three_doors(), _ => 20), 1000) == some(:route(moves("^v>>^v>>^")))
}

test "an early deadline changes the order of the doorways" {
  ride = Ride(three_doors(), dish => if dish == :dumplings { 5 } else { 20 })
  expect solve(ride, 1000) == some(:route(moves(">>>>^v<<^v<<^")))
}

test "the search says when there's no route, and when it can't tell yet" {
  expect solve(Ride(three_doors(), _ => 8), 1000) == some(:no_route)
  expect solve(Ride(three_doors(), _ => 20), 3) is none
}

// Tries every route, with no pruning and no memory.
fn fewest_moves(ride: Ride) -> Int? {
  if ride.status() == :delivered { return 0 }
  all_moves.filter_map(move => (try fewest_moves(try ride.after(move))) + 1).min()
}

type Deadline = Int where 5 <= it <= 11

test "the search agrees with trying every route" (opening: [Move; 3], deadlines: [Deadline; 3]) {
  start = street("""
    ## 1. v. ##
    >. >@ E. >>
    2. ## vv 3.
    """)
  var ride = Ride(start, dish => deadlines[Int(dish)])
  for move in opening { ride = ride.after(move) else ride }
  match solve(ride, 100_000) else panic("it gave up") {
    :no_route => expect fewest_moves(ride) is none
    :route(route) => {
      expect fewest_moves(ride) == route.size
      expect ride.replayed(route)?.status() == :delivered
    }
  }
}

// Tries every position that each number of moves can reach, with no pruning.
fn fewest_moves_by_layers(start: Ride) -> Int? {
  var layer: List<Ride> = [start], moves = 0
  while not layer.is_empty() {
    if layer.any(ride => ride.status() == :delivered) { return moves }
    var seen = Set<(Text, List<Order>)>()
    layer = layer.flat_map(ride => all_moves.filter_map(move => ride.after(move)))
    layer.retain(ride => seen.add((write_traffic(ride.traffic), copy ride.orders)))
    moves += 1
  }

  none
}

type MovesToGo = Int where 1 <= it <= 10

test "the search agrees with a plain one late in every level" (
  to_go: MovesToGo,
  detour: [Move; 4],
) {
  set_time_limit(120s)
  for level in levels {
    round = level.round()
    var ride = round.start.replayed(round.route[..round.par() - to_go]) else panic("blocked")
    for move in detour { ride = ride.after(move) else ride }
    match solve(ride, 100_000) else panic("it gave up") {
      :no_route => expect fewest_moves_by_layers(ride) is none
      :route(route) => expect fewest_moves_by_layers(ride) == route.size
    }
  }
}

test "positions that differ only in a taxi's arrow on a crossing aren't taken for the same" {
  going_east = Ride(street(".@ v.\n>. E>"), _ => 9)
  going_south = Ride(street(".@ v.\n>. Ev"), _ => 9)
  expect fingerprint(going_east) != fingerprint(going_south)
}

test "the search misses no route that has no move to spare, at any point of any level" {
  set_time_limit(120s)
  round = Level { ..levels[each(0..levels.size)], slack: 0 }.round()
  for done in 0..round.par() {
    ride = round.start.replayed(round.route[..done]) else panic("blocked")
    expect solve(ride, 100_000) is some(:route(route)) and route.size == round.par() - done
  }
}
