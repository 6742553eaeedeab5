import ./helpers { moves, street, three_doors }

test "the search finds the shortest route" {
  expect solve(Ride(three_doors(), _ => 20), 1000) == some(:route(moves("^v>>^v>>^")))
}

test "an early deadline changes the order of the doorways" {
  ride = Ride(three_doors(), dish => if dish == :dumplings { 5 } else { 20 })
  expect solve(ride, 1000) == some(:route(moves(">>>>^v<<^v<<^")))
}

test "the search says when there's no route, and when it can't tell yet" {
  expect solve(Ride(three_doors(), _ => 8), 1000) == some(:no_route)
  expect solve(Ride(three_doors(), _ => 20), 3) is none
}

// Tries every route, with no pruning and no memory.
fn fewest_moves(ride: Ride) -> Int? {
  if ride.status() == :delivered { return 0 }
  all_moves.filter_map(move => (try fewest_moves(try ride.after(move))) + 1).min()
}

type Deadline = Int where 5 <= it <= 11

test "the search agrees with trying every route" (opening: [Move; 3], deadlines: [Deadline; 3]) {
  start = street("""
    ## 1. v. ##
    >. >@ E. >>
    2. ## vv 3.
    """)
  var ride = Ride(start, dish => deadlines[Int(dish)])
  for move in opening { ride = ride.after(move) else ride }
  match solve(ride, 100_000) else panic("it gave up") {
    :no_route => expect fewest_moves(ride) is none
    :route(route) => {
      expect fewest_moves(ride) == route.size
      expect ride.replayed(route)?.status() == :delivered
    }
  }
}
