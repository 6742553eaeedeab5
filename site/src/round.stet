// A round is a street and its deadlines. The only way to make one is to replay a route that wins
// it.
import ./ride { Ride }
import ./traffic { Move, Traffic }

pub type Round { pub readonly start: Ride, pub readonly route: List<Move> }
  // Each deadline is met by the route.
  claim @start.after_each(@route) is some(end) and end.status() == :delivered
  claim @start.clock == 0

// Sets each deadline `slack` moves after the route reaches that doorway. It's none if the route is
// blocked, misses a doorway, or goes on after the last one.
pub fn Round.of(traffic: Traffic, route: [Move], slack: Size) -> Round? {
  trial = try Ride(traffic, _ => route.size).replayed(route)
  start = Ride(traffic, dish => (trial.order(dish).arrival else route.size) + slack)
  end = try start.replayed(route)
  if end.status() != :delivered { return none }
  Round { start, route: copy route }
}

// Par is the length of the replayed route.
pub fn Round.par(self) -> Size { @route.size }

pub type Stars = Int where 1 <= it <= 3

// A finish that's no more than this many moves over par earns two stars.
pub const near_par = 2

pub fn stars_for(moves: Int, par: Size) -> Stars {
  if moves <= par { 3 } else if moves <= par + near_par { 2 } else { 1 }
}
