// A round is a street and its deadlines. The only way to make one is to replay a route that wins
// it.
import ./ride { Order, Ride }
import ./traffic { Move, Traffic }

pub type Round { pub readonly start: Ride, pub readonly route: List<Move> }
  // Each deadline is met by the route.
  claim @start.is_won_by(@route)
  claim is_fresh(@start)

// Sets each deadline `slack` moves after the route reaches that doorway. It's none if the route is
// blocked, misses a doorway, or goes on after the last one.
pub fn Round.of(traffic: Traffic, route: [Move], slack: Size) -> Round? {
  claim if result is some(round) { round.start.traffic == traffic and round.route == route }

  // Each deadline is the replayed route's arrival plus the spare moves.
  claim if result is some(round) {
    round.start.after_each(route) is some(end) and every i, order in round.start.orders {
      end.orders[i].arrival is some(time) and order.deadline == time + slack
    }
  }

  // No route that delivers all three is refused.
  claim (result is not none) == with_time_for(traffic, route).is_won_by(route)

  open = with_time_for(traffic, route)
  trial = try open.replayed(route)
  start = Ride(traffic, dish => (trial.order(dish).arrival else route.size) + slack)
  proof if open.is_won_by(route) { any_deadlines_that_are_met_will_do(open, start, route) }
  end = try start.replayed(route)
  if end.status() != :delivered { return none }
  proof deadlines_change_no_arrival(open, start, route)
  Round { start, route: copy route }
}

// No order goes cold before the route has ended.
fn with_time_for(traffic: Traffic, route: [Move]) -> Ride { Ride(traffic, _ => route.size) }

// Brings every deadline this many moves sooner. It's none if the route would then be late.
pub fn Round.tightened(self, moves: Size) -> Round? {
  // The streets, the taxis and the start are the same, and so is the route, which sets par.
  claim if result is some(round) {
    differ_only_in_deadlines(round.start, @start)
      and round.route == @route
      and every i, order in @start.orders {
        round.start.orders[i] == Order { ..order, deadline: order.deadline - moves }
      }
  }

  claim (result is not none) == @has_to_spare(moves)

  start = Ride(@start.traffic, dish => @start.order(dish).deadline - moves)
  proof if @has_to_spare(moves) { any_deadlines_that_are_met_will_do(@start, start, @route) }
  end = try start.replayed(@route)
  if end.status() != :delivered { return none }
  proof deadlines_change_no_arrival(@start, start, @route)
  Round { start, route: copy @route }
}

// The route delivers every order at least this many moves before its deadline.
spec fn Round.has_to_spare(self, moves: Size) -> Bool {
  @start.after_each(@route) is some(end) and every i in 0..3 {
    end.orders[i].arrival is some(time) and time + moves <= @start.orders[i].deadline
  }
}

// Par is the length of the replayed route.
pub fn Round.par(self) -> Size {
  claim @start.after_each(@route) is some(end) and result == end.clock

  @route.size
}

pub type Stars = Int where 1 <= it <= 3

// A finish that's no more than this many moves over par earns two stars.
pub const near_par = 2

pub fn stars_for(moves: Int, par: Size) -> Stars {
  claim (result == 3) == (moves <= par) and (result == 1) == (moves > par + 2)

  if moves <= par { 3 } else if moves <= par + near_par { 2 } else { 1 }
}

spec fn is_fresh(ride: Ride) -> Bool {
  ride.clock == 0 and every order in ride.orders { order.arrival is none }
}

spec fn differ_only_in_deadlines(a: Ride, b: Ride) -> Bool {
  a.traffic == b.traffic
    and a.clock == b.clock
    and every i in 0..3 { a.orders[i].arrival == b.orders[i].arrival }
}

// The trial and the real replay deliver on the same moves.
proof fn deadlines_change_no_arrival(a: Ride, b: Ride, route: [Move]) {
  require differ_only_in_deadlines(a, b)
  decreases route.size
  claim if a.after_each(route) is some(end_a) and b.after_each(route) is some(end_b) {
    differ_only_in_deadlines(end_a, end_b)
  }

  if route.first() is some(move)
      and a.after(move) is some(next_a)
      and b.after(move) is some(next_b) {
    deadlines_change_no_arrival(next_a, next_b, route[1..])
  }
}

proof fn any_deadlines_that_are_met_will_do(a: Ride, b: Ride, route: [Move]) {
  require differ_only_in_deadlines(a, b) and a.is_won_by(route)
  require a.after_each(route) is some(end) and every i in 0..3 {
    end.orders[i].arrival is some(time) and time <= b.orders[i].deadline
  }

  decreases route.size
  claim b.is_won_by(route)

  if route.first() is some(move)
      and a.after(move) is some(next_a)
      and b.after(move) is some(next_b) {
    any_deadlines_that_are_met_will_do(next_a, next_b, route[1..])
  }
}
