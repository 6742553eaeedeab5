// Finds the shortest route that finishes a ride in time, by a breadth-first search.
import ./ride { Order, Ride, one_more_move }
import ./streets { Dish, Heading, Spot, Streets }
import ./traffic { Move, all_moves }

pub type Answer = route(List<Move>) | no_route

data Attempt { ride: Ride, route: List<Move> }

// `distances` says how many moves away each square is when the streets are empty. Squares are given
// by their index.
data Door { square: Int, distances: List<Int> }

// A search is done a piece at a time, so that the page can go on drawing meanwhile.
pub type Search {
  pub readonly start: ProofOnly<Ride>,
  queue: Deque<Attempt>,
  seen: Set<List<u8>>,
  doors: List<Door>,
}
  claim every attempt in @queue { @start.after_each(attempt.route) == some(attempt.ride) }

pub fn Search.new(take ride: Ride) -> Search {
  claim result.start == ride

  spec start = ride
  doors = Dish.all.map(dish => door_of(ride.traffic.streets, dish))
  var queue = Deque<Attempt>()
  queue.push_back(Attempt { ride, route: [] })
  Search { start: proof_only(start), queue, seen: Set(), doors }
}

// Tries up to `effort` more positions, and returns none if there's no answer yet.
pub fn Search.advance(edit self, effort: Size) -> Answer? {
  claim @start == old @start
  claim if result is some(:route(route)) { @start.is_won_by(route) }

  for _ in 0..effort {
    attempt = @queue.pop_front() else return :no_route
    if attempt.ride.status() == :delivered { return :route(attempt.route) }
    for move in all_moves {
      ride = attempt.ride.after(move) else continue
      proof one_more_move(@start, attempt.route, move)

      // Positions come up in order of time, and reaching one later is never better.
      if @is_within_reach(ride) and @seen.add(fingerprint(ride)) {
        @queue.push_back(Attempt { ride, route: attempt.route + [move] })
      }
    }
  }

  none
}

// Searches all at once, and returns none if `effort` positions weren't enough to tell.
pub fn solve(take ride: Ride, effort: Size) -> Answer? {
  claim if result is some(:route(route)) { ride.is_won_by(route) }

  var search = Search(ride)
  search.advance(effort)
}

// It's false if some order would be late even with no taxis in the way.
fn Search.is_within_reach(self, ride: Ride) -> Bool {
  waiting = ride.orders.filter(order => order.arrival is none)
  @can_tour(waiting, ride.traffic.streets.index(ride.traffic.rider), ride.clock)
}

fn Search.can_tour(self, orders: [Order], square: Int, clock: Int) -> Bool {
  orders.is_empty() or orders.any(first => {
    door = @doors[Int(first.dish)]
    distance = door.distances[square]
    distance <= first.deadline - clock
      and @can_tour(orders.filter(order => order != first), door.square, clock + distance)
  })
}

// Two rides have the same fingerprint if they differ only in their clocks, or in which taxi is
// which.
fn fingerprint(ride: Ride) -> List<u8> {
  streets = ride.traffic.streets
  var marks = List.filled(streets.area(), u8(0))
  for taxi in ride.traffic.taxis { marks[streets.index(taxi.spot)] = u8(2 + Int(taxi.heading)) }
  marks[streets.index(ride.traffic.rider)] = 1
  for order in ride.orders {
    marks.push(if order.arrival is none { 0 } else { 1 })
  }

  marks
}

const unreachable = Int.max_value()

fn door_of(streets: Streets, dish: Dish) -> Door {
  door = streets.spots().first_where(spot => streets.ground(spot) == :doorway(dish))
    else panic("every dish has a doorway")
  var distances = List.filled(streets.area(), unreachable), queue = Deque<(Spot, Int)>()
  queue.push_back((door, 0))
  while queue.pop_front() is some((spot, distance)) {
    if streets.ground(spot) is :building or distances[streets.index(spot)] <= distance { continue }
    distances[streets.index(spot)] = distance
    for heading in Heading.all { queue.push_back((streets.next(spot, heading), distance + 1)) }
  }

  Door { square: streets.index(door), distances }
}
