// Finds the shortest route that finishes a ride in time, by a breadth-first search.
import ./ride { Ride }
import ./streets { Dish, Heading, Spot, Streets }
import ./traffic { Move, all_moves }

pub type Answer = route(List<Move>) | no_route

data Attempt { ride: Ride, route: List<Move> }

// A search is done a piece at a time, so that the page can go on drawing meanwhile.
pub type Search {
  queue: Deque<Attempt>,
  seen: Set<List<u8>>,
  // For each dish, how many moves each square is from its doorway when the streets are empty.
  distances: List<List<Int>>,
}

pub fn Search.new(take ride: Ride) -> Search {
  distances = Dish.all.map(dish => distances_to(ride.traffic.streets, dish))
  var queue = Deque<Attempt>()
  queue.push_back(Attempt { ride, route: [] })
  Search { queue, seen: Set(), distances }
}

// Tries up to `effort` more positions, and returns none if there's no answer yet.
pub fn Search.advance(edit self, effort: Size) -> Answer? {
  for _ in 0..effort {
    attempt = @queue.pop_front() else return :no_route
    if attempt.ride.status() == :delivered { return :route(attempt.route) }
    for move in all_moves {
      ride = attempt.ride.after(move) else continue

      // Positions come up in order of time, and reaching one later is never better.
      if @is_within_reach(ride) and @seen.add(fingerprint(ride)) {
        @queue.push_back(Attempt { ride, route: attempt.route + [move] })
      }
    }
  }

  none
}

// Searches all at once, and returns none if `effort` positions weren't enough to tell.
pub fn solve(take ride: Ride, effort: Size) -> Answer? {
  var search = Search(ride)
  search.advance(effort)
}

// It's false if some order would be late even with no taxis in the way.
fn Search.is_within_reach(self, ride: Ride) -> Bool {
  here = ride.traffic.streets.index(ride.traffic.rider)
  ride.orders.all(order => {
    order.arrival is not none or @distances[Int(order.dish)][here] <= order.deadline - ride.clock
  })
}

// Two rides have the same fingerprint if they differ only in their clocks, or in which taxi is
// which.
fn fingerprint(ride: Ride) -> List<u8> {
  streets = ride.traffic.streets
  var marks = List.filled(streets.area(), u8(0))
  for taxi in ride.traffic.taxis { marks[streets.index(taxi.spot)] = u8(2 + Int(taxi.heading)) }
  marks[streets.index(ride.traffic.rider)] = 1
  for order in ride.orders {
    marks.push(if order.arrival is none { 0 } else { 1 })
  }

  marks
}

const unreachable = Int.max_value()

fn distances_to(streets: Streets, dish: Dish) -> List<Int> {
  var distances = List.filled(streets.area(), unreachable), queue = Deque<(Spot, Int)>()
  for spot in streets.spots() {
    if streets.ground(spot) == :doorway(dish) { queue.push_back((spot, 0)) }
  }

  while queue.pop_front() is some((spot, distance)) {
    if streets.ground(spot) is :building or distances[streets.index(spot)] <= distance { continue }
    distances[streets.index(spot)] = distance
    for heading in Heading.all { queue.push_back((streets.next(spot, heading), distance + 1)) }
  }

  distances
}
