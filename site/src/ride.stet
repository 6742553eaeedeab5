// A delivery in progress: the traffic, the clock and the three orders.
import ./streets { Dish, Heading }
import ./traffic { Move, Traffic }

// Times are counted in moves. An order may arrive on its deadline, but no later.
pub data Order { dish: Dish, deadline: Int, arrival: Int? = none }

pub type Status = riding | delivered | cold

pub type Ride {
  pub readonly traffic: Traffic,
  pub readonly orders: List<Order>,
  pub readonly clock: Int,
}
  claim @clock >= 0
  claim @orders.size == 3 and every i, order in @orders { Int(order.dish) == i }
  // No order is ever counted as delivered after its deadline.
  claim every order in @orders {
    if order.arrival is some(time) { time <= order.deadline and time <= @clock }
  }

pub fn Ride.new(take traffic: Traffic, deadline_of: fn(Dish) -> Int) -> Ride {
  claim result.clock == 0 and result.orders.all(order => order.arrival is none)
  claim result.traffic == traffic
  claim every order in result.orders { order.deadline == deadline_of(order.dish) }

  Ride {
    traffic,
    orders: Dish.all.map(dish => Order { dish, deadline: deadline_of(dish) }),
    clock: 0,
  }
}

pub fn Ride.order(self, dish: Dish) -> Order {
  claim result.dish == dish and @orders.has(result)

  @orders[Int(dish)]
}

// Returns the dish that the latest move delivered, if any.
pub fn Ride.just_delivered(self) -> Dish? {
  claim if result is some(dish) {
    @order(dish).arrival == @clock
  } else {
    every order in @orders { order.arrival != @clock }
  }

  @orders.first_where(order => order.arrival == @clock)?.dish
}

// An order is cold once there's no move left in which to deliver it.
pub fn Ride.is_cold(self, order: Order) -> Bool {
  spec next_move = @clock + 1
  claim result == (order.arrival is none and next_move > order.deadline)

  order.arrival is none and @clock >= order.deadline
}

pub fn Ride.status(self) -> Status {
  claim (result == :delivered)
    == every order in @orders { order.arrival is some(time) and time <= order.deadline }

  claim (result == :cold)
    == any order in @orders { order.arrival is none and order.deadline <= @clock }

  if @orders.all(order => order.arrival is not none) { return :delivered }
  if @orders.any(order => @is_cold(order)) { :cold } else { :riding }
}

// Plays one move. It's none if the move is blocked, or the ride is over.
pub fn Ride.after(self, move: Move) -> Ride? {
  claim (result is not none) == (@status() == :riding and @traffic.allows(move))
  claim if result is some(next) {
    next.clock == @clock + 1 and @traffic.after(move) == some(next.traffic)
  }

  // An order is handed over when the rider first reaches its doorway, and nothing else changes it.
  claim if result is some(next) {
    every i, order in @orders {
      is_at_door = next.traffic.streets.ground(next.traffic.rider) == :doorway(order.dish)
      if is_at_door and order.arrival is none {
        next.orders[i] == Order { ..order, arrival: next.clock }
      } else {
        next.orders[i] == order
      }
    }
  }

  if @status() != :riding { return none }
  traffic = try @traffic.after(move)
  clock = @clock + 1
  var orders = copy @orders
  if traffic.streets.ground(traffic.rider) is :doorway(dish) and @order(dish).arrival is none {
    orders[Int(dish)].arrival = clock
  }

  Ride { traffic, orders, clock }
}

// It's true if the rider is boxed in, and no gap will come before the food is cold.
pub fn Ride.is_trapped(self) -> Bool {
  claim result == @can_only_wait_until_cold()

  var ride = self
  while ride.status() == :riding {
    invariant ride.can_only_wait_until_cold() == @can_only_wait_until_cold()

    if not ride.traffic.is_rider_boxed_in() { return false }
    ride = ride.after(:wait) else panic("the rider can always wait")
  }

  ride.status() == :cold
}

pub spec fn Ride.can_only_wait_until_cold(self) -> Bool {
  decreases @moves_left()

  next = @after(:wait) else return @status() == :cold
  (every heading: Heading { @after(:go(heading)) is none }) and next.can_only_wait_until_cold()
}

spec fn Ride.moves_left(self) -> Int {
  max(0, max(@orders[0].deadline, max(@orders[1].deadline, @orders[2].deadline)) - @clock)
}

// A rider who's told that no gap will come has no way to win, or even to leave the square.
pub proof fn a_trapped_rider_has_no_way_out(ride: Ride, route: [Move]) {
  require ride.can_only_wait_until_cold()
  decreases route.size
  claim not ride.is_won_by(route)
  claim if ride.after_each(route) is some(end) { end.traffic.rider == ride.traffic.rider }

  if route.first() is some(move) and ride.after(move) is some(next) {
    a_trapped_rider_has_no_way_out(next, route[1..])
  }
}

// Plays a whole route, by the same function that the player's moves go through.
pub fn Ride.replayed(self, route: [Move]) -> Ride? {
  claim result == @after_each(route)

  var ride = self
  for i, move in route {
    invariant ride.after_each(route[i..]) == @after_each(route)

    ride = try ride.after(move)
  }

  ride
}

pub spec fn Ride.after_each(self, route: [Move]) -> Ride? {
  decreases route.size
  claim if result is some(end) { end.clock == @clock + route.size }

  // No move changes a deadline.
  claim if result is some(end) {
    every i, order in @orders { end.orders[i].deadline == order.deadline }
  }

  // A delivery is never taken away, and none is dated earlier than the move that made it.
  claim if result is some(end) {
    every i, order in @orders {
      if order.arrival is not none {
        end.orders[i] == order
      } else if end.orders[i].arrival is some(time) {
        time > @clock
      }
    }
  }

  first = route.first() else return self
  (try @after(first)).after_each(route[1..])
}

pub spec fn Ride.is_won_by(self, route: [Move]) -> Bool {
  @after_each(route) is some(end) and end.status() == :delivered
}

// The route can be ridden to its end, and leaves an order undelivered, whether warm or cold.
pub spec fn Ride.is_left_unfinished_by(self, route: [Move]) -> Bool {
  @after_each(route) is some(end) and end.status() != :delivered
}

pub proof fn one_more_move(start: Ride, route: [Move], move: Move) {
  decreases route.size
  claim if start.after_each(route) is some(ride) {
    start.after_each(route + [move]) == ride.after(move)
  }

  if route.first() is some(first) and start.after(first) is some(next) {
    one_more_move(next, route[1..], move)
  }
}
