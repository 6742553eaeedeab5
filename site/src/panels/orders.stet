// The three tickets, each with a bar that cools as its deadline comes closer.
import ../picture/dishes { Food }
import ../ride { Order, Ride }
import ./wording { dish_name }

const urgent_moves = 3

pub view Orders(ride: Ride) {
  <ul class="orders" aria-label="Orders">
    for order in ride.orders key order.dish { <Ticket ride={ride} order={order}/> }
  </ul>
}

view Ticket(ride: Ride, order: Order) {
  // The food stops cooling once it's delivered.
  live moves_left = order.deadline - (order.arrival else ride.clock)

  <li
    class="ticket {order.dish.name}"
    class.served={order.arrival is not none}
    class.urgent={order.arrival is none and @moves_left <= urgent_moves}
  >
    <svg viewBox="-26 -26 52 52" aria-hidden="true"><Food dish={order.dish}/></svg>
    <strong>{dish_name(order.dish)}</strong>
    <span class="due">
      if order.arrival is some(time) {
        "✓ on move {time}"
      } else if ride.is_cold(order) {
        "Cold"
      } else {
        "{@moves_left.with_noun("move", "moves")} left"
      }
    </span>
    <div class="heat"><div style.width="{@moves_left * 100 / max(order.deadline, 1)}%"></div></div>
  </li>
}
