// The line under the map, which says what just happened and what the rider could do next.
import ../game
import ../ride { Ride }
import ../traffic { all_moves }
import ./orders { dish_name }

pub view Commentary() {
  <p class="commentary" role="status">
    match game.notice {
      some(:blocked_by_taxi) => "There's a taxi in the way."
      some(:blocked_by_wall) => "That's a wall."
      none => "{describe(game.ride)}"
    }
  </p>
}

fn describe(ride: Ride) -> Text {
  if ride.status() == :cold { return "Out of time." }
  if ride.orders.first_where(order => order.arrival == ride.clock) is some(order) {
    return "{dish_name(order.dish)} delivered!"
  }

  held = ride.traffic.held_up().size
  holding = if held == 0 { "" } else { "You're holding up {held.with_noun("taxi", "taxis")}. " }
  is_boxed_in = all_moves.all(move => move == :wait or not ride.traffic.allows(move))
  holding + if is_boxed_in { "Boxed in, so wait for a gap." } else { "Ride on, or wait." }
}
