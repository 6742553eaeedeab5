// The line under the map, which says what just happened and what the rider could do next.
import ../game
import ../ride { Ride }
import ../traffic { all_moves }
import ./orders { dish_name }

pub view Commentary() {
  <p class="commentary" role="status">
    match game.notice {
      some(:blocked_by_taxi) => "There's a taxi in the way."
      some(:blocked_by_wall) => "That's a wall."
      none => "{describe(game.ride)}"
    }
  </p>
}

fn describe(ride: Ride) -> Text {
  if ride.status() == :cold { return "Out of time." }
  if ride.orders.first_where(order => order.arrival == ride.clock) is some(order) {
    return "{dish_name(order.dish)} delivered!"
  }

  if all_moves.all(move => move == :wait or not ride.traffic.allows(move)) {
    return "You're boxed in. Wait for a gap."
  }

  "Ride into an empty square, or wait."
}
