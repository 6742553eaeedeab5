// The line under the map, which says what just happened and what the rider could do next.
import ../game { Notice }
import ../review
import ../ride { Ride }
import ./wording { dish_name, instruction, judgment }

pub view Commentary() {
  <p class="commentary" role="status">
    if game.is_watching {
      "This is the route that set the deadlines. Make any move to stop it."
    } else if game.is_thinking or review.is_judging {
      "Reading the traffic…"
    } else if review.is_open {
      if review.verdicts.get(review.clock) is some(verdict) {
        "{judgment(review.clock + 1, review.moves[review.clock], verdict)}"
      } else {
        "End of the ride."
      }
    } else if game.notice is some(notice) {
      "{explain(notice)}"
      if notice == :hopeless { <RewindButton/> }
    } else if game.can_undo_restart {
      "Restarted. Undo brings your ride back."
    } else if game.ride.status() == :riding and game.ride.is_trapped() {
      "Gridlock! No gap will come in time."
      <RewindButton/>
    } else {
      "{describe(game.ride)}"
    }
  </p>
}

view RewindButton() {
  <button class="small" on.click={game.rewind()}>"Rewind"</button>
}

fn explain(notice: Notice) -> Text {
  match notice {
    :blocked_by_taxi => "There's a taxi in the way."
    :blocked_by_wall => "That's a wall."
    :hint(move, finish) => "{instruction(move)}. You can finish on move {finish}."
    :hopeless => "No route from here is fast enough."
    :rewound(moves) => "Took back {moves.with_noun("move", "moves")}. You can make it from here."
    :bad_link => "That link's ride can't be ridden here."
    :bad_deadlines => "Those deadlines can't be used here."
  }
}

fn describe(ride: Ride) -> Text {
  if ride.status() == :cold { return "Out of time." }
  if ride.just_delivered() is some(dish) { return "{dish_name(dish)} delivered!" }

  held = ride.traffic.held_up().size
  holding = if held == 0 { "" } else { "You're holding up {held.with_noun("taxi", "taxis")}. " }
  holding
    + if ride.traffic.is_rider_boxed_in() {
      "Boxed in, so wait for a gap."
    } else {
      "Ride on, or wait."
    }
}
