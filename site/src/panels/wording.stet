// The words for dishes and moves, which several panels use.
import ../judge { Verdict }
import ../streets { Dish }
import ../traffic { Move }

pub table dish_name(dish: Dish) -> Str {
  :noodles   => "Noodles"
  :pizza     => "Pizza"
  :dumplings => "Dumplings"
}

pub fn judgment(number: Int, move: Move, verdict: Verdict) -> Text {
  outcome = match verdict {
    :free => "lost no time"
    :costly(moves, _) => "cost {moves.with_noun("move", "moves")}"
    :losing(_) => "lost the ride"
    :late => "came too late"
  }

  advice = verdict.better().map(better => " Better: {instruction(better).lower_ascii()}.") else ""
  "Move {number} ({move_name(move)}) {outcome}.{advice}"
}

table move_name(move: Move) -> Str {
  :wait       => "wait"
  :go(:north) => "up"
  :go(:east)  => "right"
  :go(:south) => "down"
  :go(:west)  => "left"
}

pub table instruction(move: Move) -> Str {
  :wait       => "Wait"
  :go(:north) => "Ride up"
  :go(:east)  => "Ride right"
  :go(:south) => "Ride down"
  :go(:west)  => "Ride left"
}
