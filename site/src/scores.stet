// The fewest moves in which each round has been finished, kept in the browser.
import json { Json }
import storage
import ./levels { levels }
import ./trip { Trip }

data Scores { fewest_moves: Map<Text, Int> = Map() }
Scores is Json

live saved = storage.slot("ride-the-gap.scores", Scores {})

pub fn best(round_name: Str) -> Int? { @saved.value.fewest_moves.get(round_name) }

pub fn record(trip: Trip) {
  proved require trip.job.round.start.is_won_by(trip.moves)

  @saved.change(it => it.add(trip))
}

// The trip's round keeps the fewer moves of the two, and no other round's score is touched.
fn Scores.add(edit self, trip: Trip) {
  spec name = trip.job.name
  spec moves = trip.moves.size
  claim @fewest_moves.get(name) == min(moves, (old @fewest_moves).get(name) else moves)
  claim every other: Text {
    other == name or @fewest_moves.get(other) == (old @fewest_moves).get(other)
  }

  clock = trip.ride().clock
  @fewest_moves[trip.job.name] = min(clock, @fewest_moves.get(trip.job.name) else clock)
}

// Returns the number of the first level that hasn't been finished, or 1 if they all have.
pub fn next_level() -> Int {
  (levels.find_where(level => best(level.name) is none) else 0) + 1
}
