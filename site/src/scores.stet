// The fewest moves in which each round has been finished, kept in the browser.
import json { Json }
import storage
import ./levels { levels }

data Scores { fewest_moves: Map<Text, Int> = Map() }
Scores is Json

live saved = storage.slot("ride-the-gap.scores", Scores {})

pub fn best(round_name: Str) -> Int? { @saved.value.fewest_moves.get(round_name) }

pub fn record(round_name: Str, moves: Int) {
  @saved.change(it => {
    it.fewest_moves[round_name] = min(moves, it.fewest_moves.get(round_name) else moves)
  })
}

// Returns the number of the first level that hasn't been finished, or 1 if they all have.
pub fn next_level() -> Int {
  (levels.find_where(level => best(level.name) is none) else 0) + 1
}
