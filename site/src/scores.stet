// The fewest moves in which each round has been finished, kept in the browser.
import json { Json }
import storage
import ./job { Job, level_job }
import ./levels { levels }
import ./trip { Trip }

data Scores { fewest_moves: Map<Text, Int> = Map() }
Scores is Json

live saved = storage.slot("ride-the-gap.scores", Scores {})

pub fn best(job: Job) -> Int? { @saved.value.best(job) }

// A round's Best goes by its own saved score alone, and is never below par.
fn Scores.best(self, job: Job) -> Int? {
  spec score = @fewest_moves.get(job.name)
  claim result is none or result == score
  claim (result is not none) == (score is some(moves) and moves >= job.round.par())

  @fewest_moves.get(job.name)
}

pub fn record(trip: Trip) {
  proved require trip.job.round.start.is_won_by(trip.moves)

  @saved.change(it => it.add(trip))
}

// The trip's round keeps the fewer moves of the two, and no other round's score is touched.
fn Scores.add(edit self, trip: Trip) {
  spec name = trip.job.name
  spec moves = trip.moves.size
  claim @fewest_moves.get(name) == min(moves, (old @best(trip.job)) else moves)
  claim every other: Text {
    other == name or @fewest_moves.get(other) == (old @fewest_moves).get(other)
  }

  clock = trip.ride().clock
  @fewest_moves[trip.job.name] = min(clock, @fewest_moves.get(trip.job.name) else clock)
}

// Returns the number of the first level that hasn't been finished, or 1 if they all have.
pub fn next_level() -> Int {
  for number in 1..=levels.size {
    if best(level_job(number)) is none { return number }
  }

  1
}
