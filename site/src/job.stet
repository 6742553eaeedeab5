// A job is a round as it's offered to the player, with its name and its tip. README.md tells a
// job from a level, a round, a ride and a trip.
import time
import ./levels { levels }
import ./round { Round }

// Levels are numbered from 1.
pub type Source = level(Int) | jam(Int)

// Names a job, whose deadlines are `tighter_by` moves sooner than the source's usual ones.
pub data JobId { source: Source, tighter_by: Int = 0 }

// Names a source's job on its usual deadlines.
pub fn JobId.new(source: Source) -> JobId { JobId { source } }

// `usual_round` has the usual deadlines, so that a jam isn't made up again for each tightness.
pub data Job { id: JobId, name: Text, tip: Text, round: Round, usual_round: Round }

pub fn level_job(number: Int) -> Job {
  require 1 <= number <= levels.size

  level = levels[number - 1]
  round = level.round()
  Job { id: JobId(:level(number)), name: level.name, tip: level.tip, round, usual_round: round }
}

pub fn jam_job(number: Int, take round: Round) -> Job {
  Job {
    id: JobId(:jam(number)),
    name: "Jam {number}",
    tip: "This page's address gives everyone the same jam, so you can send it to a friend.",
    round,
    usual_round: round,
  }
}

// A job may be opened again on another day, so its caption isn't kept with it.
pub fn Job.caption(self, todays_number: Int) -> Text {
  usual: Text = match @id.source {
    :level(number) => "Round {number} of {levels.size}"
    :jam(number) if number == todays_number => "Today's jam"
    :jam(number) => if is_date(number) { "Daily jam" } else { "Random jam" }
  }

  if @id.tighter_by == 0 { usual } else { "{usual}, tighter by {@id.tighter_by}" }
}

// A day's jam has eight digits, as in 20270109.
fn is_date(number: Int) -> Bool {
  10_000_000 <= number <= 99_999_999
    and time.Date.of(number / 10_000, number / 100 % 100, number % 100) is not none
}

test is_date {
  20270109  => true
  20280229  => true
  10000101  => true
  99991231  => true
  20270229  => false
  21000229  => false
  20270431  => false
  20271301  => false
  20270001  => false
  20270100  => false
  9990101   => false
  120270109 => false
  -20270109 => false
}

pub fn Job.next_level(self) -> Int? {
  if @id.source is :level(number) and number < levels.size { number + 1 } else { none }
}

pub fn Job.usual(self) -> Job { Job { ..self, id: JobId(@id.source), round: @usual_round } }

// It's none if the round hasn't this many more moves to spare.
pub fn Job.tightened(self, moves: Size) -> Job? {
  claim result?.round == @round.tightened(moves)

  // Scores go by the name, and kept rides by the id.
  claim if result is some(job) {
    job.name == @name
      and job.id.source == @id.source
      and job.id.tighter_by == @id.tighter_by + moves
  }

  claim if result is some(job) { job.usual() == @usual() }

  round = try @round.tightened(moves)
  Job { ..self, id: JobId { ..@id, tighter_by: @id.tighter_by + moves }, round }
}
