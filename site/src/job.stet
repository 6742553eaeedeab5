// A job is a round as it's offered to the player, with its name and its tip.
import ./levels { levels }
import ./round { Round }

// Levels are numbered from 1.
pub type Source = level(Int)

pub data Job { source: Source, name: Text, tip: Text, round: Round }

pub fn level_job(number: Int) -> Job {
  require 1 <= number <= levels.size

  level = levels[number - 1]
  Job { source: :level(number), name: level.name, tip: level.tip, round: level.round() }
}

pub fn Job.next_level(self) -> Int? {
  :level(number) = @source
  if number < levels.size { number + 1 } else { none }
}
