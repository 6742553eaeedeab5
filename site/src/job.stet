// A job is a round as it's offered to the player, with its name and its tip.
import ./levels { levels }
import ./round { Round }

// Levels are numbered from 1.
pub type Source = level(Int) | jam(Int)

pub data Job { source: Source, caption: Text, name: Text, tip: Text, round: Round }

pub fn level_job(number: Int) -> Job {
  require 1 <= number <= levels.size

  level = levels[number - 1]
  Job {
    source: :level(number),
    caption: "Round {number} of {levels.size}",
    name: level.name,
    tip: level.tip,
    round: level.round(),
  }
}

pub fn jam_job(number: Int, take round: Round, is_todays: Bool) -> Job {
  Job {
    source: :jam(number),
    caption: if is_todays { "Today's jam" } else { "Random jam" },
    name: "Jam {number}",
    tip: "This page's address gives everyone the same jam, so you can send it to a friend.",
    round,
  }
}

pub fn Job.next_level(self) -> Int? {
  if @source is :level(number) and number < levels.size { number + 1 } else { none }
}
