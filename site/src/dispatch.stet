// Opens the round that the address asks for, so that links, Back and a reload all work.
import router
import ./game
import ./job { level_job }
import ./levels { levels }
import ./scores

task follow_address {
  restart on router.url

  game.open(level_job(asked_level() else scores.next_level()))
}

fn asked_level() -> Int? {
  number = try router.query("round")?.to_int()
  if 1 <= number <= levels.size { number } else { none }
}

pub fn go_to_level(number: Int) {
  // The address may be the same as it was, and then nothing else would restart the round.
  if game.job.source == :level(number) { game.start_over() }
  router.push("?round={number}")
}
