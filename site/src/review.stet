// The review that's open, if any. It goes over a copy of a ride, while the player's own waits.
import ./game
import ./judge { Judge, Verdict, before_first_slip }
import ./replay { Replay }
import ./scene { Scene }
import ./streets { Heading, Spot }
import ./traffic { Move }

// Positions are given by the moves before them. `chosen` is the one that the player stepped to.
data Review {
  replay: Replay,
  verdicts: List<Verdict>? = none,
  chosen: Int? = none,
  came_from: Int = 0,
}

fn Review.clock(self) -> Int { @chosen else before_first_slip(@verdicts else []) }

var current: Review? = none

pub live is_open = @current is not none
pub live moves: List<Move> = @current?.replay.moves else []
pub live verdicts: List<Verdict> = @current?.verdicts else []
pub live is_judging = @is_open and @verdicts.is_empty()
pub live clock = @current?.clock() else 0
pub live scene: Scene? = @current.map(it => it.replay.scene(it.clock(), it.came_from))
pub live path: List<(Spot, Heading)> = @current?.replay.path(@clock) else []
pub live better: Move? = @verdicts.get(@clock)?.better()

pub fn open_own() {
  replay = Replay.of(game.job.round, game.moves_made) else return
  game.interrupt()
  @current = Review { replay }
  judge_moves(replay)
}

pub fn close() {
  judge_moves.stop()
  @current = none
}

pub fn ride_from_here() {
  if @is_open { game.take_back_to(@clock) }
  close()
}

// Shows the position after this many moves, if the ride has one.
pub fn show(next: Int) {
  if edit @current is some(review) and 0 <= next <= review.replay.moves.size {
    review.came_from = review.clock()
    review.chosen = next
  }
}

pub fn step(moves_on: Int) { show(@clock + moves_on) }

action judge_moves(replay: Replay) {
  restart if running

  var judging = Judge(replay)
  loop {
    await sleep(1ms)
    found = judging.advance(game.search_slice) else continue
    if edit @current is some(review) { review.verdicts = found }
    return
  }
}
