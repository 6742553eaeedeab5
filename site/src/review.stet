// The review that's open, if any. It goes over a copy of a ride, while the player's own waits.
import ./game
import ./judge { Judge, Verdict, before_first_slip }
import ./notation
import ./replay { Replay }
import ./scene { Scene }
import ./streets { Heading, Spot }
import ./traffic { Move }
import ./trip { Trip }

// Positions are given by the moves before them. `chosen` is the one that the player stepped to.
data Review {
  replay: Replay,
  is_shared: Bool,
  verdicts: List<Verdict>? = none,
  chosen: Int? = none,
  came_from: Int = 0,
}

fn Review.clock(self) -> Int { @chosen else before_first_slip(@verdicts else []) }

var current: Review? = none

pub live is_open = @current is not none
pub live is_shared = @current?.is_shared == true
pub live moves: List<Move> = @current?.replay.moves else []
pub live verdicts: List<Verdict> = @current?.verdicts else []
pub live is_judging = @is_open and @verdicts.is_empty()
pub live clock = @current?.clock() else 0
pub live scene: Scene? = @current.map(it => it.replay.scene(it.clock(), it.came_from))
pub live path: List<(Spot, Heading)> = @current?.replay.path(@clock) else []
pub live better: Move? = @verdicts.get(@clock)?.better()

pub fn open_own() { _ = open(game.moves_made, is_shared: false) }

// Returns false if a link's moves aren't a ride on the open round.
pub fn open_shared(letters: Str) -> Bool {
  route = notation.read_route(letters, spelling: :link) else return false
  open(route, is_shared: true)
}

fn open(route: [Move], is_shared: Bool) -> Bool {
  // Opening and judging a review leave the player's ride alone, and save nothing.
  claim never uses Trip.play
  claim never uses Trip.take_back_move except [game.interrupt]
  claim never uses Trip.restart
  claim never uses Storage.set except [game.interrupt]

  replay = Replay.of(game.job.round, route) else return false
  game.interrupt()
  @current = Review { replay, is_shared }
  judge_moves(replay)
  true
}

pub fn close() {
  judge_moves.stop()
  @current = none
}

pub fn ride_from_here() {
  if not @is_open or @is_shared { return }
  game.ride_from(@clock)
  close()
}

// Shows the position after this many moves, if the ride has one.
pub fn show(next: Int) {
  if edit @current is some(review) and 0 <= next <= review.replay.moves.size {
    review.came_from = review.clock()
    review.chosen = next
  }
}

pub fn step(moves_on: Int) { show(@clock + moves_on) }

action judge_moves(replay: Replay) {
  restart if running

  var judging = Judge(replay)
  loop {
    await sleep(1ms)
    found = judging.advance(game.search_slice) else continue
    if edit @current is some(review) { review.verdicts = found }
    return
  }
}
