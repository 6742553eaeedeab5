// The round that's being played, and everything that the player can do to it.
import extra/undo
import ./job { Job, level_job }
import ./ride { Ride }
import ./scene { Scene }
import ./scores
import ./solver { Answer, Search }
import ./traffic { Move }

// What the line under the map has to say about the last thing that was tried.
pub type Notice =
  | blocked_by_taxi
  | blocked_by_wall
  | hint(move: Move, finish: Int)
  | hopeless
  | rewound(moves: Int)

// This many positions take a few milliseconds to search.
const search_slice = 200

pub var job = level_job(1)
pub var scene = Scene.still(@job.round.start)
pub var notice: Notice? = none

var history = undo.History<Ride>.new()

pub live ride = @scene.ride
pub live can_undo = @history.can_undo()
pub live hinted: Move? = if @notice is some(:hint(move, _)) { move } else { none }
pub live is_thinking = ask_for_hint.running or rewind.running

pub fn open(take next: Job) {
  @job = next
  start_over()
}

pub fn play(move: Move) {
  if @ride.status() != :riding { return }
  interrupt()
  next = @ride.after(move) else {
    is_taxi = @ride.traffic.has_taxi(@ride.traffic.target(move))
    @notice = if is_taxi { :blocked_by_taxi } else { :blocked_by_wall }
    return
  }

  @history.record(@ride)
  @scene = @scene.then(next)
  if next.status() == :delivered { scores.record(@job.name, next.clock) }
}

pub fn take_back() {
  interrupt()
  step_back()
}

pub fn start_over() {
  interrupt()
  @history.clear()
  @scene = Scene.still(@job.round.start)
}

// Finds the next move of the fastest route that's left, or says that there's none.
pub action ask_for_hint() {
  skip if running

  if @ride.status() != :riding or rewind.running { return }
  @notice = none
  @notice = match await think() {
    :route(route) => :hint(route[0], @ride.clock + route.size)
    :no_route => :hopeless
  }
}

// Takes moves back until the deadlines can be met again.
pub action rewind() {
  skip if running

  ask_for_hint.stop()
  @notice = none
  clock = @ride.clock
  while @can_undo and await think() == :no_route {
    step_back()
    await sleep(150ms)
  }

  @notice = :rewound(clock - @ride.clock)
}

fn think() -> Answer {
  var search = Search(@ride)
  loop {
    if search.advance(search_slice) is some(answer) { return answer }
    await sleep(0s)
  }
}

fn step_back() {
  var earlier = copy @ride
  if @history.undo(edit earlier) { @scene = @scene.then(earlier) }
}

// Advice is about one position, so it's dropped as soon as the player does something else.
fn interrupt() {
  ask_for_hint.stop()
  rewind.stop()
  @notice = none
}
