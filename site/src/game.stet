// The round that's being played, and everything that the player can do to it.
import extra/undo
import ./job { Job, level_job }
import ./ride { Ride }
import ./scene { Scene }
import ./scores
import ./traffic { Move }

// What the line under the map has to say about the last thing that was tried.
pub type Notice = blocked_by_taxi | blocked_by_wall

pub var job = level_job(1)
pub var scene = Scene.still(@job.round.start)
pub var notice: Notice? = none

var history = undo.History<Ride>.new()

pub live ride = @scene.ride
pub live can_undo = @history.can_undo()

pub fn open(take next: Job) {
  @job = next
  start_over()
}

pub fn play(move: Move) {
  if @ride.status() != :riding { return }
  next = @ride.after(move) else {
    is_taxi = @ride.traffic.has_taxi(@ride.traffic.target(move))
    @notice = if is_taxi { :blocked_by_taxi } else { :blocked_by_wall }
    return
  }

  @history.record(@ride)
  @scene = @scene.then(next)
  @notice = none
  if next.status() == :delivered { scores.record(@job.name, next.clock) }
}

pub fn take_back() {
  var earlier = copy @ride
  if @history.undo(edit earlier) { @scene = @scene.then(earlier) }
  @notice = none
}

pub fn start_over() {
  @history.clear()
  @scene = Scene.still(@job.round.start)
  @notice = none
}
