// The round that's being played, and everything that the player can do to it.
import extra/undo
import ./levels { levels }
import ./ride { Ride }
import ./round { Round }
import ./scene { Scene }
import ./traffic { Move }

// What the line under the map has to say about the last thing that was tried.
pub type Notice = blocked_by_taxi | blocked_by_wall

pub var round: Round = levels[0].round()
pub var scene = Scene.still(@round.start)
pub var notice: Notice? = none

var history = undo.History<Ride>.new()

pub live ride = @scene.ride
pub live can_undo = @history.can_undo()

pub fn play(move: Move) {
  if @ride.status() != :riding { return }
  next = @ride.after(move) else {
    is_taxi = @ride.traffic.has_taxi(@ride.traffic.target(move))
    @notice = if is_taxi { :blocked_by_taxi } else { :blocked_by_wall }
    return
  }

  @history.record(@ride)
  @scene = @scene.then(next)
  @notice = none
}

pub fn take_back() {
  var earlier = copy @ride
  if @history.undo(edit earlier) { @scene = @scene.then(earlier) }
  @notice = none
}

pub fn start_over() {
  @history.clear()
  @scene = Scene.still(@round.start)
  @notice = none
}
