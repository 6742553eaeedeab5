// The round that's being played, and everything that the player can do to it.
import extra/undo
import ./levels { levels }
import ./ride { Ride }
import ./round { Round }
import ./traffic { Move }

// What the line under the map has to say about the last thing that was tried.
pub type Notice = blocked_by_taxi | blocked_by_wall

pub var round: Round = levels[0].round()
pub var ride: Ride = @round.start
pub var notice: Notice? = none

var history = undo.History<Ride>.new()

pub live can_undo = @history.can_undo()

pub fn play(move: Move) {
  if @ride.status() != :riding { return }
  next = @ride.after(move) else {
    is_taxi = @ride.traffic.has_taxi(@ride.traffic.target(move))
    @notice = if is_taxi { :blocked_by_taxi } else { :blocked_by_wall }
    return
  }

  @history.record(@ride)
  @ride = next
  @notice = none
}

pub fn take_back() {
  @history.undo(edit @ride)
  @notice = none
}

pub fn start_over() {
  @history.clear()
  @ride = @round.start
  @notice = none
}
