// A ride to go over: its moves, and every position that they lead through.
import ./ride { Ride, one_more_move }
import ./round { Round }
import ./scene { Scene }
import ./streets { Heading, Spot }
import ./traffic { Move }

pub type Replay { pub readonly round: Round, pub readonly moves: List<Move>, scenes: List<Scene> }
  claim not @moves.is_empty() and @scenes.size == @moves.size + 1
  // Every position is what the moves before it make of the round's start.
  claim every i, scene in @scenes { @round.start.after_each(@moves[..i]) == some(scene.ride) }
  claim every i, move in @moves { @scenes[i].ride.after(move) == some(@scenes[i + 1].ride) }

// It's none if there are no moves, or one is blocked or comes after the ride is over.
pub fn Replay.of(round: Round, moves: [Move]) -> Replay? {
  claim (result is none) == (moves.is_empty() or round.start.after_each(moves) is none)
  claim if result is some(replay) { replay.round == round and replay.moves == moves }

  if moves.is_empty() { return none }
  var scenes: List<Scene> = [Scene.still(round.start)]
  for i, move in moves {
    invariant scenes.size == i + 1
    invariant every j in 0..i { scenes[j].ride.after(moves[j]) == some(scenes[j + 1].ride) }
    invariant scenes[i].ride.after_each(moves[i..]) == round.start.after_each(moves)

    next = scenes[i].then(try scenes[i].ride.after(move))
    proof one_more_move(round.start, moves[..i], move)
    scenes.push(next)
  }

  Replay { round: copy round, moves: copy moves, scenes }
}

// Returns the position after this many moves.
pub fn Replay.ride(self, clock: Int) -> read Ride {
  require 0 <= clock <= @moves.size
  claim @round.start.after_each(@moves[..clock]) == some(result)

  @scenes[clock].ride
}

// Lists the square and the way of each move before that position, apart from the waits.
pub fn Replay.path(self, clock: Int) -> List<(Spot, Heading)> {
  require 0 <= clock <= @moves.size

  var path = List<(Spot, Heading)>()
  for i, move in @moves[..clock] {
    if move is :go(heading) { path.push((@ride(i).traffic.rider, heading)) }
  }

  path
}

// Returns that position as it's drawn. A step back to it slides the way that Undo does.
pub fn Replay.scene(self, clock: Int, came_from: Int) -> Scene {
  require 0 <= clock <= @moves.size and 0 <= came_from <= @moves.size
  claim @round.start.after_each(@moves[..clock]) == some(result.ride)

  if came_from == clock + 1 { @scenes[came_from].then(@ride(clock)) } else { @scenes[clock] }
}
