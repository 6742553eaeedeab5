// The player's own go at a job: the moves that stand, and the position that each was made from.
import ./job { Job }
import ./ride { Ride, one_more_move }
import ./scene { Scene }
import ./traffic { Move }

pub type Trip {
  pub readonly job: Job,
  pub readonly scene: Scene,
  pub readonly moves: List<Move>,
  earlier: List<Ride>,
  // The moves that a restart dropped, for as long as Undo can bring them back.
  pub readonly dropped: List<Move> = [],
}
  // The position is what the moves make of the round's start, and so is each earlier one.
  claim @job.round.start.after_each(@moves) == some(@scene.ride)
  claim @earlier.size == @moves.size
    and every i, ride in @earlier { @job.round.start.after_each(@moves[..i]) == some(ride) }
  // Undo can only bring a ride back before the next move, and never a delivered one.
  claim @dropped.is_empty()
    or (@moves.is_empty() and @job.round.start.is_left_unfinished_by(@dropped))

pub fn Trip.new(take job: Job) -> Trip {
  claim result.job == job and result.moves.is_empty() and result.dropped.is_empty()

  scene = Scene.still(job.round.start)
  Trip { job, scene, moves: [], earlier: [] }
}

// Makes the moves again. It starts afresh if one of them can't be made, or they deliver everything.
pub fn Trip.resumed(job: Job, moves: [Move]) -> Trip {
  claim result.job == job and result.dropped.is_empty()
  claim if job.round.start.is_left_unfinished_by(moves) {
    result.moves == moves
  } else {
    result.moves.is_empty()
  }

  // No moves, wherever they came from, give a ride that has already been won.
  claim any order in result.scene.ride.orders { order.arrival is none }

  var trip = Trip(copy job)
  for i, move in moves {
    invariant trip.job == job and trip.moves == moves[..i] and trip.dropped.is_empty()
    invariant trip.scene.ride.after_each(moves[i..]) == job.round.start.after_each(moves)

    if not trip.play(move) { return Trip(copy job) }
  }

  if trip.is_delivered() { Trip(copy job) } else { trip }
}

pub fn Trip.ride(self) -> read Ride { @scene.ride }

pub fn Trip.is_delivered(self) -> Bool { @scene.ride.status() == :delivered }

// Returns false if the move is blocked, or the ride is over.
pub fn Trip.play(edit self, move: Move) -> Bool {
  claim result == ((old @scene.ride).after(move) is not none)
  claim if result {
    @job == old @job and @moves == old @moves + [move] and @dropped.is_empty()
  } else {
    identical(self, old self)
  }

  next = @scene.ride.after(move) else return false
  proof one_more_move(@job.round.start, @moves, move)
  @earlier.push(@scene.ride)
  @moves.push(move)
  @dropped = []
  @scene = @scene.then(next)
  true
}

// Goes back to the start. Returns false if no move has been made, and then leaves `dropped` alone.
pub fn Trip.restart(edit self) -> Bool {
  claim result == not old @moves.is_empty()
  claim @job == old @job and @moves.is_empty()
  claim if not result {
    identical(self, old self)
  } else if @job.round.start.is_won_by(old @moves) {
    @dropped.is_empty()
  } else {
    @dropped == old @moves
  }

  if @moves.is_empty() { return false }
  self = Trip { ..Trip(copy @job), dropped: if @is_delivered() { [] } else { @moves } }
  true
}

pub fn Trip.can_undo(self) -> Bool {
  claim result == not (@moves.is_empty() and @dropped.is_empty())

  not @earlier.is_empty() or not @dropped.is_empty()
}

// Takes back a restart, or else the latest move. Returns false if there's neither.
pub fn Trip.undo(edit self) -> Bool {
  claim result == old @can_undo()
  claim @job == old @job and @dropped.is_empty()
  claim if old @dropped.is_empty() {
    @moves == (old @moves)[..max(0, old @moves.size - 1)]
  } else {
    @moves == old @dropped
  }

  if @dropped.is_empty() { return @take_back_move() }
  self = Trip.resumed(@job, @dropped)
  true
}

// Goes back to the position that the latest move was made from. Returns false if there was none.
// Undo, Rewind and "Ride from here" are all made of this step.
pub fn Trip.take_back_move(edit self) -> Bool {
  claim result == not old @moves.is_empty()
  claim @job == old @job and @moves == (old @moves)[..max(0, old @moves.size - 1)]

  ride = @earlier.pop() else return false
  _ = @moves.pop()
  @scene = @scene.then(ride)
  true
}

// This is "Ride from here", which keeps just this many moves. Returns false if there were no more.
// From the start it's a restart, since one Undo has to bring back a ride that one press cleared.
pub fn Trip.ride_from(edit self, clock: Size) -> Bool {
  claim result == (old @moves.size > clock)
  claim @job == old @job and @moves == (old @moves)[..min(clock, old @moves.size)]

  // Undo is offered a ride just if it was unfinished, and all of it has gone.
  claim if not result {
    identical(self, old self)
  } else if @moves.is_empty() and not @job.round.start.is_won_by(old @moves) {
    @dropped == old @moves
  } else {
    @dropped.is_empty()
  }

  if @moves.size <= clock { return false }
  if clock == 0 { return @restart() }
  while @moves.size > clock { _ = @take_back_move() }
  true
}

// A move and then Undo give back the very position that the move was made from.
pub fn undo_cancels_a_move(trip: Trip, move: Move) -> Bool {
  claim result

  var later = trip
  if later.play(move) { _ = later.undo() }
  later.scene.ride == trip.scene.ride and later.earlier == trip.earlier
}

// Whichever way an unfinished ride is cleared, and however often it's then restarted, one Undo
// gives back every move and the position.
pub fn undo_cancels_clearing(trip: Trip, is_from_review: Bool, restarts: Size) -> Bool {
  require not trip.moves.is_empty() and not trip.is_delivered()
  claim result

  var later = trip
  _ = if is_from_review { later.ride_from(0) } else { later.restart() }
  for _ in 0..restarts {
    invariant later.job == trip.job and later.dropped == trip.moves

    _ = later.restart()
  }

  later.undo() and later.moves == trip.moves and later.scene.ride == trip.scene.ride
}
