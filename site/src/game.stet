// The round that's being played, and everything that the player can do to it.
import ./job { Job, level_job }
import ./kept_rides
import ./ride { Ride }
import ./scene { Scene }
import ./scores
import ./solver { Answer, Search }
import ./sound
import ./traffic { Move }
import ./trip { Trip }

// What the line under the map has to say about the last thing that was tried.
pub type Notice =
  | blocked_by_taxi
  | blocked_by_wall
  | hint(move: Move, finish: Int)
  | hopeless
  | rewound(moves: Int)
  | bad_link
  | bad_deadlines

// This many positions take a few milliseconds to search.
pub const search_slice = 200
const route_pace = 600ms

pub var notice: Notice? = none

// The player's own ride is kept while the round's route is being shown in its place.
var trip = Trip(level_job(1))
var demonstration: Scene? = none

pub live job = @trip.job
pub live scene = @demonstration else @trip.scene
pub live is_watching = @demonstration is not none
pub live ride = @scene.ride
pub live moves_made = @trip.moves
pub live has_moved = not @trip.moves.is_empty()
pub live can_undo = @trip.can_undo()
pub live can_undo_restart = not @trip.dropped.is_empty()
pub live hinted: Move? = if @notice is some(:hint(move, _)) { move } else { none }
pub live is_thinking = ask_for_hint.running or rewind.running

pub fn open(take next: Job) {
  // Opening a round is silent, earns no score and saves nothing.
  claim never uses sound.play
  claim never uses scores.record
  claim never uses Storage.set except [interrupt]

  interrupt()
  @trip = kept_rides.load(next)
}

// For when the open round is chosen again. This tab's ride stands, whatever another has saved.
pub fn choose_again() {
  if @trip.is_delivered() { open(@job) } else if @is_watching { interrupt() }
}

// Says what was wrong with the address.
pub fn refuse(reason: Notice) {
  interrupt()
  @notice = reason
}

// While the route is being shown, a move only stops it, since it wasn't meant for the player's
// ride.
pub fn play(move: Move) {
  if @is_watching { return interrupt() }
  if @ride.status() != :riding { return }
  earlier_notice = @notice
  interrupt()
  if not @trip.play(move) { return report_blocked(move, earlier_notice) }
  kept_rides.save(@trip)
  if @trip.is_delivered() { scores.record(@trip) }
  sound.play(cue_for(move, @ride))
}

// Says what's in the way of a move.
fn report_blocked(move: Move, earlier_notice: Notice?) {
  is_taxi = @ride.traffic.has_taxi(@ride.traffic.target(move))
  if is_taxi { sound.play(:horn) }

  // A warning that the ride is lost, with its offer to rewind, matters more than the obstacle.
  if earlier_notice == :hopeless {
    @notice = :hopeless
  } else if not @ride.is_trapped() {
    @notice = if is_taxi { :blocked_by_taxi } else { :blocked_by_wall }
  }
}

fn cue_for(move: Move, after: Ride) -> sound.Cue {
  match after.status() {
    :delivered => :win
    :cold => :cold
    :riding if after.just_delivered() is not none => :delivery
    :riding => if move == :wait { :wait } else { :ride }
  }
}

pub fn undo() {
  if @is_watching { return interrupt() }
  interrupt()
  if @trip.undo() { kept_rides.save(@trip) }
}

// This is "Ride from here", for the position after this many moves.
pub fn ride_from(clock: Size) {
  interrupt()
  if @trip.ride_from(clock) { kept_rides.save(@trip) }
}

pub fn restart() {
  interrupt()
  if @trip.restart() { kept_rides.save(@trip) }
}

// Finds the next move of the fastest route that's left, or says that there's none.
pub action ask_for_hint() {
  skip if running

  // A hint makes no move, takes none back and starts no new ride.
  claim Trip.play never called and Trip.take_back_move never called and Trip.new never called
  claim kept_rides.save never called

  if @ride.status() != :riding or rewind.running or @is_watching { return }
  @notice = none
  @notice = match await think() {
    :route(route) => :hint(route[0], @ride.clock + route.size)
    :no_route => :hopeless
  }
}

// Takes moves back until the deadlines can be met again.
pub action rewind() {
  skip if running

  ask_for_hint.stop()
  @notice = none
  clock = @ride.clock
  while @has_moved and await think() == :no_route {
    if @trip.take_back_move() { kept_rides.save(@trip) }
    await sleep(150ms)
  }

  @notice = :rewound(clock - @ride.clock)
}

pub fn toggle_watching() {
  // Watching makes no move, takes none back and opens no round.
  claim never uses Trip.play
  claim never uses Trip.take_back_move except [interrupt]
  claim never uses open
  claim never uses Trip.restart
  claim never uses Storage.set except [interrupt]

  was_watching = @is_watching
  interrupt()
  if not was_watching { show_route() }
}

// Plays the route that set the deadlines.
action show_route() {
  restart if running

  // The player's ride is never started afresh behind the route.
  claim Trip.new never called

  var shown = Scene.still(@job.round.start)
  @demonstration = shown
  for move in copy @job.round.route {
    await sleep(route_pace)
    shown = shown.then(shown.ride.after(move) else panic("a round's route is never blocked"))
    @demonstration = shown
  }

  await sleep(route_pace * 3)
  @demonstration = none
}

fn think() -> Answer {
  var search = Search(@ride)
  loop {
    if search.advance(search_slice) is some(answer) { return answer }
    await sleep(1ms)
  }
}

// Advice is about one position, so it's dropped as soon as the player does something else.
//
// This takes no move back and saves nothing, yet claims that rule those out have to let it off.
// That's because `never uses` counts any mention of an action, even `rewind.stop()`, as a use of
// all that the action does. So no claim would notice if more were added here.
pub fn interrupt() {
  ask_for_hint.stop()
  rewind.stop()
  show_route.stop()
  @demonstration = none
  @notice = none
}
