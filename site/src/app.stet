import widgets/toasts
import ./commands
import ./dispatch
import ./game
import ./kept_rides
import ./panels/briefing { Briefing }
import ./panels/commentary { Commentary }
import ./panels/controls { Controls }
import ./panels/orders { Orders }
import ./panels/outcome { Outcome }
import ./panels/review_controls { ReviewControls }
import ./panels/top_bar { TopBar }
import ./picture/board { Board }
import ./picture/legend { Legend }
import ./review
import ./scores
import ./sound { Speaker }
import ./speaker { WebSpeaker }
import ./trip

with Speaker = WebSpeaker {}

// Only these three save anything. `record` takes only a delivered trip, and only on a move.
claim never uses Storage.set except [scores.record, kept_rides.save, sound.toggle]
claim never uses scores.record except [game.play]

// The kept ride only changes with a move, Undo, Rewind, a restart or "Ride from here".
claim never uses kept_rides.save except [
  game.play,
  game.undo,
  game.rewind,
  game.restart,
  game.ride_from,
]

// Only a key, a button or a tap on the map makes a move. Which keys do is only tested.
claim never uses trip.Trip.play except [game.play, trip.Trip.resumed]
claim never uses game.play except [commands.press, controls.PadButton, StreetMap]

// Only a move, or a try at one, makes a noise.
claim never uses sound.play except [game.play]

// Moves are only made again when their round is opened, or a restart is undone.
claim never uses trip.Trip.resumed except [game.open, game.undo]

// Only Undo, Rewind and "Ride from here" take moves back, and only Restart and "Ride from here"
// restart a trip.
claim never uses trip.Trip.take_back_move except [game.undo, game.rewind, game.ride_from]
claim never uses trip.Trip.restart except [game.restart, game.ride_from]

// Only a review's button rides from an earlier position.
claim never uses game.ride_from except [review.ride_from_here]
claim never uses review.ride_from_here except [review_controls.RideFromHere]

view Page() {
  live ride = review.scene?.ride else game.ride

  <div class="page dark" on.keydown={if not dispatch.is_planning { commands.press(event) }}>
    <TopBar/>
    <main class.planning={dispatch.is_planning}>
      <Briefing moves={@ride.clock}/>
      <div class="tickets"><Orders ride={@ride}/></div>
      <div class="stage">
        <div class="map">
          if review.scene is some(scene) {
            <div class="reviewed">
              <Board scene={scene} hinted={review.better} path={review.path}/>
            </div>
          } else {
            <StreetMap/>
            <Outcome/>
          }
        </div>
        <Commentary/>
      </div>
      <div class="buttons">
        if review.is_open { <ReviewControls/> } else { <Controls/> }
      </div>
      <div class="key"><Legend has_path={review.is_open}/></div>
    </main>
    <toasts.ToastList/>
  </div>
}

view StreetMap() {
  <Board scene={game.scene} hinted={game.hinted} on.move={game.play(value)}/>
}
