// What takes the place of the riding buttons during a review.
import icons { Icon }
import ../dispatch
import ../review
import ./copy_link { CopyLink }
import ./strip { Strip }

pub view ReviewControls() {
  <section class="review" aria-label="Review of a ride">
    <div class="heading">
      <h3>
        if review.is_shared { "Shared ride" } else { "Your ride" }
      </h3>
      <CopyLink/>
      <button on.click={dispatch.leave_review()}><Icon name={icons.x}/>"Close"</button>
    </div>
    <div class="steps">
      <button disabled={review.clock == 0} on.click={review.step(-1)}>
        <Icon name={icons.arrow_left}/>"Earlier"
      </button>
      <button disabled={review.clock == review.moves.size} on.click={review.step(1)}>
        "Later"<Icon name={icons.arrow_right}/>
      </button>
      if not review.is_shared { <RideFromHere/> }
    </div>
    <Strip/>
  </section>
}

view RideFromHere() {
  <button class="resume" on.click={review.ride_from_here()}>"Ride from here"</button>
}
