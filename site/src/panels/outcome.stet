// The card that covers the map when a ride is over, or the next one isn't ready.
import ../dispatch
import ../game
import ../job { JobId }
import ../review
import ../round { stars_for }
import ./star_row { StarRow }
import ./wording { dish_name }

const tightening_moves = 2

pub view Outcome() {
  if dispatch.is_planning {
    <div class="veil planning"><p role="status">"Finding a jam…"</p></div>
    return
  }

  if game.is_watching { return }
  match game.ride.status() {
    :riding => return
    :delivered => <div class="veil"><Delivered/></div>
    :cold => <div class="veil"><Cold/></div>
  }
}

view Delivered() {
  live moves = game.ride.clock
  live par = game.job.round.par()
  live tighter = game.job.tightened(tightening_moves)

  <section class="outcome" aria-label="Result">
    <StarRow stars={stars_for(@moves, @par)}/>
    <h2>"All three, still hot!"</h2>
    <p>
      if @moves <= @par {
        "{@moves} moves, and there's no faster way."
      } else {
        "{@moves} moves. It can be done in {@par}."
      }
    </p>
    <div class="row">
      <button on.click={game.restart()}>"Ride again"</button>
      if @tighter is some(job) {
        <button on.click={dispatch.go_to(job.id)}>"Tighter"</button>
      }
      <button on.click={review.open_own()}>"Review"</button>
      if game.job.next_level() is some(number) {
        <button class="primary" autofocus on.click={dispatch.go_to(JobId(:level(number)))}>
          "Next round"
        </button>
      } else {
        <button class="primary" autofocus on.click={dispatch.go_to(JobId(dispatch.random_jam()))}>
          "Random jam"
        </button>
      }
    </div>
  </section>
}

view Cold() {
  live cold = game.ride.orders.filter(order => game.ride.is_cold(order))
  live names = @cold.map(order => dish_name(order.dish).lower_ascii())

  <section class="outcome" aria-label="Result">
    <h2>"The {@names.join(" and the ")} went cold"</h2>
    <p>"Rewind to the last moment when you could still make it, or set off afresh."</p>
    <div class="row">
      <button on.click={game.restart()}>"Try again"</button>
      <button on.click={review.open_own()}>"Review"</button>
      <button class="primary" autofocus on.click={game.rewind()}>"Rewind"</button>
    </div>
  </section>
}
