// The buttons for riding, and for taking a move back.
import icons { Icon }
import widgets/shortcuts { KeyCaps }
import ../game
import ../review
import ../traffic { Move }

pub view Controls() {
  <div class="controls">
    <div class="pad" role="group" aria-label="Ride">
      <PadButton move={:go(:north)} label="Up"><Icon name={icons.arrow_up}/></PadButton>
      <PadButton move={:go(:west)} label="Left"><Icon name={icons.arrow_left}/></PadButton>
      <PadButton move={:wait} label="Wait">"Wait"</PadButton>
      <PadButton move={:go(:east)} label="Right"><Icon name={icons.arrow_right}/></PadButton>
      <PadButton move={:go(:south)} label="Down"><Icon name={icons.arrow_down}/></PadButton>
    </div>
    <div class="tools">
      <button aria-label="Undo" disabled={not game.can_undo} on.click={game.undo()}>
        <Icon name={icons.undo_2}/>"Undo"<KeyCaps keys="z"/>
      </button>
      <button aria-label="Restart" disabled={not game.has_moved} on.click={game.restart()}>
        <Icon name={icons.rotate_ccw}/>"Restart"<KeyCaps keys="r"/>
      </button>
      <button
        aria-label="Hint"
        disabled={game.ride.status() != :riding or game.is_watching}
        on.click={game.ask_for_hint()}
      >
        <Icon name={icons.lightbulb}/>"Hint"<KeyCaps keys="h"/>
      </button>
      <button on.click={game.toggle_watching()}>
        if game.is_watching {
          <Icon name={icons.square}/>
          "Stop"
        } else {
          <Icon name={icons.play}/>
          "Show route"
        }
      </button>
      <button aria-label="Review" disabled={not game.has_moved} on.click={review.open_own()}>
        <Icon name={icons.search}/>"Review"<KeyCaps keys="v"/>
      </button>
    </div>
  </div>
}

// A blocked move's button stays enabled, so that it keeps the focus and can say what's in the way.
view PadButton(move: Move, label: Str, children: view()) {
  <button
    class={if move is :go(heading) { heading.name } else { "wait" }}
    class.open={game.ride.status() == :riding and game.ride.traffic.allows(move)}
    class.hinted={game.hinted == move}
    aria-label={label}
    on.click={game.play(move)}
  >
    children()
  </button>
}
