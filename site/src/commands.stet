// The keyboard. The same list feeds the keys and the help sheet.
import widgets/shortcuts { Command }
import ./dispatch
import ./game
import ./review
import ./traffic { Move }
import ./trip { Trip }

pub type Action = play(Move) | undo | restart | hint | review

type ReviewAction = earlier | later | close

pub const commands: List<Command<Action>> = [
  Command { id: :play(:go(:north)), label: "Ride up", keys: "up" },
  Command { id: :play(:go(:south)), label: "Ride down", keys: "down" },
  Command { id: :play(:go(:west)), label: "Ride left", keys: "left" },
  Command { id: :play(:go(:east)), label: "Ride right", keys: "right" },
  Command { id: :play(:wait), label: "Wait", keys: "space" },
  Command { id: :undo, label: "Undo", keys: "z" },
  Command { id: :restart, label: "Restart", keys: "r" },
  Command { id: :hint, label: "Hint", keys: "h" },
  Command { id: :review, label: "Review", keys: "v" },
]

// These work too, but would only clutter the help sheet.
const aliases: List<Command<Action>> = [
  Command { id: :play(:go(:north)), label: "Ride up", keys: "w" },
  Command { id: :play(:go(:south)), label: "Ride down", keys: "s" },
  Command { id: :play(:go(:west)), label: "Ride left", keys: "a" },
  Command { id: :play(:go(:east)), label: "Ride right", keys: "d" },
  Command { id: :undo, label: "Undo", keys: "mod+z" },
]

const review_commands: List<Command<ReviewAction>> = [
  Command { id: :earlier, label: "Earlier", keys: "left" },
  Command { id: :later, label: "Later", keys: "right" },
  Command { id: :close, label: "Close", keys: "v" },
  Command { id: :close, label: "Close", keys: "escape" },
]

var listener = shortcuts.Listener()

pub fn press(key: KeyEvent) {
  if review.is_open { return press_in_review(key) }
  action = @listener.press(key, commands + aliases) else return

  // A key that's held down a little too long shouldn't use up the clock.
  if key.repeat and action != :undo { return }
  match action {
    :play(move) => game.play(move)
    :undo => game.undo()
    :restart => game.restart()
    :hint => game.ask_for_hint()
    :review => review.open_own()
  }
}

fn press_in_review(key: KeyEvent) {
  // No key changes the player's ride, or saves anything.
  claim never uses Trip.play
  claim never uses Trip.take_back_move
  claim never uses Trip.restart
  claim never uses Storage.set

  match @listener.press(key, review_commands) {
    some(:earlier) => review.step(-1)
    some(:later) => review.step(1)
    some(:close) => if not key.repeat { dispatch.leave_review() }

    // The riding keys are still kept from the browser, or Space would press a button.
    none => _ = @listener.press(key, commands + aliases)
  }
}
