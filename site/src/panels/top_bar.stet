// The title, and the buttons that open the dialogs.
import icons { Icon }
import ./help { Help }
import ./picker { Picker }

type Popup = rounds | help

pub view TopBar() {
  var popup: Popup? = none

  <header>
    <h1>"Ride the " <em>"Gap"</em></h1>
    <button class="ghost" on.click={@popup = :rounds}><Icon name={icons.map}/>"Rounds"</button>
    <button class="ghost" aria-label="How to play" on.click={@popup = :help}>
      <Icon name={icons.circle_question_mark}/><span class="wide-only">"How to play"</span>
    </button>
  </header>
  match @popup {
    some(:rounds) => <Picker on.close={@popup = none}/>
    some(:help) => <Help on.close={@popup = none}/>
    none => return
  }
}
