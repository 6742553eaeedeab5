// The title, and the buttons that aren't about the ride.
import icons { Icon }
import ../sound
import ./help { Help }
import ./picker { Picker }

type Popup = rounds | help

pub view TopBar() {
  var popup: Popup? = none

  <header>
    <h1>"Ride the " <em>"Gap"</em></h1>
    <button class="ghost" on.click={@popup = :rounds}><Icon name={icons.map}/>"Rounds"</button>
    <button class="ghost" aria-label="How to play" on.click={@popup = :help}>
      <Icon name={icons.circle_question_mark}/><span class="wide-only">"How to play"</span>
    </button>
    <button
      class="ghost icon"
      aria-label={if sound.is_muted { "Turn sound on" } else { "Turn sound off" }}
      on.click={sound.toggle()}
    >
      <Icon name={if sound.is_muted { icons.volume_x } else { icons.volume_2 }}/>
    </button>
  </header>
  match @popup {
    some(:rounds) => <Picker on.close={@popup = none}/>
    some(:help) => <Help on.close={@popup = none}/>
    none => return
  }
}
