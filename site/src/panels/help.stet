// The rules and the keys.
import widgets/shortcuts
import ../commands { commands }
import ../round { near_par }
import ./modal { Modal }

pub view Help(on.close) {
  <Modal title="How to play" on.close={on.close()}>
    <div class="help">
      <ol>
        <li>
          <strong>"Reach three doorways, in any order."</strong>
          " Each one shows how many moves are left before its food goes cold."
        </li>
        <li>
          <strong>"Ride into an empty square, or wait."</strong>
          " You can go against the arrows, down alleys and through tunnels."
        </li>
        <li>
          <strong>"Then every taxi with room ahead creeps one square."</strong>
          " They all look at once, so a gap moves back by one taxi each turn."
        </li>
        <li>
          <strong>"The green lane wins a crossing."</strong>
          " Stand in its way, and the street at the red line gets to go."
        </li>
        <li>
          <strong>"Every round can be won."</strong>
          " Finish on par for three stars, or within {near_par} moves of it for two."
        </li>
      </ol>
      <div>
        <shortcuts.Sheet commands={commands}/>
        <p>
          "W, A, S and D ride too. Or tap a square beside the rider, and tap the rider to wait. Since Space waits, press a button with Enter."
        </p>
        <p>
          "A review says what each move cost. Left and Right step through it, and Escape closes it."
        </p>
      </div>
    </div>
  </Modal>
}
