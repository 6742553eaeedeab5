import icons { Icon }
import ./commands
import ./dispatch
import ./game
import ./panels/briefing { Briefing }
import ./panels/commentary { Commentary }
import ./panels/controls { Controls }
import ./panels/orders { Orders }
import ./panels/outcome { Outcome }
import ./panels/picker { Picker }
import ./picture/board { Board }

view Page() {
  var is_picking = false

  <div class="page dark" on.keydown={if not dispatch.is_planning { commands.press(event) }}>
    <header>
      <h1>"Ride the " <em>"Gap"</em></h1>
      <button class="ghost" on.click={@is_picking = true}><Icon name={icons.map}/>"Rounds"</button>
    </header>
    <main class.planning={dispatch.is_planning}>
      <Briefing/>
      <div class="tickets"><Orders ride={game.ride}/></div>
      <div class="stage">
        <div class="map">
          <Board scene={game.scene} hinted={game.hinted} on.move={game.play(value)}/>
          <Outcome/>
        </div>
        <Commentary/>
      </div>
      <div class="buttons"><Controls/></div>
    </main>
    if @is_picking { <Picker on.close={@is_picking = false}/> }
  </div>
}
