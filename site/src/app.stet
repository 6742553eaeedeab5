import ./commands
import ./dispatch
import ./game
import ./panels/briefing { Briefing }
import ./panels/commentary { Commentary }
import ./panels/controls { Controls }
import ./panels/orders { Orders }
import ./panels/outcome { Outcome }
import ./panels/top_bar { TopBar }
import ./picture/board { Board }
import ./picture/legend { Legend }
import ./sound { Speaker }
import ./speaker { WebSpeaker }

with Speaker = WebSpeaker {}

view Page() {
  <div class="page dark" on.keydown={if not dispatch.is_planning { commands.press(event) }}>
    <TopBar/>
    <main class.planning={dispatch.is_planning}>
      <Briefing/>
      <div class="tickets"><Orders ride={game.ride}/></div>
      <div class="stage">
        <div class="map">
          <Board scene={game.scene} hinted={game.hinted} on.move={game.play(value)}/>
          <Outcome/>
        </div>
        <Commentary/>
      </div>
      <div class="buttons"><Controls/></div>
      <div class="key"><Legend/></div>
    </main>
  </div>
}
