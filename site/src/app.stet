import ./commands
import ./game
import ./levels { levels }
import ./panels/commentary { Commentary }
import ./panels/controls { Controls }
import ./panels/orders { Orders }
import ./panels/outcome { Outcome }
import ./picture/board { Board }

view Page() {
  <div class="page dark" on.keydown={commands.press(event)}>
    <header>
      <h1>"Ride the " <em>"Gap"</em></h1>
    </header>
    <main>
      <Briefing/>
      <div class="tickets"><Orders ride={game.ride}/></div>
      <div class="stage">
        <div class="map">
          <Board scene={game.scene} on.move={game.play(value)}/>
          <Outcome/>
        </div>
        <Commentary/>
      </div>
      <div class="buttons"><Controls/></div>
    </main>
  </div>
}

view Briefing() {
  <div class="title">
    <hgroup>
      <p>"Round 1 of {levels.size}"</p>
      <h2>{levels[0].name}</h2>
    </hgroup>
    <dl class="score">
      <div><dt>"Moves"</dt><dd>"{game.ride.clock}"</dd></div>
      <div><dt>"Par"</dt><dd>"{game.round.par()}"</dd></div>
    </dl>
  </div>
  <p class="tip">{levels[0].tip}</p>
}
