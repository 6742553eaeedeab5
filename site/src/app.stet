import ./levels { levels }
import ./picture/board { Board }

view Page() {
  <main>
    <h1>"Ride the Gap"</h1>
    <Board ride={levels[0].round().start}/>
  </main>
}
