// The whole picture of a ride.
import ../scene { Scene }
import ../streets { Heading, Spot }
import ../traffic { Move }
import ./buildings { Buildings }
import ./dishes { Doorway }
import ./pieces { Pieces }
import ./placing { margin, square }
import ./roads { Roads, Trail, Tunnels }
import ./targets { Targets }

pub view Board(scene: Scene, hinted: Move?, path: [(Spot, Heading)] = [], on.move: Move) {
  live ride = scene.ride
  live streets = @ride.traffic.streets
  live edge = -square / 2 - margin
  live width = @streets.width * square + 2 * margin
  live height = @streets.height() * square + 2 * margin

  <svg
    class="board"
    class.rewinding={scene.is_rewinding()}
    viewBox="{@edge} {@edge} {@width} {@height}"
    role="img"
    aria-label="The streets"
  >
    <defs>
      <linearGradient id="beam">
        <stop offset="0" stop-color="#fff2c2" stop-opacity="0.6"/>
        <stop offset="1" stop-color="#fff2c2" stop-opacity="0"/>
      </linearGradient>
    </defs>
    <Roads streets={@streets}/>
    <Buildings streets={@streets}/>
    for spot in @streets.spots() key spot {
      if @streets.ground(spot) is :doorway(dish) {
        <Doorway streets={@streets} spot={spot} order={@ride.order(dish)} clock={@ride.clock}/>
      }
    }
    if not path.is_empty() { <Trail streets={@streets} path={path}/> }
    <Pieces traffic={@ride.traffic} before={scene.before.traffic} rider_heading={scene.facing}/>
    <Tunnels streets={@streets}/>
    if @ride.status() == :riding {
      <Targets traffic={@ride.traffic} hinted={hinted} on.move={on.move(value)}/>
    }
  </svg>
}
