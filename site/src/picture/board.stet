// The whole picture of a ride.
import ../ride { Ride }
import ../traffic { Traffic }
import ./buildings { Buildings }
import ./dishes { Doorway }
import ./placing { at, facing, margin, square }
import ./roads { Roads, Tunnels }
import ./vehicles { Cab, Scooter }

pub view Board(ride: Ride) {
  live streets = ride.traffic.streets
  live edge = -square / 2 - margin
  live width = @streets.width * square + 2 * margin
  live height = @streets.height() * square + 2 * margin

  <svg
    class="board"
    viewBox="{@edge} {@edge} {@width} {@height}"
    role="img"
    aria-label="The streets"
  >
    <defs>
      <linearGradient id="beam">
        <stop offset="0" stop-color="#fff2c2" stop-opacity="0.6"/>
        <stop offset="1" stop-color="#fff2c2" stop-opacity="0"/>
      </linearGradient>
    </defs>
    <Roads streets={@streets}/>
    <Buildings streets={@streets}/>
    for spot in @streets.spots() key spot {
      if @streets.ground(spot) is :doorway(dish) {
        <Doorway streets={@streets} spot={spot} order={ride.order(dish)} clock={ride.clock}/>
      }
    }
    <Pieces traffic={ride.traffic}/>
    <Tunnels streets={@streets}/>
  </svg>
}

view Pieces(traffic: Traffic) {
  for spot in traffic.streets.spots() key spot {
    if traffic.is_gap(spot) { <g class="gap" transform={at(spot)}><circle r="33"/></g> }
  }
  for taxi in traffic.taxis key taxi.spot {
    <g class="taxi" class.rolling={traffic.will_roll(taxi)} transform={at(taxi.spot)}>
      <g transform={facing(taxi.heading)}><Cab/></g>
    </g>
  }
  <g class="rider" transform={at(traffic.rider)}><Scooter/></g>
}
