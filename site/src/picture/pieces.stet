// The things that move: the gaps, the taxis and the rider.
import ../streets { Heading, Spot, Streets }
import ../traffic { Taxi, Traffic }
import ./placing { at, beside, facing }
import ./vehicles { Cab, Scooter }

// Each piece is keyed by its square, so one that has moved is drawn afresh, and slides in from
// where it was `before`.
pub view Pieces(traffic: Traffic, before: Traffic, rider_heading: Heading) {
  live streets = traffic.streets
  live held = traffic.held_up()

  for spot in @streets.spots() key spot {
    if not traffic.is_gap(spot) { continue }
    <Sliding kind="gap" streets={@streets} from={gap_origin(before, traffic, spot)} to={spot}>
      <GapRing/>
    </Sliding>
  }
  for i, taxi in traffic.taxis key taxi.spot {
    earlier = before.taxis[i]
    <Sliding kind="taxi" streets={@streets} from={earlier.spot} to={taxi.spot}>
      <g transform={facing(taxi.heading)}>
        <g
          class="turned-{earlier.heading.turns_to(taxi.heading)}"
          class.rolling={traffic.will_roll(taxi)}
          class.held={@held.has(taxi)}
        >
          <Cab/>
        </g>
      </g>
    </Sliding>
  }
  <Sliding
    key={traffic.rider}
    kind="rider"
    streets={@streets}
    from={before.rider}
    to={traffic.rider}
  >
    <g transform={facing(rider_heading)}><Scooter/></g>
  </Sliding>
}

pub view GapRing() { <circle class="ring" r="33"/> }

// A gap comes from the square that the taxi which left it has rolled into.
fn gap_origin(before: Traffic, traffic: Traffic, gap: Spot) -> Spot {
  i = before.taxis.find_where(taxi => taxi.spot == gap) else return gap
  traffic.taxis[i].spot
}

// A piece that goes through a tunnel is drawn twice: going into one mouth, and out of the other.
view Sliding(kind: Literal, streets: Streets, from: Spot, to: Spot, children: view()) {
  live way = Heading.all.first_where(heading => from != to and streets.next(from, heading) == to)
  live slide = @way?.name else "nowhere"

  <g class={kind} transform={at(to)}><g class="went-{@slide}">children()</g></g>
  if @way is some(heading) and beside(from, heading) != to {
    <g class="leaving" transform={at(beside(from, heading))}>
      <g class="went-{@slide}">children()</g>
    </g>
  }
}
