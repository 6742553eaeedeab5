// The road surface and its markings.
import ../streets { Heading, Spot, Streets }
import ./placing { at, beside, facing, margin, square }

pub view Roads(streets: Streets) {
  live roads = trace(streets, road_links(streets))
  live alleys = trace(streets, alley_links(streets))

  // An alley cuts through the curb, and the asphalt covers its end.
  <path class="curb" d={@roads}/>
  <path class="alley" d={@alleys}/>
  <path class="alley-dots" d={@alleys}/>
  <path class="asphalt" d={@roads}/>
  for spot in streets.spots() key spot {
    match streets.ground(spot) {
      :lane(arrow) => <Lane streets={streets} spot={spot} arrow={arrow}/>
      :crossing(priority) => <Crossing streets={streets} spot={spot} priority={priority}/>
      else => continue
    }
  }
}

view Lane(streets: Streets, spot: Spot, arrow: Heading) {
  <g class="lane" transform={at(spot)}>
    <path class="lane-arrow" transform={facing(arrow)} d="M-7 -13l13 13l-13 13"/>
    for side in [Heading.east, Heading.south] {
      if streets.ground(beside(spot, side)) is :lane(_) and not is_joined(streets, spot, side) {
        <path class="lane-line" transform={facing(side)} d="M50 -36v22m0 28v22"/>
      }
    }
  </g>
}

// The lane with priority has a green arrow under it, and the other has a red line to wait at.
view Crossing(streets: Streets, spot: Spot, priority: Heading) {
  <g class="crossing" transform={at(spot)}>
    <g class="priority" transform={facing(priority)}><PriorityMark/></g>
    for heading in Heading.all {
      if heading != priority and flows(streets, streets.next(spot, heading.opposite()), heading) {
        <path class="give-way" transform={facing(heading)} d="M-53 -38v76"/>
      }
    }
  </g>
}

pub view PriorityMark() {
  <path class="carpet" d="M-48 -40h72l24 40l-24 40h-72z"/>
  <path class="carpet-arrow" d="M-24 0h44m-15 -16l16 16l-16 16"/>
}

// The rider's path is wider than a taxi, so it shows under those that have since rolled onto it.
pub view Trail(streets: Streets, path: [(Spot, Heading)]) {
  <path class="trail" d={trace(streets, path)}/>
}

pub view TrailMark() { <path class="trail-mark" d="M-55 0h110"/> }

// These are drawn over the taxis, which drive into one and come out of the one opposite.
pub view Tunnels(streets: Streets) {
  for (spot, heading) in road_links(streets) key (spot, heading) {
    if streets.next(spot, heading) != beside(spot, heading) {
      <Tunnel spot={spot} side={heading}/>
      <Tunnel spot={streets.next(spot, heading)} side={heading.opposite()}/>
    }
  }
}

view Tunnel(spot: Spot, side: Heading) {
  <g class="tunnel" transform="{at(spot)} {facing(side)}">
    <rect class="tunnel-dark" x="50" y="-52" width={margin + 1} height="104"/>
    <path class="tunnel-lights" d="M56 -44v88"/>
  </g>
}

// Says whether taxis leave this square in this heading.
fn flows(streets: Streets, spot: Spot, heading: Heading) -> Bool {
  var from = spot
  for _ in 0..max(streets.width, streets.height()) {
    if streets.ground(from) is not :crossing(_) { break }
    from = streets.next(from, heading.opposite())
  }

  streets.ground(from) == :lane(heading)
}

fn is_joined(streets: Streets, spot: Spot, side: Heading) -> Bool {
  flows(streets, spot, side) or flows(streets, beside(spot, side), side.opposite())
}

fn road_links(streets: Streets) -> List<(Spot, Heading)> {
  links(streets, (spot, heading) => flows(streets, spot, heading))
}

fn alley_links(streets: Streets) -> List<(Spot, Heading)> {
  links(streets, (spot, heading) => {
    streets.ground(spot) is :alley and streets.ground(beside(spot, heading)) is not :building
  })
}

fn links(streets: Streets, is_link: fn(Spot, Heading) -> Bool) -> List<(Spot, Heading)> {
  var found = List<(Spot, Heading)>()
  for spot in streets.spots() {
    for heading in Heading.all {
      if is_link(spot, heading) { found.push((spot, heading)) }
    }
  }

  found
}

// Returns a path with a stroke along each link. One that leaves the map is drawn at both edges.
fn trace(streets: Streets, joined: [(Spot, Heading)]) -> Text {
  joined
    .map(((spot, heading)) => {
      stroke(spot, heading) + stroke(streets.next(spot, heading), heading.opposite())
    })
    .join("")
}

fn stroke(from: Spot, heading: Heading) -> Text {
  "M{from.x * square} {from.y * square}l{heading.dx * square} {heading.dy * square}"
}
