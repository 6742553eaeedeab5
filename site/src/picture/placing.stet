// Where things go in the picture. Each is drawn round the origin and facing east, and is then put
// in its place by a transform.
import ../streets { Heading, Spot }

pub const square = 100

// The room round the map, where the tunnel mouths are.
pub const margin = 26

pub fn at(spot: Spot) -> Text { "translate({spot.x * square} {spot.y * square})" }

pub fn facing(heading: Heading) -> Text { "rotate({Heading.east.turns_to(heading) * 90})" }

// Returns the square beside this one, which unlike `Streets.next` may be off the map.
pub fn beside(spot: Spot, heading: Heading) -> Spot {
  Spot { x: spot.x + heading.dx, y: spot.y + heading.dy }
}
