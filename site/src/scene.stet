// What the map shows: a ride, and enough of its past to animate the last move.
import ./ride { Ride }
import ./streets { Heading }

pub type Scene { pub readonly ride: Ride, pub readonly before: Ride, pub readonly facing: Heading }

// Nothing is in motion, and the rider faces along the lane.
pub fn Scene.still(ride: Ride) -> Scene {
  ground = ride.traffic.streets.ground(ride.traffic.rider)
  Scene { ride, before: ride, facing: if ground is :lane(arrow) { arrow } else { :east } }
}

// `next` is one move later than this scene's ride, or one move earlier.
pub fn Scene.then(self, next: Ride) -> Scene {
  (from, to) = (@ride.traffic.rider, next.traffic.rider)
  way = Heading.all.first_where(heading => next.traffic.streets.next(from, heading) == to)
  facing = if next.clock > @ride.clock { way } else { way?.opposite() }
  Scene { ride: next, before: copy @ride, facing: facing else @facing }
}

pub fn Scene.is_rewinding(self) -> Bool { @before.clock > @ride.clock }
