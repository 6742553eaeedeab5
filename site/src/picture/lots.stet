// Divides the squares between the streets into buildings and parks. It's only scenery.
import random
import ../streets { Spot, Streets }

pub type Feature = water_tower | skylight | vents | solar_panels | garden | park

pub data Lot { key corner: Spot, width: Int, height: Int, feature: Feature, shade: Int }

const shades = 5

// The larger shapes are tried first.
const shapes: List<(Int, Int)> = [(2, 2), (2, 1), (1, 2), (1, 1)]

// The same map always gets the same lots.
pub fn lots_of(streets: Streets) -> List<Lot> {
  var unused = Set.of(streets.spots().filter(spot => streets.ground(spot) is :building))
  var rng = random.new(unused.size), lots = List<Lot>()
  for corner in streets.spots() {
    (width, height) = shapes[rng.below(3)..].first_where(((across, down)) => {
      covered(corner, across, down).all(spot => unused.has(spot))
    }) else continue

    for spot in covered(corner, width, height) { unused.swap_remove(spot) }
    feature = Feature.all[rng.below(Feature.all.size)]
    lots.push(Lot { corner, width, height, feature, shade: rng.below(shades) })
  }

  lots
}

fn covered(corner: Spot, width: Int, height: Int) -> List<Spot> {
  List.filled_by(width * height, i => Spot { x: corner.x + i % width, y: corner.y + i / width })
}
