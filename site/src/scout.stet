// Chooses a jam's doorways. Doorways that are placed at random can seldom be reached in time, so a
// scout rides ahead through the real traffic, and puts each one as far away as it can get.
import random { Rng }
import ./streets { Dish, Heading, Spot, Streets }
import ./town_plan { is_door_site }
import ./traffic { Traffic, all_moves }

const longest_leg = 11

// The scout keeps only this many of the ways to be on each square, which makes it quick.
const ways_kept = 2

// `moves` is how long the scout took to reach all three doorways.
pub data Survey { streets: Streets, moves: Int }

// The rider is one move from the site of a doorway.
data Approach { traffic: Traffic, way_in: Heading, moves: Int }

pub fn survey(start: Traffic, edit rng: Rng) -> Survey? {
  var traffic = start, streets: Streets = start.streets, moves = 0
  var dishes: List<Dish> = Dish.all
  rng.shuffle(edit dishes)
  for dish in dishes {
    approach = try furthest_site(traffic, edit rng)
    door = streets.next(approach.traffic.rider, approach.way_in)
    streets.rows[door.y][door.x] = :doorway(dish)
    opened = try Traffic.of(copy streets, approach.traffic.rider, approach.traffic.taxis)
    traffic = try opened.after(:go(approach.way_in))
    moves += approach.moves + 1
  }

  Survey { streets, moves }
}

fn furthest_site(start: Traffic, edit rng: Rng) -> Approach? {
  var frontier: List<Traffic> = [start], passed = Set<Spot>(), furthest: Approach? = none
  for moves in 0..longest_leg {
    for traffic in frontier {
      for way_in in Heading.all {
        site = traffic.target(:go(way_in))
        if passed.add(site) and is_door_site(traffic.streets, site) {
          furthest = Approach { traffic, way_in, moves }
        }
      }
    }

    frontier = spread(frontier, edit rng)
  }

  furthest
}

fn spread(frontier: [Traffic], edit rng: Rng) -> List<Traffic> {
  var reached = frontier.flat_map(traffic => all_moves.filter_map(move => traffic.after(move)))
  var ways = Map<Spot, Int>(), kept = List<Traffic>()
  rng.shuffle(edit reached)
  for traffic in take reached {
    edit count = ways.get_or_insert(traffic.rider, 0)
    count += 1
    if count <= ways_kept { kept.push(traffic) }
  }

  kept
}
