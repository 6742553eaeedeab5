import ./notation
import ./streets { Dish, Heading, Spot, Streets }
import ./traffic { Move, Traffic }

pub type LevelNumber = Int where 1 <= it <= 12

pub fn street(text: Str) -> Traffic { notation.read_traffic(text) else panic("not a street") }

pub fn moves(text: Str) -> List<Move> { notation.read_route(text) else panic("not a route") }

// An empty street, where the route "^v>>^v>>^" delivers at moves 1, 5 and 9.
pub fn three_doors() -> Traffic {
  street("1. ## 2. ## 3. ##\n>@ >. >. >. >. ##\n## ## ## ## ## ##")
}

// The headings in which traffic can arrive at a square.
fn feeders(streets: Streets, spot: Spot) -> List<Heading> {
  Heading.all.filter(heading => {
    var from = streets.next(spot, heading.opposite())
    while streets.ground(from) is :crossing(_) and from != spot {
      from = streets.next(from, heading.opposite())
    }

    streets.ground(from) == :lane(heading)
  })
}

// Lanes meet only at crossings, each crossing marks one of its two lanes, no lane ends, and each
// dish has one doorway, with one way in.
pub fn expect_sound_map(streets: Streets) {
  for spot in streets.spots() {
    arriving = feeders(streets, spot)
    match streets.ground(spot) {
      :lane(arrow) => {
        expect arriving.size == 1 and streets.ground(streets.next(spot, arrow)).is_road()
      }
      :crossing(priority) => {
        expect arriving.size == 2 and arriving.has(priority)

        // Taxis go straight over, so there has to be road beyond.
        expect arriving.all(heading => streets.ground(streets.next(spot, heading)).is_road())
      }
      :doorway(_) => {
        expect Heading.all.count(way => streets.ground(streets.next(spot, way)) is not :building)
          == 1
      }
      else => continue
    }
  }

  for dish in Dish.all {
    expect streets.spots().count(spot => streets.ground(spot) == :doorway(dish)) == 1
  }
}

// Each taxi's arrow is that of a lane which it's in.
pub fn expect_taxis_in_lane(traffic: Traffic) {
  for taxi in traffic.taxis {
    match traffic.streets.ground(taxi.spot) {
      :lane(arrow) => expect taxi.heading == arrow
      else => expect feeders(traffic.streets, taxi.spot).has(taxi.heading)
    }
  }
}
