import ./notation
import ./traffic { Move, Traffic }

pub fn street(text: Str) -> Traffic { notation.read_traffic(text) else panic("not a street") }

pub fn moves(text: Str) -> List<Move> { notation.read_route(text) else panic("not a route") }

// An empty street, where the route "^v>>^v>>^" delivers at moves 1, 5 and 9.
pub fn three_doors() -> Traffic {
  street("1. ## 2. ## 3. ##\n>@ >. >. >. >. ##\n## ## ## ## ## ##")
}
