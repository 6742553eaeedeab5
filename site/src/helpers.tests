import ./notation
import ./traffic { Move, Traffic }

pub fn street(text: Str) -> Traffic { notation.read_traffic(text) else panic("not a street") }

pub fn moves(text: Str) -> List<Move> { notation.read_route(text) else panic("not a route") }
