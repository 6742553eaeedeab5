// Says what each move of a ride cost. A position's finish is the earliest move on which the ride
// can still be won, and a move costs as much as it delays that.
import ./replay { Replay }
import ./solver { Search }
import ./traffic { Move }

// `better` is the move that a hint gives in its place.
pub type Verdict = free | costly(moves: Int, better: Move) | losing(better: Move) | late

pub fn Verdict.better(self) -> Move? {
  if self is :costly(_, move) | :losing(move) { move } else { none }
}

// Judging is done a piece at a time, like the searches that it's made of. `routes` has the fastest
// route from each position so far, and `search` is looking for the next.
pub type Judge { pub readonly replay: Replay, routes: List<List<Move>>, search: Search }

pub fn Judge.new(take replay: Replay) -> Judge {
  search = Search(replay.ride(0))
  Judge { replay, routes: [], search }
}

// Tries up to `effort` more positions. Returns a verdict for each move, or none if it can't yet.
pub fn Judge.advance(edit self, effort: Size) -> List<Verdict>? {
  :route(found) = try @search.advance(effort) else return verdicts(@replay, @routes)
  var route = found
  while @routes.size < @replay.moves.size {
    move = @replay.moves[@routes.size]
    @routes.push(route)
    if move != route[0] {
      @search = Search(@replay.ride(@routes.size))
      return none
    }

    // The rider kept to the route, so a new search would only find the rest of it.
    _ = route.remove(0)
  }

  verdicts(@replay, @routes + [route])
}

// The routes stop short of the first position that has no finish.
fn verdicts(replay: Replay, routes: [List<Move>]) -> List<Verdict> {
  List.filled_by(replay.moves.size, i => {
    before = routes.get(i) else return :late
    after = routes.get(i + 1) else return :losing(before[0])
    cost = 1 + after.size - before.size
    if cost == 0 { :free } else { :costly(cost, before[0]) }
  })
}

// Returns how many moves came before the first costly or losing one, or 0 if there's none.
pub fn before_first_slip(all: [Verdict]) -> Int {
  all.find_where(verdict => verdict.better() is not none) else 0
}
