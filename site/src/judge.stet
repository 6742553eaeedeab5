// Says what each move of a ride cost. A position's finish is the earliest move on which the ride
// can still be won, and a move costs as much as it delays that.
import ./replay { Replay }
import ./solver { Search }
import ./traffic { Move }

// `better` is the move that a hint gives in its place.
pub type Verdict = free | costly(moves: Int, better: Move) | losing(better: Move) | late

pub fn Verdict.better(self) -> Move? {
  if self is :costly(_, move) | :losing(move) { move } else { none }
}

// Judging is done a piece at a time, like the searches that it's made of. `routes` has the fastest
// route from each position so far, and `search` is looking for the next.
pub type Judge { pub readonly replay: Replay, routes: List<List<Move>>, search: Search }
  claim @routes.size <= @replay.moves.size and @search.start == @replay.ride(@routes.size)
  claim every i, route in @routes { @replay.ride(i).is_won_by(route) }

pub fn Judge.new(take replay: Replay) -> Judge {
  claim result.replay == replay

  search = Search(replay.ride(0))
  Judge { replay, routes: [], search }
}

// Tries up to `effort` more positions. Returns a verdict for each move, or none if it can't yet.
pub fn Judge.advance(edit self, effort: Size) -> List<Verdict>? {
  claim @replay == old @replay
  claim if result is some(all) { adds_up(@replay, all) and gives_no_false_hope(@replay, all) }

  :route(found) = try @search.advance(effort) else return verdicts(@replay, @routes)
  var routes = copy @routes, route = found
  while routes.size < @replay.moves.size {
    invariant routes.size <= @replay.moves.size and @replay.ride(routes.size).is_won_by(route)

    move = @replay.moves[routes.size]
    routes.push(route)
    if move != route[0] {
      @search = Search(@replay.ride(routes.size))
      @routes = routes
      return none
    }

    // The rider kept to the route, so a new search would only find the rest of it.
    _ = route.remove(0)
  }

  verdicts(@replay, routes + [route])
}

// The routes stop short of the first position that has no finish.
fn verdicts(replay: Replay, routes: [List<Move>]) -> List<Verdict> {
  proved require routes.size <= replay.moves.size + 1
  proved require every i, route in routes { replay.ride(i).is_won_by(route) }
  claim adds_up(replay, result) and gives_no_false_hope(replay, result)

  // That the search finds the fastest route is only tested, so these are checked.
  last = replay.moves.size
  if routes.is_empty() or routes[0].size != replay.round.par() { panic("par isn't the finish") }
  if replay.ride(last).status() == :delivered and routes.size <= last {
    panic("the search missed the rider's own route")
  }

  var all = List<Verdict>()
  for i in 0..last {
    invariant all.size == i and every j, verdict in all { follows_from(routes, j, verdict) }
    invariant i >= routes.size or all.sum(cost_of) == i + routes[i].size - routes[0].size
    invariant all.count(is_losing) == if i >= routes.size { 1 } else { 0 }

    all.push(verdict_at(routes, i))
  }

  all
}

fn verdict_at(routes: [List<Move>], i: Size) -> Verdict {
  claim follows_from(routes, i, result)

  before = routes.get(i) else return :late
  after = routes.get(i + 1) else return :losing(before[0])
  cost = 1 + after.size - before.size
  if cost < 0 { panic("the search missed a faster route") }
  if cost == 0 { :free } else { :costly(cost, before[0]) }
}

// The finish of the position after i moves is i, and then the length of its route.
spec fn follows_from(routes: [List<Move>], i: Size, verdict: Verdict) -> Bool {
  match verdict {
    :free => i + 1 < routes.size and i + 1 + routes[i + 1].size == i + routes[i].size
    :costly(delay, better) => i + 1 < routes.size
      and delay > 0
      and i + 1 + routes[i + 1].size == i + routes[i].size + delay
      and routes[i].first() == better
    :losing(better) => i + 1 == routes.size and routes[i].first() == better
    :late => i >= routes.size
  }
}

spec fn is_losing(verdict: Verdict) -> Bool { verdict is :losing(_) }

spec fn adds_up(replay: Replay, all: [Verdict]) -> Bool {
  all.size == replay.moves.size
    and (every i, verdict in all {
      (verdict == :late) == (i > 0 and all[i - 1] is :losing(_) | :late) and cost_of(verdict) >= 0
    })
    and match replay.round.start.after_each(replay.moves)?.status() {
      some(:delivered) => all.sum(cost_of) == replay.moves.size - replay.round.par()
        and every verdict in all { verdict is :free | :costly(_, _) }
      some(:cold) => all.count(is_losing) == 1
      else => true
    }
}

spec fn cost_of(verdict: Verdict) -> Int {
  if verdict is :costly(moves, _) { moves } else { 0 }
}

// The ride can still be won after a move that's called free or costly, and by way of a better one.
spec fn gives_no_false_hope(replay: Replay, all: [Verdict]) -> Bool {
  all.size == replay.moves.size and every i, verdict in all {
    (verdict is :losing(_) | :late or any route: List<Move> { replay.ride(i + 1).is_won_by(route) })
      and if verdict is :costly(_, better) | :losing(better) {
        any route: List<Move> { route.first() == better and replay.ride(i).is_won_by(route) }
      }
  }
}

// Returns how many moves came before the first costly or losing one, or 0 if there's none.
pub fn before_first_slip(all: [Verdict]) -> Int {
  claim every verdict in all[..result] { verdict is :free | :late }
  claim if any verdict in all { verdict is :costly(_, _) | :losing(_) } {
    all[result] is :costly(_, _) | :losing(_)
  } else {
    result == 0
  }

  all.find_where(verdict => verdict.better() is not none) else 0
}
