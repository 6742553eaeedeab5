// How the rider and the taxis move. Nothing here knows about the clock or the food.
import ./streets { Heading, Spot, Streets }

// The heading is the arrow on the taxi's roof.
pub data Taxi { spot: Spot, heading: Heading }

pub type Move = wait | go(Heading)

pub const all_moves: List<Move> = [:wait, :go(:north), :go(:east), :go(:south), :go(:west)]

// A snapshot of the street. A taxi keeps its place in the list from one snapshot to the next.
pub type Traffic {
  pub readonly streets: Frozen<Streets>,
  pub readonly rider: Spot,
  pub readonly taxis: List<Taxi>,
}
  // Nothing ever overlaps the rider or another vehicle.
  claim every taxi in @taxis { taxi.spot != @rider }
  claim every i in 0..@taxis.size {
    every j in 0..@taxis.size { i == j or @taxis[i].spot != @taxis[j].spot }
  }
  // Taxis stay on the road, and the rider stays out of the walls.
  claim every taxi in @taxis { @streets.ground(taxi.spot).is_road() }
  claim @streets.ground(@rider) is not :building

// Returns none if anyone would start in a wall or on top of someone else.
pub fn Traffic.of(take streets: Streets, rider: Spot, taxis: [Taxi]) -> Traffic? {
  claim if result is some(made) {
    made.streets == Frozen.of(streets) and made.rider == rider and made.taxis == taxis
  }

  claim (result is none)
    == (streets.ground(rider) == :building or any i, taxi in taxis {
      taxi.spot == rider
        or not streets.ground(taxi.spot).is_road()
        or any j in 0..i { taxis[j].spot == taxi.spot }
    })

  if streets.ground(rider) is :building { return none }
  for i, taxi in taxis {
    if taxi.spot == rider or not streets.ground(taxi.spot).is_road() { return none }
    if taxis[..i].any(earlier => earlier.spot == taxi.spot) { return none }
  }

  Traffic { streets: Frozen.of(streets), rider, taxis: copy taxis }
}

pub fn Traffic.has_taxi(self, spot: Spot) -> Bool {
  claim result == any taxi in @taxis { taxi.spot == spot }

  @taxis.any(taxi => taxi.spot == spot)
}

// A gap is a square of road with nobody in it.
pub fn Traffic.is_gap(self, spot: Spot) -> Bool {
  claim result
    == (@streets.ground(spot) is :lane(_) | :crossing(_)
      and spot != @rider
      and every taxi in @taxis { taxi.spot != spot })

  @streets.ground(spot).is_road() and spot != @rider and not @has_taxi(spot)
}

// Returns the square that a taxi's arrow points to.
pub fn Traffic.ahead(self, taxi: Taxi) -> Spot {
  claim if @streets.is_on_map(taxi.spot) { @streets.is_step(taxi.spot, taxi.heading, result) }

  @streets.next(taxi.spot, taxi.heading)
}

// Returns the square that a move aims at, whether or not it's free.
pub fn Traffic.target(self, move: Move) -> Spot {
  match move {
    :wait => @rider
    :go(heading) => @streets.next(@rider, heading)
  }
}

// The rider may go any way, even against the arrows, but only into an empty square.
pub fn Traffic.allows(self, move: Move) -> Bool {
  // The rider is never left with nothing to do.
  claim if move == :wait { result and @target(move) == @rider }
  claim if move is :go(heading) {
    square = @streets.next(@rider, heading)
    is_empty = every taxi in @taxis { taxi.spot != square }
    @target(move) == square and result == (is_empty and @streets.ground(square) != :building)
  }

  target = @target(move)
  @streets.ground(target) is not :building and not @has_taxi(target)
}

pub fn Traffic.is_rider_boxed_in(self) -> Bool {
  claim result == every heading: Heading { not @allows(:go(heading)) }

  Heading.all.all(way => not @allows(:go(way)))
}

// Plays one turn: the rider moves, and then the taxis creep. It's none if the move is blocked.
pub fn Traffic.after(self, move: Move) -> Traffic? {
  claim (result is none) == not @allows(move)
  claim if result is some(next) {
    @with_rider_moved(move) is some(snapshot) and follows_the_rules(snapshot, next)
  }

  // The streets never change, and the rider goes just where the move says.
  claim if result is some(next) {
    next.streets == @streets and match move {
      :wait => next.rider == @rider
      :go(heading) => @streets.is_step(@rider, heading, next.rider)
    }
  }

  // No taxi is lost, jumps or goes any way but that of its arrow.
  claim if result is some(next) {
    next.taxis.size == @taxis.size and every i, taxi in @taxis {
      next.taxis[i] == taxi or @streets.is_step(taxi.spot, taxi.heading, next.taxis[i].spot)
    }
  }

  (try @with_rider_moved(move)).crept()
}

// Returns the snapshot that the taxis decide from.
pub fn Traffic.with_rider_moved(self, move: Move) -> Traffic? {
  claim if result is some(next) {
    next.rider == @target(move) and next.taxis == @taxis and next.streets == @streets
  }

  if not @allows(move) { return none }
  Traffic { ..copy self, rider: @target(move) }
}

// Every taxi decides from this one snapshot, so a square that's left stays empty for a turn. That's
// what makes a gap travel backward.
fn Traffic.crept(self) -> Traffic {
  claim follows_the_rules(self, result)

  Traffic { ..self, taxis: @taxis.map(taxi => if @will_roll(taxi) { @rolled(taxi) } else { taxi }) }
}

pub fn Traffic.will_roll(self, taxi: Taxi) -> Bool {
  @is_gap(@ahead(taxi)) and not @taxis.any(rival => @gives_way(taxi, rival))
}

// A taxi's lights are on just if it rolls when the rider waits.
pub proof fn will_roll_foretells_a_wait(traffic: Traffic) {
  claim if traffic.after(:wait) is some(next) {
    every i, taxi in traffic.taxis { traffic.will_roll(taxi) == (next.taxis[i].spot != taxi.spot) }
  }
}

fn Traffic.gives_way(self, taxi: Taxi, rival: Taxi) -> Bool {
  square = @ahead(taxi)
  @ahead(rival) == square and @rank(rival, square) < @rank(taxi, square)
}

// The lowest rank gets a contested square. That's the marked heading, and the others follow it
// clockwise, so that there's never a tie.
fn Traffic.rank(self, taxi: Taxi, square: Spot) -> Int {
  match @streets.ground(square) {
    :crossing(marked) | :lane(marked) => marked.turns_to(taxi.heading)
    else => 0
  }
}

// A taxi takes on the arrow of the lane that it enters, and goes straight over a crossing.
fn Traffic.rolled(self, taxi: Taxi) -> Taxi {
  spot = @ahead(taxi)
  Taxi { spot, heading: if @streets.ground(spot) is :lane(arrow) { arrow } else { taxi.heading } }
}

// Returns the unbroken lines of taxis that are waiting for the rider to get out of the way.
pub fn Traffic.held_up(self) -> List<Taxi> {
  claim @are_lined_up(result)

  // No line is cut short.
  claim every taxi in @taxis {
    if @is_taken(@ahead(taxi), result) { result.has(taxi) }
  }

  // None of them can move until the rider does.
  claim every taxi in result { not @will_roll(taxi) }

  var held = List<Taxi>(), blockers = List<Spot>()
  blockers.push(@rider)
  while blockers.pop() is some(blocker) {
    // The blockers are the squares whose lines haven't been followed yet.
    invariant @are_lined_up(held) and @are_taken_once_each(blockers, held)

    // So a taxi has been counted just if it points at a square whose line has been.
    invariant every taxi in @taxis {
      held.has(taxi) == (@is_taken(@ahead(taxi), held) and not blockers.has(@ahead(taxi)))
    }

    for at, taxi in @taxis {
      invariant @are_lined_up(held) and @are_taken_once_each(blockers, held)
      invariant @is_taken(blocker, held) and not blockers.has(blocker)
      invariant every i, other in @taxis {
        square = @ahead(other)
        held.has(other)
          == if square == blocker {
            i < at
          } else {
            @is_taken(square, held) and not blockers.has(square)
          }
      }

      if @ahead(taxi) != blocker { continue }
      held.push(taxi)
      blockers.push(taxi.spot)
    }
  }

  held
}

// Each is a real taxi, is there once, and points at the rider or at one that's nearer the front.
spec fn Traffic.are_lined_up(self, line: [Taxi]) -> Bool {
  every i, taxi in line {
    @taxis.has(taxi) and not line[..i].has(taxi) and @is_taken(@ahead(taxi), line[..i])
  }
}

spec fn Traffic.is_taken(self, square: Spot, line: [Taxi]) -> Bool {
  square == @rider or any taxi in line { taxi.spot == square }
}

spec fn Traffic.are_taken_once_each(self, squares: [Spot], line: [Taxi]) -> Bool {
  every i, square in squares { @is_taken(square, line) and not squares[..i].has(square) }
}

// The brief's rules for the taxis, worded without the code that carries them out.
spec fn follows_the_rules(before: Traffic, after: Traffic) -> Bool {
  after.streets == before.streets
    and after.rider == before.rider
    and after.taxis.size == before.taxis.size
    and every i, taxi in before.taxis {
      stays_or_creeps(before, taxi, after.taxis[i])
        and takes_its_priority(before, taxi, after.taxis[i])
        and leaves_no_room(before, taxi, after)
    }
}

// A taxi stays as it is, or follows its arrow for one square, into one that was already empty. It
// turns only to follow the arrow of that square.
spec fn stays_or_creeps(before: Traffic, taxi: Taxi, later: Taxi) -> Bool {
  ground = before.streets.ground(later.spot)
  is_steered = if ground is :lane(arrow) {
    later.heading == arrow
  } else {
    later.heading == taxi.heading
  }

  later == taxi or (later.spot == before.ahead(taxi) and before.is_gap(later.spot) and is_steered)
}

// A taxi in the marked lane always gets an empty crossing, and goes straight on.
spec fn takes_its_priority(before: Traffic, taxi: Taxi, later: Taxi) -> Bool {
  square = before.ahead(taxi)
  has_priority = before.streets.ground(square) == :crossing(taxi.heading)
  not (has_priority and before.is_gap(square))
    or (later.spot == square and later.heading == taxi.heading)
}

// Any gap that a taxi points at is filled, by that taxi or by a rival.
spec fn leaves_no_room(before: Traffic, taxi: Taxi, after: Traffic) -> Bool {
  not before.is_gap(before.ahead(taxi)) or after.has_taxi(before.ahead(taxi))
}
