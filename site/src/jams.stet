// Makes up rounds. A jam is named by a number, and the same number gives everyone the same round.
import random { Rng }
import ./ride { Ride }
import ./round { Round }
import ./scout
import ./solver
import ./streets { Streets }
import ./town_plan { plan_streets }
import ./traffic { Move, Taxi, Traffic }

const taxi_percent = 80
const settling_turns = 3
const shortest_par = 20
const slack = 5

// A street that takes more positions than this to solve is dropped.
const search_effort = 4000

// Most attempts at a jam make a poor puzzle, or none. The jam is the first that doesn't.
pub fn attempt_jam(number: Int, attempt: Int) -> Round? {
  var rng = random.stream(number, attempt)
  jam = try fill_with_taxis(plan_streets(edit rng), edit rng)
  survey = try scout.survey(jam, edit rng)
  if survey.moves < shortest_par { return none }

  // The scout's route is seldom the shortest, which is needed for par.
  traffic = try Traffic.of(survey.streets, jam.rider, jam.taxis)
  answer = solver.solve(Ride(traffic, _ => survey.moves), search_effort)
  some(:route(route)) = answer else return none
  if not is_worth_riding(route) { return none }
  Round.of(traffic, route, slack)
}

fn fill_with_taxis(take streets: Streets, edit rng: Rng) -> Traffic? {
  var taxis = List<Taxi>()
  for spot in streets.spots() {
    if streets.ground(spot) is :lane(heading) and rng.below(100) < taxi_percent {
      taxis.push(Taxi { spot, heading })
    }
  }

  // The rider takes the place of one of them.
  rng.shuffle(edit taxis)
  rider = try taxis.pop()
  var traffic = try Traffic.of(streets, rider.spot, taxis)

  // The crossings start empty, so a few turns are needed before it looks like gridlock.
  for _ in 0..settling_turns { traffic = try traffic.after(:wait) }
  traffic
}

// A good route has to wait for the traffic now and then, but is mostly on the move.
fn is_worth_riding(route: [Move]) -> Bool {
  route.size >= shortest_par and 3 <= route.count(move => move == :wait) <= route.size / 3
}
