// Reads and writes a street as text, for the rounds and the tests. Kept rides are routes.
//
// Each square is two characters. The first is its ground: # for a building, . for an alley, 1 to 3
// for a doorway, an arrow for a lane, or N, E, S or W for a crossing where that heading has
// priority. The second is who's there: @ for the rider, an arrow for a taxi, and otherwise . or #.
//
// A route has an arrow for each move, and a . for each wait. A link spells those with letters.
import ./streets { Dish, Ground, Heading, Spot, Streets }
import ./traffic { Move, Taxi, Traffic, all_moves }

const arrows = "^>v<"
const compass = "NESW"
const door_numbers = "123"

// These are the ways to write a route. The headings go clockwise from north.
pub table Spelling | headings: Str | wait: u8 {
  arrows           | "^>v<"        | '.'
  link             | "urdl"        | 'w'
}

pub fn read_traffic(text: Str) -> Traffic? {
  var rows = List<List<Ground>>(), taxis = List<Taxi>(), riders = List<Spot>()
  for y, line in text.lines() {
    var row = List<Ground>()
    for x, square in line.words().list() {
      [ground, occupant] = square.bytes else return none
      row.push(try read_ground(ground))
      spot = Spot { x, y }
      if occupant == '@' { riders.push(spot) }
      if read_arrow(occupant) is some(heading) { taxis.push(Taxi { spot, heading }) }
    }

    rows.push(row)
  }

  width = (try rows.first()).size
  [rider] = riders else return none
  if rows.any(row => row.size != width) { return none }
  Traffic.of(Streets { width, rows }, rider, taxis)
}

fn read_ground(letter: u8) -> Ground? {
  if read_arrow(letter) is some(arrow) { return :lane(arrow) }
  if compass.bytes.find(letter) is some(i) { return :crossing(Heading.all[i]) }
  if door_numbers.bytes.find(letter) is some(i) { return :doorway(Dish.all[i]) }
  match letter {
    '#' => :building
    '.' => :alley
    else => none
  }
}

fn read_arrow(letter: u8) -> Heading? { Heading.all[try arrows.bytes.find(letter)] }

pub fn read_route(text: Str, spelling: Spelling = :arrows) -> List<Move>? {
  spec letters = if spelling == :arrows { "^>v<." } else { "udlrw" }
  claim (result is not none) == every letter in text.bytes { letters.bytes.has(letter) }
  claim if result is some(route) { route.map(move => move_letter(spelling, move)) == text.bytes }

  var route = List<Move>()
  for letter in text.bytes {
    route.push(try all_moves.first_where(move => move_letter(spelling, move) == letter))
  }

  route
}

pub fn write_route(route: [Move], spelling: Spelling = :arrows) -> Text {
  claim read_route(result, spelling: spelling) == some(route)

  var text = ""
  for move in route { text.push(move_letter(spelling, move)) }

  text
}

pub fn write_traffic(traffic: Traffic) -> Text {
  squares = traffic.streets.spots().map(spot => write_square(traffic, spot))
  squares.chunks(traffic.streets.width).map(row => row.join(" ")).join("\n")
}

fn write_square(traffic: Traffic, spot: Spot) -> Text {
  ground = traffic.streets.ground(spot)
  occupant: u8 = match traffic.taxis.first_where(taxi => taxi.spot == spot) {
    some(taxi) => arrows[Int(taxi.heading)]
    none => if spot == traffic.rider { '@' } else if ground is :building { '#' } else { '.' }
  }

  "{Char(ground_letter(ground))}{Char(occupant)}"
}

fn ground_letter(ground: Ground) -> u8 {
  match ground {
    :building => '#'
    :alley => '.'
    :doorway(dish) => door_numbers[Int(dish)]
    :lane(arrow) => arrows[Int(arrow)]
    :crossing(priority) => compass[Int(priority)]
  }
}

fn move_letter(spelling: Spelling, move: Move) -> u8 {
  if move is :go(heading) { spelling.headings[Int(heading)] } else { spelling.wait }
}
