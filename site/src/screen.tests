// Reads the page back, and compares it with the plain model.
import test_tabs { BrowserTab, css, open_tab }
import ./helpers { moves }
import ./levels { Level, levels }
import ./model { Cell, Position, arrows }
import ./player { SilentSpeaker, commentary, dues, ride, score }
import ./sound
import ./traffic { Move, all_moves }

with test_tabs, sound.Speaker = SilentSpeaker {}

pub fn start_of(level: Level, tighter_by: Int = 0) -> Position {
  usual = model.start(level.street, moves(level.route), level.slack)
  Position { ..usual, deadlines: usual.deadlines.map(deadline => deadline - tighter_by) }
}

// Returns a selector for the piece that's drawn in this square.
pub fn drawn_in(piece: Str, cell: Cell) -> Text {
  "{piece}[transform='translate({cell.x * 100} {cell.y * 100})']"
}

// There's one such piece in each of these squares, and no other.
fn expect_pieces(tab: BrowserTab, piece: Str, cells: [Cell]) {
  expect tab.count(css(piece)) == cells.size
  if cells.is_empty() { return }
  expect tab.count(css(cells.map(cell => drawn_in(piece, cell)).join(", "))) == cells.size
}

table side(move: Move) -> Str {
  :wait       => "wait"
  :go(:north) => "north"
  :go(:east)  => "east"
  :go(:south) => "south"
  :go(:west)  => "west"
}

// Everything is drawn facing east, and then turned. These are in the order of `arrows`.
const turns: List<Text> = [270, 0, 90, 180].map(degrees => "[transform='rotate({degrees})']")

const dishes: List<Text> = ["Noodles", "Pizza", "Dumplings"]

// Checks the map, the tickets, the count of moves, the buttons for riding and any card.
pub fn expect_shown(tab: BrowserTab, position: Position) {
  expect_position(tab, position)
  for move in all_moves {
    expect (tab.count(css(".pad .open.{side(move)}")) == 1) == (position.after(move) is not none)
  }

  expect tab.texts(css(".outcome h2")) == headline(position)
}

// Checks the map, the tickets and the count of moves, which a review shows too.
pub fn expect_position(tab: BrowserTab, position: Position) {
  street = position.street
  expect_pieces(tab, ".rider", [street.rider()])
  expect_pieces(tab, ".gap", street.gaps())
  for way, turn in turns {
    expect_pieces(tab, ".taxi:has({turn})", street.holding([arrows[way]]))
  }

  expect_pieces(tab, ".taxi:has(.rolling)", street.rolling())
  expect_pieces(tab, ".taxi:has(.held)", street.held_up())

  open = all_moves.filter(move => position.after(move) is not none)
  expect_pieces(tab, ".target.open", open.map(move => street.aimed_at(move)))
  for move in all_moves {
    expect_pieces(
      tab,
      ".target.{side(move)}",
      if position.is_over() { [] } else { [street.aimed_at(move)] },
    )
  }

  for door, dish in dishes {
    moves_left = position.deadlines[door] - position.clock
    expect tab.texts(css(".doorway.{dish.lower_ascii()} text"))
      == if position.arrivals[door] is none { ["{moves_left}"] } else { [] }
  }

  expect dues(tab) == [0, 1, 2].map(door => due(position, door))
  expect score(tab).moves == position.clock
}

fn headline(position: Position) -> List<Text> {
  if position.is_won() { return ["All three, still hot!"] }
  cold =
    [0, 1, 2].filter(door => due(position, door) == "Cold").map(door => dishes[door].lower_ascii())
  if cold.is_empty() { [] } else { ["The {cold.join(" and the ")} went cold"] }
}

fn due(position: Position, door: Int) -> Text {
  if position.arrivals[door] is some(time) { return "✓ on move {time}" }
  match position.deadlines[door] - position.clock {
    0 => "Cold"
    1 => "1 move left"
    left => "{left} moves left"
  }
}

// Returns the line under the map, when there's no hint or other notice in it.
pub fn remark(position: Position) -> Text {
  if position.is_lost() { return "Out of time." }
  if position.is_gridlocked() { return "Gridlock! No gap will come in time.Rewind" }
  if position.arrivals.find(position.clock) is some(door) { return "{dishes[door]} delivered!" }

  holding = match position.street.held_up().size {
    0 => ""
    1 => "You're holding up 1 taxi. "
    held => "You're holding up {held} taxis. "
  }

  "{holding}{if position.street.is_boxed_in() { "Boxed in, so wait for a gap." } else { "Ride on, or wait." }}"
}

// Rides until the route or the ride ends, and checks each position. Returns what the page said.
fn ride_and_compare(number: Int, route: Str) -> List<Text> {
  tab = open_tab("/?round={number}")
  var position = start_of(levels[number - 1]), remarks = List<Text>()
  for i, move in moves(route) {
    expect_shown(tab, position)
    expect commentary(tab) == remark(position)
    remarks.push(commentary(tab))
    position = position.after(move) else break
    ride(tab, route[i..i + 1])
  }

  remarks
}

test "the page agrees with the model at every move of every level's route" {
  set_time_limit(120s)
  number = each(1..=12)
  route = levels[number - 1].route
  expect ride_and_compare(number, route + ".").size == route.size + 1
}

test "the page agrees with the model while the rider stops and lets the food go cold" {
  set_time_limit(120s)
  number = each(1..=12)
  route = levels[number - 1].route
  stop = if number % 2 == 0 { route.size / 2 } else { 0 }
  remarks = ride_and_compare(number, route[..stop] + ".".repeat(40))
  expect remarks.last() == "Out of time."

  // This ride is known to meet both kinds of being boxed in.
  if number == 7 {
    expect remarks.any(it => it.starts_with("Gridlock!"))
    expect remarks.any(it => it.ends_with("so wait for a gap."))
  }
}

test "every level's lanes, priorities and doorways are drawn where its map has them" {
  number = each(1..=12)
  tab = open_tab("/?round={number}")
  street = start_of(levels[number - 1]).street
  for way, turn in turns {
    expect_pieces(tab, ".lane:has(.lane-arrow{turn})", street.made_of([arrows[way]]))
    expect_pieces(tab, ".crossing:has(.priority{turn})", street.made_of(["NESW"[way]]))
  }

  for door, dish in dishes {
    expect_pieces(tab, ".doorway.{dish.lower_ascii()}", street.made_of(["123"[door]]))
  }
}

test "an open square's arrow points the way that it rides, and the scooter then faces that way" {
  tab = open_tab("/?round=2")
  route = levels[1].route
  for i, move in moves(route) {
    if move is :go(heading) {
      expect tab.count(css(".target.{side(move)} path{turns[Int(heading)]}")) == 1
    }

    ride(tab, route[i..i + 1])
    if move is :go(heading) { expect tab.count(css(".rider {turns[Int(heading)]}")) == 1 }
  }
}

test "the card names only the order that's cold, though another is two moves from it" {
  expect ride_and_compare(6, levels[5].route[..20] + ".".repeat(8)).last() == "Out of time."
}
