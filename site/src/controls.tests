// Every way of making a move has to make the move that it names.
import test_tabs { BrowserTab, css, open_tab }
import ./helpers { moves }
import ./levels { levels }
import ./model { Position }
import ./player { SilentSpeaker, hint, rider_at }
import ./screen { drawn_in, start_of }
import ./sound
import ./traffic { Move, all_moves }

with test_tabs, sound.Speaker = SilentSpeaker {}

pub type Means = arrow_key | letter_key | button | tap

// `words` is what the hints and the help call the move.
pub data Names { key: Text, letter: Text, label: Text, words: Text }

pub fn names(move: Move) -> Names {
  match move {
    :wait => Names { key: "space", letter: "space", label: "Wait", words: "Wait" }
    :go(:north) => Names { key: "up", letter: "w", label: "Up", words: "Ride up" }
    :go(:east) => Names { key: "right", letter: "d", label: "Right", words: "Ride right" }
    :go(:south) => Names { key: "down", letter: "s", label: "Down", words: "Ride down" }
    :go(:west) => Names { key: "left", letter: "a", label: "Left", words: "Ride left" }
  }
}

pub fn make(tab: BrowserTab, move: Move, means: Means, position: Position) {
  match means {
    :arrow_key => tab.press(names(move).key)
    :letter_key => tab.press(names(move).letter)
    :button => tab.click(names(move).label)
    :tap => tab.click(css(drawn_in(".target", position.street.aimed_at(move))))
  }
}

fn expect_rider(tab: BrowserTab, position: Position) {
  rider = position.street.rider()
  expect rider_at(tab, rider.x, rider.y)
}

test "the arrow keys, the letters, the buttons and the map each ride all four ways, and wait" {
  means = each(Means.all)
  route = moves(levels[1].route)
  expect all_moves.all(move => route.has(move))
  tab = open_tab("/?round=2")
  var position = start_of(levels[1])
  for move in route {
    make(tab, move, means, position)
    position = position.after(move) else panic("blocked")
    expect_rider(tab, position)
  }

  expect tab.is_visible("16 moves, and there's no faster way.")
}

test "doing what each hint says finishes on par, and the hint lights that button and square" {
  tab = open_tab("/?round=2")
  var position = start_of(levels[1]), advised = Set<Move>()
  for _ in 0..16 {
    advice = hint(tab)
    move = all_moves.first_where(it => advice == "{names(it).words}. You can finish on move 16.")
      else panic("the hint was: {advice}")
    expect tab.name_of(css(".pad .hinted")) == names(move).label
    expect tab.count(css(drawn_in(".target.hinted", position.street.aimed_at(move)))) == 1
    make(tab, move, :arrow_key, position)
    position = position.after(move) else panic("the hint was blocked")
    advised.add(move)
  }

  expect position.is_won() and advised.size == 5
}

test "each direction's button is on that side of Wait, and its arrow points that way" {
  tab = open_tab("/")
  middle = tab.bounding_box("Wait")

  // An icon's shaft is drawn from its tail to its head.
  for (label, right, down, shaft) in [
    ("Up", 0, -1, "M12 19V5"),
    ("Right", 1, 0, "M5 12h14"),
    ("Down", 0, 1, "M12 5v14"),
    ("Left", -1, 0, "M19 12H5"),
  ] {
    box = tab.bounding_box(label)
    expect ((box.x - middle.x) / middle.width).round() == F64(right)
    expect ((box.y - middle.y) / middle.height).round() == F64(down)
    expect tab.attribute(css("[aria-label={label}] path"), "d")?.contains(shaft) == true
  }
}

test "a pointer on the square at the far edge rides through the tunnel" {
  // The first route leaves by the left edge and the right, and the second by the bottom and the
  // top.
  route = each("><...<.v<>", ">v...v.v><^")
  tab = open_tab("/?round=9")
  var position = start_of(levels[8])
  for move in moves(route) {
    square = position.street.aimed_at(move)
    tab.point_at(css(".board"), F64(square.x * 100), F64(square.y * 100))
    tab.pointer_down()
    tab.pointer_up()
    position = position.after(move) else panic("blocked")
    expect_rider(tab, position)
  }
}

test "the help names the key for each command" {
  tab = open_tab("/")
  tab.click("How to play")
  keys =
    "Ride up ↑ Ride down ↓ Ride left ← Ride right → Wait Space Undo Z Restart R Hint H Review V"
  expect tab.texts(css(".help > div"))[0].starts_with(keys)
}
