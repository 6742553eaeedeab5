import test_tabs { BrowserTab, css, open_tab, role, wait }
import ./levels { levels }
import ./player {
  Score, SilentSpeaker, choose_round, commentary, dues, finish_planning, finish_thinking,
  first_route, hint, ride, rider_at, score,
}
import ./sound { Speaker }

with test_tabs, Speaker = SilentSpeaker {}

// Players' browsers hold these, so a change to the key or the notation has to be deliberate.
const first_key = "ride-the-gap.moves.round-1"

test "a reload keeps the ride, without the moves that were taken back, until it's delivered" {
  tab = open_tab("/?round=12")
  ride(tab, "..<v...>vvv>>^v<<<..")
  tab.reload()
  expect score(tab) == Score { moves: 20, par: 34 } and rider_at(tab, 4, 4)
  expect dues(tab) == ["✓ on move 14", "13 moves left", "17 moves left"]
  tab.click("Undo")
  tab.reload()
  expect score(tab).moves == 19 and dues(tab)[1..] == ["14 moves left", "18 moves left"]
  ride(tab, "..>>>>v>vv><<<v")
  expect score(tab).moves == 34 and tab.is_visible(role(:img, "3 of 3 stars"))
  tab.reload()
  expect score(tab) == Score { moves: 0, par: 34, best: 34 }
}

test "each round keeps its own ride, through Back, Forward, Rounds and a new tab" {
  tab = open_tab("/?round=1")
  ride(tab, "..>")
  choose_round(tab, 2)
  ride(tab, "vv")
  tab.back()
  expect score(tab).moves == 3 and dues(tab) == ["✓ on move 3", "16 moves left", "21 moves left"]
  tab.forward()
  expect score(tab).moves == 2
  choose_round(tab, 1)
  before = tab.screen()
  choose_round(tab, 1)
  expect tab.screen() == before and score(tab).moves == 3
  other = open_tab("/?round=2")
  expect score(other).moves == 2
  expect dues(other) == ["12 moves left", "17 moves left", "24 moves left"]
}

test "each jam keeps its own ride, apart from the round with the same number" {
  set_time_limit(120s)
  tab = open_tab("/?round=1")
  ride(tab, "..>")
  tab.visit("/?jam=20270109")
  finish_planning(tab)
  ride(tab, "....>")
  tab.reload()
  finish_planning(tab)
  expect score(tab).moves == 5 and dues(tab) == ["19 moves left", "30 moves left", "10 moves left"]
  expect tab.stored(:local, "ride-the-gap.moves.jam-20270109") == "....>"
  for number in [20270110, 1] {
    tab.visit("/?jam={number}")
    finish_planning(tab)
    expect score(tab).moves == 0
    ride(tab, ".")
  }

  expect tab.stored(:local, first_key) == "..>"
}

test "a ride comes back in silence, and Undo goes back through every move" {
  tab = open_tab("/?round=1")
  var screens = List<Text>()
  for i in 0..11 {
    screens.push(tab.screen())
    ride(tab, first_route[i..i + 1])
  }

  tab.reload()
  choose_round(tab, 2)
  tab.back()
  expect Speaker.play.calls.size == 11
  for screen in reverse screens {
    tab.press("z")
    expect tab.screen() == screen
  }

  expect tab.stored_keys(:local).is_empty()
}

test "a cold ride comes back with its card, and what Rewind takes back stays taken back" {
  tab = open_tab("/?round=7")
  ride(tab, ".".repeat(11))
  tab.reload()
  expect tab.is_visible("The noodles went cold") and Speaker.play.calls.size == 11
  tab.click("Try again")
  expect tab.count(css(".outcome")) == 0
  tab.press("z")
  expect tab.is_visible("The noodles went cold")
  tab.click("Rewind")
  finish_thinking(tab)
  expect commentary(tab).starts_with("Took back 9 moves.")
  tab.reload()
  expect score(tab).moves == 2
}

test "a reload in the middle of Rewind keeps just the moves that it had left" {
  tab = open_tab("/?round=7")
  ride(tab, ".".repeat(11))
  tab.click("Rewind")
  wait(400ms)
  moves = score(tab).moves
  tab.reload()
  expect score(tab).moves == moves and moves != 11 and moves != 2
}

test "Undo of the last delivery makes it a ride to keep again" {
  tab = open_tab("/?round=1")
  ride(tab, first_route)
  expect tab.stored(:local, first_key) is none
  tab.press("z")
  tab.reload()
  expect score(tab) == Score { moves: 11, par: 12, best: 12 }
}

test "a hint and the route change nothing that's kept" {
  tab = open_tab("/?round=1")
  ride(tab, "<v")
  _ = hint(tab)
  tab.click("Show route")
  wait(each(1s, 8s, 20s))
  tab.reload()
  expect score(tab) == Score { moves: 2, par: 12 } and rider_at(tab, 6, 6)
}

test "choosing the open round stops the route, and shows the player's own ride" {
  tab = open_tab("/?round=1")
  ride(tab, "<v")
  before = tab.screen()
  tab.click("Show route")

  // By now the route has delivered, which the player hasn't.
  wait(7500ms)
  choose_round(tab, 1)
  expect tab.screen() == before
}

test "saved moves that aren't an unfinished ride open afresh, and touch nothing else" {
  set_time_limit(120s)
  tab = open_tab("/?round=2")
  ride(tab, "vv")
  impossible: List<Text> = ["^", "..>>", first_route, first_route + ".", ".".repeat(16)]
  for text in ["\{not moves", "..x", "..é", ""] + impossible {
    tab.store(:local, first_key, text)
    tab.visit("/?round=1")
    expect score(tab) == Score { moves: 0, par: 12 } and tab.is_disabled("Undo")
    ride(tab, ".")
    tab.reload()
    expect score(tab) == Score { moves: 1, par: 12 }
    tab.visit("/?round=2")
    expect score(tab).moves == 2
  }
}

test "a browser that can't save still plays, and choosing the open round loses nothing" {
  tab = open_tab("/?round=1")
  tab.set_storage_full(true)
  ride(tab, "..>..")
  tab.press("z")
  choose_round(tab, 1)
  expect score(tab).moves == 4 and tab.stored(:local, first_key) is none
  ride(tab, first_route[4..])
  expect tab.is_visible("12 moves, and there's no faster way.")
}

test "tabs on different rounds keep each other's rides" {
  (first, second) = (open_tab("/?round=1"), open_tab("/?round=2"))
  for i in 0..4 {
    ride(first, first_route[i..i + 1])
    ride(second, levels[1].route[i..i + 1])
  }

  ride(first, first_route[4..])
  second.reload()
  expect score(second).moves == 4
}

test "two tabs on one round each show their own ride, and the one changed last is kept" {
  (first, second) = (open_tab("/?round=1"), open_tab("/?round=1"))
  ride(first, "..>")
  expect score(second).moves == 0

  // None of these changes the second tab's ride.
  for key in ["up", "z", "r", "h"] { second.press(key) }
  choose_round(second, 1)
  expect score(second).moves == 0 and score(open_tab("/?round=1")).moves == 3

  ride(second, "<")
  choose_round(first, 1)
  expect score(first).moves == 3
  first.close()
  expect score(open_tab("/?round=1")).moves == 1
}
