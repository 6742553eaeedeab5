import test_tabs { css, open_tab, role, wait }
import ./player { Score, SilentSpeaker, commentary, dues, finish_thinking, hint, ride, score }

with test_tabs, sound.Speaker = SilentSpeaker {}

test "following the hints finishes when they said it would" {
  tab = open_tab("/")
  ride(tab, "..>...")
  expect hint(tab) == "Wait. You can finish on move 21."
  for _ in 6..21 {
    expect hint(tab).ends_with("You can finish on move 21.")
    expect tab.count(css(".pad .hinted")) == 1
    tab.click(css(".target.hinted"))
    expect tab.count(css(".hinted")) == 0
  }

  expect tab.is_visible("21 moves. It can be done in 12.")
}

test "a hint names its direction" {
  tab = open_tab("/")
  ride(tab, "..>.<<v^<<<")
  expect hint(tab) == "Ride down. You can finish on move 12."
}

// The last doorway is one move away after 11, and its deadline is 24.
const dawdling = "..>.<<v^<<<" + ".".repeat(13)

test "Rewind goes back to the last move from which there's a route" {
  tab = open_tab("/")
  ride(tab, dawdling)
  expect tab.is_visible("The dumplings went cold")
  tab.click("Rewind")
  finish_thinking(tab)
  expect commentary(tab) == "Took back 1 move. You can make it from here."
  ride(tab, "v")
  expect tab.is_visible("24 moves. It can be done in 12.")
}

test "a hint says when it's too late, and offers to rewind" {
  tab = open_tab("/?round=3")
  ride(tab, ".".repeat(10))
  expect hint(tab).starts_with("No route from here is fast enough.")
  tab.click("Rewind")
  finish_thinking(tab)
  expect hint(tab).contains("You can finish")
  ride(tab, ".")
  expect hint(tab).starts_with("No route")
}

test "a move stops a rewind, and no stale advice comes after it" {
  tab = open_tab("/?round=3")
  ride(tab, ".".repeat(20))
  tab.click("Rewind")
  ride(tab, ".")
  moves = score(tab)
  wait(5s)
  expect score(tab) == moves and not commentary(tab).starts_with("Took back")
}

test "the route plays to the end, earns no score, and leaves the player's ride as it was" {
  tab = open_tab("/")
  ride(tab, "<v")
  before = tab.screen()
  tab.click("Show route")
  expect score(tab) == Score { moves: 0, par: 12 }
  wait(7500ms)
  expect dues(tab) == ["✓ on move 3", "✓ on move 7", "✓ on move 12"]
  expect tab.count(css(".outcome")) == 0
  wait(2s)
  expect tab.screen() == before
}

test "a move, Undo or Stop ends the route without touching the player's ride" {
  tab = open_tab("/")
  ride(tab, "<v")
  before = tab.screen()
  tab.click("Show route")
  wait(2s)
  tab.click(each("Wait", "Undo", "Stop"))
  wait(2s)
  expect tab.screen() == before
}

test "opening another round stops the route" {
  tab = open_tab("/")
  tab.click("Show route")
  tab.click("Rounds")
  tab.click(css(".level .name", text: "2. Oncoming"))
  wait(2s)
  expect score(tab) == Score { moves: 0, par: 16 } and tab.is_visible("Show route")
}

test "a hint that's still being worked out is dropped when the rider moves" {
  tab = open_tab("/?round=11")
  tab.press("h")
  expect commentary(tab) == "Reading the traffic…"
  ride(tab, ".")
  wait(5s)
  expect tab.count(css(".hinted")) == 0 and score(tab).moves == 1
}

test "a rider whom no gap will reach is told so, and not to wait" {
  tab = open_tab("/?round=7")
  ride(tab, ".".repeat(7))
  expect commentary(tab).starts_with("Gridlock! No gap will come in time.")
  tab.click("Rewind")
  finish_thinking(tab)
  expect hint(tab).contains("You can finish")
}

test "a rider in gridlock who tries to ride out is still told so, and offered Rewind" {
  tab = open_tab("/?round=7")
  ride(tab, ".".repeat(7) + "<")
  expect commentary(tab).starts_with("Gridlock!") and tab.is_visible("Rewind")
}

test "asking for a hint again and again makes no move" {
  tab = open_tab("/")
  ride(tab, "..")
  for _ in 0..3 {
    expect hint(tab).ends_with("You can finish on move 12.") and score(tab).moves == 2
  }
}
