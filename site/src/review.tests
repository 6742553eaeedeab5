import test_tabs { css, open_tab, role, wait }
import ./player {
  Score, SilentSpeaker, choose_round, commentary, dues, finish_thinking, heading, hint, marks,
  open_review, ride, rider_at, score, slow_route, step_back, step_on, tap_mark,
}
import ./screen { drawn_in }
import ./model { Cell }
import ./sound { Speaker }

with test_tabs, Speaker = SilentSpeaker {}

test "a delivered ride's review opens at its first slip, steps to the end, and gives the card back" {
  tab = open_tab("/?round=1")
  ride(tab, slow_route)
  tab.click(css(".outcome button", text: "Review"))
  finish_thinking(tab)
  expect marks(tab) == "✓ ✓ ✓ ✓ ✓ ✓ ✓ +1 ✓ ✓ +1 ✓ ✓ ✓"
  expect tab.texts(css(".mark.costly small")) == ["8", "11"]
  expect score(tab).moves == 7 and rider_at(tab, 6, 6) and dues(tab)[2] == "17 moves left"
  expect commentary(tab) == "Move 8 (wait) cost 1 move. Better: ride up."
  expect tab.count(css(drawn_in(".target.hinted", Cell { x: 6, y: 5 }))) == 1
  tab.press("right")
  expect commentary(tab) == "Move 9 (up) lost no time." and tab.count(css(".hinted")) == 0
  tap_mark(tab, 11)
  expect score(tab).moves == 10 and tab.name_of(css(".mark[aria-current]")) == commentary(tab)
  expect commentary(tab) == "Move 11 (wait) cost 1 move. Better: ride left."
  step_on(tab, 5)
  expect score(tab).moves == 14 and commentary(tab) == "End of the ride."
  expect tab.count(css(".outcome")) == 0 and tab.is_disabled("Later")
  tab.press("escape")
  expect tab.is_visible(role(:img, "2 of 3 stars")) and Speaker.play.calls.size == 14
}

test "a cold ride's review opens at the move that lost it, and the riding keys do nothing there" {
  tab = open_tab("/?round=7")
  start = tab.screen()
  tab.press("v")
  expect tab.is_disabled("Review") and tab.screen() == start
  ride(tab, ".".repeat(11))
  open_review(tab)
  expect score(tab).moves == 2 and marks(tab) == "✓ ✓ × – – – – – – – –"
  expect tab.count(css(".mark.free")) == 2 and tab.count(css(".mark.losing")) == 1
  expect tab.count(css(".mark.late")) == 8
  expect commentary(tab) == "Move 3 (wait) lost the ride. Better: ride left."
  tab.press("right")
  expect commentary(tab) == "Move 4 (wait) came too late."

  // Space mustn't press the button that has the focus either.
  tab.focus("Close")
  before = tab.screen()
  for key in ["space", "up", "down", "w", "a", "s", "d", "z", "control+z", "r", "h"] {
    tab.press(key)
    wait(1s)
    expect tab.screen() == before
  }

  tab.reload()
  expect score(tab).moves == 11 and tab.is_visible("The noodles went cold")
  tab.click(css(".outcome button", text: "Review"))
  finish_thinking(tab)
  expect score(tab).moves == 2 and Speaker.play.calls.size == 11
}

test "a tap on the map does nothing in a review, though it rides before and after" {
  tab = open_tab("/?round=1")
  for is_reviewing in [false, true, false] {
    tab.point_at(css(".board"), 700.0, 500.0)
    tab.pointer_down()
    tab.pointer_up()
    expect (score(tab).moves == 0) == is_reviewing
    open_review(tab)
  }

  tab.press("v")
  expect score(tab).moves == 2
}

test "the path has just the moves so far, and is split at a tunnel" {
  tab = open_tab("/?round=9")
  ride(tab, ">v...v.v>")
  expect tab.count(css(".trail")) == 0
  open_review(tab)

  // Each move is drawn from both of its ends. The fourth leaves by the bottom, for the top.
  strokes = [
    "M100 600l100 0M200 600l-100 0",
    "M200 600l0 100M200 700l0 -100",
    "M200 700l0 100M200 800l0 -100",
    "M200 800l0 100M200 0l0 -100",
  ]
  for (number, drawn) in [(9, 4), (8, 3), (6, 2), (3, 2), (2, 1)] {
    tap_mark(tab, number)
    expect tab.attribute(css(".trail"), "d") == strokes[..drawn].join("")
  }

  tab.press(each("left", "v"))
  expect tab.count(css(".trail")) == 0
}

test "Earlier and Later step by one move, and a held arrow goes on stepping" {
  tab = open_tab("/?round=1")
  ride(tab, "..>")
  tab.click("Review")
  finish_thinking(tab)
  expect tab.is_disabled("Earlier") and commentary(tab) == "Move 1 (wait) lost no time."
  tab.click("Later")
  tab.click("Later")
  expect commentary(tab) == "Move 3 (right) lost no time."
  tab.click("Earlier")
  expect score(tab).moves == 1
  tab.key_down("right")
  tab.key_repeat("right")
  expect score(tab).moves == 3 and dues(tab)[0] == "✓ on move 3"
}

test "V that's held down opens a review, or closes it, just once" {
  tab = open_tab("/?round=1")
  ride(tab, "..>")
  for is_open in [true, false] {
    tab.key_down("v")
    tab.key_repeat("v")
    tab.key_up("v")
    expect tab.is_visible("Your ride") == is_open
  }
}

test "every way out of a review returns to the ride as it was, with any card" {
  tab = open_tab("/?round=1")
  ride(tab, each("..>", slow_route, ".".repeat(15)))
  before = tab.screen()
  for way in ["v", "escape", "Close", "Rounds"] {
    open_review(tab)
    step_back(tab, 1)
    step_on(tab, 2)
    expect tab.is_visible("Your ride")
    match way {
      "Close" => tab.click("Close")
      "Rounds" => choose_round(tab, 1)
      else => tab.press(way)
    }

    expect tab.screen() == before
  }
}

test "a reload in a delivered ride's review opens the round afresh, with its score" {
  tab = open_tab("/?round=1")
  ride(tab, slow_route)
  open_review(tab)
  tab.reload()
  expect score(tab) == Score { moves: 0, par: 12, best: 14 } and not tab.is_visible("Your ride")
}

test "Escape in a dialog closes only that, and another round closes the review" {
  tab = open_tab("/?round=1")
  ride(tab, "..>")
  open_review(tab)
  tab.click("Rounds")
  tab.press("escape")
  expect tab.is_visible("Your ride") and tab.count(css("dialog")) == 0
  choose_round(tab, 2)
  expect heading(tab)[1] == "Oncoming" and not tab.is_visible("Your ride")
  tab.back()
  expect score(tab).moves == 3 and not tab.is_visible("Your ride")
}

test "a review that's being judged can be stepped through, and then doesn't jump" {
  (on, back, during, after) = each((1, 0, 1, 1), (1, 1, 0, 0), (0, 0, 0, 7), (0, 1, 0, 7))
  tab = open_tab("/?round=1")
  ride(tab, slow_route)
  tab.press("v")
  step_on(tab, on)
  step_back(tab, back)
  expect commentary(tab) == "Reading the traffic…" and score(tab).moves == during
  finish_thinking(tab)
  expect score(tab).moves == after
}

test "a mark can be tapped before it's judged, and the review then stays there" {
  number = each(1, 5)
  tab = open_tab("/?round=1")
  ride(tab, slow_route)
  tab.press("v")
  tap_mark(tab, number)
  expect marks(tab) == ["?"; 14].join(" ")
  finish_thinking(tab)
  expect score(tab).moves == number - 1
}

test "a review that's left while it's being judged has nothing more to say" {
  tab = open_tab("/?round=1")
  ride(tab, "..>.<<v.")
  before = tab.screen()
  tab.press("v")
  expect commentary(tab) == "Reading the traffic…"
  tab.press("v")
  if each(false, true) {
    wait(5s)
    expect tab.screen() == before
  }

  tab.press("z")
  open_review(tab)
  wait(5s)
  expect commentary(tab) == "Move 1 (wait) lost no time."
}

test "a review stops the route, and is of the player's own ride" {
  tab = open_tab("/?round=1")
  ride(tab, "..>")
  tab.click("Show route")
  wait(each(0s, 4s))
  open_review(tab)
  wait(2s)
  expect score(tab).moves == 0 and marks(tab) == "✓ ✓ ✓"
  expect commentary(tab) == "Move 1 (wait) lost no time."
  tab.press("v")
  expect score(tab).moves == 3 and tab.is_visible("Show route")
  tab.click("Undo")
  expect score(tab).moves == 2
}

test "a review stops Rewind where it has got to" {
  tab = open_tab("/?round=7")
  ride(tab, ".".repeat(11))
  tab.click("Rewind")
  wait(400ms)
  reached = score(tab).moves
  open_review(tab)
  wait(5s)
  tab.press("v")
  expect score(tab).moves == reached and reached != 11 and reached != 2
}

test "a review stops a hint, whether it's ready or not" {
  tab = open_tab("/?round=11")
  ride(tab, "<")
  before = tab.screen()
  if each(false, true) { _ = hint(tab) } else { tab.press("h") }
  open_review(tab)
  expect commentary(tab) == "Move 1 (left) lost no time." and tab.count(css(".hinted")) == 0
  tab.press("v")
  expect tab.screen() == before
}

test "Ride from here takes back the later moves for good, and leaves the score" {
  tab = open_tab("/?round=1")
  ride(tab, slow_route)
  open_review(tab)
  tab.click("Ride from here")
  expect score(tab) == Score { moves: 7, par: 12, best: 14 } and not tab.is_visible("Your ride")
  expect tab.count(css(".outcome")) == 0 and Speaker.play.calls.size == 14
  tab.reload()
  expect score(tab) == Score { moves: 7, par: 12, best: 14 }
  ride(tab, "^<<<v")
  expect score(tab) == Score { moves: 12, par: 12, best: 12 }
  open_review(tab)
  expect score(tab).moves == 0 and commentary(tab) == "Move 1 (wait) lost no time."
  before = tab.screen()
  tab.press("left")
  expect tab.screen() == before
}

test "Ride from here leaves just what that many Undos would, even before the judging is done" {
  kept = each(0, 3, 13, 14)
  (tab, other) = (open_tab("/?round=1"), open_tab("/?round=1", browser: "other"))
  ride(other, slow_route)
  for _ in kept..14 { other.press("z") }
  ride(tab, slow_route)
  tab.press("v")
  step_on(tab, kept)
  tab.click("Ride from here")
  wait(5s)
  key = "ride-the-gap.moves.round-1"
  expect tab.screen() == other.screen() and tab.stored(:local, key) == other.stored(:local, key)
}

test "a review that takes nothing back leaves another tab's later ride kept" {
  (first, second) = (open_tab("/?round=1"), open_tab("/?round=1"))
  ride(first, "..>")
  open_review(first)
  ride(second, "<")
  step_on(first, 3)
  first.click(each("Close", "Ride from here"))
  expect score(first).moves == 3 and score(open_tab("/?round=1")).moves == 1
}

test "the key explains the path in a review, and only there" {
  tab = open_tab("/?round=1")
  ride(tab, "..>")
  usual = tab.texts(css(".legend li"))
  expect not usual.has("The path so far")
  open_review(tab)
  expect tab.texts(css(".legend li")) == usual + ["The path so far"]
  tab.press("escape")
  expect tab.texts(css(".legend li")) == usual
}
