// Undo takes back a restart, and "Ride from here" at the start is one.
import test_tabs { BrowserTab, css, open_tab, wait }
import ./player {
  Score, SilentSpeaker, choose_round, commentary, finish_planning, finish_thinking, first_route,
  heading, hint, open_review, ride, score, step_on,
}
import ./sound

with test_tabs, sound.Speaker = SilentSpeaker {}

const offer = "Restarted. Undo brings your ride back."

test "Undo brings a restarted ride back, until the next move" {
  tab = open_tab("/?round=1")
  ride(tab, "..>")
  tab.press("r")
  tab.press("r")
  expect score(tab).moves == 0 and commentary(tab) == offer
  ride(tab, "^")
  expect commentary(tab) == "There's a taxi in the way."
  tab.press("z")
  expect score(tab).moves == 3
  tab.reload()
  expect score(tab).moves == 3

  tab.click("Show route")
  tab.press("r")
  expect commentary(tab) == offer
  tab.press("z")
  expect score(tab).moves == 3

  tab.press("r")
  ride(tab, ".")
  tab.press("z")
  expect score(tab).moves == 0 and tab.is_disabled("Undo")
  tab.reload()
  expect score(tab).moves == 0 and tab.is_disabled("Undo")
}

test "the buttons restart and undo it too, and Undo then goes on through the moves" {
  tab = open_tab("/?round=1")
  ride(tab, "..>")
  before = tab.screen()
  tab.click("Restart")
  expect tab.is_disabled("Restart") and tab.stored_keys(:local).is_empty()

  // Z has to work too, though the button that had the focus is now disabled.
  if each(true, false) { tab.click("Undo") } else { tab.press("z") }
  expect tab.screen() == before and sound.Speaker.play.calls.size == 3
  tab.click("Undo")
  expect score(tab).moves == 2
}

test "the offer outlasts a hint, the route and choosing the open round" {
  tab = open_tab("/?round=1")
  ride(tab, "..>")
  tab.press("r")
  choose_round(tab, 1)
  expect commentary(tab) == offer
  expect hint(tab).ends_with("You can finish on move 12.")

  // These only stop the route.
  for key in ["space", "z"] {
    tab.click("Show route")
    wait(2s)
    tab.press(key)
    expect score(tab).moves == 0 and commentary(tab) == offer
  }

  tab.press("z")
  expect score(tab).moves == 3
}

test "a reload or another round ends the offer, and the ride stays cleared" {
  tab = open_tab("/?round=1")
  ride(tab, "..>")
  tab.press("r")
  if each(true, false) {
    tab.reload()
  } else {
    choose_round(tab, 2)
    expect tab.is_disabled("Undo")
    tab.back()
  }

  tab.press("z")
  expect score(tab).moves == 0 and tab.is_disabled("Undo") and commentary(tab) != offer
}

test "restarting a delivered ride makes no offer" {
  tab = open_tab("/?round=1")
  ride(tab, first_route)
  if each(true, false) {
    tab.click("Ride again")
  } else {
    tab.click("Show route")
    tab.press("r")
  }

  tab.press("z")
  expect score(tab) == Score { moves: 0, par: 12, best: 12 }
    and tab.is_disabled("Undo")
    and commentary(tab) != offer
}

test "a restart just as the route has delivered still offers the player's own ride" {
  tab = open_tab("/?round=1")
  ride(tab, "<v")
  tab.click("Show route")
  wait(7500ms)
  expect tab.count(css(".ticket.served")) == 3
  tab.press("r")
  tab.press("z")
  expect score(tab) == Score { moves: 2, par: 12 }
}

test "a restart can be undone in a browser that can't save" {
  tab = open_tab("/?round=1")
  tab.set_storage_full(true)
  ride(tab, "..>")
  tab.press("r")
  tab.press("z")
  expect score(tab).moves == 3
}

test "Undo brings back a ride that Ride from here cleared, during the judging or after it" {
  set_time_limit(120s)
  tab = open_tab("/?jam=20270280")
  finish_planning(tab)
  ride(tab, "...v<<<<<...<v.^")
  tab.press("v")
  expect commentary(tab) == "Reading the traffic…"
  tab.click("Ride from here")
  expect score(tab).moves == 0 and not tab.is_visible("Your ride")
  tab.press("z")
  expect score(tab).moves == 16
  tab.reload()
  finish_planning(tab)
  expect score(tab).moves == 16

  open_review(tab)
  expect commentary(tab) == "Move 1 (wait) lost no time."
  tab.click("Ride from here")
  expect commentary(tab) == offer
  tab.press("r")
  tab.press("z")
  expect score(tab).moves == 16
}

test "Ride from here offers no Undo after a move, from a later position or for a delivered ride" {
  tab = open_tab("/?round=1")
  ride(tab, "..>")
  open_review(tab)
  tab.click("Ride from here")
  ride(tab, ".")
  tab.press("z")
  tab.press("z")
  expect score(tab).moves == 0

  ride(tab, "..>")
  open_review(tab)
  step_on(tab, 2)
  tab.click("Ride from here")
  tab.press("z")
  expect score(tab).moves == 1

  ride(tab, ".>.<<v^<<<v")
  tab.click(css(".outcome button", text: "Review"))
  finish_thinking(tab)
  tab.click("Ride from here")
  tab.press("z")
  expect score(tab) == Score { moves: 0, par: 12, best: 12 } and tab.is_disabled("Undo")
}

fn hold_z(tab: BrowserTab, repeats: Int) {
  tab.key_down("z")
  for _ in 0..repeats { tab.key_repeat("z") }
  tab.key_up("z")
}

test "Z that's held down goes on undoing, also past a restart" {
  tab = open_tab("/?round=1")
  ride(tab, "..>.<")
  hold_z(tab, 2)
  expect score(tab).moves == 2
  tab.press("r")
  hold_z(tab, 1)
  expect score(tab).moves == 1
}

test "the same round on other deadlines ends the offer too" {
  tab = open_tab("/?round=1&tighter=4")
  ride(tab, "..>")
  tab.press("r")
  choose_round(tab, 1)
  tab.back()
  tab.press("z")
  expect heading(tab)[0] == "Round 1 of 12, tighter by 4" and score(tab).moves == 0
  expect tab.stored_keys(:local).is_empty()
}

test "a jam that's left before it's found ends the offer too" {
  tab = open_tab("/?round=1")
  ride(tab, "..>")
  tab.press("r")
  tab.click("Rounds")
  tab.click("Random jam")
  expect tab.is_visible("Finding a jam…")
  tab.back()
  tab.press("z")
  expect heading(tab)[1] == "First Shift" and score(tab).moves == 0
}
