// Sending a ride to a friend. test/copy.mjs tries a browser that refuses to copy the link.
import test_tabs { css, open_tab, wait }
import ./player {
  Score, SilentSpeaker, all_stored, choose_round, commentary, finish_thinking, first_route, follow,
  heading, marks, ride, score, second_slow_route, step_on, tap_mark,
}
import ./sound { Speaker }

with test_tabs, Speaker = SilentSpeaker {}

// This ride delivers in 20, where par is 16.
const link = "/?round=2&ride=ddrwdwuuwrwlwwlwwllu"
const refusal = "That link's ride can't be ridden here."

test "a link opens its ride's review, also after a reload, and leaves the player's own alone" {
  tab = open_tab("/?round=2")
  ride(tab, "vv")
  (screen, stored) = (tab.screen(), all_stored(tab))
  follow(tab, link)
  for _ in 0..2 {
    expect tab.is_visible("Shared ride") and not tab.is_visible("Ride from here")
    expect score(tab) == Score { moves: 3, par: 16 }
    expect commentary(tab) == "Move 4 (wait) cost 1 move. Better: ride down."
    tab.reload()
    finish_thinking(tab)
  }

  tap_mark(tab, 9)
  expect score(tab).moves == 8
    and commentary(tab) == "Move 9 (wait) cost 3 moves. Better: ride right."
  step_on(tab, 12)
  expect score(tab) == Score { moves: 20, par: 16 } and tab.count(css(".outcome")) == 0
  match each("Close", "v", "escape", "Rounds") {
    "Close" => tab.click("Close")
    "Rounds" => choose_round(tab, 2)
    key => tab.press(key)
  }

  expect tab.address() == "/?round=2"
    and score(tab) == Score { moves: 2, par: 16 }
    and tab.screen() == screen
  expect all_stored(tab) == stored and Speaker.play.calls.size == 2
}

test "a link whose ride can't be ridden opens the player's own, and says so" {
  tab = open_tab("/?round=1")
  ride(tab, "..>")
  stored = all_stored(tab)
  for letters in ["", "wwx", "u", "wwrwlldullldw", "WW", "..", "w%20w", "%ff", "w".repeat(5000)] {
    follow(tab, "/?round=1&ride={letters}")
    expect score(tab) == Score { moves: 3, par: 12 } and tab.address() == "/?round=1"
    expect commentary(tab) == refusal and all_stored(tab) == stored
  }

  ride(tab, ".")
  expect score(tab).moves == 4 and commentary(tab) != refusal
}

test "a link may end on the move that the food goes cold, but not after it" {
  tab = open_tab("/?round=7&ride={"w".repeat(12)}")
  expect commentary(tab) == refusal and tab.address() == "/?round=7"
  follow(tab, "/?round=7&ride={"w".repeat(11)}")
  expect score(tab).moves == 2 and marks(tab) == "✓ ✓ × – – – – – – – –"
}

test "a jam's link opens its review once the jam is found" {
  set_time_limit(120s)
  tab = open_tab("/")
  follow(tab, "/?jam=20270109&ride=wwwwrruruuwdrrrrrruwdlwdlrrddddd")
  expect score(tab).moves == 24 and tab.is_visible("Shared ride")
  expect commentary(tab) == "Move 25 (left) cost 2 moves. Better: ride down."
  tab.click("Close")
  expect score(tab) == Score { moves: 0, par: 30 } and heading(tab)[0] == "Daily jam"
  expect tab.address() == "/?jam=20270109"
  follow(tab, "/?jam=20270109&ride=x")
  expect commentary(tab) == refusal and tab.address() == "/?jam=20270109"
}

test "Back returns to a link's review from another round, and Forward leaves it again" {
  tab = open_tab(link)
  choose_round(tab, 1)
  expect tab.address() == "/?round=1" and not tab.is_visible("Shared ride")
  tab.back()
  finish_thinking(tab)
  expect tab.is_visible("Shared ride") and score(tab) == Score { moves: 3, par: 16 }
  tab.forward()
  expect not tab.is_visible("Shared ride") and score(tab) == Score { moves: 0, par: 12 }
}

test "going Back to a link and closing it loses no ride that isn't kept" {
  tab = open_tab("/?round=1&ride=ww")
  choose_round(tab, 1)
  is_full = each(false, true)
  tab.set_storage_full(is_full)
  ride(tab, if is_full { "..>" } else { first_route })
  before = tab.screen()
  tab.back()
  expect tab.is_visible("Shared ride") and marks(tab).words().list().size == 2
  if each(false, true) { tab.forward() } else { tab.click("Close") }
  expect tab.screen() == before
}

test "leaving while a link's jam is being planned drops its ride too" {
  tab = open_tab("/?jam=20270109&ride=www")
  expect tab.is_visible("Finding a jam…")
  choose_round(tab, 1)
  wait(10s)
  expect heading(tab)[1] == "First Shift" and tab.is_visible("Show route")
}

test "a link that names no round opens the first unfinished one, without its ride" {
  tab = open_tab(each("/?ride=ww", "/?round=13&ride=ww"))
  expect tab.address() == "/?round=1" and score(tab).moves == 0 and tab.is_visible("Show route")
}

test "Copy link copies the round's whole address with every move, and says so" {
  tab = open_tab(each("/?round=2", "/?from=chat&round=02#top"))
  ride(tab, second_slow_route)
  tab.press("v")
  expect not tab.is_visible("Link copied.")
  tab.click("Copy link")
  expect tab.is_visible("Link copied.") and tab.count(css("dialog")) == 0
  copied = tab.copied() else panic("nothing was copied")
  site = copied.strip_suffix(link) else panic("it copied {copied}")
  expect site.starts_with("http") and site.split('/').list().size == 3
}

test "a jam's link names its number, and a shared ride can be passed on" {
  set_time_limit(120s)
  tab = open_tab("/")
  follow(tab, "/?jam=20270109&ride=wwwwr")
  tab.click("Copy link")
  expect tab.copied()?.ends_with("/?jam=20270109&ride=wwwwr") == true
}
