import test_tabs { css, open_tab, role }
import ./player { first_route, heading, ride, score }

with test_tabs

test "every level can be won from the keyboard, one after another" {
  set_time_limit(120s)
  tab = open_tab("/")
  for i, level in levels {
    expect heading(tab) == ["Round {i + 1} of 12", level.name]
    ride(tab, level.route)
    expect tab.is_visible(role(:img, "3 of 3 stars"))
    if i < 11 { tab.press("enter") }
  }
}

test "a new round starts clean, and Back returns to the last" {
  tab = open_tab("/?round=1")
  ride(tab, "..")
  tab.click("Rounds")
  tab.click(css(".level .name", text: "3. Hold the Line"))
  expect heading(tab)[1] == "Hold the Line" and score(tab) == ["0", "18"]
  expect tab.is_disabled("Undo") and tab.count(css("dialog")) == 0
  tab.back()
  expect heading(tab)[1] == "First Shift"
}

test "the keys don't ride while a dialog is open" {
  tab = open_tab("/")
  tab.click("Rounds")
  ride(tab, "<")
  tab.press("escape")
  expect score(tab)[0] == "0"
  ride(tab, "<")
  expect score(tab)[0] == "1"
}

test "an address that names no round opens the first unfinished one" {
  query = each("", "?round=0", "?round=13", "?round=x")
  tab = open_tab("/")
  ride(tab, first_route)
  tab.visit("/{query}")
  expect heading(tab)[1] == "Oncoming"
}

test "the best score is kept, and a worse one doesn't replace it" {
  tab = open_tab("/?round=1")
  ride(tab, "..>.<<v^<<<..v")
  expect tab.is_visible("14 moves. It can be done in 12.")
  tab.click("Ride again")
  ride(tab, "..>.<<v^<<<...v")
  expect tab.is_visible(role(:img, "1 of 3 stars"))
  tab.reload()
  expect score(tab) == ["0", "12", "14"]
  tab.click("Rounds")
  expect tab.count(css(".level:first-child .earned")) == 2 and tab.count(css(".earned")) == 2
}

test "two tabs keep each other's scores" {
  first = open_tab("/?round=1")
  second = open_tab("/?round=2")
  ride(first, first_route)
  ride(second, levels[1].route)
  first.click("Rounds")
  expect first.count(css(".level .earned")) == 6
}

test "choosing the round that's already open starts it again" {
  tab = open_tab("/?round=1")
  ride(tab, first_route)
  tab.click("Rounds")
  tab.click(css(".level .name", text: "1. First Shift"))
  expect score(tab) == ["0", "12", "12"] and tab.count(css(".outcome")) == 0
}
