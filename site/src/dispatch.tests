import test_tabs { becomes_true, css, open_tab, role, wait }
import ./player {
  Score, SilentSpeaker, dues, finish_planning, first_route, follow, heading, ride, score,
}
import ./sound

with test_tabs, sound.Speaker = SilentSpeaker {}

test "every level can be won from the keyboard, one after another" {
  set_time_limit(120s)
  tab = open_tab("/")
  for i, level in levels {
    expect heading(tab) == ["Round {i + 1} of 12", level.name]
    ride(tab, level.route)
    expect tab.is_visible(role(:img, "3 of 3 stars"))
    if i < 11 { tab.press("enter") }
  }
}

test "a new round starts clean, and Back returns to the last" {
  tab = open_tab("/?round=1")
  ride(tab, "..")
  tab.click("Rounds")
  tab.click(css(".level .name", text: "3. Hold the Line"))
  expect heading(tab)[1] == "Hold the Line" and score(tab) == Score { moves: 0, par: 18 }
  expect tab.is_disabled("Undo") and tab.count(css("dialog")) == 0
  tab.back()
  expect heading(tab)[1] == "First Shift"
}

test "the keys don't ride while a dialog is open" {
  tab = open_tab("/")
  tab.click("Rounds")
  ride(tab, "<")
  tab.press("escape")
  expect score(tab).moves == 0
  ride(tab, "<")
  expect score(tab).moves == 1
}

test "an address that names no round opens the first unfinished one" {
  query = each("", "?round=0", "?round=13", "?round=x", "?jam=x")
  tab = open_tab("/")
  ride(tab, first_route)
  tab.visit("/{query}")
  expect heading(tab)[1] == "Oncoming"
}

test "choosing the open round starts it again once it's delivered" {
  tab = open_tab("/?round=1")
  ride(tab, first_route)
  tab.click("Rounds")
  tab.click(css(".level .name", text: "1. First Shift"))
  expect score(tab) == Score { moves: 0, par: 12, best: 12 } and tab.count(css(".outcome")) == 0
}

test "a jam's address gives another browser the same jam, and its route delivers" {
  tab = open_tab("/")
  tab.click("Rounds")
  tab.click("Random jam")
  finish_planning(tab)
  expect heading(tab)[0] == "Random jam"
  friend = open_tab(tab.address(), browser: "friend")
  finish_planning(friend)
  expect friend.screen() == tab.screen()

  tab.click("Show route")
  expect becomes_true(30s, () => tab.count(css(".ticket.served")) == 3)
  expect score(tab).moves == score(tab).par
}

test "leaving while a jam is being planned drops the jam" {
  tab = open_tab("/?round=2")
  tab.click("Rounds")
  tab.click("Random jam")
  expect tab.is_visible("Finding a jam…")
  tab.back()
  wait(10s)
  expect heading(tab)[1] == "Oncoming" and not tab.is_visible("Finding a jam…")
}

// Links and saved scores rely on this, so a change to how jams are made has to be deliberate.
test "a jam's number goes on giving the same round" {
  tab = open_tab("/?jam=20270109")
  finish_planning(tab)
  expect score(tab) == Score { moves: 0, par: 30 }
  expect dues(tab) == ["24 moves left", "35 moves left", "15 moves left"]
}

test "the keys don't ride the last round while a jam is being planned" {
  tab = open_tab("/?round=2")
  tab.click("Rounds")
  tab.click("Random jam")
  ride(tab, ".")
  expect tab.is_visible("Finding a jam…") and sound.Speaker.play.calls.is_empty()
}

test "a reload keeps the round, even if the page was opened with none in its address" {
  tab = open_tab(each("/", "/?round=13", "/?jam=x"))
  ride(tab, first_route)
  tab.click("Ride again")
  tab.reload()
  expect heading(tab)[1] == "First Shift" and score(tab) == Score { moves: 0, par: 12, best: 12 }
}

test "Back returns to the round that was opened with none in its address, and Forward still works" {
  tab = open_tab("/")
  ride(tab, first_route)
  tab.click("Next round")
  tab.back()
  expect heading(tab)[1] == "First Shift"
  tab.forward()
  expect heading(tab)[1] == "Oncoming"
}

test "any whole number in the address is a jam, which a reload keeps" {
  set_time_limit(120s)
  number = each("0", "-1", "9007199254740993", "9223372036854775807", "-9223372036854775808")
  tab = open_tab("/?jam={number}")
  finish_planning(tab)
  expect heading(tab) == ["Random jam", "Jam {number}"]
  before = tab.screen()
  tab.reload()
  finish_planning(tab)
  expect tab.screen() == before
}

test "a fragment that's added to the address doesn't wipe the ride" {
  tab = open_tab("/?round=1")
  ride(tab, "..>")
  tab.visit("/?round=1#top")
  expect score(tab).moves == 3
}

test "Back and Forward between two addresses of one round keep the ride" {
  set_time_limit(120s)
  first_level = css(".level .name", text: "1. First Shift")

  // A test's clock starts on this jam's day.
  (kind, number, button) =
    each(("round", 1, first_level), ("jam", 20270301, role(:button, "Today's jam")))
  link = each("/?{kind}=0{number}", "/?from=chat&{kind}={number}", "/?{kind}={number}#top")
  tab = open_tab(link)
  finish_planning(tab)
  tab.click("Rounds")
  tab.click(button)
  finish_planning(tab)
  ride(tab, "..")
  tab.back()
  expect tab.address() == link and score(tab).moves == 2
  tab.forward()
  expect tab.address() == "/?{kind}={number}" and score(tab).moves == 2
}

test "a jam in the address comes before a round, unless it isn't a number" {
  set_time_limit(120s)
  tab = open_tab("/?round=3&jam=7")
  finish_planning(tab)
  expect heading(tab)[1] == "Jam 7" and score(tab) == Score { moves: 0, par: 25 }
  expect dues(tab) == ["30 moves left", "15 moves left", "24 moves left"]
  tab.visit("/?round=3&jam=x")
  expect heading(tab) == ["Round 3 of 12", "Hold the Line"]
}

test "a number in the address may start with zeros" {
  set_time_limit(120s)
  tab = open_tab("/?round=1&tighter=02")
  expect heading(tab)[0] == "Round 1 of 12, tighter by 2"
  follow(tab, "/?jam=007")
  ride(tab, ".")
  follow(tab, "/?jam=7")
  expect score(tab).moves == 1
}
