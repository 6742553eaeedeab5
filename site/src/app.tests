import test_tabs { css, open_tab, role }
import ./player { Score, SilentSpeaker, commentary, dues, first_route, ride, rider_at, score }

with test_tabs, sound.Speaker = SilentSpeaker {}

test "the page opens on the first level, with nothing to undo" {
  tab = open_tab("/")
  expect tab.count(css(".taxi")) == 20 and tab.count(css(".gap")) == 6
  expect dues(tab) == ["15 moves left", "19 moves left", "24 moves left"]
  expect score(tab) == Score { moves: 0, par: 12 }
  expect tab.is_disabled("Undo") and tab.is_disabled("Restart")
}

test "the first ride in README.md goes as it says" {
  tab = open_tab("/?round=1")
  for (keys, line) in [
    ("space space right", "Noodles delivered!"),
    ("space left left down", "Pizza delivered!"),
    ("up left left left down", "Dumplings delivered!"),
  ] {
    for key in keys.words() { tab.press(key) }
    expect commentary(tab) == line
  }

  expect tab.is_visible(role(:img, "3 of 3 stars")) and tab.is_visible("All three, still hot!")
  expect tab.is_visible("12 moves, and there's no faster way.")
}

test "the tickets and the doorways count down, and a delivery stops its count" {
  tab = open_tab("/")
  ride(tab, "..>")
  expect commentary(tab) == "Noodles delivered!"
  ride(tab, ".")
  expect dues(tab) == ["✓ on move 3", "15 moves left", "20 moves left"]
  expect tab.texts(css(".doorway.pizza text")) == ["15"]
  expect tab.texts(css(".doorway.dumplings text")) == ["20"]
  expect tab.count(css(".doorway.noodles .tick")) == 1
}

test "the buttons and the letter keys ride as the arrow keys do" {
  tab = open_tab("/")
  expect tab.count(css(".pad .open")) == 3
  tab.click("Left")
  expect rider_at(tab, 6, 5)
  tab.press("s")
  expect rider_at(tab, 6, 6)

  // The focus is still on Left, which Space mustn't press as well.
  tab.press("space")
  tab.click("Wait")
  expect rider_at(tab, 6, 6) and score(tab).moves == 4
}

test "a blocked move says why, and costs nothing" {
  tab = open_tab("/")
  ride(tab, "^")
  expect commentary(tab) == "There's a taxi in the way."
  ride(tab, "v")
  expect commentary(tab) == "That's a wall."
  expect score(tab).moves == 0 and tab.is_disabled("Undo")
}

test "a rider who's boxed in is told to wait" {
  tab = open_tab("/")
  ride(tab, "<v.")
  expect commentary(tab) == "Boxed in, so wait for a gap."
}

test "Undo takes back one move and its delivery, and Restart takes back all" {
  tab = open_tab("/")
  start = tab.screen()
  ride(tab, "..>")
  tab.press("z")
  expect rider_at(tab, 7, 5) and dues(tab)[0] == "13 moves left"
  tab.click("Restart")
  expect score(tab).moves == 0
  tab.reload()
  tab.press("z")
  expect tab.screen() == start
}

test "finishing on par earns three stars, and no more moves are taken" {
  tab = open_tab("/")
  ride(tab, first_route + "^.")
  expect tab.is_visible("12 moves, and there's no faster way.")
  expect tab.is_visible(role(:img, "3 of 3 stars"))
  expect score(tab).moves == 12
}

test "the food goes cold on its deadline, and Undo warms it up" {
  tab = open_tab("/")
  ride(tab, ".".repeat(14))
  expect dues(tab)[0] == "1 move left" and tab.count(css(".outcome")) == 0
  ride(tab, "...")
  expect tab.is_visible("The noodles went cold")
  expect dues(tab) == ["Cold", "4 moves left", "9 moves left"]
  tab.press("z")
  ride(tab, ">")
  expect dues(tab)[0] == "✓ on move 15" and tab.count(css(".outcome")) == 0
}

test "the help gives the rules and the keys, and closing it leaves the ride alone" {
  tab = open_tab("/")
  ride(tab, "..")
  tab.click("How to play")
  expect tab.is_visible("The green lane wins a crossing.") and tab.is_visible("Ride left")
  tab.click("Close")
  ride(tab, ".")
  expect score(tab).moves == 3 and tab.count(css("dialog")) == 0
}

test "the page fits a small phone, with the buttons for riding in sight" {
  tab = open_tab("/?round=12")
  tab.resize(360, 740)
  expect not tab.overflows_horizontally(css("html"))
  pad = tab.bounding_box(css(".pad"))
  expect pad.y + pad.height <= 740.0
}

test "a ticket's bar shrinks with its time, and turns urgent for the last three moves" {
  tab = open_tab("/")
  ride(tab, ".".repeat(11))
  expect tab.count(css(".urgent")) == 0
  ride(tab, ".")
  expect tab.texts(css(".urgent strong")) == ["Noodles"]
  expect tab.attribute(css(".ticket.noodles .heat div"), "style")?.contains("20%") == true
  expect tab.attribute(css(".ticket.dumplings .heat div"), "style")?.contains("50%") == true
}

test "nothing that's clicked at random breaks the page" {
  set_time_limit(120s)
  open_tab("/").run_random_steps(150)
}

test "a delivered order's bar stops shrinking" {
  tab = open_tab("/")
  ride(tab, "..>....")
  expect tab.attribute(css(".ticket.noodles .heat div"), "style")?.contains("80%") == true
}

test "a key that's held down makes only one move" {
  tab = open_tab("/")
  tab.key_down("space")
  tab.key_repeat("space")
  tab.key_up("space")
  expect score(tab).moves == 1
}
