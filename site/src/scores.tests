// A damaged score counts as none, and harms no other.
import test_tabs { BrowserTab, css, open_blank_tab }
import ./player { SilentSpeaker, heading, ride, score, slow_route }
import ./sound

with test_tabs, sound.Speaker = SilentSpeaker {}

// Opens an address that names no round, in a browser that has these members saved as its scores.
fn open_with(members: Str) -> BrowserTab {
  tab = open_blank_tab()
  tab.store(:local, "ride-the-gap.scores", `{"fewest_moves":{` + members + "}}")
  tab.visit("/")
  tab
}

// Returns the stars that Rounds shows for each of the first three rounds.
fn stars(tab: BrowserTab) -> List<Int> {
  tab.click("Rounds")
  counts = [1, 2, 3].map(number => tab.count(css(".level:nth-child({number}) .earned")))
  tab.press("escape")
  counts
}

test "a damaged score counts as none until a win replaces it, and the next round's stays" {
  tab = open_with(`"Oncoming":16,"First Shift":` + each("-3", "0", "11", "12.5", `"x"`))
  expect heading(tab)[1] == "First Shift" and score(tab) == ["0", "12"]
  expect stars(tab) == [0, 3, 0]
  ride(tab, slow_route)
  expect score(tab) == ["14", "12", "14"]
  tab.reload()
  expect score(tab) == ["0", "12", "14"]
  tab.visit("/?round=2")
  expect score(tab) == ["0", "16", "16"]
}

test "a score on par stands, before and after a slower win" {
  tab = open_with(`"Oncoming":16,"First Shift":12`)
  expect heading(tab)[1] == "Hold the Line"
  tab.visit("/?round=1")
  expect score(tab) == ["0", "12", "12"]
  ride(tab, slow_route)
  expect score(tab) == ["14", "12", "12"]
}
