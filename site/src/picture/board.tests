import test_tabs { BrowserTab, css, open_tab }
import ../player { SilentSpeaker, commentary, ride, rider_at, score }
import ../sound

with test_tabs, sound.Speaker = SilentSpeaker {}

// Lists the squares that the matching pieces are drawn in, as "x,y" in reading order.
fn squares(tab: BrowserTab, piece: Str) -> List<Text> {
  var found = List<Text>()
  for y in -1..=9 {
    for x in -1..=11 {
      if tab.count(css("{piece}[transform='translate({x * 100} {y * 100})']")) > 0 {
        found.push("{x},{y}")
      }
    }
  }

  found
}

test "the gaps are drawn drifting backward, and the taxis creeping forward" {
  tab = open_tab("/")
  expect squares(tab, ".gap") == ["3,1", "5,1", "1,2", "2,3", "1,5", "6,5"]
  expect squares(tab, ".taxi:has(.rolling)") == ["2,1", "4,1", "1,3", "3,3", "2,5"]
  ride(tab, ".")
  expect squares(tab, ".gap") == ["2,1", "4,1", "1,3", "3,3", "2,5", "6,5"]
  expect squares(tab, ".taxi:has(.went-east)") == ["3,1", "5,1"]
  expect squares(tab, ".gap:has(.went-east)") == ["3,3", "2,5"]

  // This taxi has turned the corner.
  expect squares(tab, ".taxi:has([transform='rotate(270)'] > .turned-1)") == ["1,5"]
}

test "the crossings are marked with their priority, and the other lane's stop line" {
  tab = open_tab("/")
  expect squares(tab, ".crossing:has(.priority[transform='rotate(270)'])") == ["1,3"]
  expect squares(tab, ".crossing:has(.priority[transform='rotate(90)'])") == ["7,3"]
  expect squares(tab, ".crossing:has(.give-way[transform='rotate(180)'])") == ["1,3", "7,3"]
  expect tab.count(css(".give-way")) == 2
}

test "the taxis that the rider holds up are marked and counted" {
  tab = open_tab("/")
  expect squares(tab, ".taxi:has(.held)") == ["7,4"]
  expect commentary(tab) == "You're holding up 1 taxi. Ride on, or wait."
}

test "a click beside the rider rides there, and a click on the rider waits" {
  tab = open_tab("/")
  expect squares(tab, ".target.open") == ["6,5", "7,5", "8,5"]
  tab.click(css(".target.west"))
  tab.click(css(".target.wait"))
  tab.click(css(".target.west"))
  expect rider_at(tab, 6, 5) and score(tab).moves == 2
  expect commentary(tab) == "There's a taxi in the way."
}

test "a taxi in a tunnel is drawn leaving one edge and coming in at the other" {
  tab = open_tab("/?round=3")
  ride(tab, ".")
  expect squares(tab, ".leaving:has(.body)") == ["4,7"]
  expect squares(tab, ".taxi:has(.went-south)") == ["4,0"]
}

test "Undo slides the pieces back, and the rider still faces the same way" {
  tab = open_tab("/")
  ride(tab, "<")
  tab.press("z")
  expect tab.count(css(".rider .went-east > [transform='rotate(180)']")) == 1
  expect squares(tab, ".taxi:has(.went-west)") == ["2,1", "4,1"]
}
