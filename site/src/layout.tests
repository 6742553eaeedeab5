// The page has to be playable in a window of any shape. These tests run in Chromium.
import test_tabs { BrowserTab, css, open_tab }
import ./player { SilentSpeaker }
import ./sound

with test_tabs, sound.Speaker = SilentSpeaker {}

// This round has the tallest kind of map.
fn open_in(width: Int, height: Int) -> BrowserTab {
  tab = open_tab("/?round=7")
  tab.resize(width, height)
  tab
}

test "a phone on its side can show the whole map" {
  expect open_in(740, 360).bounding_box(css(".board")).height <= 360.0
}

test "nothing runs off the side of the narrowest phone" {
  expect not open_in(320, 568).overflows_horizontally(css("html"))
}
