// The page has to be playable in a window of any shape. These tests run in Chromium.
import test_tabs { BoundingBox, BrowserTab, css, open_tab }
import ./levels { levels }
import ./player { SilentSpeaker, finish_thinking, hint, ride }
import ./sound

with test_tabs, sound.Speaker = SilentSpeaker {}

// This round has the tallest kind of map.
fn open_in(width: Int, height: Int) -> BrowserTab {
  tab = open_tab("/?round=7")
  tab.resize(width, height)
  tab
}

test "a phone on its side can show the whole map" {
  expect open_in(740, 360).bounding_box(css(".board")).height <= 360.0
}

test "nothing runs off the side of the narrowest phone" {
  expect not open_in(320, 568).overflows_horizontally(css("html"))
}

// The widths include both sides of each change of layout.
test "any window can show the whole map at a usable size, with nothing off the side" {
  set_time_limit(120s)
  tab = open_in(1280, 800)
  for width in [320, 359, 360, 568, 799, 800, 1024, 1920] {
    for height in [320, 400, 568, 800, 1200] {
      tab.resize(width, height)
      map = tab.bounding_box(css(".board"))
      expect map.height <= F64(height) and 280.0 <= map.width <= F64(width)
      expect not tab.overflows_horizontally(css("html, .ticket"))
    }
  }
}

test "on a phone, Stop appears just where Show route was tapped" {
  tab = open_in(390, 800)
  button = tab.bounding_box("Show route")
  tab.click("Show route")
  expect tab.bounding_box("Stop") == button
}

test "the buttons stay where they are, whatever the page has to say" {
  set_time_limit(120s)
  tab = open_in(each(320, 390, 1280), 900)
  tab.set_frame_rate(4)
  buttons = tab.bounding_box(css(".controls"))
  always(
    () => tab.bounding_box(css(".controls")) == buttons,
    () => {
      // This rider is blocked, boxed in, gridlocked and then out of time.
      ride(tab, "^>.......")
      _ = hint(tab)
      ride(tab, "....")
      tab.click("Rewind")
      finish_thinking(tab)
      _ = hint(tab)
      tab.click("Show route")
      tab.click("Restart")
      ride(tab, levels[6].route)
    },
  )
}

fn is_within(box: BoundingBox, width: Int, height: Int) -> Bool {
  box.x >= 0.0
    and box.y >= 0.0
    and box.x + box.width <= F64(width)
    and box.y + box.height <= F64(height)
}

// All that a rider needs is wholly inside a window of this size, and none of it covers the rest.
fn expect_all_in_sight(tab: BrowserTab, width: Int, height: Int) {
  tab.resize(width, height)
  needs = ".board, .commentary, .score div:first-child, .pad button, [aria-label=Undo]"
  boxes = tab.bounding_boxes(css(needs))
  expect boxes.size == 9
  for i, box in boxes {
    expect is_within(box, width, height) and not boxes[..i].any(other => other.overlaps(box))
  }

  // Rewind may stick out of its line.
  if tab.count(css(".commentary button")) == 0 { return }
  rewind = tab.bounding_box(css(".commentary button"))
  expect is_within(rewind, width, height) and boxes.count(box => box.overlaps(rewind)) == 1
}

test "a phone on its side shows the map, its line, the moves and the buttons without scrolling" {
  set_time_limit(120s)
  number = each(7, 1, 12)
  tab = open_tab("/?round={number}")
  sizes = [(740, 360), (640, 360), (844, 390), (1280, 800)]
  for (width, height) in sizes { expect_all_in_sight(tab, width, height) }
  if number != 7 { return }
  ride(tab, "...")
  expect hint(tab).ends_with("Rewind")
  for (width, height) in sizes { expect_all_in_sight(tab, width, height) }
}
