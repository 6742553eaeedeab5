// The page has to be playable in a window of any shape. These tests run in Chromium.
import test_tabs { BoundingBox, BrowserTab, css, open_tab, wait }
import ./controls { names }
import ./helpers { LevelNumber, moves }
import ./levels { levels }
import ./player {
  SilentSpeaker, commentary, finish_planning, finish_thinking, hint, open_page, open_review, ride,
  score, scores_text, second_slow_route, slow_route,
}
import ./sound

with test_tabs, sound.Speaker = SilentSpeaker {}

const tallest_map = "/?round=7"

fn is_within(box: BoundingBox, width: Int, height: Int) -> Bool {
  box.x >= 0.0
    and box.y >= 0.0
    and box.x + box.width <= F64(width)
    and box.y + box.height <= F64(height)
}

// Each box is wholly inside a window of this size, and none covers another.
fn expect_in_sight_and_apart(boxes: [BoundingBox], width: Int, height: Int) {
  for i, box in boxes {
    expect is_within(box, width, height) and not boxes[..i].any(other => other.overlaps(box))
  }
}

// The map, its line, Moves, the riding buttons and Undo are in sight in a window of this size.
fn expect_ride_in_sight(tab: BrowserTab, width: Int, height: Int) {
  tab.resize(width, height)
  needs = ".board, .commentary, .score div:first-child, .pad button, [aria-label=Undo]"
  boxes = tab.bounding_boxes(css(needs))
  expect boxes.size == 9
  expect_in_sight_and_apart(boxes, width, height)

  // Rewind may stick out of its line.
  if tab.count(css(".commentary button")) == 0 { return }
  rewind = tab.bounding_box(css(".commentary button"))
  expect is_within(rewind, width, height) and boxes.count(box => box.overlaps(rewind)) == 1
}

// The map, its line, Moves, each mark and the review's five buttons are in sight.
fn expect_review_in_sight(tab: BrowserTab, marks: Int, width: Int, height: Int) {
  tab.resize(width, height)
  boxes = tab.bounding_boxes(css(".board, .commentary, .score div:first-child, .review button"))
  expect boxes.size == 3 + marks + 5
  expect_in_sight_and_apart(boxes, width, height)
  expect not tab.overflows_horizontally(css("html, .review, .review button"))
}

// The ride is in sight, and nothing runs off the side.
fn expect_playable(tab: BrowserTab, width: Int, height: Int) {
  expect_ride_in_sight(tab, width, height)
  if width > height {
    expect not tab.overflows_horizontally(css("html, .ticket, .tools"))
    return
  }

  // An upright window shows the orders too, and its map and riding buttons are large enough to use.
  rest = tab.bounding_boxes(css(".board, .commentary, .title, .controls"))
  for order in tab.bounding_boxes(css(".ticket")) {
    expect is_within(order, width, height) and not rest.any(box => box.overlaps(order))
  }

  expect tab.bounding_box(css(".board")).width >= 300.0
  expect tab.bounding_boxes(css(".pad button")).all(box => box.width >= 44.0 and box.height >= 44.0)
  expect not tab.overflows_horizontally(css("html, .ticket, .controls, .tools button"))
}

type Shape = wide | upright

// The sizes include both sides of each change of layout, and windows that are all but square.
fn windows(shape: Shape) -> List<(Int, Int)> {
  var sizes = List<(Int, Int)>()
  match shape {
    :wide => for height in [360, 480, 599, 600, 699, 700, 798, 1080] {
      for width in [height + 1, 640, 799, 800, 1024, 2560] {
        if width >= 640 and width > height { sizes.push((width, height)) }
      }
    }
    :upright => for height in [550, 599, 600, 699, 700, 739, 740, 801, 1400] {
      for width in [360, 499, 640, 799, 800, height - 1] {
        if width < height { sizes.push((width, height)) }
      }
    }
  }

  sizes
}

fn expect_playable_in_every(shape: Shape, tab: BrowserTab) {
  for (width, height) in windows(shape) { expect_playable(tab, width, height) }
}

const short_phones: List<(Int, Int)> = [(360, 550), (375, 553), (390, 664), (600, 700)]

// A scrollbar takes no room on a touch screen, so the widths there are exact.
test "an upright window's riding buttons take two rows just if it's short, and not too narrow" {
  set_time_limit(120s)
  tab = open_page("/?round=12", has_touch: true)
  for (width, height, has_two_rows, map_width) in [
    (360, 550, true, 302.0),
    (412, 739, true, 393.0),
    (412, 740, false, 382.0),
    (359, 640, false, 340.0),
  ] {
    tab.resize(width, height)
    (down, left) = (tab.bounding_box("Down"), tab.bounding_box("Left"))
    expect if has_two_rows { down.y == left.y } else { down.y > left.y }
    expect tab.bounding_box(css(".board")).width.round() == map_width
  }
}

test "a wide window's orders are in a row just if it's short, with the buttons beside the map" {
  set_time_limit(120s)
  tab = open_page("/?round=12", has_touch: true)
  for (height, is_row, map_width) in [(599, true, 458.0), (600, false, 408.0)] {
    tab.resize(800, height)
    [first, second, third] = tab.bounding_boxes(css(".ticket")) else panic("not three orders")
    expect if is_row {
      first.y == second.y == third.y and first.x < second.x < third.x
    } else {
      first.x == second.x == third.x and first.y < second.y < third.y
    }

    (map, pad) = (tab.bounding_box(css(".board")), tab.bounding_box(css(".pad")))
    expect map.width.round() == map_width
    expect pad.x >= map.x + map.width and pad.y < map.y + map.height
  }
}

// The widths include both sides of each change of layout.
test "any window can show the whole map at a usable size, with nothing off the side" {
  set_time_limit(120s)
  tab = open_page(tallest_map)
  tab.resize(1280, 800)
  for width in [320, 359, 360, 568, 799, 800, 1024, 1920] {
    for height in [320, 400, 568, 800, 1200] {
      tab.resize(width, height)
      map = tab.bounding_box(css(".board"))
      expect map.height <= F64(height) and 280.0 <= map.width <= F64(width)
      expect not tab.overflows_horizontally(css("html, .ticket"))
    }
  }
}

// Round 1 has the widest map and the longest tip, and this jam has the longest name.
test "any wide or upright window shows all that a rider needs, whatever the round" {
  set_time_limit(120s)
  (shape, address) = each(
    (Shape.wide, "/?round=1"),
    (Shape.wide, "/?jam=-9223372036854775808"),
    (Shape.upright, "/?round=1"),
    (Shape.upright, "/?jam=-9223372036854775808&tighter=5"),
  )
  scores = scores_text(`"Jam -9223372036854775808":30`)
  expect_playable_in_every(shape, open_page(address, has_touch: each(false, true), scores: scores))
}

test "any wide or upright window shows all that a rider needs, with Rewind or the longest line" {
  set_time_limit(120s)
  shape = each(Shape.all)
  tab = open_page(tallest_map, has_touch: each(false, true))
  tab.set_frame_rate(4)
  ride(tab, "...")
  expect hint(tab).ends_with("Rewind")
  expect_playable_in_every(shape, tab)
  tab.click("Show route")
  expect_playable_in_every(shape, tab)
  expect tab.is_visible("Stop")
}

type Height = Int where 360 <= it <= 1400
type Excess = Int where 0 <= it <= 1400

test "a wide window of any size shows all that a rider needs" (
  number: LevelNumber,
  height: Height,
  excess: Excess,
) {
  set_time_limit(120s)
  expect_ride_in_sight(open_tab("/?round={number}"), max(640, height + 1) + excess, height)
}

type UprightWidth = Int where 360 <= it <= 1100
type UprightExcess = Int where 0 <= it <= 500

test "an upright window of any size shows all that a rider needs" (
  number: LevelNumber,
  width: UprightWidth,
  excess: UprightExcess,
) {
  set_time_limit(120s)
  expect_playable(open_tab("/?round={number}"), width, max(550, width + 1) + excess)
}

test "a phone on its side shows the map, its line, the moves and the buttons without scrolling" {
  set_time_limit(120s)
  number = each(7, 1, 12)
  tab = open_tab("/?round={number}")
  sizes = [(740, 360), (640, 360), (844, 390), (1280, 800)]
  for (width, height) in sizes { expect_ride_in_sight(tab, width, height) }
  if number != 7 { return }
  ride(tab, "...")
  expect hint(tab).ends_with("Rewind")
  for (width, height) in sizes { expect_ride_in_sight(tab, width, height) }
}

test "a short phone held upright shows all that a rider needs" {
  set_time_limit(120s)
  address = each("/?round=1", "/?round=12", "/?round=12&tighter=2", "/?jam=20270109")
  tab = open_page(address, has_touch: each(false, true))
  for (width, height) in short_phones { expect_playable(tab, width, height) }
}

test "on a phone, Stop appears just where Show route was tapped" {
  tab = open_page(tallest_map)
  tab.resize(390, 800)
  button = tab.bounding_box("Show route")
  tab.click("Show route")
  expect tab.bounding_box("Stop") == button
}

test "the buttons stay where they are, whatever the page has to say" {
  set_time_limit(120s)
  (width, height) = each((320, 900), (390, 900), (1280, 900), (640, 360), (360, 640))
  tab = open_page(tallest_map)
  tab.resize(width, height)
  tab.set_frame_rate(4)
  buttons = tab.bounding_box(css(".controls"))
  always(
    () => tab.bounding_box(css(".controls")) == buttons,
    () => {
      // This rider is blocked, boxed in, gridlocked and then out of time.
      ride(tab, "^>.......")
      _ = hint(tab)
      ride(tab, "....")
      tab.click("Rewind")
      finish_thinking(tab)
      _ = hint(tab)
      tab.click("Show route")
      tab.click("Restart")
      ride(tab, levels[6].route)
    },
  )
}

test "on a short phone, the buttons stay still for a whole ride, and the card's are in sight" {
  set_time_limit(120s)
  (width, height) = short_phones[each(0..short_phones.size)]
  tab = open_page("/?round=12", has_touch: each(false, true))
  tab.resize(width, height)
  tab.set_frame_rate(4)
  buttons = tab.bounding_boxes(css(".controls button"))
  for move in moves(levels[11].route) {
    tab.click(names(move).label)
    expect tab.bounding_boxes(css(".controls button")) == buttons
  }

  wait(2s)
  expect_playable(tab, width, height)
  card = tab.bounding_boxes(css(".outcome button"))
  expect card.size == 4 and card.all(box => is_within(box, width, height))
}

test "a tighter caption takes no more room than the usual one, and keeps clear of Best" {
  set_time_limit(120s)
  (usual, spare) = each(("/?round=3", 15), ("/?round=12", 3), ("/?jam=54321", 5))
  tab = open_page(usual, scores: scores_text(`"Hold the Line":20,"Rush Hour":34,"Jam 54321":30`))
  sizes = [(320, 568), (390, 800), (640, 360), (800, 600), (1280, 800)]
  var places = List<List<BoundingBox>>()
  for address in [usual, "{usual}&tighter={spare}"] {
    tab.visit(address)
    finish_planning(tab)
    expect score(tab).best is not none
    for (width, height) in sizes {
      tab.resize(width, height)
      places.push(tab.bounding_boxes(css(".board, .controls, .score")))
      expect not tab.overflows_horizontally(css("html, .title p"))
    }
  }

  expect tab.has_text(css(".title p"), "tighter by {spare}")
  expect places[..sizes.size] == places[sizes.size..]
}

test "a small map holds either card with all of its buttons, and Review is in sight beside it" {
  set_time_limit(120s)
  tab = open_page("/?round=1", has_touch: each(false, true))
  ride(tab, each(slow_route, ".".repeat(15)))
  wait(2s)
  for (width, height) in [(320, 568), (640, 360)] {
    tab.resize(width, height)
    (map, card) = (tab.bounding_box(css(".board")), tab.bounding_box(css(".outcome")))
    expect card.width <= map.width and card.height <= map.height
  }

  expect is_within(tab.bounding_box(css(".tools [aria-label=Review]")), 640, 360)
}

test "a tighter win's four buttons are in sight and apart, on a phone either way up" {
  set_time_limit(120s)
  tab = open_page("/?round=2&tighter=6", has_touch: each(false, true))
  ride(tab, second_slow_route)
  wait(2s)
  for (width, height) in [(640, 360), (390, 800), (320, 568)] {
    tab.resize(width, height)
    boxes = tab.bounding_boxes(css(".outcome button"))
    expect boxes.size == 4
    expect_in_sight_and_apart(boxes, width, height)
  }
}

test "a review fits a phone either way up, even while it confirms a copy" {
  set_time_limit(120s)
  tab = open_page("/?round=12", has_touch: each(false, true))
  ride(tab, "..<v...>vvv>>^v<<<...>>>>v>.vv><<<v")
  open_review(tab)
  expect score(tab).moves == 27
  expect commentary(tab) == "Move 28 (wait) cost 1 move. Better: ride down."
  tab.click("Copy link")
  wait(1s)
  for (width, height) in [(640, 360), (844, 390), (1280, 800), (390, 800), (320, 700)] {
    expect_review_in_sight(tab, 35, width, height)
    toast = tab.bounding_box(css(".toast"))
    expect not tab.bounding_boxes(css(".board, .title")).any(box => box.overlaps(toast))
  }
}

// Round 12's strip has the most rows. The others have the longest tips, and round 1 the widest map.
test "any wide window shows the whole review of a round's longest ride" {
  set_time_limit(120s)
  (number, has_touch) = each((12, false), (12, true), (1, true), (3, true))
  level = levels[number - 1]
  longest = level.route[..level.route.size - 1] + ".".repeat(level.slack + 1)
  tab = open_page("/?round={number}", has_touch: has_touch)
  ride(tab, longest)
  open_review(tab)
  for (width, height) in windows(:wide) { expect_review_in_sight(tab, longest.size, width, height) }
}
