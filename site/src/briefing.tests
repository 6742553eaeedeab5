// No tip or caption is false when its round opens.
import clock { FakeClock }
import test_tabs { css, open_tab, role, wait }
import ./levels { levels }
import ./player { SilentSpeaker, finish_planning, heading, open_page, open_review, ride, score }
import ./sound

with test_tabs, sound.Speaker = SilentSpeaker {}

test "round 12's tip promises no spare moves that its deadlines don't have" {
  (query, spare) =
    each(("", "three"), ("&tighter=1", "two"), ("&tighter=2", "one"), ("&tighter=3", "no"))
  [tip] = open_tab("/?round=12{query}").texts(css(".tip")) else panic("there's no tip")
  expect tip.starts_with("Twelve crossings")
  expect not tip.contains("to spare") or tip.contains(" {spare} move")
}

const number_words =
  "no one two three four five six seven eight nine ten eleven twelve thirteen fourteen fifteen"

// Returns each number that comes just before this noun, or with one word between, as in "three lit
// doorways".
fn counts_of(noun: Str, tip: Str) -> List<Int> {
  words = tip.lower_ascii().words().list().map(word => word.replace(",", "").replace(".", ""))
  var counts = List<Int>()
  for i, word in words {
    count = number_words.words().list().find(word) else word.to_int() else continue
    if words[i + 1..min(i + 3, words.size)].any(next => next.starts_with(noun)) {
      counts.push(count)
    }
  }

  counts
}

expect counts_of("move", "Twelve crossings, and three spare moves.") == [3]
expect counts_of("crossing", "Twelve crossings, and 2 moves to spare.") == [12]

test "whatever a round's tip counts is right, at every tightness" {
  set_time_limit(120s)
  number = each(1..=12)
  slack = levels[number - 1].slack
  tab = open_tab("/?round={number}")
  for tighter_by in 0..=slack {
    if tighter_by > 0 { tab.visit("/?round={number}&tighter={tighter_by}") }
    [tip] = tab.texts(css(".tip")) else panic("there's no tip")
    expect counts_of("move", tip).all(count => count == slack - tighter_by)
    expect counts_of("crossing", tip).all(count => count == tab.count(css(".board .crossing")))
    expect counts_of("doorway", tip).all(count => count == tab.count(css(".board .doorway")))
  }
}

test "today's jam is numbered by the date, and tomorrow brings another" {
  tab = open_tab("/")
  for _ in 0..2 {
    tab.click("Rounds")
    tab.click("Today's jam")
    finish_planning(tab)
    date = "{Clock.now()}".first_bytes(10).replace("-", "")
    expect heading(tab) == ["Today's jam", "Jam {date}"]
    wait(24h)
  }
}

// A test's clock starts on 2027-03-01.
test "another day's jam is captioned as a daily one" {
  set_time_limit(120s)
  (number, caption) = each(
    (20270109, "Daily jam"),
    (20270301, "Today's jam"),
    (20270230, "Random jam"),
    (54321, "Random jam"),
  )
  tab = open_page("/?jam={number}")
  expect heading(tab) == [caption, "Jam {number}"]
}

// This is 23:50 on 2027-01-09, since a test's browser is in UTC.
fn late_evening() -> FakeClock { FakeClock { ms: 1_799_538_600_000 } }

const ninths_route = "....>>^>^^.v>>>>>>^.v<.vv>vvvv"
const tenths_route = "<..<<<v^<<<...vv>><v<<"

test "today's jam is a daily one once it's tightened after midnight" with Clock = late_evening() {
  set_time_limit(120s)
  tab = open_page("/?jam=20270109")
  expect heading(tab)[0] == "Today's jam"
  ride(tab, ninths_route)
  wait(20m)
  tab.click("Tighter")
  expect heading(tab)[0] == "Daily jam, tighter by 2"
  tab.back()
  expect heading(tab)[0] == "Daily jam"
}

test "tomorrow's jam is today's once it's tightened after midnight" with Clock = late_evening() {
  set_time_limit(120s)
  tab = open_page("/?jam=20270110&tighter=2")
  expect heading(tab)[0] == "Daily jam, tighter by 2"
  ride(tab, tenths_route)
  wait(20m)
  tab.click("Tighter")
  expect heading(tab)[0] == "Today's jam, tighter by 4"
}

type Way =
  | back
  | forward
  | reload
  | link
  | shared_link
  | refused_link
  | rounds_while_riding
  | rounds_in_review
  | rounds_after_winning

test "however a jam opens after midnight, its caption goes by the new date"
    with Clock = late_evening() {
  set_time_limit(120s)
  way = Way.all[each(0..Way.all.size)]
  tab = open_page("/?jam=20270110")
  match way {
    :back | :forward => {
      ride(tab, tenths_route)
      tab.click("Tighter")
      if way == :forward { tab.back() }
    }
    :rounds_after_winning => ride(tab, tenths_route)
    else => ride(tab, "<")
  }

  if way == :rounds_in_review { open_review(tab) }
  expect heading(tab)[0].starts_with("Daily jam")
  wait(20m)
  match way {
    :back => tab.back()
    :forward => tab.forward()
    :reload => tab.reload()
    :link => tab.visit("/?jam=20270110&tighter=1")
    :shared_link => tab.visit("/?jam=20270110&ride=l")
    :refused_link => tab.visit("/?jam=20270110&tighter=9")
    :rounds_while_riding | :rounds_in_review | :rounds_after_winning => {
      tab.click("Rounds")
      tab.click(role(:button, "Today's jam"))
    }
  }

  finish_planning(tab)
  expect heading(tab)[0].starts_with("Today's jam")
}

test "a caption that's on show outlasts midnight, a review, a restart and Undo"
    with Clock = late_evening() {
  set_time_limit(120s)
  tab = open_page("/?jam=20270109")
  always(
    () => heading(tab)[0] == "Today's jam",
    () => {
      wait(20m)
      ride(tab, "....>")
      open_review(tab)
      for key in ["v", "r", "z"] { tab.press(key) }
    },
  )

  expect score(tab).moves == 5
}
