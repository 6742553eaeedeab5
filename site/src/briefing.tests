// No tip or caption is false when its round opens.
import test_tabs { css, open_tab }
import ./levels { levels }
import ./player { SilentSpeaker }
import ./sound

with test_tabs, sound.Speaker = SilentSpeaker {}

test "round 12's tip promises no spare moves that its deadlines don't have" {
  (query, spare) =
    each(("", "three"), ("&tighter=1", "two"), ("&tighter=2", "one"), ("&tighter=3", "no"))
  [tip] = open_tab("/?round=12{query}").texts(css(".tip")) else panic("there's no tip")
  expect tip.starts_with("Twelve crossings")
  expect not tip.contains("to spare") or tip.contains(" {spare} move")
}

const number_words =
  "no one two three four five six seven eight nine ten eleven twelve thirteen fourteen fifteen"

// Returns each number that comes just before this noun, or with one word between, as in "three lit
// doorways".
fn counts_of(noun: Str, tip: Str) -> List<Int> {
  words = tip.lower_ascii().words().list().map(word => word.replace(",", "").replace(".", ""))
  var counts = List<Int>()
  for i, word in words {
    count = number_words.words().list().find(word) else word.to_int() else continue
    if words[i + 1..min(i + 3, words.size)].any(next => next.starts_with(noun)) {
      counts.push(count)
    }
  }

  counts
}

expect counts_of("move", "Twelve crossings, and three spare moves.") == [3]
expect counts_of("crossing", "Twelve crossings, and 2 moves to spare.") == [12]

test "whatever a round's tip counts is right, at every tightness" {
  set_time_limit(120s)
  number = each(1..=12)
  slack = levels[number - 1].slack
  tab = open_tab("/?round={number}")
  for tighter_by in 0..=slack {
    if tighter_by > 0 { tab.visit("/?round={number}&tighter={tighter_by}") }
    [tip] = tab.texts(css(".tip")) else panic("there's no tip")
    expect counts_of("move", tip).all(count => count == slack - tighter_by)
    expect counts_of("crossing", tip).all(count => count == tab.count(css(".board .crossing")))
    expect counts_of("doorway", tip).all(count => count == tab.count(css(".board .doorway")))
  }
}
