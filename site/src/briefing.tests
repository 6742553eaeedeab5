// No tip or caption is false when its round opens.
import test_tabs { css, open_tab }
import ./player { SilentSpeaker }
import ./sound

with test_tabs, sound.Speaker = SilentSpeaker {}

test "round 12's tip promises no spare moves that its deadlines don't have" {
  (query, spare) =
    each(("", "three"), ("&tighter=1", "two"), ("&tighter=2", "one"), ("&tighter=3", "no"))
  [tip] = open_tab("/?round=12{query}").texts(css(".tip")) else panic("there's no tip")
  expect tip.starts_with("Twelve crossings")
  expect not tip.contains("to spare") or tip.contains(" {spare} move")
}
