import test_tabs { open_tab }
import ./player { Score, SilentSpeaker, first_route, ride, score }

with test_tabs

test "each kind of move has its own noise" with Speaker = SilentSpeaker {} {
  tab = open_tab("/")
  ride(tab, "^v" + first_route)
  cues = Speaker.play.calls.map(call => call.args.cue)
  expect cues[..6] == [:horn, :wait, :wait, :delivery, :wait, :ride]
  expect cues.size == 13 and cues[12] == :win
}

test "the sound stays off after a reload, until it's turned on" with Speaker = SilentSpeaker {} {
  tab = open_tab("/")
  tab.click("Turn sound off")
  tab.reload()
  ride(tab, ".")
  expect Speaker.play.calls.is_empty()
  tab.click("Turn sound on")
  ride(tab, ".")
  expect Speaker.play.calls.size == 1
}

test "the real speaker plays without stopping the ride" {
  tab = open_tab("/")
  ride(tab, "^..>")
  expect score(tab).moves == 3
}

test "the move on which the food goes cold sounds like a loss" with Speaker = SilentSpeaker {} {
  ride(open_tab("/"), ".".repeat(16))
  expect Speaker.play.calls.map(call => call.args.cue)[13..] == [:wait, :cold]
}

test "the sound button leaves the scores alone" with Speaker = SilentSpeaker {} {
  tab = open_tab("/?round=1")
  ride(tab, first_route)
  tab.click("Turn sound off")
  tab.click("Turn sound on")
  tab.reload()
  expect score(tab) == Score { moves: 0, par: 12, best: 12 }
}
