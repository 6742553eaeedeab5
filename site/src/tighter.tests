// Riding a round again on tighter deadlines.
import test_tabs { BrowserTab, becomes_true, css, open_tab, role }
import ./levels { levels }
import ./player {
  Score, SilentSpeaker, all_stored, choose_round, commentary, dues, finish_planning,
  finish_thinking, first_route, follow, heading, hint, open_review, ride, score, second_slow_route,
  slow_route,
}
import ./sound { Speaker }

with test_tabs, Speaker = SilentSpeaker {}

const refusal = "Those deadlines can't be used here."

fn expect_moves_left(tab: BrowserTab, counts: [Int]) {
  expect dues(tab) == counts.map(count => "{count} moves left")
}

test "Tighter builds up from one win to the next, through a reload and Back" {
  tab = open_tab("/?round=1")
  ride(tab, first_route)
  tab.click("Tighter")
  expect tab.address() == "/?round=1&tighter=2" and heading(tab)[0] == "Round 1 of 12, tighter by 2"
  expect score(tab) == Score { moves: 0, par: 12, best: 12 }
  expect_moves_left(tab, [13, 17, 22])
  ride(tab, slow_route)
  expect tab.is_visible(role(:img, "2 of 3 stars"))
  tab.click("Tighter")
  expect tab.address() == "/?round=1&tighter=4"
  expect_moves_left(tab, [11, 15, 20])
  tab.reload()
  expect_moves_left(tab, [11, 15, 20])
  tab.back()
  expect_moves_left(tab, [13, 17, 22])
  expect score(tab) == Score { moves: 0, par: 12, best: 12 }
}

test "Tighter is offered until fewer than two moves are left to spare" {
  set_time_limit(120s)
  (number, address, wins, last) = each(
    (4, "/?round=4", 3, "/?round=4&tighter=6"),
    (4, "/?round=4&tighter=1", 2, "/?round=4&tighter=5"),
    (12, "/?round=12", 1, "/?round=12&tighter=2"),
  )
  tab = open_tab(address)
  for _ in 0..wins {
    ride(tab, levels[number - 1].route)
    tab.click("Tighter")
  }

  ride(tab, levels[number - 1].route)
  expect tab.is_visible(role(:img, "3 of 3 stars")) and not tab.is_visible("Tighter")
  tab.click("Ride again")
  expect tab.address() == last and score(tab).moves == 0
}

test "Tighter opens the same jam at once, with the ride that's kept there" {
  set_time_limit(120s)
  tab = open_tab("/")
  follow(tab, "/?jam=20270109&tighter=2")
  ride(tab, "...")
  follow(tab, "/?jam=20270109")
  ride(tab, "....>>^>^^.v>>>>>>^.v<.v<>>vvvvv")
  tab.click("Tighter")
  expect tab.address() == "/?jam=20270109&tighter=2"
    and score(tab) == Score { moves: 3, par: 30, best: 32 }
  expect_moves_left(tab, [19, 30, 10])
}

test "a cold ride's card doesn't offer Tighter" {
  tab = open_tab("/?round=1")
  ride(tab, ".".repeat(15))
  expect tab.is_visible("Try again") and not tab.is_visible("Tighter")
}

test "each tightness keeps a ride of its own, and a restart stays on its deadlines" {
  tab = open_tab("/?round=1")
  ride(tab, "..>")
  tab.visit("/?round=1&tighter=4")
  expect heading(tab) == ["Round 1 of 12, tighter by 4", "First Shift"] and score(tab).moves == 0
  ride(tab, ".".repeat(11))
  expect tab.is_visible("The noodles went cold")
  tab.reload()
  expect tab.is_visible("The noodles went cold")

  // Players' browsers hold these, so a change to the key has to be deliberate.
  expect tab.stored(:local, "ride-the-gap.moves.tighter-4.round-1") == ".".repeat(11)
  choose_round(tab, 1)
  expect tab.address() == "/?round=1"
    and score(tab).moves == 3
    and heading(tab)[0] == "Round 1 of 12"
  tab.visit("/?round=1&tighter=4")
  expect score(tab).moves == 11
  tab.click("Try again")
  expect_moves_left(tab, [11, 15, 20])
  tab.press("z")
  tab.click("Rewind")
  finish_thinking(tab)
  expect score(tab).moves == 3 and tab.address() == "/?round=1&tighter=4"
}

test "hints, reviews and copied links go by the tighter deadlines" {
  tab = open_tab("/?round=1&tighter=4")
  ride(tab, "....")
  expect hint(tab) == "No route from here is fast enough.Rewind"
  open_review(tab)
  expect score(tab).moves == 2 and tab.is_visible("The path so far")
  expect commentary(tab) == "Move 3 (wait) cost 1 move. Better: ride right."
  tab.press("right")
  expect commentary(tab) == "Move 4 (wait) lost the ride. Better: ride right."
  tab.click("Copy link")
  expect tab.copied()?.ends_with("/?round=1&tighter=4&ride=wwww") == true
  follow(tab, "/?round=1&ride=wwww")
  tab.press("right")
  expect commentary(tab).starts_with("Move 4 (wait) cost 8 moves.")
}

test "a tighter win has the round's stars and Best, and the next round has its usual deadlines" {
  tab = open_tab("/?round=2&tighter=6")
  expect_moves_left(tab, [8, 13, 20])
  ride(tab, second_slow_route)
  expect score(tab) == Score { moves: 20, par: 16, best: 20 }
    and tab.is_visible(role(:img, "1 of 3 stars"))
  tab.click("Next round")
  expect tab.address() == "/?round=3"
  expect_moves_left(tab, [20, 25, 33])
  tab.visit("/?round=2")
  expect score(tab) == Score { moves: 0, par: 16, best: 20 }
}

test "a random jam has its usual deadlines, even after a tighter ride" {
  set_time_limit(120s)
  tab = open_tab("/?round=12&tighter=3")
  ride(tab, levels[11].route)
  tab.click("Random jam")
  finish_planning(tab)
  expect heading(tab)[0] == "Random jam" and not tab.address().contains("tighter")
}

test "closing or refusing a shared ride stays on its deadlines" {
  tab = open_tab("/")
  follow(tab, "/?round=2&tighter=6&ride=ddrwdwuuwrwlwwlwwllu")
  expect tab.is_visible("Shared ride") and score(tab).moves == 3
  tab.click("Close")
  expect tab.address() == "/?round=2&tighter=6" and score(tab) == Score { moves: 0, par: 16 }
  expect_moves_left(tab, [8, 13, 20])
  follow(tab, "/?round=2&tighter=7&ride=ddrwdwuuwrwlwwlwwllu")
  expect commentary(tab) == "That link's ride can't be ridden here."
  expect tab.address() == "/?round=2&tighter=7" and all_stored(tab).is_empty()
  expect_moves_left(tab, [7, 12, 19])
}

test "choosing the round in Rounds leaves a tighter review for the usual deadlines" {
  tab = open_tab(each("/?round=1&tighter=4", "/?round=1&tighter=4&ride=ww"))
  if not tab.is_visible("Shared ride") {
    ride(tab, "..")
    open_review(tab)
  }

  choose_round(tab, 1)
  expect tab.address() == "/?round=1" and tab.count(css(".review")) == 0
  expect_moves_left(tab, [15, 19, 24])
}

test "a number that can't be used opens the usual round, without any shared ride, and says so" {
  tab = open_tab("/?round=1")
  ride(tab, "..>")
  stored = all_stored(tab)
  malformed: List<Text> = ["", "0", "-2", "1.5", "x&ride=ww", "-0", "2x", "%ff"]
  too_large: List<Text> = ["13", "13&ride=ww", "15", "9223372036854775807", "9".repeat(5000)]
  for number in malformed + too_large {
    follow(tab, "/?round=1&tighter={number}")
    expect tab.address() == "/?round=1" and score(tab).moves == 3 and tab.count(css(".review")) == 0
    expect commentary(tab) == refusal and heading(tab)[0] == "Round 1 of 12"
    expect all_stored(tab) == stored
  }
}

test "an address that names no round drops its tightness" {
  tab = open_tab(each("/?tighter=2", "/?round=13&tighter=2"))
  expect tab.address() == "/?round=1" and commentary(tab) != refusal
  expect_moves_left(tab, [15, 19, 24])
}

test "a jam can be tightened by up to five moves, and its route still delivers" {
  set_time_limit(120s)
  tab = open_tab("/")
  follow(tab, "/?jam=20270109&tighter=2")
  expect heading(tab)[0] == "Daily jam, tighter by 2" and score(tab) == Score { moves: 0, par: 30 }
  expect_moves_left(tab, [22, 33, 13])
  ride(tab, "..")
  expect all_stored(tab) == [("ride-the-gap.moves.tighter-2.jam-20270109", "..")]
  follow(tab, "/?jam=20270109&tighter={each(2, 5)}")
  tab.click("Show route")
  expect becomes_true(30s, () => tab.count(css(".ticket.served")) == 3)
  follow(tab, "/?jam=20270109&tighter=6")
  expect tab.address() == "/?jam=20270109" and commentary(tab) == refusal and score(tab).moves == 0
}
