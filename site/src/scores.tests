// Each round's best score is kept. A damaged one counts as none, and harms no other.
import test_tabs { BrowserTab, css, open_tab, role }
import ./helpers { moves }
import ./player {
  Score, SilentSpeaker, first_route, follow, heading, open_page, ride, score, scores_text,
  slow_route, store_scores,
}
import ./sound

with test_tabs, sound.Speaker = SilentSpeaker {}

test "the best score is kept, and a worse one doesn't replace it" {
  tab = open_tab("/?round=1")
  ride(tab, "..>.<<v^<<<..v")
  expect tab.is_visible("14 moves. It can be done in 12.")
  tab.click("Ride again")
  ride(tab, "..>.<<v^<<<...v")
  expect tab.is_visible(role(:img, "1 of 3 stars"))
  tab.reload()
  expect score(tab) == Score { moves: 0, par: 12, best: 14 }
  tab.click("Rounds")
  expect tab.count(css(".level:first-child .earned")) == 2 and tab.count(css(".earned")) == 2
}

test "two tabs keep each other's scores" {
  first = open_tab("/?round=1")
  second = open_tab("/?round=2")
  ride(first, first_route)
  ride(second, levels[1].route)
  first.click("Rounds")
  expect first.count(css(".level .earned")) == 6
}

test "a player whose score can't be saved is told so, and keeps the earlier ones" {
  tab = open_tab("/?round=1")
  ride(tab, first_route)
  tab.click("Next round")
  tab.set_storage_full(true)
  ride(tab, levels[1].route)
  expect tab.has_text(css("body"), "couldn't be saved")
  tab.visit("/?round=1")
  expect score(tab) == Score { moves: 0, par: 12, best: 12 }
}

test "scores from before rides were kept still show, whatever moves are saved" {
  tab = open_tab("/?round=2")
  store_scores(tab, `{"fewest_moves":{"First Shift":14}}`)
  tab.store(:local, "ride-the-gap.moves.round-1", each(first_route, "?"))
  tab.visit("/?round=1")
  expect score(tab) == Score { moves: 0, par: 12, best: 14 }
}

test "scores that can't be read don't stop the game, or the next score from being kept" {
  tab = open_tab("/?round=1")
  store_scores(tab, each("", "[", `{"fewest_moves":{"First Shift":"x"}}`))
  tab.reload()
  ride(tab, first_route)
  tab.reload()
  expect score(tab) == Score { moves: 0, par: 12, best: 12 }
}

// Returns the stars that Rounds shows for each of the first three rounds.
fn stars(tab: BrowserTab) -> List<Int> {
  tab.click("Rounds")
  counts = [1, 2, 3].map(number => tab.count(css(".level:nth-child({number}) .earned")))
  tab.press("escape")
  counts
}

test "a damaged score counts as none until a win replaces it, and the next round's stays" {
  tab = open_page(
    "/",
    scores: scores_text(`"Oncoming":16,"First Shift":` + each("-3", "0", "11", "12.5", `"x"`)),
  )
  expect heading(tab)[1] == "First Shift" and score(tab) == Score { moves: 0, par: 12 }
  expect stars(tab) == [0, 3, 0]
  ride(tab, slow_route)
  expect score(tab) == Score { moves: 14, par: 12, best: 14 }
  tab.reload()
  expect score(tab) == Score { moves: 0, par: 12, best: 14 }
  tab.visit("/?round=2")
  expect score(tab) == Score { moves: 0, par: 16, best: 16 }
}

test "a score on par stands, before and after a slower win" {
  tab = open_page("/", scores: scores_text(`"Oncoming":16,"First Shift":12`))
  expect heading(tab)[1] == "Hold the Line"
  tab.visit("/?round=1")
  expect score(tab) == Score { moves: 0, par: 12, best: 12 }
  ride(tab, slow_route)
  expect score(tab) == Score { moves: 14, par: 12, best: 12 }
}

type Offset = Int where -20 <= it <= 20

// A number is given by how far it is from the round's par.
type Entry =
  | missing
  | whole(Offset)
  | whole_with_point(Offset)
  | fraction(Offset)
  | quoted(Offset)
  | junk(Junk)

table Junk        | text: Str {
  word            | `"x"`
  nothing         | "null"
  truth           | "true"
  list            | "[20]"
  object          | `{"Oncoming":20,"Oncoming":21}`
  half_a_letter   | `"\ud800"`
  huge            | "1e999"
  hugely_negative | "-99999999999999999999"
  quoted_huge     | `"9007199254740993"`
}

fn Entry.text(self, par: Int) -> Text? {
  match self {
    :missing => none
    :whole(offset) => "{par + offset}"
    :whole_with_point(offset) => "{par + offset}.0"
    :fraction(offset) => "{par + offset}.5"
    :quoted(offset) => "\"{par + offset}\""
    :junk(junk) => junk.text
  }
}

fn Entry.best(self, par: Int) -> Int? {
  if self is :whole(offset) | :whole_with_point(offset) and offset >= 0 {
    par + offset
  } else {
    none
  }
}

const pars = [12, 16, 18]

fn expect_bests(tab: BrowserTab, bests: [Int?]) {
  for i, best in bests {
    tab.visit("/?round={i + 1}")
    expect score(tab).best == best
  }

  expect stars(tab) == [0, 1, 2].map(i => match bests[i].map(best => best - pars[i]) {
    none => 0
    some(0) => 3
    some(1 | 2) => 2
    some(_) => 1
  })
}

// Returns the members that save these entries for the first three rounds, and the Best of each.
fn written(entries: [Entry]) -> (Text, List<Int?>) {
  var members = List<Text>(), bests = List<Int?>()
  for i, entry in entries {
    if entry.text(pars[i]) is some(text) { members.push("\"{levels[i].name}\":{text}") }
    bests.push(entry.best(pars[i]))
  }

  (members.join(","), bests)
}

test "each round goes by its own saved score, before and after a win" (
  first: Entry,
  second: Entry,
  third: Entry,
) {
  set_time_limit(120s)
  (members, bests) = written([first, second, third])
  jobs = [1, 2, 3].map(level_job)
  var scores = read_scores(scores_text(members)) else panic("the scores are unreadable")
  expect jobs.map(job => scores.best(job)) == bests

  var trip = Trip(jobs[0])
  for move in moves(slow_route) { expect trip.play(move) }
  scores.add(trip)
  reloaded = read_scores(json.encode(scores)) else panic("the new scores are unreadable")
  expect jobs.map(job => reloaded.best(job)) == [min(14, bests[0] else 14), bests[1], bests[2]]
}

test "the page shows each round's own saved score, before and after a win" {
  set_time_limit(120s)
  entries: List<Entry> = each(
    [Entry.whole(0), Entry.fraction(0), Entry.missing],
    [Entry.whole(5), Entry.whole_with_point(2), Entry.whole(-1)],
    [Entry.junk(:object), Entry.quoted(0), Entry.whole(3)],
  )
  (members, bests) = written(entries)
  tab = open_page("/", scores: scores_text(members))
  expect tab.address() == "/?round={(bests.find_where(best => best is none) else 3) + 1}"
  expect_bests(tab, bests)
  tab.visit("/?round=1")
  ride(tab, slow_route)
  expect_bests(tab, [min(14, bests[0] else 14), bests[1], bests[2]])
}

test "a score that's repeated or nested deeply leaves the others alone" {
  damage = each(`1,"First Shift":2`, "[".repeat(5000) + "]".repeat(5000))
  tab = open_page("/", scores: scores_text(`"First Shift":` + damage + `,"Oncoming":16`))
  ride(tab, slow_route)
  expect_bests(tab, [14, 16, none])
}

test "a jam's score goes by the jam's own par, and outlasts another round's win" {
  set_time_limit(120s)
  (number, best): (Int, Int?) = each((29, none), (30, some(30)))
  tab = open_page("/", scores: scores_text(`"First Shift":"x","Jam 20270109":` + "{number}"))
  ride(tab, slow_route)
  follow(tab, "/?jam=20270109&tighter=2")
  expect score(tab) == Score { moves: 0, par: 30, best }
}

test "an address that names no round opens the first without a score, or round 1 if all have one" {
  members = levels.map(level => "\"{level.name}\":{level.route.size}")
  tab = open_page("/", scores: scores_text(members.join(",")))
  expect heading(tab)[0] == "Round 1 of 12" and score(tab) == Score { moves: 0, par: 12, best: 12 }
  store_scores(tab, scores_text((members[..4] + members[5..]).join(",")))
  tab.visit("/")
  expect heading(tab)[0] == "Round 5 of 12"
}

test "a score may have an exponent or other members beside it, but can't be in a list" {
  (text, best): (Text, Int?) = each(
    (`{"fewest_moves":{"First Shift":1.4e1}}`, some(14)),
    (`{"note":1,"fewest_moves":{"First Shift":15}}`, some(15)),
    (`{"fewest_moves":[12]}`, none),
  )
  tab = open_page("/?round=1", scores: text)
  expect score(tab).best == best
}
