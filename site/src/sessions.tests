// Plays generated sessions on the page, and on a model that keeps a plain list of positions.
import test_tabs { BrowserTab, css, open_tab, wait }
import ./controls { Means, make, names }
import ./helpers { moves }
import ./judge { Verdict, judged_plainly }
import ./levels { Level, levels }
import ./model { Position }
import ./player {
  SilentSpeaker, choose_round, commentary, finish_thinking, hint, open_review, rider_at, score,
  second_slow_route, tap_mark,
}
import ./round { Round }
import ./screen { drawn_in, expect_position, expect_shown, remark, start_of }
import ./solver
import ./sound
import ./traffic { Move }
import ./streets { Heading }

with test_tabs, sound.Speaker = SilentSpeaker {}

type Count = Int where 1 <= it <= 12

type Mark = Int where 0 <= it <= 12

type Exit = close | ride_from_here

// Moves at random seldom deliver anything, so some steps follow the fastest route instead.
type Step =
  | ride(Move, Means)
  | dawdle(Count)
  | head_for_the_doors(Count)
  | finish
  | undo
  | restart
  | ask_for_hint
  | rewind
  | watch_route(seconds: Count)
  | review(mark: Mark, then: Exit)
  | reload

// `moves` are those that haven't been taken back, and `offer` is the ride before a restart.
type Session {
  tab: BrowserTab,
  number: Int,
  tighter_by: Size = 0,
  moves: List<Move> = [],
  offer: List<Move>? = none,
  best: Int? = none,
}

fn address(number: Int, tighter_by: Size) -> Text {
  if tighter_by == 0 { "/?round={number}" } else { "/?round={number}&tighter={tighter_by}" }
}

// A tighter round is one that was made with fewer moves to spare.
fn Session.round(self) -> Round {
  level = levels[@number - 1]
  Level { ..level, slack: level.slack - @tighter_by }.round()
}

fn Session.position(self) -> Position { @position_after(@moves.size) }

fn Session.position_after(self, clock: Int) -> Position {
  var position = start_of(levels[@number - 1], tighter_by: @tighter_by)
  for move in @moves[..clock] { position = position.after(move) else panic("blocked") }
  position
}

// The search is compared with plain ones in solver.tests.
fn Session.fastest_finish(self) -> List<Move>? {
  ride = @round().start.replayed(@moves) else panic("blocked")
  if solver.solve(ride, 1_000_000) is some(:route(route)) { route } else { none }
}

// Returns all that's said round a Rewind button, if there is one.
fn rewind_offer(tab: BrowserTab) -> List<Text> {
  tab.texts(css(".commentary, .outcome", showing: "Rewind"))
}

fn Session.ride(edit self, route: [Move], means: Means = :arrow_key) {
  for move in route {
    position = @position()
    way_out = rewind_offer(@tab)
    make(@tab, move, if position.is_over() { :arrow_key } else { means }, position)
    next = position.after(move) else {
      // The ride is as lost as it was, so the way out has to stay.
      expect rewind_offer(@tab) == way_out
      continue
    }

    @moves.push(move)
    @offer = none
    if next.is_won() { @best = min(next.clock, @best else next.clock) }
  }
}

fn Session.ask_for_hint(self) {
  position = @position()
  if position.is_over() { return }
  expect hint(@tab) == match @fastest_finish() {
    some(route) => "{names(route[0]).words}. You can finish on move {position.clock + route.size}."
    none => "No route from here is fast enough.Rewind"
  }
}

// Rewind is offered by the card when the food is cold, and by a hint when it's too late.
fn Session.rewind(edit self) {
  if @fastest_finish() is not none { return }
  @ask_for_hint()
  @tab.click("Rewind")
  finish_thinking(@tab)
  clock = @moves.size
  while @fastest_finish() is none { _ = @moves.pop() }
  expect commentary(@tab).starts_with("Took back {clock - @moves.size} move")
}

fn Session.verdicts(self) -> List<Verdict> { judged_plainly(@round(), @moves) }

// The review is showing the position after this many moves, and judging the next.
fn Session.expect_reviewed(self, clock: Int, verdicts: [Verdict]) {
  position = @position_after(clock)
  expect_position(@tab, position)
  expect @tab.count(css(".outcome")) == 0
  move = @moves.get(clock) else {
    expect commentary(@tab) == "End of the ride." and @tab.count(css(".hinted")) == 0
    return
  }

  (sign, words, better): (Text, Text, Move?) = match verdicts[clock] {
    :free => ("✓", "lost no time.", none)
    :costly(1, hinted) => ("+1", "cost 1 move.", hinted)
    :costly(cost, hinted) => ("+{cost}", "cost {cost} moves.", hinted)
    :losing(hinted) => ("×", "lost the ride.", hinted)
    :late => ("–", "came too late.", none)
  }

  expect @tab.texts(css(".mark[aria-current] b")) == [sign]
  var line = "Move {clock + 1} ({names(move).label.lower_ascii()}) {words}"
  if better is some(hinted) {
    line += " Better: {names(hinted).words.lower_ascii()}."
    expect @tab.count(css(drawn_in(".target.hinted", position.street.aimed_at(hinted)))) == 1
  } else {
    expect @tab.count(css(".hinted")) == 0
  }

  expect commentary(@tab) == line
}

fn Session.review(edit self, mark: Int, exit: Exit) {
  open_review(@tab)
  expect @tab.count(css(".mark")) == @moves.size
  if @moves.is_empty() { return }
  verdicts = @verdicts()
  @expect_reviewed(verdicts.find_where(it => it is :costly(_, _) | :losing(_)) else 0, verdicts)
  clock = min(mark, @moves.size)
  tap_mark(@tab, max(clock, 1))
  if clock > 0 { @tab.press("right") }
  @expect_reviewed(clock, verdicts)
  if exit == :close { return @tab.press("escape") }
  @tab.click("Ride from here")
  if clock == 0 { @expect_restarted() } else { @moves.truncate(clock) }
}

fn Session.expect_restarted(edit self) {
  if not @moves.is_empty() and not @position().is_won() { @offer = @moves }
  @moves.clear()
  expect commentary(@tab)
    == if @offer is none { remark(@position()) } else { "Restarted. Undo brings your ride back." }
}

fn Session.take(edit self, step: Step) {
  match step {
    :ride(move, means) => @ride([move], means: means)
    :dawdle(count) => @ride(List.filled(count, Move.wait))
    :head_for_the_doors(count) => if @fastest_finish() is some(route) {
      @ride(route[..min(count, route.size)])
    }
    :finish => @ride(@fastest_finish() else [])
    :undo => {
      @tab.press(if @moves.size % 2 == 0 { "z" } else { "control+z" })
      if @offer.take() is some(ride) { @moves = ride } else { _ = @moves.pop() }
      expect commentary(@tab) == remark(@position())
    }
    :restart => {
      @tab.press("r")
      @expect_restarted()
    }
    :ask_for_hint => @ask_for_hint()
    :rewind => @rewind()
    :watch_route(seconds) => {
      @tab.click("Show route")
      wait(1s * seconds)
      if @tab.is_visible("Stop") { @tab.click("Stop") }
    }
    :review(mark, exit) => @review(mark, exit)
    :reload => {
      @tab.reload()
      @offer = none
      if @position().is_won() { @moves.clear() }
    }
  }
}

// Comparing the whole map is slow, so this leaves out the taxis.
fn Session.expect_progress(self) {
  rider = @position().street.rider()
  expect rider_at(@tab, rider.x, rider.y) and score(@tab).moves == @moves.size
  expect @tab.is_disabled("Undo") == (@moves.is_empty() and @offer is none)
  expect @tab.is_disabled("Restart") == @moves.is_empty()
}

fn play_session(number: Int, steps: [Step], tighter_by: Size = 0) {
  var session = Session { tab: open_tab(address(number, tighter_by)), number, tighter_by }
  for step in steps {
    session.take(step)
    expect_shown(session.tab, session.position())
    session.expect_progress()
    expect score(session.tab).best == session.best
  }
}

// The later levels' searches would take too long.
type EarlyLevelNumber = Int where 1 <= it <= 6
type Steps = List<Step> where it.size <= 12

// Each of the early levels has at least this many moves to spare.
type Tightness = Int where 1 <= it <= 5

test "a session agrees with a plain list of moves" (
  number: EarlyLevelNumber,
  tighter_by: Tightness?,
  steps: Steps,
) {
  set_time_limit(120s)
  play_session(number, steps, tighter_by: tighter_by else 0)
}

test "a session with every kind of step agrees with a plain list of moves" {
  set_time_limit(120s)
  number = each(1..=12)
  steps: List<Step> = [
    :watch_route(12),
    :head_for_the_doors(5),
    :dawdle(12),
    :dawdle(12),
    :watch_route(12),
    :review(12, :close),
    :rewind,
    :ask_for_hint,
    :finish,
    :undo,
    :undo,
    :ride(:go(:north), :tap),
    :restart,
    :undo,
    :reload,
    :finish,
    :review(12, :ride_from_here),
    :reload,
    :finish,
    :reload,
  ]

  play_session(number, steps, tighter_by: each(0, levels[number - 1].slack))
}

test "a ride of any kind that one press has cleared agrees with the model, whatever comes next" {
  set_time_limit(120s)
  ride = each(Step.dawdle(1), Step.head_for_the_doors(5), Step.dawdle(12), Step.finish)
  press = each(Step.restart, Step.review(0, :ride_from_here))
  next = each(
    Step.undo,
    Step.restart,
    Step.dawdle(1),
    Step.ride(:go(:north), :arrow_key),
    Step.ask_for_hint,
    Step.watch_route(2),
    Step.reload,
  )
  play_session(1, [ride, press, next, :undo, :undo], tighter_by: 4)
}

test "a review agrees with the model at every position, on the way out and back" {
  set_time_limit(120s)
  (number, route) = each((2, second_slow_route), (9, ">v...v.v><^" + ".".repeat(20)))
  var session = Session { tab: open_tab("/?round={number}"), number }
  session.ride(moves(route))
  verdicts = session.verdicts()
  open_review(session.tab)
  tap_mark(session.tab, 1)
  for clock in 1..=session.moves.size {
    session.tab.press("right")
    session.expect_reviewed(clock, verdicts)
  }

  for clock in reverse 0..session.moves.size {
    session.tab.press("left")
    session.expect_reviewed(clock, verdicts)
  }
}

test "a rider who has dawdled tries every way out, with or without a hint" {
  set_time_limit(120s)
  number = each(1..=12)
  opening: List<Step> = if each(false, true) { [:dawdle(8), :ask_for_hint] } else { [:dawdle(8)] }
  tries = Heading.all.map(way => Step.ride(:go(way), Means.all[(number + Int(way)) % 4]))
  play_session(number, opening + tries)
}

// With so few rounds, two tabs are often on the same one.
type SharedLevelNumber = Int where 1 <= it <= 2
type Side = left | right
type SharedTightness = Int where 0 <= it <= 2
type TabStep = take(Side, Step) | choose(Side, SharedLevelNumber) | tighten(Side, SharedTightness)
type TabSteps = List<TabStep> where it.size <= 12

// Two tabs share a browser, in which each tightness of a round keeps the moves that were changed
// last.
fn play_in_two_tabs(steps: [TabStep]) {
  var sessions = Side.all.map(_ => Session { tab: open_tab("/?round=1"), number: 1 })
  var kept = Map<(Int, Int), List<Move>>()
  for tab_step in steps {
    match tab_step {
      :take(side, step) => {
        edit session = sessions[Int(side)]
        before = copy session.moves
        place = (session.number, session.tighter_by)
        session.take(step)
        if step == :reload {
          session.moves = kept.get(place) else []
        } else if session.moves != before {
          kept[place] = if session.position().is_won() { [] } else { session.moves }
        }
      }
      :choose(side, number) => {
        edit session = sessions[Int(side)]
        choose_round(session.tab, number)
        if number != session.number or session.tighter_by != 0 or session.position().is_won() {
          session = Session { tab: session.tab, number, moves: kept.get((number, 0)) else [] }
        }
      }
      :tighten(side, tighter_by) => {
        edit session = sessions[Int(side)]
        number = session.number
        session.tab.visit(address(number, tighter_by))
        ridden = kept.get((number, tighter_by)) else []
        session = Session { tab: session.tab, number, tighter_by, moves: ridden }
      }
    }

    for session in sessions { session.expect_progress() }
    for number in 1..=2 {
      for tighter_by, prefix in ["", "tighter-1.", "tighter-2."] {
        stored = sessions[0].tab.stored(:local, "ride-the-gap.moves.{prefix}round-{number}") else ""
        expect moves(stored) == (kept.get((number, tighter_by)) else [])
      }
    }
  }
}

test "two tabs agree with a plain list of moves for each round and tightness" (steps: TabSteps) {
  set_time_limit(120s)
  play_in_two_tabs(steps)
}

test "a tab that restarts, undoes that or delivers replaces what the other had kept" {
  play_in_two_tabs([
    :take(:left, :dawdle(2)),
    :take(:right, :head_for_the_doors(5)),
    :take(:left, :restart),
    :take(:right, each(Step.reload, Step.dawdle(1))),
    :take(:left, each(Step.undo, Step.restart, Step.finish)),
  ])
}

test "a tab that rides, restarts or delivers at one tightness leaves another's kept ride alone" {
  (left, right) = each((0, 2), (2, 0), (1, 2))
  play_in_two_tabs([
    :tighten(:left, left),
    :tighten(:right, right),
    :take(:left, :dawdle(2)),
    :take(:right, :head_for_the_doors(5)),
    :take(:right, each(Step.undo, Step.restart, Step.finish, Step.review(2, :ride_from_here))),
    :take(:left, :reload),
    :tighten(:right, left),
    :choose(:left, 1),
  ])
}
