// What the page tests share: steps that a player takes, and ways to read the screen.
import test_tabs { BrowserTab, becomes_true, css, open_blank_tab }
import ./sound { Cue, Speaker }

// Opens a tab, and waits for its round. `scores` is the text that the browser has saved for them.
pub fn open_page(address: Str, has_touch: Bool = false, scores: Str? = none) -> BrowserTab {
  tab = open_blank_tab()
  if has_touch { tab.add_touch_screen() }
  if scores is some(text) { store_scores(tab, text) }
  follow(tab, address)
  tab
}

// Players' browsers hold these, so a change to the key or the text has to be deliberate.
pub fn store_scores(tab: BrowserTab, text: Str) { tab.store(:local, "ride-the-gap.scores", text) }

// The members are written as in `"First Shift":14,"Oncoming":16`.
pub fn scores_text(members: Str) -> Text { `{"fewest_moves":{` + members + "}}" }

// Presses the key for each move, in the notation of notation.stet.
pub fn ride(tab: BrowserTab, route: Str) {
  expect tab.count(css(".review")) == 0
  for letter in route.bytes {
    tab.press(match letter {
      '^' => "up"
      '>' => "right"
      'v' => "down"
      '<' => "left"
      else => "space"
    })
  }
}

pub fn choose_round(tab: BrowserTab, number: Int) {
  tab.click("Rounds")
  tab.click(css(".level:nth-child({number})"))
}

pub fn dues(tab: BrowserTab) -> List<Text> { tab.texts(css(".due")) }

// These are the figures beside the round's name.
pub data Score { moves: Int, par: Int, best: Int? = none }

pub fn score(tab: BrowserTab) -> Score {
  match tab.texts(css(".score dd")).map(figure) {
    [moves, par] => Score { moves, par }
    [moves, par, best] => Score { moves, par, best }
    else => panic("Moves and Par aren't shown")
  }
}

fn figure(text: Text) -> Int {
  number = text.to_int() else panic("{text} isn't a number")
  expect text == "{number}"
  number
}

pub fn commentary(tab: BrowserTab) -> Text { tab.texts(css(".commentary")).join("") }

pub fn finish_thinking(tab: BrowserTab) {
  expect becomes_true(60s, () => commentary(tab) != "Reading the traffic…")
}

pub fn finish_planning(tab: BrowserTab) {
  expect becomes_true(60s, () => not tab.is_visible("Finding a jam…"))
}

pub fn follow(tab: BrowserTab, address: Str) {
  tab.visit(address)
  finish_planning(tab)
  finish_thinking(tab)
}

pub fn all_stored(tab: BrowserTab) -> List<(Text, Text?)> {
  tab.stored_keys(:local).map(key => (key, tab.stored(:local, key)))
}

pub fn hint(tab: BrowserTab) -> Text {
  tab.press("h")
  finish_thinking(tab)
  commentary(tab)
}

// Opens the review of the player's ride, and lets the judging finish.
pub fn open_review(tab: BrowserTab) {
  tab.press("v")
  finish_thinking(tab)
}

// Returns the sign on each mark of a review's strip.
pub fn marks(tab: BrowserTab) -> Text { tab.texts(css(".mark b")).join(" ") }

// These two step through a review with the arrow keys.
pub fn step_on(tab: BrowserTab, steps: Int) {
  for _ in 0..steps { tab.press("right") }
}

pub fn step_back(tab: BrowserTab, steps: Int) {
  for _ in 0..steps { tab.press("left") }
}

pub fn tap_mark(tab: BrowserTab, number: Int) { tab.click(css(".mark:nth-child({number})")) }

pub fn rider_at(tab: BrowserTab, x: Int, y: Int) -> Bool {
  tab.attribute(css(".rider"), "transform") == "translate({x * 100} {y * 100})"
}

pub fn heading(tab: BrowserTab) -> List<Text> { tab.texts(css(".title hgroup > *")) }

// The first level's route delivers on moves 3, 7 and 12, and the deadlines are 12 moves later.
pub const first_route = "..>.<<v^<<<v"

// This one delivers in 14, since moves 8 and 11 each cost one.
pub const slow_route = "..>.<<v.^<.<<v"

// This delivers round 2 on move 20, where par is 16.
pub const second_slow_route = "vv>.v.^^.>.<..<..<<^"

// The simulated browser has no Web Audio.
pub data SilentSpeaker {}

pub SilentSpeaker is Speaker {
  fn play(self, _cue: Cue) {}
}
