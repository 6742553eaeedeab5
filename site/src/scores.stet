// The fewest moves in which each round has been finished, kept in the browser.
//
// A saved score counts as none in two cases. `whole_scores` leaves out one that isn't a whole
// number. One that's below par is read, and `Scores.best` passes over it, because a jam's par isn't
// known until the jam has been made up.
import json { Json }
import storage
import ./job { Job, level_job }
import ./levels { levels }
import ./trip { Trip }

data Scores { fewest_moves: Map<Text, Int> = Map() }
Scores is Json

live saved = storage.slot("ride-the-gap.scores", Scores {}, from_text: read_scores)

// The scores are written out and decoded again, and not just put in a Scores, for the sake of
// saved/. `stet check` accepts that what browsers hold is still read only if it sees a Scores being
// decoded (`stet doc SCHEMAS`).
fn read_scores(text: Str) -> Scores? {
  json.try_decode<Scores>(json.fill(`{"fewest_moves": ?}`, try whole_scores(text)))
}

// Reads each score by itself, since decoding them together would refuse them all for one bad one.
fn whole_scores(text: Str) -> Map<Text, Int>? {
  // Without these, one score that's repeated, or nested very deeply, would lose all of the others.
  options = json.Options { allow_duplicates: true, keep_deeper_raw: true }
  document = json.parse_with(text, options) catch _ { return none }
  var whole = Map<Text, Int>()
  for member in try document.at("fewest_moves").as_object() {
    if whole_number(member.value) is some(moves) { whole[member.name] = moves }
  }

  whole
}

// `decimal` takes 14.0 and 1.4e1, but also a long number in quotes, which has to be ruled out.
fn whole_number(node: json.Node) -> Int? {
  if node.value() is not :number(_) { return none }
  node.decimal(Int.min_value(), Int.max_value(), 0) catch _ { none }
}

pub fn best(job: Job) -> Int? { @saved.value.best(job) }

// A round's Best goes by its own saved score alone, and is never below par.
fn Scores.best(self, job: Job) -> Int? {
  spec score = @fewest_moves.get(job.name)
  claim result is none or result == score
  claim (result is not none) == (score is some(moves) and moves >= job.round.par())

  moves = try @fewest_moves.get(job.name)
  if moves >= job.round.par() { moves } else { none }
}

pub fn record(trip: Trip) {
  proved require trip.job.round.start.is_won_by(trip.moves)

  @saved.change(it => it.add(trip))
}

// The trip's round keeps the fewer of its moves and any Best, and no other round's score is
// touched.
fn Scores.add(edit self, trip: Trip) {
  spec name = trip.job.name
  spec moves = trip.moves.size
  claim @fewest_moves.get(name) == min(moves, (old @best(trip.job)) else moves)
  claim every other: Text {
    other == name or @fewest_moves.get(other) == (old @fewest_moves).get(other)
  }

  clock = trip.ride().clock
  @fewest_moves[trip.job.name] = min(clock, @best(trip.job) else clock)
}

// Returns the level's number, or 1 if they've all been finished.
pub fn first_unfinished_level() -> Int {
  for number in 1..=levels.size {
    if best(level_job(number)) is none { return number }
  }

  1
}
