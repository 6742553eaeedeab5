// Opens the round and the deadlines that the address asks for, and any ride that it shares, so that
// links, Back and a reload all work.
import browser
import locale
import router
import ./game { Notice }
import ./jams { attempt_jam }
import ./job { Job, JobId, Source, jam_job, level_job }
import ./levels { levels }
import ./notation
import ./review
import ./scores

// Random jams have five digits, so that they never clash with a day's.
const first_random_jam = 10_000
const random_jams = 90_000

// A round is open only when the page is `:ready`. Before that, and while a jam is being made up,
// `game.job` is just a stand-in.
type Stage = starting | planning | ready

// A round opens when its address is followed, it's chosen again, or Back wakes the page.
type Cause = address | choice | waking

var stage = Stage.starting

// A jam's caption goes by the day on which it was opened, and doesn't change at midnight.
var opened_on = todays_number()

pub live is_planning = @stage == :planning
pub live caption = game.job.caption(@opened_on)

// Every round opens here. If it's open already, the cause decides what becomes of this tab's ride.
fn open(take job: Job, cause: Cause) {
  @opened_on = todays_number()
  match cause {
    // A link alone mustn't replace this tab's ride with the kept one.
    :address => if @stage != :ready or job.id != game.job.id { game.open(job) }
    :choice => if review.is_open { review.close() } else { game.choose_again() }

    // The round may have been ridden further since, which leaves only a shared ride up to date.
    :waking => {
      if not review.is_shared { review.close() }
      game.open(job)
    }
  }
}

task follow_address {
  // This closes any review, so nothing else in the address may start it again.
  restart on asked_source(), router.query("tighter"), router.query("ride")

  // No address saves anything, so none changes a kept ride or a score.
  claim never uses Storage.set except [game.interrupt]

  // The first unfinished round changes as the player goes on, so it's written into the address,
  // which starts this task again.
  source = asked_source() else return router.replace("?round={scores.first_unfinished_level()}")
  review.close()

  usual = match source {
    _ if @stage == :ready and source == game.job.id.source => game.job.usual()
    :level(number) => level_job(number)
    :jam(number) => {
      @stage = :planning
      await plan_jam(number)
    }
  }

  asked = on_asked_deadlines(usual)
  open(asked else usual, :address)
  @stage = :ready
  if asked is none {
    refuse(:bad_deadlines)
  } else if router.query("ride") is some(letters) and not review.open_shared(letters) {
    refuse(:bad_link)
  }
}

// Says what was wrong with the address, and drops that part of it.
fn refuse(reason: Notice) {
  game.refuse(reason)
  router.replace(address_of(game.job.id))
}

// Back may wake a page that the browser put aside, in place of loading it.
task catch_up {
  loop {
    await Window.wait_for(["pagehide"])
    await Window.wait_for(["pageshow"])
    open(game.job, :waking)
  }
}

fn asked_source() -> Source? {
  if router.query("jam")?.to_int() is some(number) { return :jam(number) }
  number = try router.query("round")?.to_int()
  if 1 <= number <= levels.size { :level(number) } else { none }
}

// It's none if the address asks for deadlines that can't be used.
fn on_asked_deadlines(usual: Job) -> Job? {
  text = router.query("tighter") else return usual
  moves = try Size.of(try text.to_int())
  if moves == 0 { none } else { usual.tightened(moves) }
}

fn plan_jam(number: Int) -> Job {
  var attempt = 0
  loop {
    await sleep(1ms)
    if attempt_jam(number, attempt) is some(round) { return jam_job(number, round) }
    attempt += 1
  }
}

// The day's jam is numbered by the player's own date, as in 20270109.
fn todays_number() -> Int {
  day = locale.local_date(Clock.now()) else panic("the device's clock is out of range")
  day.year * 10_000 + day.month * 100 + day.day
}

pub fn todays_jam() -> Source { :jam(todays_number()) }

pub fn random_jam() -> Source { :jam(first_random_jam + Random.below(random_jams)) }

pub fn go_to(id: JobId) {
  // The address may be the same as it was, and then nothing else would open the round.
  if id == game.job.id { open(game.job, :choice) }
  router.push(address_of(id))
}

pub fn leave_review() {
  if review.is_shared { router.replace(address_of(game.job.id)) }
  review.close()
}

// Returns the whole address of the ride that's being reviewed.
pub fn link_to_review() -> Text {
  page = window.origin + window.location.pathname
  "{page}{address_of(game.job.id)}&ride={notation.write_route(review.moves, spelling: :link)}"
}

fn address_of(id: JobId) -> Href {
  usual: Href = match id.source {
    :level(number) => "?round={number}"
    :jam(number) => "?jam={number}"
  }

  if id.tighter_by == 0 { usual } else { "{usual}&tighter={id.tighter_by}" }
}
