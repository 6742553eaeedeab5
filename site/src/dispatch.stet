// Opens the round and the deadlines that the address asks for, and any ride that it shares, so that
// links, Back and a reload all work.
import browser
import locale
import router
import ./game
import ./jams { attempt_jam }
import ./job { Job, JobId, Source, jam_job, level_job }
import ./levels { levels }
import ./notation
import ./review
import ./scores

// Random jams have five digits, so that they never clash with a day's.
const first_random_jam = 10_000
const random_jams = 90_000

// Making up a jam takes a moment.
pub var is_planning = false

// This is the open round on its usual deadlines, so a jam isn't made up again for each tightness.
var opened: Job? = none

// This is the day on which a round was last opened or chosen, which a jam's caption goes by.
var opened_on = todays_number()
pub live caption = game.job.caption(@opened_on)

task follow_address {
  // This closes any review, so nothing else in the address may start it again.
  restart on asked_source(), router.query("tighter"), router.query("ride")

  // No address saves anything, so none changes a kept ride or a score.
  claim never uses Storage.set except [game.interrupt]  // Stopping Rewind counts as using it.

  // The first unfinished round changes as the player goes on, so it's written into the address,
  // which starts this task again.
  source = asked_source() else return router.replace("?round={scores.next_level()}")
  review.close()

  is_new = source != @opened?.id.source
  usual = await usual_job(source)
  asked = on_asked_deadlines(usual)
  job = asked else usual
  @opened_on = todays_number()

  // Opening a round replaces this tab's ride with the kept one, which a link alone mustn't do.
  if is_new or job.id != game.job.id { game.open(job) }
  if asked is none {
    game.refuse(:bad_deadlines)
    router.replace(address_of(job.id))
  } else if router.query("ride") is some(letters) and not review.open_shared(letters) {
    game.refuse(:bad_link)
    router.replace(address_of(game.job.id))
  }
}

fn usual_job(source: Source) -> Job {
  if @opened is some(job) and job.id.source == source { return job }
  @opened = none
  @is_planning = source is :jam(_)
  job = match source {
    :level(number) => level_job(number)
    :jam(number) => await plan_jam(number)
  }

  @opened = job
  @is_planning = false
  job
}

// Back may wake a page that the browser put aside, whose round has been ridden further since.
task catch_up {
  loop {
    await Window.wait_for(["pagehide"])
    await Window.wait_for(["pageshow"])
    if not review.is_shared { review.close() }
    @opened_on = todays_number()
    game.open(game.job)
  }
}

fn asked_source() -> Source? {
  if router.query("jam")?.to_int() is some(number) { return :jam(number) }
  number = try router.query("round")?.to_int()
  if 1 <= number <= levels.size { :level(number) } else { none }
}

// It's none if the address asks for deadlines that can't be used.
fn on_asked_deadlines(usual: Job) -> Job? {
  text = router.query("tighter") else return usual
  moves = try Size.of(try text.to_int())
  if moves == 0 { none } else { usual.tightened(moves) }
}

fn plan_jam(number: Int) -> Job {
  var attempt = 0
  loop {
    await sleep(1ms)
    if attempt_jam(number, attempt) is some(round) { return jam_job(number, round) }
    attempt += 1
  }
}

// The day's jam is numbered by the player's own date, as in 20270109.
fn todays_number() -> Int {
  day = locale.local_date(Clock.now()) else panic("the device's clock is out of range")
  day.year * 10_000 + day.month * 100 + day.day
}

pub fn todays_jam() -> Source { :jam(todays_number()) }

pub fn random_jam() -> Source { :jam(first_random_jam + Random.below(random_jams)) }

pub fn go_to(id: JobId) {
  // The address may be the same as it was, and then nothing else would open the round.
  if id == game.job.id {
    @opened_on = todays_number()
    if review.is_open { review.close() } else { game.reopen() }
  }

  router.push(address_of(id))
}

pub fn leave_review() {
  if review.is_shared { router.replace(address_of(game.job.id)) }
  review.close()
}

// Returns the whole address of the ride that's being reviewed.
pub fn link_to_review() -> Text {
  page = window.origin + window.location.pathname
  "{page}{address_of(game.job.id)}&ride={notation.write_linked_route(review.moves)}"
}

fn address_of(id: JobId) -> Href {
  usual: Href = match id.source {
    :level(number) => "?round={number}"
    :jam(number) => "?jam={number}"
  }

  if id.tighter_by == 0 { usual } else { "{usual}&tighter={id.tighter_by}" }
}
