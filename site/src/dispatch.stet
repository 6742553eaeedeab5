// Opens the round that the address asks for, and any ride that it shares, so that links, Back and a
// reload all work.
import browser
import locale
import router
import ./game
import ./jams { attempt_jam }
import ./job { Job, Source, jam_job, level_job }
import ./levels { levels }
import ./notation
import ./review
import ./scores

// Random jams have five digits, so that they never clash with a day's.
const first_random_jam = 10_000
const random_jams = 90_000

// Making up a jam takes a moment.
pub var is_planning = false

var opened: Source? = none

task follow_address {
  // This closes any review, so nothing else in the address may start it again.
  restart on asked_source(), router.query("ride")

  // No address saves anything, so none changes a kept ride or a score.
  claim never uses Storage.set except [game.interrupt]  // Stopping Rewind counts as using it.

  // The first unfinished round changes as the player goes on, so it's written into the address,
  // which starts this task again.
  source = asked_source() else return router.replace("?round={scores.next_level()}")
  review.close()

  // Opening a round replaces this tab's ride with the kept one, which a link alone mustn't do.
  if source != @opened { await open_round(source) }
  if router.query("ride") is some(letters) and not review.open_shared(letters) {
    game.refuse_link()
    router.replace(address_of(source))
  }
}

fn open_round(source: Source) {
  @opened = none
  @is_planning = source is :jam(_)
  job = match source {
    :level(number) => level_job(number)
    :jam(number) => await plan_jam(number)
  }

  game.open(job)
  @opened = source
  @is_planning = false
}

// Back may wake a page that the browser put aside, whose round has been ridden further since.
task catch_up {
  loop {
    await Window.wait_for(["pagehide"])
    await Window.wait_for(["pageshow"])
    if not review.is_shared { review.close() }
    game.open(game.job)
  }
}

fn asked_source() -> Source? {
  if router.query("jam")?.to_int() is some(number) { return :jam(number) }
  number = try router.query("round")?.to_int()
  if 1 <= number <= levels.size { :level(number) } else { none }
}

fn plan_jam(number: Int) -> Job {
  var attempt = 0
  loop {
    await sleep(1ms)
    if attempt_jam(number, attempt) is some(round) {
      return jam_job(number, round, number == todays_number())
    }

    attempt += 1
  }
}

// The day's jam is numbered by the player's own date, as in 20270109.
fn todays_number() -> Int {
  day = locale.local_date(Clock.now()) else panic("the device's clock is out of range")
  day.year * 10_000 + day.month * 100 + day.day
}

pub fn todays_jam() -> Source { :jam(todays_number()) }

pub fn random_jam() -> Source { :jam(first_random_jam + Random.below(random_jams)) }

pub fn go_to(source: Source) {
  // The address may be the same as it was, and then nothing else would open the round.
  if game.job.source == source {
    if review.is_open { review.close() } else { game.reopen() }
  }

  router.push(address_of(source))
}

pub fn leave_review() {
  if review.is_shared { router.replace(address_of(game.job.source)) }
  review.close()
}

// Returns the whole address of the ride that's being reviewed.
pub fn link_to_review() -> Text {
  page = window.origin + window.location.pathname
  "{page}{address_of(game.job.source)}&ride={notation.write_linked_route(review.moves)}"
}

fn address_of(source: Source) -> Href {
  match source {
    :level(number) => "?round={number}"
    :jam(number) => "?jam={number}"
  }
}
