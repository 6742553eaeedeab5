// The moves of each unfinished ride, kept in the browser in the notation of notation.stet.
//
// Each round has a key for each tightness, so that neither another tab nor a damaged text can lose
// another ride. They aren't slots, since a tab mustn't follow what another does on the same round.
import ./job { Job, JobId }
import ./notation
import ./traffic { Move }
import ./trip { Trip }

pub fn load(take job: Job) -> Trip {
  claim never uses Storage.set
  claim Storage.get.calls.size == 1
  claim result.job == job and not result.is_delivered() and result.dropped.is_empty()

  // The moves are those saved for this round if they're an unfinished ride, and otherwise none.
  claim every Storage.get(area, key) returned stored {
    area == :local and key == key_of(job.id) and result.moves == moves_in(stored, job)
  }

  text = Storage.get(:local, key_of(job.id)) else return Trip(job)
  moves = notation.read_route(text) else return Trip(job)
  Trip.resumed(job, moves)
}

// Call this only when the trip's moves have changed, or it could replace another tab's later ride.
pub fn save(trip: Trip) {
  claim Storage.set.calls.size == 1
  claim before Storage.set(area, key, value) {
    area == :local
      and key == key_of(trip.job.id)
      and if trip.moves.is_empty() or trip.job.round.start.is_won_by(trip.moves) {
        value is none
      } else {
        value is some(written) and notation.read_route(written) == some(trip.moves)
      }
  }

  is_kept = not trip.moves.is_empty() and not trip.is_delivered()
  text: Text? = if is_kept { notation.write_route(trip.moves) } else { none }

  // The ride goes on even if the browser can't save it.
  _ = Storage.set(:local, key_of(trip.job.id), text)
}

fn key_of(id: JobId) -> Text {
  source: Text = match id.source {
    :level(number) => "round-{number}"
    :jam(number) => "jam-{number}"
  }

  if id.tighter_by == 0 { return "ride-the-gap.moves.{source}" }
  "ride-the-gap.moves.tighter-{id.tighter_by}.{source}"
}

spec fn moves_in(stored: Text?, job: Job) -> [Move] {
  moves = notation.read_route(stored else "") else return []
  if job.round.start.is_left_unfinished_by(moves) { moves } else { [] }
}

pub proof fn no_two_rounds_or_tightnesses_share_a_key(a: JobId, b: JobId) {
  claim a == b or key_of(a) != key_of(b)
}
