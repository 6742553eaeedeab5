// The moves of each unfinished ride, kept in the browser in the notation of notation.stet.
//
// Each round has a key of its own, so that neither another tab nor a damaged text can lose another
// round's ride. They aren't slots, since a tab mustn't follow what another does on the same round.
import ./job { Job, Source }
import ./notation
import ./trip { Trip }

pub fn load(take job: Job) -> Trip {
  text = Storage.get(:local, key_of(job.source)) else return Trip(job)
  moves = notation.read_route(text) else return Trip(job)
  Trip.resumed(job, moves)
}

// Call this only when the trip's moves have changed, or it could replace another tab's later ride.
pub fn save(trip: Trip) {
  is_kept = not trip.moves.is_empty() and not trip.is_delivered()
  text: Text? = if is_kept { notation.write_route(trip.moves) } else { none }

  // The ride goes on even if the browser can't save it.
  _ = Storage.set(:local, key_of(trip.job.source), text)
}

fn key_of(source: Source) -> Text {
  match source {
    :level(number) => "ride-the-gap.moves.round-{number}"
    :jam(number) => "ride-the-gap.moves.jam-{number}"
  }
}
