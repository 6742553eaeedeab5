import ./helpers { moves }
import ./levels { levels }

fn first_round(route: Str) -> Replay? { Replay.of(levels[0].round(), moves(route)) }

test "a replay has the position after each number of moves" {
  replay = first_round("..>.<") else panic("blocked")
  riders = [0, 1, 2, 3, 4, 5].map(clock => replay.ride(clock).traffic.rider.x)
  expect riders == [7, 7, 7, 8, 8, 7]
  expect replay.ride(2).orders[0].arrival is none and replay.ride(3).orders[0].arrival == 3
}

test "a ride can be replayed up to the move that ends it, and no further" {
  last = each("..>.<<v^<<<v", ".".repeat(15))
  expect first_round(last) is not none and first_round(last + ".") is none
}

expect first_round("") is none
expect first_round("^") is none
expect first_round("..>>.") is none

test "only a step back is drawn as one" {
  replay = first_round("..>.<") else panic("blocked")
  expect replay.scene(2, 3).is_rewinding() and replay.scene(2, 3).ride == replay.ride(2)
  expect not replay.scene(2, each(1, 2, 4)).is_rewinding()
}
