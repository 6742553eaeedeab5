import ./helpers { moves, street, three_doors }

fn ridden(deadlines: [Int], route: Str) -> Ride? {
  Ride(three_doors(), dish => deadlines[Int(dish)]).replayed(moves(route))
}

fn arrivals(route: Str) -> List<Int?> {
  (ridden([20, 20, 20], route) else panic("blocked")).orders.map(order => order.arrival)
}

test "an order may arrive on its deadline, but not a move later" {
  expect ridden([1, 5, 9], "^v>>^v>>^")?.status() == :delivered
  expect ridden([1, 5, 8], "^v>>^v>>")?.status() == :cold
  expect ridden([1, 5, 8], "^v>>^v>")?.status() == :riding
}

test "one cold order ends the ride" {
  expect ridden([9, 2, 9], "^v")?.status() == :cold
  expect ridden([9, 2, 9], "^v.") is none
}

test "the doorways can be reached in any order" {
  expect arrivals(">>^v<<^") == [some(7), some(3), none]
}

test "staying in a doorway, or going back to it, doesn't deliver again" {
  expect arrivals("^..v^") == [some(1), none, none]
}

test "a rider is trapped only if the gap comes too late to use" {
  // The gap takes two waits to reach the square in front of the rider.
  traffic = street(">> >@ >> >> >.\n## ## ## ## ##")
  expect not Ride(traffic, _ => 3).is_trapped()
  expect Ride(traffic, _ => 2).is_trapped()
}
