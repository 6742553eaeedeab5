import ./helpers { moves, three_doors }

test "each deadline is the route's arrival plus the slack" {
  round = Round.of(three_doors(), moves("^v>>^v>>^"), 3) else panic("refused")
  expect round.start.orders.map(order => order.deadline) == [4, 8, 12]
  expect round.par() == 9
}

test "a route that is blocked, stops short or runs on makes no round" {
  expect Round.of(three_doors(), moves("^^v>>^v>>^"), 3) is none
  expect Round.of(three_doors(), moves("^v>>^v>>"), 3) is none
  expect Round.of(three_doors(), moves("^v>>^v>>^."), 3) is none
  expect Round.of(three_doors(), [], 3) is none
}

expect [19, 20, 21, 22, 23].map(moves => stars_for(moves, 20)) == [3, 3, 2, 2, 1]
