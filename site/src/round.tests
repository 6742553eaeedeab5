import ./helpers { moves, three_doors }

test "each deadline is the route's arrival plus the slack" {
  round = Round.of(three_doors(), moves("^v>>^v>>^"), 3) else panic("refused")
  expect round.start.orders.map(order => order.deadline) == [4, 8, 12]
  expect round.par() == 9
}

test "a route that is blocked, stops short or runs on makes no round" {
  expect Round.of(three_doors(), moves("^^v>>^v>>^"), 3) is none
  expect Round.of(three_doors(), moves("^v>>^v>>"), 3) is none
  expect Round.of(three_doors(), moves("^v>>^v>>^."), 3) is none
  expect Round.of(three_doors(), [], 3) is none
}

test "a round can be tightened by its slack, and by no more" {
  round = Round.of(three_doors(), moves("^v>>^v>>^"), 3) else panic("refused")
  expect round.tightened(0) == round
  expect round.tightened(2)?.start.orders.map(order => order.deadline) == some([2, 6, 10])
  expect round.tightened(3)?.start.orders.map(order => order.deadline) == some([1, 5, 9])
  expect round.tightened(each(4, 5, 12, 13, Size.largest())) is none
}

expect [19, 20, 21, 22, 23].map(moves => stars_for(moves, 20)) == [3, 3, 2, 2, 1]
