import ./helpers { street }

test "a street is written as it was read" {
  text = """
    ## 1. vv 2. 3.
    >@ >. E> >> ^^
    .. <. Sv N. W<
    """
  expect write_traffic(street(text)) == text
}

test "a malformed street isn't read" {
  expect read_traffic("") is none
  expect read_traffic(">> >.") is none
  expect read_traffic(">@ >@") is none
  expect read_traffic(">@ ?.") is none
  expect read_traffic(">@ >") is none
  expect read_traffic(">@ >.\n##") is none
  expect read_traffic("#@ >.") is none
  expect read_traffic(">@ .>") is none
}

expect read_route("^.<") == some([:go(:north), :wait, :go(:west)])
expect read_route("^x") is none

test "a route is read as it was written" (route: List<Move>) {
  expect read_route(write_route(route)) == some(route)
}

expect read_linked_route("udlrw") == read_route("^v<>.")
expect read_linked_route("wU") is none and read_linked_route("w.") is none

test "a link's route is read as it was written" (route: List<Move>) {
  expect read_linked_route(write_linked_route(route)) == some(route)
}
