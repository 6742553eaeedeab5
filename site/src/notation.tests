import ./helpers { street }

test "a street is written as it was read" {
  text = """
    ## 1. vv 2. 3.
    >@ >. E> >> ^^
    .. <. Sv N. W<
    """
  expect write_traffic(street(text)) == text
}

test "a malformed street isn't read" {
  expect read_traffic("") is none
  expect read_traffic(">> >.") is none
  expect read_traffic(">@ >@") is none
  expect read_traffic(">@ ?.") is none
  expect read_traffic(">@ >") is none
  expect read_traffic(">@ >.\n##") is none
  expect read_traffic("#@ >.") is none
  expect read_traffic(">@ .>") is none
}

expect read_route("^.<") == some([:go(:north), :wait, :go(:west)])
expect read_route("^x") is none

expect read_route("udlrw", spelling: :link) == read_route("^v<>.")
expect read_route("wU", spelling: :link) is none and read_route("w.", spelling: :link) is none

test "a route is read as it was written, in either spelling" (route: List<Move>) {
  for spelling in Spelling.all {
    expect read_route(write_route(route, spelling: spelling), spelling: spelling) == some(route)
  }
}
