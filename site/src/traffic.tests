import ./helpers { moves, street }
import ./levels { levels }
import ./model
import ./notation { write_traffic }

fn played(start: Str, route: Str) -> Text {
  var traffic = street(start)
  for move in moves(route) { traffic = traffic.after(move) else return "blocked" }
  write_traffic(traffic)
}

test "a gap travels backward one square a turn, and comes round at the edge" {
  start = ">> >> >. >>\n.@ ## ## ##"
  expect played(start, ".") == ">> >. >> >>\n.@ ## ## ##"
  expect played(start, "..") == ">. >> >> >>\n.@ ## ## ##"
  expect played(start, "...") == ">> >> >> >.\n.@ ## ## ##"
}

test "a gap travels round a corner, and the taxi's arrow turns" {
  start = ">> v. .@\n^^ << ##"
  expect played(start, ".") == ">. vv .@\n^^ << ##"
  expect played(start, "..") == ">> vv .@\n^. << ##"
}

test "the taxi behind takes the square that the rider leaves" {
  expect played(">> >> >@ >. >>", ">") == ">> >. >> >@ >>"
}

test "the rider can't ride into a taxi or a wall, but can ride against the arrows" {
  start = ">. >@ >>\n## ## ##"
  expect played(start, ">") == "blocked"
  expect played(start, "v") == "blocked"
  expect played(start, "<") == ">@ >. >>\n## ## ##"
}

test "gaps collect in front of a rider who waits" {
  expect played(">> >@ >> >. >> >.", "....") == ">> >@ >. >. >> >>"
}

test "taxis keep out of alleys and doorways" {
  start = ">> .. >> 1. .@"
  expect played(start, ".") == start
}

test "a contested crossing goes to the marked lane, whichever that is" {
  expect played(".@ vv ##\n>> E. >>\n## vv ##", ".") == ".@ vv ##\n>. E> >>\n## vv ##"
  expect played(".@ vv ##\n>> S. >>\n## vv ##", ".") == ".@ v. ##\n>> Sv >>\n## vv ##"
}

test "holding up the priority lane releases the crossing street" {
  start = """
    ## ## vv ## ##
    >> >. E> >. >>
    ## .@ v. ## ##
    ## ## vv ## ##
    """
  expect played(start, "......").lines()[0] == "## ## vv ## ##"
  expect played(start, "^.") == """
    ## ## v. ## ##
    >> >@ Ev >> >>
    ## .. v. ## ##
    ## ## vv ## ##
    """
}

test "the rider holds up both lines at a crossing, as far back as the first gap" {
  traffic = street("""
    ## ## ## vv ## ##
    >> >. >> E@ >> ##
    """)
  expect traffic.held_up().map(taxi => (taxi.spot.x, taxi.spot.y)) == [(3, 0), (2, 1)]
  expect street(">> >> >@ >>").held_up().size == 3
  expect street(">> >. >@ ##").held_up().is_empty()
}

type LevelIndex = Int where 0 <= it < 12

test "the traffic agrees with the model on every level" (index: LevelIndex, route: List<Move>) {
  var traffic = street(levels[index].street)
  for move in route {
    next = traffic.after(move)
    expect next.map(it => write_traffic(it))
      == model.read(write_traffic(traffic)).after(move)?.text()
    traffic = next else traffic
  }
}
