import ./helpers { moves, street }
import ./levels { levels }
import ./notation { write_traffic }

fn played(start: Str, route: Str) -> Text {
  var traffic = street(start)
  for move in moves(route) { traffic = traffic.after(move) else return "blocked" }
  write_traffic(traffic)
}

test "a gap travels backward one square a turn, and comes round at the edge" {
  start = ">> >> >. >>\n.@ ## ## ##"
  expect played(start, ".") == ">> >. >> >>\n.@ ## ## ##"
  expect played(start, "..") == ">. >> >> >>\n.@ ## ## ##"
  expect played(start, "...") == ">> >> >> >.\n.@ ## ## ##"
}

test "a gap travels round a corner, and the taxi's arrow turns" {
  start = ">> v. .@\n^^ << ##"
  expect played(start, ".") == ">. vv .@\n^^ << ##"
  expect played(start, "..") == ">> vv .@\n^. << ##"
}

test "the taxi behind takes the square that the rider leaves" {
  expect played(">> >> >@ >. >>", ">") == ">> >. >> >@ >>"
}

test "the rider can't ride into a taxi or a wall, but can ride against the arrows" {
  start = ">. >@ >>\n## ## ##"
  expect played(start, ">") == "blocked"
  expect played(start, "v") == "blocked"
  expect played(start, "<") == ">@ >. >>\n## ## ##"
}

test "gaps collect in front of a rider who waits" {
  expect played(">> >@ >> >. >> >.", "....") == ">> >@ >. >. >> >>"
}

test "taxis keep out of alleys and doorways" {
  start = ">> .. >> 1. .@"
  expect played(start, ".") == start
}

test "a contested crossing goes to the marked lane, whichever that is" {
  expect played(".@ vv ##\n>> E. >>\n## vv ##", ".") == ".@ vv ##\n>. E> >>\n## vv ##"
  expect played(".@ vv ##\n>> S. >>\n## vv ##", ".") == ".@ v. ##\n>> Sv >>\n## vv ##"
}

test "holding up the priority lane releases the crossing street" {
  start = """
    ## ## vv ## ##
    >> >. E> >. >>
    ## .@ v. ## ##
    ## ## vv ## ##
    """
  expect played(start, "......").lines()[0] == "## ## vv ## ##"
  expect played(start, "^.") == """
    ## ## v. ## ##
    >> >@ Ev >> >>
    ## .. v. ## ##
    ## ## vv ## ##
    """
}

test "the rider holds up both lines at a crossing, as far back as the first gap" {
  traffic = street("""
    ## ## ## vv ## ##
    >> >. >> E@ >> ##
    """)
  expect traffic.held_up().map(taxi => (taxi.spot.x, taxi.spot.y)) == [(3, 0), (2, 1)]
  expect street(">> >> >@ >>").held_up().size == 3
  expect street(">> >. >@ ##").held_up().is_empty()
}

type Square { ground: u8, occupant: u8 }

// A second account of the rules, which works gap by gap on the text of the map.
fn modeled(text: Str, move: Move) -> Text? {
  var rows = text.lines().map(line => {
    line.words().list().map(word => Square { ground: word[0], occupant: word[1] })
  })

  (height, width) = (rows.size, rows[0].size)
  steps: List<(Int, Int)> = [(0, height - 1), (1, 0), (0, 1), (width - 1, 0)]
  y = try rows.find_where(row => row.any(square => square.occupant == '@'))
  x = try rows[y].find_where(square => square.occupant == '@')
  if move is :go(heading) {
    (to_x, to_y) = ((x + steps[Int(heading)].0) % width, (y + steps[Int(heading)].1) % height)
    if rows[to_y][to_x].occupant != '.' { return none }
    rows[y][x].occupant = '.'
    rows[to_y][to_x].occupant = '@'
  }

  snapshot = copy rows
  for gap_y, row in snapshot {
    for gap_x, gap in row {
      marked = "^>v<NESW".bytes.find(gap.ground) else continue
      if gap.occupant != '.' { continue }
      for way in [marked % 4, 0, 1, 2, 3] {
        back = steps[(way + 2) % 4]
        (from_x, from_y) = ((gap_x + back.0) % width, (gap_y + back.1) % height)
        if snapshot[from_y][from_x].occupant != "^>v<"[way] { continue }
        rows[from_y][from_x].occupant = '.'
        rows[gap_y][gap_x].occupant = if marked < 4 { gap.ground } else { "^>v<"[way] }
        break
      }
    }
  }

  lines = rows.map(row => row.map(it => "{Char(it.ground)}{Char(it.occupant)}").join(" "))
  lines.join("\n")
}

type LevelIndex = Int where 0 <= it < 12

test "the traffic agrees with the model on every level" (index: LevelIndex, route: List<Move>) {
  var traffic = street(levels[index].street)
  for move in route {
    next = traffic.after(move)
    expect next.map(it => write_traffic(it)) == modeled(write_traffic(traffic), move)
    traffic = next else traffic
  }
}
