// A second account of the rules, which works on the text of a map and calls none of the game's
// code.
import ./traffic { Move }

pub data Cell { x: Int, y: Int }

// These are the two characters of notation.stet.
data Square { ground: u8, occupant: u8 }

pub type Street { rows: List<List<Square>> }

// A way is a position in this list.
pub const arrows = "^>v<"

pub fn read(text: Str) -> Street {
  rows = text.lines().map(line => {
    line.words().list().map(word => Square { ground: word[0], occupant: word[1] })
  })

  Street { rows }
}

pub fn Street.text(self) -> Text {
  lines = @rows.map(row => row.map(it => "{Char(it.ground)}{Char(it.occupant)}").join(" "))
  lines.join("\n")
}

fn Street.at(self, cell: Cell) -> edit Square { @rows[cell.y][cell.x] }

fn Street.cells(self) -> List<Cell> {
  var cells = List<Cell>()
  for y, row in @rows {
    for x in 0..row.size { cells.push(Cell { x, y }) }
  }

  cells
}

fn Street.beside(self, cell: Cell, way: Int) -> Cell {
  (height, width) = (@rows.size, @rows[0].size)
  (right, down) = [(0, height - 1), (1, 0), (0, 1), (width - 1, 0)][way]
  Cell { x: (cell.x + right) % width, y: (cell.y + down) % height }
}

pub fn Street.holding(self, occupants: [u8]) -> List<Cell> {
  @cells().filter(cell => occupants.has(@at(cell).occupant))
}

pub fn Street.made_of(self, grounds: [u8]) -> List<Cell> {
  @cells().filter(cell => grounds.has(@at(cell).ground))
}

pub fn Street.rider(self) -> Cell { @holding("@")[0] }

pub fn Street.gaps(self) -> List<Cell> {
  @holding(".").filter(cell => "^>v<NESW".has(@at(cell).ground))
}

pub fn Street.aimed_at(self, move: Move) -> Cell {
  if move is :go(heading) { @beside(@rider(), Int(heading)) } else { @rider() }
}

// Works gap by gap, where the game works taxi by taxi.
pub fn Street.after(self, move: Move) -> Street? {
  if move != :wait and @at(@aimed_at(move)).occupant != '.' { return none }
  var snapshot = copy self
  snapshot.at(@rider()).occupant = '.'
  snapshot.at(@aimed_at(move)).occupant = '@'

  var next = copy snapshot
  for gap in snapshot.gaps() {
    marked = try "^>v<NESW".bytes.find(@at(gap).ground)
    for way in [marked % 4, 0, 1, 2, 3] {
      from = @beside(gap, (way + 2) % 4)
      if snapshot.at(from).occupant != arrows[way] { continue }
      next.at(from).occupant = '.'
      next.at(gap).occupant = arrows[if marked < 4 { marked } else { way }]
      break
    }
  }

  next
}

fn Street.after_waiting(self) -> Street { @after(:wait) else panic("the rider can always wait") }

// The taxis that are gone from their squares after a wait.
pub fn Street.rolling(self) -> List<Cell> {
  later = @after_waiting()
  @holding(arrows).filter(cell => later.at(cell).occupant == '.')
}

// The taxis whose arrows lead, from taxi to taxi, to the rider.
pub fn Street.held_up(self) -> List<Cell> {
  taxis = @holding(arrows)
  taxis.filter(taxi => {
    var cell = taxi
    for _ in taxis {
      way = arrows.bytes.find(@at(cell).occupant) else break
      cell = @beside(cell, way)
    }

    @at(cell).occupant == '@'
  })
}

pub fn Street.is_boxed_in(self) -> Bool {
  [0, 1, 2, 3].all(way => @at(@beside(@rider(), way)).occupant != '.')
}

// The lists have an item for each of the doorways 1, 2 and 3.
pub data Position { street: Street, deadlines: List<Int>, arrivals: List<Int?>, clock: Int }

// Each deadline is `slack` moves after the route first reaches that doorway.
pub fn start(map: Str, route: [Move], slack: Int) -> Position {
  open = Position {
    street: read(map),
    deadlines: [999, 999, 999],
    arrivals: [none, none, none],
    clock: 0,
  }

  var end = copy open
  for move in route { end = end.after(move) else panic("the route is blocked") }
  Position {
    ..open,
    deadlines: end.arrivals.map(time => (time else panic("it misses one")) + slack),
  }
}

pub fn Position.is_won(self) -> Bool { not @arrivals.has(none) }

// The moves until the next order goes cold.
fn Position.moves_left(self) -> Int? {
  [0, 1, 2].filter(i => @arrivals[i] is none).map(i => @deadlines[i] - @clock).min()
}

pub fn Position.is_lost(self) -> Bool { @moves_left() == 0 }

pub fn Position.is_over(self) -> Bool { @is_won() or @is_lost() }

pub fn Position.after(self, move: Move) -> Position? {
  if @is_over() { return none }
  var next = Position { ..copy self, street: try @street.after(move), clock: @clock + 1 }
  if "123".bytes.find(next.street.at(next.street.rider()).ground) is some(door) {
    next.arrivals[door] = @arrivals[door] else next.clock
  }

  next
}

pub fn Position.is_gridlocked(self) -> Bool {
  var street = copy @street
  for _ in 0..(@moves_left() else 0) {
    if not street.is_boxed_in() { return false }
    street = street.after_waiting()
  }

  not @is_over()
}
