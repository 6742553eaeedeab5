// The map of a district: what each square is made of, and how the squares join.

// The headings go clockwise. The y axis points down the screen.
pub table Heading | dx: Int | dy: Int {
  north           | 0       | -1
  east            | 1       | 0
  south           | 0       | 1
  west            | -1      | 0
}

// Counts the quarter turns clockwise from this heading to the other, from 0 to 3.
pub fn Heading.turns_to(self, other: Heading) -> Int { (Int(other) - Int(self) + 4) % 4 }

pub fn Heading.opposite(self) -> Heading {
  match self {
    :north => :south
    :east => :west
    :south => :north
    :west => :east
  }
}

pub data Spot { x: Int, y: Int }

// There are three orders in every round, and each has its own doorway.
pub type Dish = noodles | pizza | dumplings

pub type Ground =
  | building
  | alley
  | doorway(Dish)
  | lane(arrow: Heading)
  | crossing(priority: Heading)

// Taxis keep to the road. The rider can also use alleys and doorways.
pub fn Ground.is_road(self) -> Bool { self is :lane(_) | :crossing(_) }

pub data Streets { width: Size, rows: List<List<Ground>> }

pub fn Streets.height(self) -> Size { @rows.size }

// Everything beyond the map counts as a building.
pub fn Streets.ground(self, spot: Spot) -> Ground {
  if not (0 <= spot.x < @width and 0 <= spot.y < @rows.size) { return :building }
  @rows[spot.y].get(spot.x) else :building
}

// Returns the next square along. A street that leaves one edge comes back at the opposite one.
pub fn Streets.next(self, spot: Spot, heading: Heading) -> Spot {
  claim if 0 <= spot.x < @width and 0 <= spot.y < @rows.size {
    result.x == (spot.x + heading.dx + @width) % @width
      and result.y == (spot.y + heading.dy + @rows.size) % @rows.size
  }

  Spot { x: wrap(spot.x + heading.dx, @width), y: wrap(spot.y + heading.dy, @rows.size) }
}

fn wrap(position: Int, size: Size) -> Int {
  if position < 0 { size - 1 } else if position >= size { 0 } else { position }
}

// Lists every square, in reading order.
pub fn Streets.spots(self) -> List<Spot> {
  var spots = List<Spot>()
  for y in 0..@height() {
    for x in 0..@width { spots.push(Spot { x, y }) }
  }

  spots
}

pub fn Streets.area(self) -> Int { @width * @height() }

// Returns a square's position in `spots`.
pub fn Streets.index(self, spot: Spot) -> Int { spot.y * @width + spot.x }
