// The map of a district: what each square is made of, and how the squares join.

// The headings go clockwise. The y axis points down the screen.
pub table Heading | dx: Int | dy: Int {
  north           | 0       | -1
  east            | 1       | 0
  south           | 0       | 1
  west            | -1      | 0
}

// Counts the quarter turns clockwise from this heading to the other, from 0 to 3.
pub fn Heading.turns_to(self, other: Heading) -> Int { (Int(other) - Int(self) + 4) % 4 }

pub fn Heading.opposite(self) -> Heading {
  match self {
    :north => :south
    :east => :west
    :south => :north
    :west => :east
  }
}

pub data Spot { x: Int, y: Int }

// There are three orders in every round, and each has its own doorway.
pub type Dish = noodles | pizza | dumplings

pub type Ground =
  | building
  | alley
  | doorway(Dish)
  | lane(arrow: Heading)
  | crossing(priority: Heading)

// Taxis keep to the road. The rider can also use alleys and doorways.
pub fn Ground.is_road(self) -> Bool {
  claim result == (self is not :building | :alley | :doorway(_))

  self is :lane(_) | :crossing(_)
}

pub data Streets { width: Size, rows: List<List<Ground>> }

pub fn Streets.height(self) -> Size { @rows.size }

// Everything beyond the map counts as a building.
pub fn Streets.ground(self, spot: Spot) -> Ground {
  claim if @is_on_map(spot) and spot.x < @rows[spot.y].size {
    result == @rows[spot.y][spot.x]
  } else {
    result == :building
  }

  if not (0 <= spot.x < @width and 0 <= spot.y < @rows.size) { return :building }
  @rows[spot.y].get(spot.x) else :building
}

// Returns the next square along. A street that leaves one edge comes back at the opposite one.
pub fn Streets.next(self, spot: Spot, heading: Heading) -> Spot {
  claim if 0 <= spot.x < @width and 0 <= spot.y < @rows.size {
    result.x == (spot.x + heading.dx + @width) % @width
      and result.y == (spot.y + heading.dy + @rows.size) % @rows.size
  }

  claim if @is_on_map(spot) { @is_step(spot, heading, result) }

  Spot { x: wrap(spot.x + heading.dx, @width), y: wrap(spot.y + heading.dy, @rows.size) }
}

pub spec fn Streets.is_on_map(self, spot: Spot) -> Bool {
  0 <= spot.x < @width and 0 <= spot.y < @rows.size
}

// What it is to follow an arrow for one square, worded without `next` or the table of headings.
pub spec fn Streets.is_step(self, from: Spot, arrow: Heading, to: Spot) -> Bool {
  (right, bottom) = (@width - 1, @rows.size - 1)
  match arrow {
    :north => to.x == from.x and to.y == if from.y == 0 { bottom } else { from.y - 1 }
    :east => to.y == from.y and to.x == if from.x == right { 0 } else { from.x + 1 }
    :south => to.x == from.x and to.y == if from.y == bottom { 0 } else { from.y + 1 }
    :west => to.y == from.y and to.x == if from.x == 0 { right } else { from.x - 1 }
  }
}

fn wrap(position: Int, size: Size) -> Int {
  if position < 0 { size - 1 } else if position >= size { 0 } else { position }
}

// Lists every square, in reading order.
pub fn Streets.spots(self) -> List<Spot> {
  var spots = List<Spot>()
  for y in 0..@height() {
    for x in 0..@width { spots.push(Spot { x, y }) }
  }

  spots
}

pub fn Streets.area(self) -> Int { @width * @height() }

// Returns a square's position in `spots`.
pub fn Streets.index(self, spot: Spot) -> Int { spot.y * @width + spot.x }
