// Lays out a random district: its lanes and its alleys.
import random { Rng }
import ./streets { Ground, Heading, Spot, Streets }

const width = 11
const height = 9
const alley_tries = 8

// Doorways are at least this many squares apart.
const door_spacing = 4

// No two straight stretches share a row or a column, so lanes only ever meet at right angles.
pub fn plan_streets(edit rng: Rng) -> Streets {
  var streets = Streets { width, rows: List.filled(height, List.filled(width, Ground.building)) }
  top_left = Spot { x: 1 + rng.below(2), y: 1 + rng.below(2) }
  bottom_right = Spot { x: 8 + rng.below(2), y: 6 + rng.below(2) }
  match rng.below(3) {
    0 => {
      lay_loop(edit streets, edit rng, top_left, bottom_right)
      lay_street(edit streets, edit rng, Spot { x: 0, y: 3 + rng.below(2) }, :west)
      lay_street(edit streets, edit rng, Spot { x: 4 + rng.below(2), y: 0 }, :south)
    }
    1 => {
      lay_loop(edit streets, edit rng, top_left, Spot { x: 5 + rng.below(3), y: 5 })
      lay_loop(
        edit streets,
        edit rng,
        Spot { x: 3 + rng.below(2), y: 3 + rng.below(2) },
        bottom_right,
      )
    }
    else => {
      for corner in [top_left, Spot { x: bottom_right.x - 1, y: bottom_right.y - 1 }] {
        lay_street(edit streets, edit rng, corner, :west)
        lay_street(edit streets, edit rng, corner, :south)
      }
    }
  }

  for _ in 0..alley_tries { cut_alley(edit streets, edit rng) }
  streets
}

fn lay_loop(edit streets: Streets, edit rng: Rng, top_left: Spot, bottom_right: Spot) {
  (across, down) = (bottom_right.x - top_left.x, bottom_right.y - top_left.y)
  sides: List<(Heading, Int)> = if rng.below(2) == 0 {
    [(:east, across), (:south, down), (:west, across), (:north, down)]
  } else {
    [(:south, down), (:east, across), (:north, down), (:west, across)]
  }

  var spot = top_left
  for (heading, length) in sides {
    spot = lay_lane(edit streets, edit rng, spot, heading, length)
  }
}

// Lays a street right across the map. Half of them are two-way, with traffic keeping to the right.
fn lay_street(edit streets: Streets, edit rng: Rng, from: Spot, heading: Heading) {
  (length, far_side) = if heading == :west {
    (width, Heading.south)
  } else {
    (height, Heading.east)
  }

  is_two_way = rng.below(2) == 0
  first = if is_two_way or rng.below(2) == 0 { heading } else { heading.opposite() }
  _ = lay_lane(edit streets, edit rng, from, first, length)
  if is_two_way {
    _ = lay_lane(edit streets, edit rng, streets.next(from, far_side), heading.opposite(), length)
  }
}

// Returns the square after the last one. Where it meets another lane, either may get the priority.
fn lay_lane(
  edit streets: Streets,
  edit rng: Rng,
  from: Spot,
  heading: Heading,
  length: Int,
) -> Spot {
  var spot = from
  for _ in 0..length {
    streets.rows[spot.y][spot.x] = match streets.ground(spot) {
      :lane(other) => :crossing(if rng.below(2) == 0 { heading } else { other })
      else => :lane(heading)
    }

    spot = streets.next(spot, heading)
  }

  spot
}

// Tries once to cut a straight alley through a block, from one lane to another.
fn cut_alley(edit streets: Streets, edit rng: Rng) {
  start = Spot { x: rng.below(width), y: rng.below(height) }
  heading = if rng.below(2) == 0 { Heading.east } else { Heading.south }
  if streets.ground(start) is not :lane(_) { return }

  var path = List<Spot>(), spot = streets.next(start, heading)
  while streets.ground(spot) is :building {
    sides = open_sides(streets, spot)
    if is_on_edge(spot) or sides.any(side => heading.turns_to(side) % 2 == 1) { return }
    path.push(spot)
    spot = streets.next(spot, heading)
  }

  for square in path { streets.rows[square.y][square.x] = :alley }
}

// A doorway has one way in, which is from a lane, and isn't close to another.
pub fn is_door_site(streets: Streets, spot: Spot) -> Bool {
  if streets.ground(spot) is not :building { return false }
  [way_in] = open_sides(streets, spot) else return false
  streets.ground(streets.next(spot, way_in)) is :lane(_) and not streets.spots().any(other => {
    distance = (other.x - spot.x).abs() + (other.y - spot.y).abs()
    streets.ground(other) is :doorway(_) and distance < door_spacing
  })
}

fn open_sides(streets: Streets, spot: Spot) -> List<Heading> {
  Heading.all.filter(side => streets.ground(streets.next(spot, side)) is not :building)
}

fn is_on_edge(spot: Spot) -> Bool {
  spot.x == 0 or spot.y == 0 or spot.x == width - 1 or spot.y == height - 1
}
