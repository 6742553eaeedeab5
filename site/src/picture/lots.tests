import ../levels { levels }

test "the lots cover each building square once, and nothing else" {
  for level in levels {
    streets = level.round().start.traffic.streets
    squares = lots_of(streets).flat_map(lot => covered(lot.corner, lot.width, lot.height))
    expect squares.sorted_by(spot => streets.index(spot))
      == streets.spots().filter(spot => streets.ground(spot) is :building)
  }
}
