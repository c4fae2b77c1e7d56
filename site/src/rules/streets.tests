test "a route is as long as the drive, and goes a block at a time" (from: Switch, to: Section) {
  route = pole(from).route_to(worksite(to))
  expect route.size == pole(from).blocks_to(worksite(to)) + 1
  for i in 1..route.size { expect route[i - 1].blocks_to(route[i]) == 1 }
}

// Otherwise the map would show a joint that the network doesn't have.
test "two sections' wires meet only at a switch between them" {
  for one in Section.all {
    for other in Section.all.filter(section => section != one) {
      shared = wires(one).flatten().filter(place => wires(other).flatten().has(place))
      expect shared == one.switches().filter(switch => switch.touches(other)).map(pole)
    }
  }
}

test "every wire is in town" {
  for place in Section.all.flat_map(section => wires(section).flatten()) {
    expect 0 <= place.x <= last_column and 0 <= place.y <= last_row
  }
}
