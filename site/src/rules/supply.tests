fn normal() -> Set<Switch> { Set.of(Switch.all.filter(switch => not switch.is_tie())) }

test "normally each section is fed by its own circuit" {
  supply = trace(normal())
  for section in Section.all { expect supply[section].source == section.circuit.source }
  expect supply[:market_square].route == [:qb, :q2, :q4, :q5]
}

test "an open switch cuts off what's beyond it, until a tie feeds that from the other end" {
  var closed = normal()
  closed.swap_remove(:q4)
  expect Section.all.filter(section => not trace(closed).has(section))
    == [:school_lane, :market_square]
  closed.add(:t3)
  expect trace(closed)[:school_lane]
    == Feed { source: :harbor_substation, route: [:hb, :h2, :h4, :h5, :t3, :q5] }
}

test "with every switch open, only the substations are live" {
  expect trace(Set<Switch>()).keys() == Section.all.filter(section => section.is_source())
}
