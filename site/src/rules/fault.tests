import ./network { Network }

test "each clue narrows the stretch that a fault may be on" {
  network = Network.normal()
  var fault = Fault(:school_lane, :wire)
  expect fault.known_since() is none

  fault.observe(3, :breaker(:quarry), network.beyond(:qb))
  expect fault.suspects.size == 6 and fault.known_since() == 3
  expect fault.observe(4, :indicator(:q2), network.beyond(:q2))
  expect fault.suspects == [:chapel_street, :north_gate, :school_lane, :market_square]
  expect not fault.observe(5, :indicator(:q3), network.beyond(:q3))
  fault.rule_out_live(6, [:quarry_road, :chapel_street])
  expect fault.suspects == [:school_lane, :market_square]

  expect not fault.observe(20, :patrol(:market_square), [:market_square])
  expect fault.suspects == [:school_lane] and not fault.is_found()
  fault.observe(30, :patrol(:school_lane), [:school_lane])
  expect fault.found_at() == 30
}

test "power in sections that were already cleared is no clue" {
  var fault = Fault(:old_town, :limb)
  fault.observe(0, :caller(:old_town), [:old_town, :rope_walk])
  fault.rule_out_live(1, [:dock_road])
  expect fault.clues.size == 1
}

test "a repair takes as long as its cause needs" {
  var fault = Fault(:old_town, :limb)
  for minute in 1..30 { fault.work(minute) }
  expect fault.minutes_left() == 1 and not fault.is_repaired()
  fault.work(30)
  expect fault.repaired_at == 30
}
