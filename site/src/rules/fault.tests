import ./network { Network }

fn clue(minute: Int, witness: Witness, area: [Section], is_inside: Bool) -> Clue {
  Clue { minute, witness, area, is_inside }
}

test "each clue narrows the stretch that a fault may be on" {
  network = Network.normal()
  var fault = Fault(:school_lane)
  expect fault.known_since() is none

  fault.note(clue(3, :breaker(:quarry), network.beyond(:qb), true))
  expect fault.suspects.size == 6 and fault.known_since() == 3
  fault.note(clue(4, :indicator(:q2), network.beyond(:q2), true))
  expect fault.suspects == [:chapel_street, :north_gate, :school_lane, :market_square]
  fault.note(clue(5, :indicator(:q3), network.beyond(:q3), false))
  fault.rule_out_live(6, [:quarry_road, :chapel_street])
  expect fault.suspects == [:school_lane, :market_square]

  fault.note_patrol(20, :market_square, none)
  expect fault.suspects == [:school_lane] and not fault.is_found()
  fault.note_patrol(30, :school_lane, :wire)
  expect fault.found_at() == 30 and fault.cause == :wire
}

test "power in sections that were already cleared is no clue" {
  var fault = Fault(:old_town)
  fault.note(clue(0, :caller(:old_town), [:old_town, :rope_walk], true))
  fault.rule_out_live(1, [:dock_road])
  expect fault.clues.size == 1
}

test "a repair takes as long as its cause needs" {
  var fault = Fault(:old_town)
  expect fault.minutes_left() is none
  fault.note_patrol(0, :old_town, :limb)
  for minute in 1..30 { fault.work(minute) }
  expect fault.minutes_left() == 1 and not fault.is_repaired()
  fault.work(30)
  expect fault.repaired_at == 30
}
