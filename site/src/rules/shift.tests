import ./fault { Cause }

fn shift_with(strikes: [(Int, Section)], crews: Int = 2, radio_loss: F64 = 0.0) -> Shift {
  hits = strikes.map(((minute, site)) => Strike { minute, site, cause: Cause.limb })
  Shift(Storm { seed: 1, strikes: hits, crews, radio_loss })
}

fn Shift.wait_until(edit self, minute: Int) {
  while @minute() < minute { @advance() }
}

fn Shift.has_logged(self, event: Event) -> Bool { @log.any(entry => entry.event == event) }

test "a strike trips its circuit's breaker, and the tally starts from then" {
  var shift = shift_with([(3, :school_lane)])
  shift.wait_until(3)
  expect shift.log == [Entry { minute: 3, event: :tripped(0, :quarry, 1590) }]
  expect shift.network.position(:qb) == :open and shift.customer_minutes() == 0
  expect shift.suspects().size == 6
  shift.wait_until(13)
  expect shift.customer_minutes() == 15_900
}

test "the indicators narrow a fault within three minutes" {
  var shift = shift_with([(1, :the_strand)])
  shift.wait_until(3)
  expect shift.is_polling(0)
  shift.wait_until(4)
  expect shift.suspects() == [:fish_market, :the_strand] and not shift.is_polling(0)
  expect shift.has_logged(:indicated(0, :h2, true)) and shift.has_logged(:indicated(0, :h4, false))
  expect shift.has_logged(:polled(0, []))
}

test "indicators whose radios are down are listed as silent" {
  var shift = shift_with([(1, :the_strand)], radio_loss: 1.0)
  shift.wait_until(4)
  expect shift.has_logged(:polled(0, [:h2, :h4, :h5]))
}

test "a strike on a dead line goes unnoticed" {
  var shift = shift_with([(1, :mill_lane), (2, :ferry_road)])
  shift.wait_until(30)
  expect shift.faults.size == 1 and not shift.suspects().has(:ferry_road)
}

test "two circuits can trip in the same minute" {
  var shift = shift_with([(1, :mill_lane), (1, :old_town)])
  shift.wait_until(2)
  expect shift.faults.size == 2 and shift.outages == [0, 1540 + 1680]
}

test "a crew drives to a section, tags it, finds the fault and repairs it" {
  var shift = shift_with([(1, :school_lane)])
  shift.wait_until(1)
  shift.send_crew(:school_lane)

  // It's three blocks from the depot, a patrol takes 8 minutes, and this repair takes 30.
  shift.wait_until(3)
  expect shift.network.tagged.is_empty()
  shift.wait_until(4)
  expect shift.network.tagged.keys() == [:school_lane]
  shift.wait_until(42)
  expect shift.faults[0].found_at() == 12 and shift.faults[0].repaired_at == 42
  expect shift.network.tagged.is_empty() and shift.crews[0].is_free() and shift.suspects() == []
}

test "a patrol that finds nothing clears its section" {
  var shift = shift_with([(1, :school_lane)], radio_loss: 1.0)
  shift.wait_until(1)
  shift.send_crew(:chapel_street)
  shift.wait_until(14)
  expect shift.has_logged(:cleared(0, :chapel_street)) and not shift.suspects().has(:chapel_street)
  expect shift.network.tagged.is_empty()
}

test "a crew reads a silent indicator as it drives past" {
  var shift = shift_with([(1, :school_lane)], radio_loss: 1.0)
  shift.wait_until(1)
  shift.send_crew(:chapel_street)
  shift.wait_until(5)
  expect shift.log.last() == Entry { minute: 5, event: :indicated(0, :q4, true) }
}

test "a patrol can come across a fault that nobody knew of" {
  var shift = shift_with([(1, :mill_lane), (2, :bridge_street)])
  shift.wait_until(2)
  shift.send_crew(:bridge_street)
  shift.wait_until(13)
  expect shift.has_logged(:found(0, 1)) and shift.faults[1].suspects == [:bridge_street]
}

test "a crew isn't sent to a live section, nor twice, nor when all are busy" {
  var shift = shift_with([(1, :school_lane)])
  shift.wait_until(1)
  expect shift.send_crew(:old_town) fails :section_is_live
  shift.send_crew(:school_lane)
  expect shift.send_crew(:school_lane) fails :already_attended
  shift.send_crew(:slate_hill)
  expect shift.send_crew(:north_gate) fails :no_free_crew
}

test "a repair that's called off goes on from where it was" {
  var shift = shift_with([(1, :school_lane)])
  shift.wait_until(1)
  shift.send_crew(:school_lane)
  shift.wait_until(22)
  shift.call_off(0)
  expect shift.network.tagged.is_empty()
  shift.wait_until(100)
  shift.send_crew(:school_lane)
  shift.wait_until(120)
  expect shift.faults[0].repaired_at == 120
}
