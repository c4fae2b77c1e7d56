import ./fault { Cause }

fn shift_with(strikes: [(Int, Section)], crews: Int = 2, radio_loss: F64 = 0.0) -> Shift {
  hits = strikes.map(((minute, site)) => Strike { minute, site, cause: Cause.limb })
  Shift(Storm { seed: 1, strikes: hits, crews, radio_loss })
}

fn Shift.wait_until(edit self, minute: Int) {
  while @minute() < minute { @advance() }
}

fn Shift.has_logged(self, event: Event) -> Bool { @log.any(entry => entry.event == event) }

test "a strike trips its circuit's breaker, and the tally starts from then" {
  var shift = shift_with([(3, :school_lane)])
  shift.wait_until(3)
  expect shift.log == [Entry { minute: 3, event: :tripped(0, :quarry, 1590) }]
  expect shift.network.position(:qb) == :open and shift.customer_minutes() == 0
  expect shift.suspects().size == 6
  shift.wait_until(13)
  expect shift.customer_minutes() == 15_900
}

test "the indicators narrow a fault within three minutes" {
  var shift = shift_with([(1, :the_strand)])
  shift.wait_until(3)
  expect shift.is_polling(0)
  shift.wait_until(4)
  expect shift.suspects() == [:fish_market, :the_strand] and not shift.is_polling(0)
  expect shift.has_logged(:indicated(0, :h2, true)) and shift.has_logged(:indicated(0, :h4, false))
  expect shift.has_logged(:polled(0, []))
}

test "indicators whose radios are down are listed as silent" {
  var shift = shift_with([(1, :the_strand)], radio_loss: 1.0)
  shift.wait_until(4)
  expect shift.has_logged(:polled(0, [:h2, :h4, :h5]))
}

test "a strike on a dead line goes unnoticed" {
  var shift = shift_with([(1, :mill_lane), (2, :ferry_road)])
  shift.wait_until(30)
  expect shift.faults.size == 1 and not shift.suspects().has(:ferry_road)
}

test "two circuits can trip in the same minute" {
  var shift = shift_with([(1, :mill_lane), (1, :old_town)])
  shift.wait_until(2)
  expect shift.faults.size == 2 and shift.outages == [0, 1540 + 1680]
}
