// How an order that the trainee has written is run, and when it stops.
import ./helpers { checked, figures, run_written, shift_with, squall_at_six, story, wait_until }
import ./network { close, open }
import ./promise { Promise }
import ./proposals { proposals }
import ./shift { Shift }
import ./storm { Scenario }

test "a written order takes a step a minute" {
  var shift = squall_at_six()
  run_written(edit shift, [open(:q4), close(:t4), open(:q2), close(:qb)])
  wait_until(edit shift, 9)
  expect story(shift).last() == "9 QB closed. 470 customers are back on."
  expect shift.customer_minutes() == 8340 and shift.orders.is_empty()
}

test "it may cut customers off, and then bring them back" {
  var shift = squall_at_six()
  steps = [open(:q4), close(:t4), open(:q5), close(:t3)]
  expect figures(shift, steps) == (some(9), some(35_110))
  run_written(edit shift, steps)
  wait_until(edit shift, 20)
  expect story(shift)[2..]
    == ["14 Q5 opened. 290 customers are off.", "15 T3 closed. 290 customers are back on."]
}

test "a circuit that it has yet to work on gets no proposal until it's canceled" {
  var shift = squall_at_six()
  expect figures(shift, [open(:h4), close(:t6)]) == (some(1), some(-820))
  run_written(edit shift, [open(:h4), close(:t6)])
  expect Set.of(proposals(shift).map(it => it.purpose)).keys() == [:restoring(:quarry)]
  shift.cancel(shift.orders[0].id)
  expect story(shift)[1..] == ["6 820 customers whom your written order cut off are still dark."]
  expect proposals(shift).any(it => it.purpose == :restoring(:harbor))
}

test "it holds a circuit's proposals back even while it waits on a crew, as a back-out does" {
  var shift = squall_at_six()
  run_written(edit shift, [open(:q5), open(:q3)])
  expect proposals(shift).is_empty()
  wait_until(edit shift, 12)
  shift.back_out(shift.orders[0].id)
  expect shift.orders[0].steps == [close(:q5)] and proposals(shift).is_empty()
  shift.cancel(shift.orders[0].id)
  expect not proposals(shift).is_empty()
}

test "it stops as soon as a later step would be marked" {
  var shift = squall_at_six()
  shift.send_crew(:market_square)
  run_written(edit shift, [open(:q4), open(:q5), close(:t3)])
  wait_until(edit shift, 30)
  expect story(shift) == [
    "6 Q4 opened.",
    "10 Order stopped. “Close T3” would energize Market Square, where a crew is working.",
  ]
}

test "it relights those whom it cut off before it stops for a later step" {
  var shift = squall_at_six()
  shift.send_crew(:school_lane)
  wait_until(edit shift, 8)
  run_written(edit shift, [open(:h4), close(:t6), open(:q4), close(:t4)])
  wait_until(edit shift, 30)
  expect story(shift) == [
    "8 H4 opened. 820 customers are off.",
    "9 T6 closed. 820 customers are back on.",
    "10 Order stopped. “Close T4” would energize School Lane, where a crew is working.",
  ]
}

test "a closing that relights only other people doesn't put off a stop" {
  var shift = squall_at_six()
  shift.send_crew(:school_lane)
  shift.advance()
  run_written(edit shift, [open(:h4), open(:q2), close(:qb), close(:t6), open(:q4), close(:t4)])
  wait_until(edit shift, 30)
  expect story(shift)[2..] == [
    "9 Order stopped. “Close T4” would energize School Lane, where a crew is working.",
    "9 820 customers whom your written order cut off are still dark.",
  ]
}

test "it stops rather than cut off a section that its check didn't" {
  var shift = squall_at_six()
  expect figures(shift, [open(:q3), open(:m2)]) == (some(9), some(-46_920))
  run_written(edit shift, [open(:q3), open(:m2)])
  for step in [open(:q4), close(:t4)] { shift.give_order(:by_hand, [step]) }
  wait_until(edit shift, 30)
  expect story(shift) == [
    "6 Q4 opened.",
    "7 T4 closed. 600 customers are back on.",
    "8 Order stopped. “Open M2” would now cut off School Lane and Market Square too.",
  ]
}

test "it stops rather than cut off a section that wouldn't come back as checked" {
  var shift = Shift(Scenario.gale.storm(0))
  wait_until(edit shift, 20)
  steps = [open(:q1), close(:t1)]
  expect figures(shift, steps) == (some(18), some(-2080))

  // It makes no difference what was to become of Slate Hill afterward.
  afterward = [open(:t1), close(:q1)]
  run_written(edit shift, steps + afterward[..each(0, 1, 2)])
  wait_until(edit shift, 60)
  expect story(shift) == ["28 Order stopped. “Close T1” would no longer bring back Slate Hill."]
}

test "it stops rather than leave off a section that it has cut off and relit already" {
  var shift = shift_with([])
  run_written(edit shift, [open(:h4), close(:t6), open(:q3), open(:h2)])
  shift.advance()
  shift.give_order(:by_hand, [open(:t6), close(:h4)])
  wait_until(edit shift, 30)
  expect story(shift)[4..]
    == ["4 Order stopped. “Open H2” would now cut off Rope Walk and Old Town too."]
}

test "it goes on for the rest if someone whom it has already cut off can't be brought back" {
  var shift = shift_with([(2, :abbey_road)])
  run_written(edit shift, [open(:h4), open(:q4), close(:t6), close(:t4)])
  wait_until(edit shift, 30)
  expect story(shift)[2..] == [
    "2 T6 closed.",
    "3 T4 closed. 600 customers are back on.",
    "3 820 customers whom your written order cut off are still dark.",
  ]
}

test "those who are still dark are logged when its crew is called off, or the shift ends" {
  var shift = shift_with([(1, :cliff_walk)])
  wait_until(edit shift, 718)
  run_written(edit shift, [open(:m5), close(:t7)])
  shift.advance()
  if each(true, false) { shift.call_off(0) } else { shift.advance() }
  expect shift.log.last()?.event == :left_dark(200, false) and shift.orders.is_empty()
}

test "someone who was relit, and then lost power to a trip, isn't said to be still dark" {
  var shift = shift_with([(2, :abbey_road)])
  run_written(edit shift, [open(:h4), close(:t6), open(:q3)])
  wait_until(edit shift, 30)
  expect not shift.network.is_live(:rope_walk)
  expect story(shift).last() == "10 180 customers whom your written order cut off are still dark."
}

test "a closing that meets a hidden fault has relit nobody" {
  var shift = shift_with([(1, :old_town)])
  run_written(edit shift, [open(:h4), close(:t6)])
  shift.advance()
  expect shift.network.position(:ab) == :open and shift.log.last()?.event == :left_dark(820, false)
}

test "written orders replace no other, and take turns with the rest" {
  var shift = squall_at_six()
  shift.give_order(:restoring(:quarry), [open(:q2), close(:qb)])
  for _ in 0..2 { run_written(edit shift, [open(:q4), close(:t4)]) }
  expect shift.orders.map(order => order.is_waiting_turn) == [false, true, true]
  wait_until(edit shift, 9)
  expect story(shift)[2..] == ["8 Q4 opened.", "9 T4 closed. 600 customers are back on."]
  expect shift.orders.is_empty()
}

test "it's held to the check that was shown, though the town changed just before Run was pressed" {
  var shift = squall_at_six()
  shift.give_order(:by_hand, [open(:q4), close(:t4)])
  shown = checked(shift, [open(:m2)]).passed
  shift.advance()
  shift.give_order(:written(Promise(shown)), shown.steps())
  expect story(shift).last()
    == "7 Order stopped. “Open M2” would now cut off School Lane and Market Square too."
}
