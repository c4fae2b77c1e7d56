// Backing out of an order that's under way.
import ./helpers { run_proposal, run_written, shift_with, squall_at_six, story, wait_until }
import ./network { Step, close, open }
import ./proposals { proposals }
import ./shift { Shift }
import ./storm { Scenario }
import ./town { Switch }

// Backs out of the oldest order at this minute.
fn back_out_at(edit shift: Shift, minute: Int) {
  wait_until(edit shift, minute)
  expect shift.orders[0].can_back_out()
  shift.back_out(shift.orders[0].id)
}

fn listed_steps(shift: Shift) -> List<List<Step>> { shift.orders.map(order => order.steps) }

test "backing out of a proposal puts its switches back, last first" {
  var shift = squall_at_six()
  run_proposal(edit shift, 0)
  back_out_at(edit shift, 7)
  expect listed_steps(shift) == [[open(:qb), close(:q2)]] and shift.orders[0].is_waiting_turn
  wait_until(edit shift, 9)
  expect story(shift) == [
    "6 Q2 opened.",
    "7 QB closed. 470 customers are back on.",
    "8 QB opened. 470 customers are off.",
    "9 Q2 closed.",
    "9 470 customers whom backing out cut off are still dark.",
  ]
  expect shift.customer_minutes() == 9070 and shift.orders.is_empty()
  expect shift.network.closed == squall_at_six().network.closed
  expect proposals(shift).map(it => it.customers()) == [1070, 1250]
}

test "the first order ends as if it were canceled" {
  var shift = squall_at_six()
  run_written(edit shift, [open(:h4), close(:t6)])
  back_out_at(edit shift, 6)
  expect listed_steps(shift) == [[close(:h4)]]
  wait_until(edit shift, 7)
  expect story(shift) == [
    "6 H4 opened. 820 customers are off.",
    "6 820 customers whom your written order cut off are still dark.",
    "7 H4 closed. 820 customers are back on.",
  ]
  expect shift.customer_minutes() == 7180 and shift.orders.is_empty()
}

test "a crew that's on its way is freed, and its switch is left out" {
  var shift = squall_at_six()
  run_written(edit shift, [open(:q4), close(:t4), open(:q5), close(:t3)])
  wait_until(edit shift, 10)
  expect not shift.crews[0].is_free()
  back_out_at(edit shift, 10)
  expect shift.crews[0].is_free()
  wait_until(edit shift, 30)
  expect story(shift)[2..] == [
    "10 T4 opened. 600 customers are off.",
    "11 Q4 closed.",
    "11 600 customers whom backing out cut off are still dark.",
  ]
}

test "a manual switch counts once it has moved, and takes a crew to put back" {
  var shift = squall_at_six()
  run_written(edit shift, [open(:q5), open(:q3)])
  wait_until(edit shift, 11)
  expect not shift.orders[0].can_back_out()
  back_out_at(edit shift, 12)
  wait_until(edit shift, 30)
  expect story(shift) == ["12 Q5 opened.", "15 Q5 closed."]
  expect shift.log.map(it => it.event).filter(it => it is :sent_to_switch(_, _))
    == [:sent_to_switch(0, :q5), :sent_to_switch(0, :q5)]
}

test "steps that were passed over are left out" {
  var shift = squall_at_six()
  run_written(edit shift, [close(:q2), open(:q4), open(:q4), open(:q3)])
  expect shift.orders[0].done == 1 and not shift.orders[0].can_back_out()
  back_out_at(edit shift, 8)
  expect story(shift) == ["7 Q4 opened.", "8 Q4 closed."] and shift.orders.is_empty()
}

test "it passes over a switch that has been put back already" {
  var shift = squall_at_six()
  run_written(edit shift, [open(:q4), open(:q3)])
  shift.advance()
  shift.give_order(:by_hand, [close(:q4)])
  back_out_at(edit shift, 8)
  expect story(shift) == ["6 Q4 opened.", "7 Q4 closed."]
  expect shift.orders.is_empty() and shift.crews.all(crew => crew.is_free())
}

test "a switch that moved twice is moved back twice" {
  var shift = squall_at_six()
  run_written(edit shift, [open(:q4), open(:q2), close(:q4), open(:q3)])
  back_out_at(edit shift, 8)
  expect listed_steps(shift) == [[open(:q4), close(:q2), close(:q4)]]
}

test "a closing that met a hidden fault is undone too" {
  var shift = shift_with([(1, :chapel_street), (2, :school_lane)])
  wait_until(edit shift, 6)
  run_written(edit shift, [open(:q4), close(:t4), open(:q3)])
  back_out_at(edit shift, 7)
  expect shift.log.any(entry => entry.event == :closed_onto_fault(:t4, false))
  expect listed_steps(shift) == [[open(:t4), close(:q4)]]
}

test "it stops before it starts if a later step would energize a suspect" {
  var shift = shift_with([(1, :old_town)])
  run_written(edit shift, [open(:h4), close(:t6), open(:q3)])
  back_out_at(edit shift, 1)
  expect story(shift).last()
    == "1 Order stopped. “Close H4” would energize Rope Walk, which may be faulted."
  expect shift.orders.is_empty()
}

test "it's the newest order, and neither replaces another nor is replaced" {
  var shift = shift_with([])
  for switch in [Switch.m5, :h4] {
    run_written(edit shift, [open(switch), open(:q3)])
    shift.advance()
  }

  shift.give_order(:by_hand, [open(:a4), close(:a4)])
  for _ in 0..2 { back_out_at(edit shift, 2) }
  expect listed_steps(shift) == [[open(:a4), close(:a4)], [close(:m5)], [close(:h4)]]
  wait_until(edit shift, 5)
  expect story(shift)[5..] == [
    "3 A4 closed. 630 customers are back on.",
    "4 M5 closed. 200 customers are back on.",
    "5 H4 closed. 820 customers are back on.",
  ]
}

test "nothing happens for an order that has moved nothing, is backing out, or has ended" {
  var shift = squall_at_six()
  run_written(edit shift, [open(:q4), open(:q3)])
  ended = shift.orders[0].id
  run_written(edit shift, [open(:q5)])
  back_out_at(edit shift, 6)
  run_written(edit shift, [open(:q2), open(:m5), open(:q3)])
  wait_until(edit shift, 9)
  shift.back_out(shift.orders[1].id)
  shift.advance()
  expect shift.orders.map(order => order.history.moved.size) == [0, 1]
  before = copy shift
  for id in before.orders.map(order => order.id) + [ended] { shift.back_out(id) }
  expect shift.orders == before.orders and shift.log == before.log
}

test "once it's canceled, the log counts those whom it has cut off so far" {
  var shift = squall_at_six()
  run_proposal(edit shift, 1)
  back_out_at(edit shift, 9)
  expect listed_steps(shift) == [[open(:t4), close(:q4), open(:qb), close(:q2)]]
  shift.advance()
  shift.cancel(shift.orders[0].id)
  wait_until(edit shift, 20)
  expect story(shift)[4..] == [
    "10 T4 opened. 600 customers are off.",
    "10 600 customers whom backing out cut off are still dark.",
  ]
  expect shift.network.position(:qb) == :closed and shift.network.customers_out() == 1120
}

test "those whom it cuts off and relights aren't said to be dark" {
  var shift = shift_with([])
  run_written(edit shift, [open(:h4), close(:t6), open(:q3)])
  back_out_at(edit shift, 1)
  wait_until(edit shift, 10)
  expect story(shift)[2..]
    == ["2 T6 opened. 820 customers are off.", "3 H4 closed. 820 customers are back on."]
}

test "those who are still dark are logged when its crew is called off, or the shift ends" {
  var shift = shift_with([(1, :cliff_walk)])
  wait_until(edit shift, 710)
  run_written(edit shift, [open(:q5), close(:t3), open(:q3)])
  back_out_at(edit shift, 717)
  wait_until(edit shift, 719)
  if each(true, false) { shift.call_off(0) } else { shift.advance() }
  expect shift.log.last()?.event == :left_dark(290, true) and shift.orders.is_empty()
}

test "a circuit gets no proposal until its last switch has been worked" {
  var shift = squall_at_six()
  run_written(edit shift, [open(:h4), open(:q2), open(:q3)])
  back_out_at(edit shift, 7)
  expect listed_steps(shift) == [[close(:q2), close(:h4)]] and proposals(shift).is_empty()
  shift.advance()
  expect Set.of(proposals(shift).map(it => it.purpose)).keys() == [:restoring(:quarry)]
}

test "it stops rather than cut off anyone whom the first order didn't bring back" {
  var shift = shift_with([])
  shift.give_order(:by_hand, [open(:m5), open(:m2)])
  wait_until(edit shift, 2)
  run_written(edit shift, [close(:m2), open(:q3)])
  shift.give_order(:by_hand, [close(:m5)])
  back_out_at(edit shift, 4)
  expect story(shift)[2..] == [
    "2 M2 closed. 720 customers are back on.",
    "3 M5 closed. 200 customers are back on.",
    "4 Order stopped. “Open M2” would now cut off Ferry Road too.",
  ]
  expect shift.orders.is_empty() and shift.network.customers_out() == 0
}

// Ferry Road is switched off and tagged, and the order that did it is waiting for a crew.
fn with_ferry_road_tagged(later_steps: [Step]) -> Shift {
  var shift = shift_with([], crews: 1)
  run_written(edit shift, [open(:m5)] + later_steps + [open(:q3)])
  shift.send_crew(:ferry_road)
  while shift.network.tagged.is_empty() or shift.orders[0].next_step() != open(:q3) {
    shift.advance()
  }

  shift.advance()
  shift
}

const stopped_for_ferry_road =
  "Order stopped. “Close M5” would energize Ferry Road, where a crew is working."

test "it cuts nobody off once a later step is locked out" {
  var shift = with_ferry_road_tagged([open(:h4), close(:t6)])
  now = shift.minute()
  back_out_at(edit shift, now)
  expect story(shift)[4..] == ["{now} {stopped_for_ferry_road}"] and shift.orders.is_empty()
}

test "a closing that brings someone back is taken before it stops for a later step" {
  var shift = with_ferry_road_tagged([open(:h2), open(:a4)])
  now = shift.minute()
  back_out_at(edit shift, now)
  wait_until(edit shift, now + 2)
  expect story(shift)[4..] == [
    "{now} A4 closed. 630 customers are back on.",
    "{now + 1} H2 closed. 1,340 customers are back on.",
    "{now + 2} {stopped_for_ferry_road}",
  ]
}

test "a closing that brings nobody back doesn't put off a stop" {
  var shift = with_ferry_road_tagged([open(:h2), open(:h4)])
  now = shift.minute()
  back_out_at(edit shift, now)
  expect story(shift)[4..] == ["{now} {stopped_for_ferry_road}"]
}

test "if it's stopped halfway, the log counts those whom it left dark" {
  var shift = shift_with([], crews: 1)
  run_written(edit shift, [open(:q5), close(:t3), open(:q3)])
  back_out_at(edit shift, 7)
  shift.advance()
  shift.send_crew(:market_square)
  wait_until(edit shift, 30)
  expect story(shift)[2..] == [
    "8 T3 opened. 290 customers are off.",
    "9 Order stopped. “Close Q5” would energize Market Square, where a crew is working.",
    "9 290 customers whom backing out cut off are still dark.",
  ]
}

const stopped_for_school_lane = "Order stopped. “Open T4” would black out School Lane and Market Square, which had power before the first order."

test "it stops rather than leave dark anyone who had power when the first order began" {
  var shift = Shift(Scenario.squall.storm(0))
  shift.advance()
  run_written(edit shift, [open(:q4), close(:t4), open(:q3)])
  wait_until(edit shift, 6)
  closed = copy shift.network.closed
  back_out_at(edit shift, 6)
  expect shift.orders.is_empty() and shift.network.closed == closed
  expect shift.network.customers_out() == 990
  expect story(shift)[2..] == ["6 {stopped_for_school_lane}"]
}

test "it drops those who had power if its later steps will bring them back" {
  var shift = squall_at_six()
  run_written(edit shift, [open(:h4), close(:t6), open(:q3)])
  back_out_at(edit shift, 8)
  wait_until(edit shift, 20)
  expect story(shift)[2..]
    == ["8 T6 opened. 820 customers are off.", "9 H4 closed. 820 customers are back on."]
}

test "it may leave dark those who were dark when the first order began" {
  var shift = squall_at_six()
  run_written(edit shift, [open(:q4), close(:t4), open(:q3)])
  back_out_at(edit shift, 8)
  wait_until(edit shift, 20)
  expect story(shift)[2..] == [
    "8 T4 opened. 600 customers are off.",
    "9 Q4 closed.",
    "9 600 customers whom backing out cut off are still dark.",
  ]
}

// The order has taken these steps and is waiting for a crew, and Quarry has tripped since it began.
fn after_quarry_trips(steps: [Step]) -> Shift {
  var shift = shift_with([(steps.size, :chapel_street)])
  run_written(edit shift, steps + [open(:h1)])
  wait_until(edit shift, steps.size)
  expect shift.orders[0].history.moved == steps
  shift
}

test "it drops nobody whom it could only bring back after a cut that it mustn't make" {
  var shift = after_quarry_trips([open(:h4), open(:q4), close(:t4), close(:t6)])
  back_out_at(edit shift, 4)
  expect story(shift)[4..] == ["4 {stopped_for_school_lane}"] and shift.orders.is_empty()
}

test "it brings back those that it can before it stops for a later cut" {
  var shift = after_quarry_trips([open(:q4), close(:t4), open(:m5), open(:h2), open(:h4)])
  back_out_at(edit shift, 5)
  wait_until(edit shift, 20)
  expect story(shift)[5..] == [
    "5 1,540 customers whom your written order cut off are still dark.",
    "5 H4 closed.",
    "6 H2 closed. 1,340 customers are back on.",
    "7 M5 closed. 200 customers are back on.",
    "8 {stopped_for_school_lane}",
  ]
}

test "it names the cut that would last, and not one that a later step makes good" {
  var shift = after_quarry_trips([open(:q4), close(:t4), open(:h4), close(:t6)])
  back_out_at(edit shift, 4)
  expect story(shift)[4..] == ["4 {stopped_for_school_lane}"]
}
