import ./helpers { shift_with, wait_until }
import ./network { close, open }

fn Shift.has_logged(self, event: Event) -> Bool { @log.any(entry => entry.event == event) }

test "a strike trips its circuit's breaker, and the tally starts from then" {
  var shift = shift_with([(3, :school_lane)])
  wait_until(edit shift, 3)
  expect shift.log == [Entry { minute: 3, event: :tripped(0, :quarry, 1590) }]
  expect shift.network.position(:qb) == :open and shift.customer_minutes() == 0
  expect shift.suspects().size == 6
  wait_until(edit shift, 13)
  expect shift.customer_minutes() == 15_900
}

test "the indicators narrow a fault within three minutes" {
  var shift = shift_with([(1, :the_strand)])
  wait_until(edit shift, 3)
  expect shift.is_polling()
  wait_until(edit shift, 4)
  expect shift.suspects() == [:fish_market, :the_strand] and not shift.is_polling()
  expect shift.has_logged(:indicated(0, :h2, true)) and shift.has_logged(:indicated(0, :h4, false))
  expect shift.has_logged(:polled(0, []))
}

test "indicators whose radios are down are listed as silent" {
  var shift = shift_with([(1, :the_strand)], radio_loss: 1.0)
  wait_until(edit shift, 4)
  expect shift.has_logged(:polled(0, [:h2, :h4, :h5]))
}

test "a strike on a dead line goes unnoticed" {
  var shift = shift_with([(1, :mill_lane), (2, :ferry_road)])
  wait_until(edit shift, 30)
  expect shift.faults().size == 1 and not shift.suspects().has(:ferry_road)
}

test "two circuits can trip in the same minute" {
  var shift = shift_with([(1, :mill_lane), (1, :old_town)])
  wait_until(edit shift, 2)
  expect shift.faults().size == 2 and shift.outages == [0, 1540 + 1680]
}

test "a crew drives to a section, tags it, finds the fault and repairs it" {
  var shift = shift_with([(1, :school_lane)])
  wait_until(edit shift, 1)
  shift.send_crew(:school_lane)

  // It's three blocks from the depot, a patrol takes 8 minutes, and this repair takes 30.
  wait_until(edit shift, 3)
  expect shift.network.tagged.is_empty()
  wait_until(edit shift, 4)
  expect shift.network.tagged.keys() == [:school_lane]
  wait_until(edit shift, 42)
  expect shift.faults()[0].found_at() == 12 and shift.faults()[0].repaired_at == 42
  expect shift.network.tagged.is_empty() and shift.crews[0].is_free() and shift.suspects() == []
}

test "a patrol that finds nothing clears its section" {
  var shift = shift_with([(1, :school_lane)], radio_loss: 1.0)
  wait_until(edit shift, 1)
  shift.send_crew(:chapel_street)
  wait_until(edit shift, 14)
  expect shift.has_logged(:cleared(0, :chapel_street)) and not shift.suspects().has(:chapel_street)
  expect shift.network.tagged.is_empty()
}

test "a crew reads a silent indicator as it drives past" {
  var shift = shift_with([(1, :school_lane)], radio_loss: 1.0)
  wait_until(edit shift, 1)
  shift.send_crew(:chapel_street)
  wait_until(edit shift, 5)
  expect shift.log.last() == Entry { minute: 5, event: :indicated(0, :q4, true) }
}

test "a patrol can come across a fault that nobody knew of" {
  var shift = shift_with([(1, :mill_lane), (2, :bridge_street)])
  wait_until(edit shift, 2)
  shift.send_crew(:bridge_street)
  wait_until(edit shift, 13)
  expect shift.has_logged(:found(0, 1)) and shift.faults()[1].suspects == [:bridge_street]
}

test "a crew isn't sent to a live section, nor twice, nor when all are busy" {
  var shift = shift_with([(1, :school_lane)])
  wait_until(edit shift, 1)
  expect shift.send_crew(:old_town) fails :section_is_live
  shift.send_crew(:school_lane)
  expect shift.send_crew(:school_lane) fails :already_attended
  shift.send_crew(:slate_hill)
  expect shift.send_crew(:north_gate) fails :no_free_crew
}

test "a repair that's called off goes on from where it was" {
  var shift = shift_with([(1, :school_lane)])
  wait_until(edit shift, 1)
  shift.send_crew(:school_lane)
  wait_until(edit shift, 22)
  shift.call_off(0)
  expect shift.network.tagged.is_empty()
  wait_until(edit shift, 100)
  shift.send_crew(:school_lane)
  wait_until(edit shift, 120)
  expect shift.faults()[0].repaired_at == 120
}

test "remote steps take a minute each, and a manual one takes the drive and three more" {
  var shift = shift_with([(1, :chapel_street)])
  wait_until(edit shift, 10)
  shift.give_order(:restoring(:quarry), [open(:q2), close(:qb), open(:q3), close(:t2)])
  wait_until(edit shift, 30)

  // The crew leaves at 12 for Q3, which is five blocks from the depot.
  switched = shift.log.filter(entry => entry.event is :switched(_, _))
  expect switched.map(entry => entry.minute) == [10, 11, 20, 21]
  expect shift.has_logged(:switched(close(:qb), 470))
    and shift.has_logged(:switched(close(:t2), 180))
  expect shift.customer_minutes() == 1590 * 10 + 1120 * 10 + 940 * 9
  expect shift.orders.is_empty() and shift.crews.all(crew => crew.is_free())
}

test "a manual step waits for a crew to come free" {
  var shift = shift_with([(1, :chapel_street)], crews: 1)
  wait_until(edit shift, 1)
  shift.send_crew(:school_lane)
  shift.give_order(:by_hand, [open(:q5)])
  wait_until(edit shift, 16)
  expect shift.network.position(:q5) == :closed
  wait_until(edit shift, 17)
  expect shift.network.position(:q5) == :open
}

test "closing onto a fault trips the lender too" {
  var shift = shift_with([(1, :school_lane)])
  wait_until(edit shift, 5)
  shift.give_order(:by_hand, [open(:q4)])
  shift.advance()
  shift.give_order(:by_hand, [close(:t4)])
  expect shift.has_logged(:closed_onto_fault(:t4, true)) and shift.network.position(:mb) == :open
  expect shift.has_logged(:tripped(0, :mill, 1540))
  expect shift.network.customers_out() == 1590 + 1540 and shift.faults().size == 1
}

test "a section that holds when it's tried is cleared" {
  var shift = shift_with([(1, :school_lane)], radio_loss: 1.0)
  wait_until(edit shift, 1)
  shift.give_order(:by_hand, [open(:q4)])
  shift.advance()
  shift.give_order(:by_hand, [close(:qb)])
  expect shift.suspects() == [:school_lane, :market_square]
}

test "a hidden fault shows itself when its section is energized" {
  var shift = shift_with([(1, :mill_lane), (2, :ferry_road)])
  wait_until(edit shift, 5)
  shift.give_order(:restoring(:mill), [open(:m5), close(:t7)])
  wait_until(edit shift, 30)
  expect shift.has_logged(:closed_onto_fault(:t7, false))
  expect shift.faults()[1].suspects == [:ferry_road] and shift.network.position(:hb) == :open
}

test "an order stops if a crew starts work where it was going to send power" {
  var shift = shift_with([(1, :chapel_street)])
  wait_until(edit shift, 5)
  shift.send_crew(:north_gate)
  shift.give_order(:restoring(:quarry), [open(:q3), close(:t2)])
  wait_until(edit shift, 13)
  expect shift.has_logged(:halted(close(:t2), :unsafe(:endangers_crew(:north_gate))))
  expect shift.orders.is_empty() and shift.crews[1].is_free()
}

test "an order stops if the circuit that it was to borrow from trips" {
  var shift = shift_with([(1, :chapel_street), (7, :abbey_road)])
  wait_until(edit shift, 5)
  shift.give_order(:restoring(:quarry), [open(:q3), close(:t2)])
  wait_until(edit shift, 7)
  expect shift.has_logged(:halted(close(:t2), :out_of_date))
}

test "an order stops if a switch that it opened has been closed again" {
  var shift = shift_with([(1, :chapel_street)])
  wait_until(edit shift, 5)
  shift.give_order(:restoring(:quarry), [open(:q2), open(:q1), close(:qb)])
  shift.advance()
  shift.give_order(:by_hand, [close(:q2)])
  shift.advance()
  expect shift.has_logged(:halted(close(:qb), :may_be_faulted(:chapel_street)))
}

test "of two orders that each fit a neighbor's spare amps, only the first is carried out" {
  var shift = shift_with([(1, :quarry_road), (1, :dock_road)])
  wait_until(edit shift, 5)
  shift.give_order(:restoring(:quarry), [open(:q2), open(:q4), close(:t2)])
  shift.give_order(:restoring(:harbor), [open(:h3), open(:h4), close(:t6)])
  wait_until(edit shift, 30)
  expect shift.network.feeder(:north_gate) == :abbey and not shift.network.is_live(:rope_walk)
  expect shift.has_logged(:halted(close(:t6), :unsafe(:overloads(:ab, 480))))
}

test "a crew that finds the power back on stands down" {
  var shift = shift_with([(1, :chapel_street)])
  wait_until(edit shift, 5)
  shift.send_crew(:quarry_road)
  shift.give_order(:restoring(:quarry), [open(:q2), close(:qb)])
  wait_until(edit shift, 13)
  expect shift.has_logged(:stood_down(0, :quarry_road)) and shift.network.tagged.is_empty()
}

test "a switch that's ordered twice gets one crew, and canceling frees it" {
  var shift = shift_with([])
  for _ in 0..2 { shift.give_order(:by_hand, [open(:q5)]) }
  expect shift.orders.size == 1 and shift.crews[1].is_free()
  shift.cancel(shift.orders[0].id)
  wait_until(edit shift, 20)
  expect shift.crews[0].is_free() and shift.network.position(:q5) == :closed
}

test "an order passes over a step that has been taken by hand" {
  var shift = shift_with([(1, :chapel_street)])
  wait_until(edit shift, 5)
  shift.give_order(:by_hand, [open(:q2), close(:qb)])
  shift.give_order(:restoring(:quarry), [close(:qb), open(:q4), close(:t4)])
  wait_until(edit shift, 8)
  expect shift.network.dark_sections() == [:chapel_street, :north_gate]
}

test "with no radio, a caller who heard the bang narrows it to what's within earshot" {
  var shift = shift_with([(3, :chapel_street)], radio_loss: 1.0)
  wait_until(edit shift, 7)
  expect shift.suspects().size == 6
  shift.advance()
  expect shift.has_logged(:called(0, :quarry_road, :heard_bang))
  expect shift.suspects() == [:quarry_road, :slate_hill, :chapel_street]
}
