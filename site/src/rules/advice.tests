import ./benchmark { follow }
import ./helpers { advice_for, follow_until, shift_with, story, wait_until }
import ./network { close, open }
import ./storm { Scenario }

test "a crew works a switch that's beside it before it drives off to another fault" {
  var shift = shift_with([(1, :bridge_street), (20, :cliff_walk)], crews: 1)
  wait_until(edit shift, 1)
  shift.give_order(:by_hand, [open(:m4)])
  wait_until(edit shift, 6)
  shift.give_order(:by_hand, [close(:mb)])
  shift.send_crew(:bridge_street)
  wait_until(edit shift, 23)
  follow(edit shift, advice_for(shift))
  wait_until(edit shift, 45)

  // The repair has just ended, a block from M4.
  expect advice_for(shift) is :run(offer) and offer.plan.steps() == [close(:m4)]
  follow(edit shift, advice_for(shift))
  wait_until(edit shift, 49)
  expect advice_for(shift) is :send_crew(1, _)
}

test "no crew is sent to switch round a fault whose repair will be over first" {
  var shift = shift_with([(1, :chapel_street)])
  wait_until(edit shift, 4)
  follow(edit shift, advice_for(shift))
  shift.send_crew(:chapel_street)

  // The switching takes 9 minutes, and the repair ends at 47.
  wait_until(edit shift, 37)
  expect advice_for(shift) is :run(_)
  shift.advance()
  expect advice_for(shift) == :await_work
}

fn great_storm_at_eleven() -> Shift {
  var shift = Shift(Scenario.great_storm.storm(0))
  follow_until(edit shift, 11)
  expect shift.crews.map(it => it.job)
    == [:heading_to(:kings_avenue), :heading_to(:castle_green), :heading_to(:priory_fields)]
  shift
}

test "crews are called off the sections that a proposal would relight, before it's run" {
  var shift = great_storm_at_eleven()
  logged = shift.log.size
  follow_until(edit shift, 12)
  expect shift.log[logged..].map(it => it.event)[..3]
    == [:called_off(0, :kings_avenue), :called_off(1, :castle_green), :switched(open(:a4), 0)]
  expect shift.crews[2].section() == :priory_fields
  expect story(shift).last() == "12 T6 closed. 630 customers are back on."
}

test "nobody is called off unless the trainee chooses it" {
  var shift = great_storm_at_eleven()
  shift.give_order(:restoring(:abbey), [open(:a4), close(:t6)])
  shift.advance()
  expect story(shift).last()
    == "12 Order stopped. “Close T6” would energize King's Avenue, where a crew is working."
}
