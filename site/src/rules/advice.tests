import ./benchmark { follow }
import ./helpers { shift_with, wait_until }
import ./network { close, open }
import ./proposals { proposals }

fn next_move(shift: Shift) -> Advice { advise(shift, proposals(shift)) }

test "a crew works a switch that's beside it before it drives off to another fault" {
  var shift = shift_with([(1, :bridge_street), (20, :cliff_walk)], crews: 1)
  wait_until(edit shift, 1)
  shift.give_order(:by_hand, [open(:m4)])
  wait_until(edit shift, 6)
  shift.give_order(:by_hand, [close(:mb)])
  shift.send_crew(:bridge_street)
  wait_until(edit shift, 23)
  follow(edit shift, next_move(shift))
  wait_until(edit shift, 45)

  // The repair has just ended, a block from M4.
  expect next_move(shift) is :run(offer) and offer.plan.steps() == [close(:m4)]
  follow(edit shift, next_move(shift))
  wait_until(edit shift, 49)
  expect next_move(shift) is :send_crew(1, _)
}

test "no crew is sent to switch round a fault whose repair will be over first" {
  var shift = shift_with([(1, :chapel_street)])
  wait_until(edit shift, 4)
  follow(edit shift, next_move(shift))
  shift.send_crew(:chapel_street)

  // The switching takes 9 minutes, and the repair ends at 47.
  wait_until(edit shift, 37)
  expect next_move(shift) is :run(_)
  shift.advance()
  expect next_move(shift) == :await_work
}
