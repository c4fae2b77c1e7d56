// Handing back a tie is the only proposal that takes anyone's power away, if only for a while.
import ./helpers { shift_with, wait_until }
import ./network { Step, close, open }
import ./shift { Shift }
import ./town { Section }

// Mill is lending through three ties, and has no amps left for its own Bridge Street.
fn with_mill_full(strikes: [(Int, Section)], crews: Int = 2) -> Shift {
  var shift = shift_with(strikes, crews: crews)
  lending: List<Step> = [open(:q1), close(:t1), open(:q4), close(:t4), open(:h3), close(:t7)]
  shift.give_order(:by_hand, [open(:m4)] + lending)
  wait_until(edit shift, 70)
  expect shift.orders.is_empty() and shift.network.load(:mb) == 445
  shift
}

test "a tie isn't opened once the circuit that was to take its customers back has tripped" {
  var shift = with_mill_full([(71, :north_gate)])
  shift.give_order(:normalizing, [open(:t1), close(:q1), close(:m4)])
  wait_until(edit shift, 100)
  expect shift.network.is_live(:slate_hill) and shift.orders.is_empty()
  expect shift.log.any(entry => entry.event == :halted(close(:q1), :out_of_date))
}

test "those who have been dropped get their power back, even if the rest of the order is off" {
  var shift = with_mill_full([(71, :ferry_road)])
  shift.give_order(:normalizing, [open(:t4), close(:q4), close(:m4)])
  wait_until(edit shift, 72)
  expect shift.network.feeder(:school_lane) == :quarry
}
