import ./helpers { shift_with, wait_until }
import ./network { close, open }

// Quarry Road is faulted, and only Slate Hill is still joined to it. T1 leads from there to Mill.
fn with_quarry_road_cut_out(others: [(Int, Section)]) -> Shift {
  var shift = shift_with([(1, Section.quarry_road)] + others)
  wait_until(edit shift, 5)
  shift.give_order(:by_hand, [open(:q2)])
  shift
}

test "a closing that was harmless when it was ordered stops if it has become a gamble" {
  var shift = with_quarry_road_cut_out([(1, :ferry_road)])
  expect outlook(shift, close(:t1)) == :no_change
  shift.give_order(:by_hand, [close(:t1)])

  // Mill comes back while the crew is on its way to T1.
  shift.give_order(:restoring(:mill), [open(:m5), close(:mb)])
  wait_until(edit shift, 30)
  expect shift.network.position(:mb) == :closed and shift.network.position(:t1) == :open
  expect shift.log.any(entry => entry.event == :halted(close(:t1), :may_be_faulted(:quarry_road)))
}

test "a crew does close onto a suspect section if the trainee was warned of it" {
  var shift = with_quarry_road_cut_out([])
  expect outlook(shift, close(:t1)) == :gamble([:quarry_road, :slate_hill], :mill)
  shift.give_order(:by_hand, [close(:t1)])
  wait_until(edit shift, 30)
  expect shift.log.any(entry => entry.event == :closed_onto_fault(:t1, true))
}
