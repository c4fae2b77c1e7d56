import ./helpers { figures, squall_at_six }
import ./network { close, open }
import ./proposals { proposals }

test "a proposal saves each customer the rest of the hour, from when they're back" {
  shift = squall_at_six()
  expect proposals(shift).map(offer => saving(shift, offer.plan)) == [some(61_930), some(70_390)]
}

test "a wait for the turn comes off the saving, unless the first step is passed over" {
  var shift = squall_at_six()
  shift.give_order(:by_hand, [open(:q2)])
  expect figures(shift, [close(:qb)]) == (some(1), some(470 * 59))
  expect figures(shift, [open(:q2), close(:qb)]) == (some(1), some(470 * 59))
}

test "with no crew free there's no time or saving, unless the crew's step is passed over" {
  var shift = squall_at_six()
  shift.send_crew(:chapel_street)
  shift.send_crew(:north_gate)
  expect figures(shift, [open(:q2), close(:qb), open(:q3)]) == (none, none)
  expect figures(shift, [close(:q3), open(:q2), close(:qb)]) == (some(2), some(470 * 58))
}

test "only the next 60 minutes count" {
  (minute, saved) = each((0, -49_200), (59, -820), (60, 0), (61, 0))
  steps = List.filled(minute, open(:t1)) + [open(:h4)]
  expect figures(squall_at_six(), steps) == (some(minute), some(saved))
}
