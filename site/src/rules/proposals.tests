import ./helpers { shift_with, wait_until }
import ./network { close, open }
import ./town { districts }

fn summaries(shift: Shift) -> List<(Reach, Int, Int?)> {
  proposals(shift).map(it => (it.reach, it.customers(), it.minutes))
}

test "a plan with crews is offered beside the remote one only if it does more" {
  var shift = shift_with([(1, :chapel_street)])
  expect summaries(shift) == []
  wait_until(edit shift, 4)
  expect summaries(shift) == [(:remote_only, 1070, 3), (:with_crews, 1250, 13)]

  shift = shift_with([(1, :castle_green)])
  wait_until(edit shift, 4)
  expect summaries(shift) == [(:remote_only, 980, 1)]
}

test "a plan that needs a crew has no time while they're all busy" {
  var shift = shift_with([(1, :chapel_street)], crews: 1)
  wait_until(edit shift, 4)
  shift.send_crew(:chapel_street)
  expect summaries(shift) == [(:remote_only, 1070, 3), (:with_crews, 1250, none)]
}

test "every proposal brings back the customers that it says, in the time that it says" {
  for site in districts {
    var waiting = shift_with([(1, site)])
    wait_until(edit waiting, 30)
    for offer in proposals(waiting) {
      var shift = copy waiting
      shift.give_order(offer.purpose, offer.plan.steps())
      while not shift.orders.is_empty() { shift.advance() }
      expect shift.minute() - 30 == offer.minutes
      expect waiting.network.customers_out() - shift.network.customers_out() == offer.customers()
    }
  }
}

test "a repair opens up a remote plan, which replaces an order that's stuck waiting for a crew" {
  var shift = shift_with([(1, :chapel_street)], crews: 1)
  wait_until(edit shift, 4)
  shift.send_crew(:chapel_street)
  offer = proposals(shift)[1]
  shift.give_order(offer.purpose, offer.plan.steps())
  wait_until(edit shift, 46)
  expect summaries(shift) == []
  wait_until(edit shift, 47)
  expect proposals(shift).map(it => it.plan.steps()) == [[close(:q2)]]
  shift.give_order(:restoring(:quarry), [close(:q2)])
  expect shift.is_restored() and shift.orders.is_empty() and shift.has_free_crew()
}

test "when a circuit has lent too much to feed its own spur, a tie is handed back" {
  var shift = shift_with([])
  lending: List<Step> = [open(:h4), close(:t6), open(:q4), close(:t4), open(:q2), close(:t2)]
  shift.give_order(:by_hand, [open(:a5)] + lending)
  wait_until(edit shift, 30)
  expect shift.network.dark_sections() == [:castle_green] and shift.network.load(:ab) == 445
  expect proposals(shift).map(it => it.plan.steps()) == [[open(:t2), close(:q2), close(:a5)]]
}
