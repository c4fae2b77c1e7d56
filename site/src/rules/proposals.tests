import ./event { Event }
import ./helpers {
  cancel_orders, events_since, finish_orders, run_offer, run_proposal, shift_with, wait_until,
}
import ./left_out { expect_nothing_left_out }
import ./network { close }
import ./town { districts }
import ./trainee { move_recklessly, play_storm }
import ./streets

pub fn summaries(shift: Shift) -> List<(Reach, Int, Int?)> {
  proposals(shift).map(it => (it.reach, it.customers(), it.minutes))
}

test "a plan with crews is offered beside the remote one only if it does more" {
  var shift = shift_with([(1, :chapel_street)])
  expect summaries(shift) == []
  wait_until(edit shift, 4)
  expect summaries(shift) == [(:remote_only, 1070, 3), (:with_crews, 1250, 13)]

  shift = shift_with([(1, :castle_green)])
  wait_until(edit shift, 4)
  expect summaries(shift) == [(:remote_only, 980, 1)]
}

test "a plan that needs a crew has no time while they're all busy" {
  var shift = shift_with([(1, :chapel_street)], crews: 1)
  wait_until(edit shift, 4)
  shift.send_crew(:chapel_street)
  expect summaries(shift) == [(:remote_only, 1070, 3), (:with_crews, 1250, none)]
}

test "every proposal brings back the customers that it says, in the time that it says" {
  for site in districts {
    var waiting = shift_with([(1, site)])
    wait_until(edit waiting, 30)
    for offer in proposals(waiting) {
      var shift = copy waiting
      run_offer(edit shift, offer)
      finish_orders(edit shift)
      expect shift.minute() - 30 == offer.minutes
      expect waiting.network.customers_out() - shift.network.customers_out() == offer.customers()
    }
  }
}

test "a repair opens up a remote plan, which replaces an order that's stuck waiting for a crew" {
  var shift = shift_with([(1, :chapel_street)], crews: 1)
  wait_until(edit shift, 4)
  shift.send_crew(:chapel_street)
  run_proposal(edit shift, 1)
  wait_until(edit shift, 46)
  expect summaries(shift) == []
  wait_until(edit shift, 47)
  expect proposals(shift).map(it => it.plan.steps()) == [[close(:q2)]]
  shift.give_order(:restoring(:quarry), [close(:q2)])
  expect shift.is_restored() and shift.orders.is_empty() and shift.has_free_crew()
}

// Calls `visit` as every fourth minute begins, in a storm in which a trainee does things at random.
fn in_a_reckless_shift(seed: Int, visit: fn(Shift)) {
  _ = play_storm(seed, 120, (edit shift, edit rng) => {
    minute = shift.minute()
    move_recklessly(edit shift, edit rng)
    if shift.minute() > minute and shift.minute() % 4 == 0 { visit(shift) }
  })
}

// Whether this is something that a proposal can't be expected to foresee: a new fault, or a crew
// that starts on a section or comes free.
table interferes(event: Event) -> Bool {
  :tripped(_, _, _)                       => true
  :halted(_, :unsafe(:endangers_crew(_))) => true
  :cleared(_, _) or :repaired(_, _) or :stood_down(_, _) => true
  else                                    => false
}

// Runs an offer, and compares it with its button unless something interfered. It says if it did.
pub fn is_compared(before: Shift, offer: Proposal) -> Bool {
  minutes = offer.minutes else {
    expect offer.plan.crew_steps() > 0 and not before.has_free_crew()
    return false
  }

  var shift = copy before
  run_offer(edit shift, offer)
  while not shift.orders.is_empty() and shift.minute() - before.minute() <= minutes {
    shift.advance()
  }

  if events_since(before, shift).any(interferes) { return false }

  expect shift.minute() - before.minute() == minutes
  expect before.network.customers_out() - shift.network.customers_out() == offer.customers() > 0
  expect shift.network.closed == offer.plan.end().closed
  true
}

// The offers that were compared, each with the shift as it stood. Orders for other purposes are
// canceled first, since they'd compete for crews and amps.
fn compared_offers(seed: Int) -> List<(Proposal, Shift)> {
  var compared = List<(Proposal, Shift)>()
  in_a_reckless_shift(seed, now => {
    for purpose in Set.of(proposals(now).map(offer => offer.purpose)) {
      var shift = copy now
      cancel_orders(
        edit shift,
        except: now.orders.filter(it => it.purpose == purpose).map(it => it.id),
      )
      for offer in proposals(shift).filter(offer => offer.purpose == purpose) {
        if is_compared(shift, offer) { compared.push((offer, shift)) }
      }
    }
  })

  compared
}

test "at any point in a storm, a Run button's count and time are those of a real run" (seed: u16) {
  set_time_limit(2m)
  _ = compared_offers(seed)
}

test "those runs include a wait for a turn, several faults, borrowed lines, and busy or far crews" {
  set_time_limit(2m)
  compared = [1, 2, 3, 4, 5, 6].flat_map(compared_offers)
  expect compared.any(((offer, shift)) => shift.must_wait_turn(offer.plan.steps()[0].switch))

  manual = compared.filter(it => it.0.plan.crew_steps() > 0)
  expect manual.any(((_, shift)) => shift.faults().count(fault => not fault.is_repaired()) > 1)
  expect manual.any(((_, shift)) => shift.network.closed.any(switch => switch.is_tie()))
  expect manual.any(((_, shift)) => shift.crews.any(crew => not crew.is_free()))
  expect manual.any(((_, shift)) => shift.crews.all(crew => crew.place != streets.depot))
  expect manual.any(((offer, _)) => offer.plan.crew_steps() > 1)
}

test "a circuit's proposals leave out no section that could safely be fed" (seed: u16) {
  set_time_limit(2m)
  in_a_reckless_shift(seed, expect_nothing_left_out)
}
