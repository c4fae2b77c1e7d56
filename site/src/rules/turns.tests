// The console works one remote switch in a minute, and orders take turns at it.
import random { Rng }
import ./benchmark { Operator, play }
import ./hazard { Hazard }
import ./helpers {
  events_since, finish_orders, run_offer, run_proposal, shift_with, squall_at_six, wait_until,
}
import ./network { Step, close, open }
import ./outlook { outlook }
import ./proposals { proposals }
import ./shift { Shift }
import ./storm { Scenario }
import ./town { Switch }
import ./trainee { Move, make, play_storm, reckless_move }

// Gives a separate order for each step.
fn by_hand(edit shift: Shift, steps: [Step]) {
  for step in steps { shift.give_order(:by_hand, [step]) }
}

// Each step that has been taken, with its minute.
fn taken(shift: Shift) -> List<(Int, Step)> {
  shift.log.filter_map(entry => match entry.event {
    :switched(step, _) => some((entry.minute, step))
    :closed_onto_fault(switch, _) => some((entry.minute, close(switch)))
    else => none
  })
}

test "tripping a neighbor and putting it back costs two minutes of its customers" {
  var shift = squall_at_six()
  for step in [open(:q2), open(:q4)] {
    by_hand(edit shift, [step])
    shift.advance()
  }

  by_hand(edit shift, [close(:t2), open(:t2)])
  expect shift.network.position(:ab) == :open and outlook(shift, close(:ab)) is :gamble(_, :abbey)
  by_hand(edit shift, [close(:ab)])
  wait_until(edit shift, 10)
  expect taken(shift)[2..] == [(8, close(:t2)), (9, open(:t2)), (10, close(:ab))]
  expect shift.customer_minutes() == 14_350 and shift.network.customers_out() == 1590
}

test "remote switches that are ordered by hand move a minute apart, oldest first" {
  var shift = squall_at_six()
  by_hand(edit shift, [open(:q2), close(:qb), open(:q4)])
  expect taken(shift) == [(6, open(:q2))]
  wait_until(edit shift, 8)
  expect taken(shift) == [(6, open(:q2)), (7, close(:qb)), (8, open(:q4))]
  expect shift.customer_minutes() == 7480
}

test "canceling a proposal and running it again doesn't give back its turn" {
  var shift = squall_at_six()
  run_proposal(edit shift, 0)
  shift.cancel(shift.orders[0].id)
  again = proposals(shift)[0]
  expect again.plan.steps() == [close(:qb), open(:q4), close(:t4)] and again.minutes == 3
  run_offer(edit shift, again)
  wait_until(edit shift, 12)
  expect taken(shift) == [(6, open(:q2)), (7, close(:qb)), (8, open(:q4)), (9, close(:t4))]
}

test "when a waiting order is canceled, the next one moves up" {
  var shift = squall_at_six()
  by_hand(edit shift, [open(:q2), close(:qb), open(:q4)])
  shift.cancel(shift.orders[0].id)
  wait_until(edit shift, 12)
  expect taken(shift) == [(6, open(:q2)), (7, open(:q4))]
}

test "a waiting step that an earlier one has made unsafe stops, and uses no turn" {
  var shift = squall_at_six()
  by_hand(edit shift, [open(:q4), close(:t4), close(:t3), open(:q2)])
  wait_until(edit shift, 12)
  expect taken(shift) == [(6, open(:q4)), (7, close(:t4)), (8, open(:q2))]
  joining = Hazard.joins_sources(:harbor_substation, :mill_substation)
  expect shift.log.any(entry => entry.event == :halted(close(:t3), :unsafe(joining)))
  expect shift.orders.is_empty()
}

test "sending a crew uses no turn, and nor does the switch that it works" {
  var shift = squall_at_six()
  by_hand(edit shift, [open(:q3), open(:q2)])
  wait_until(edit shift, 14)
  by_hand(edit shift, [open(:q4)])
  expect taken(shift) == [(6, open(:q2)), (14, open(:q3)), (14, open(:q4))]
}

test "a crew waits for no turn, either to set out or to work its switch" {
  var shift = squall_at_six()

  // This older order uses every turn from 18:06 to 18:15.
  shift.give_order(:by_hand, List.filled_by(10, i => if i % 2 == 0 {
    open(:q2)
  } else {
    close(:q2)
  }))

  by_hand(edit shift, [open(:q3)])
  wait_until(edit shift, 14)
  expect taken(shift)[8..] == [(14, open(:q2)), (14, open(:q3))]
}

test "a Run button adds no wait if a crew has the first step" {
  var shift = squall_at_six()
  run_proposal(edit shift, 0)
  wait_until(edit shift, 9)
  expect taken(shift).last() == (9, close(:t4))
  expect proposals(shift).map(it => (it.plan.steps()[0], it.minutes)) == [(open(:q3), some(9))]
}

test "an order that's back from its crew goes before a younger one" {
  var shift = squall_at_six()
  shift.give_order(:by_hand, [open(:q3), close(:t2)])
  wait_until(edit shift, 14)
  by_hand(edit shift, [open(:q2), open(:q4)])
  wait_until(edit shift, 16)
  expect taken(shift) == [(14, open(:q3)), (14, open(:q2)), (15, close(:t2)), (16, open(:q4))]
}

test "a trip uses no turn and waits for none, and nor does a step that's passed over" {
  var shift = shift_with([(1, :chapel_street), (2, :dock_road)])
  shift.advance()
  by_hand(edit shift, [open(:q2), open(:hb), open(:q4)])

  // QB has tripped, so it's open already. HB will have too, by the time that its turn comes.
  by_hand(edit shift, [open(:qb)])
  expect shift.orders.map(order => order.next_step()) == [some(open(:hb)), some(open(:q4))]
  shift.advance()
  expect taken(shift) == [(1, open(:q2)), (2, open(:q4))] and shift.orders.is_empty()
}

test "a hand-back waits its turn too, and then keeps it until the dropped are relit" {
  var shift = shift_with([])
  shift.give_order(:by_hand, [open(:q5), open(:m2), close(:t4), open(:a4), close(:t6)])
  finish_orders(edit shift)
  (now, offer) = (shift.minute(), copy proposals(shift)[0])
  expect offer.purpose == :handing_back and offer.minutes == 3
  run_offer(edit shift, offer)
  by_hand(edit shift, [open(:m5)])
  wait_until(edit shift, now + 4)
  expect taken(shift)[5..]
    == [(now + 1, open(:t6)), (now + 2, close(:a4)), (now + 3, close(:t3)), (now + 4, open(:m5))]
}

fn is_remote(switch: Switch) -> Bool { switch.control is :remote | :breaker }

// The remote switches that have moved without tripping, going by the lines and not by the orders.
fn moved_remotely(before: Shift, after: Shift) -> List<Switch> {
  tripped = events_since(before, after).filter_map(event => if event is :tripped(_, circuit, _) {
    some(circuit.breaker)
  } else {
    none
  })

  Switch.all.filter(switch => {
    has_moved = before.network.position(switch) != after.network.position(switch)
    is_remote(switch) and has_moved != (tripped.count(it => it == switch) % 2 == 1)
  })
}

// Orders a remote switch about half the time, so that a queue builds up.
fn hasty_move(edit rng: Rng, shift: Shift) -> Move {
  if rng.chance(0.4) and rng.choice(Switch.all.filter(is_remote)) is some(it) { return :flip(it) }
  reckless_move(edit rng, shift)
}

// Plays a hasty trainee, checks each move against the rule, and returns the longest queue.
fn longest_queue(seed: Int) -> Int {
  var this_minute = List<Switch>(), longest = 0
  _ = play_storm(seed, 60, (edit shift, edit rng) => {
    before = copy shift
    make(edit shift, hasty_move(edit rng, shift))
    is_new_minute = shift.minute() > before.minute()
    if is_new_minute { this_minute.clear() }
    this_minute += moved_remotely(before, shift)
    expect this_minute.size <= 1
    expect shift.must_wait_turn(:q2) == (this_minute.size == 1)

    for order in shift.orders {
      earlier = before.orders.first_where(it => it.id == order.id)
      if earlier is not none and not is_new_minute { continue }

      // An order whose remote step was due, and wasn't taken, has lost the turn to an older one.
      step = order.steps[order.done]
      is_held_up = is_remote(step.switch) and order.done == (earlier?.done else 0)
      expect order.is_waiting_turn == is_held_up
      if not is_held_up { continue }
      expect this_minute.size == 1
      expect earlier is none
        or before.orders.any(it => it.id < order.id and it.next_step()?.switch == this_minute[0])
    }

    longest = max(longest, shift.orders.count(order => order.is_waiting_turn))
  })

  longest
}

test "whatever a trainee does, one remote switch moves in a minute, for the oldest order" (
  seed: u16,
) {
  set_time_limit(2m)
  _ = longest_queue(seed)
}

test "those shifts have long queues" { expect longest_queue(1) >= 5 }

test "the made-up operators work one remote switch a minute too" {
  set_time_limit(2m)
  shift = play(each(Scenario.all).storm(1), each(Operator.all))
  minutes = taken(shift).filter(((_, step)) => is_remote(step.switch)).map(it => it.0)
  expect shift.is_restored() and Set.of(minutes).size == minutes.size
}
