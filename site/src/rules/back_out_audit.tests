// Backing out of random orders in random storms, to see where the switches end and who has power.
import random { Rng }
import ./helpers { cancel_orders, events_since, finish_orders, run_written, wait_until }
import ./network { Step, close, open }
import ./search { lit, only_in }
import ./sequence { Sequence }
import ./shift { Shift }
import ./town { Circuit, Switch }
import ./trainee { count_trials, make }

// Runs a proposal or a random order on its own for a while, and backs out of it. Unless a trip or
// another crew's job interfered, every switch has to end where it began. It says if it was
// compared.
fn is_put_back(edit shift: Shift, edit storm_rng: Rng) -> Bool {
  cancel_orders(edit shift)
  seed = storm_rng.below(1_000_000)
  var rng = random.new(seed)
  before = copy shift
  make(edit shift, if rng.chance(0.5) { :run(u8.wrap(seed)) } else { :write(u8.wrap(seed)) })
  wait_until(edit shift, shift.minute() + rng.below(12))
  if not shift.orders.any(order => order.can_back_out()) { return false }

  earlier = copy shift
  shift.back_out(shift.orders[0].id)
  expect shift.outages == earlier.outages and shift.log[..earlier.log.size] == earlier.log
  while not shift.orders.is_empty() {
    shift.advance()
    if shift.network.tagged != before.network.tagged or shift.is_over() { return false }
  }

  if earlier.network.tagged != before.network.tagged
      or events_since(before, shift).any(event => event is :tripped(_, _, _)) {
    return false
  }

  expect shift.network.closed == before.network.closed
  true
}

fn runs_put_back(seed: Int) -> Int { count_trials(seed, 80, 0.3, is_put_back) }

test "left alone, backing out ends with every switch where it was" (seed: u16) {
  set_time_limit(2m)
  _ = runs_put_back(seed)
}

test "plenty of those are left alone too" { expect [1, 2, 3].sum(runs_put_back) >= 10 }

// Runs a proposal or a random order, lets the storm and the trainee change the town, and then backs
// out with nothing else going on. It says if that stopped rather than black someone out.
fn stops_to_spare(edit shift: Shift, edit rng: Rng) -> Bool {
  cancel_orders(edit shift)
  had_power = lit(shift.network.closed)
  if rng.chance(0.2) {
    make(edit shift, :run(u8(rng.below(256))))
  } else {
    steps = transfers(edit rng, shift)
    if not steps.is_empty() { run_written(edit shift, steps) }
  }

  first = shift.orders.first()?.id else return false
  for _ in 0..rng.below(12) {
    breaker = Circuit.all[rng.below(4)].breaker
    if rng.chance(0.2) { shift.give_order(:by_hand, [open(breaker)]) }
    shift.advance()
  }

  cancel_orders(edit shift, except: [first])
  if not shift.orders.any(order => order.can_back_out()) { return false }
  for index in 0..shift.crews.size {
    if shift.crews[index].section() is not none { shift.call_off(index) }
  }

  before = copy shift
  shift.back_out(first)
  finish_orders(edit shift)
  events = events_since(before, shift)
  if events.any(event => event is :tripped(_, _, _)) { return false }

  left_dark = only_in(lit(before.network.closed), lit(shift.network.closed))
  expect left_dark.filter(section => had_power.has(section)) == []
  events.any(event => event is :halted(_, :blacks_out(_)))
}

// Steps that move sections from one supply to another, some of them at once, and then need a crew.
fn transfers(edit rng: Rng, shift: Shift) -> List<Step> {
  var plan = Sequence(shift.network, shift.suspects())
  remote = Switch.all.filter(switch => not switch.needs_crew())
  for _ in 0..rng.between(1, 4) {
    for _ in 0..rng.between(1, 3) { _ = plan.add(open(remote[rng.below(remote.size)])) }
    for switch in rng.sample(remote, remote.size) {
      is_edge = plan.end().is_live(switch.near) != plan.end().is_live(switch.far)
      if is_edge and not plan.steps().has(open(switch)) { _ = plan.add(close(switch)) }
    }
  }

  _ = plan.add(open(:q3))
  plan.steps()
}

fn back_outs_stopped(seed: Int) -> Int { count_trials(seed, 60, 0.2, stops_to_spare) }

test "whatever has changed, backing out leaves nobody dark who had power before the order" (
  seed: u16,
) {
  set_time_limit(2m)
  _ = back_outs_stopped(seed)
}

test "some of those back-outs have to stop" {
  expect List.filled_by(20, back_outs_stopped).sum() >= 3
}
