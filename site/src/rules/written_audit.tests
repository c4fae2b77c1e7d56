// Random written orders in random storms, compared with what their checks said, and backed out of.
import random { Rng }
import ./check { Check }
import ./event { Event }
import ./helpers { cancel_orders, checked, events_since, finish_orders, run_written, wait_until }
import ./network { Step, close, open }
import ./search { lit, only_in }
import ./sequence { Sequence }
import ./shift { Shift }
import ./timing
import ./town { Circuit, Section, Switch, customers_in }
import ./trainee { count_trials, make, play_storm, random_steps, reckless_move }

// What the log should say of the steps, going by their verdicts.
fn foretold(check: Check) -> List<Event> {
  var events = List<Event>()
  for index, step in check.passed.steps() {
    match check.verdict(index) {
      :brings_back(count, _, _) => events.push(:switched(step, count))
      :cuts_off(count) => events.push(:switched(step, -count))
      :no_change => events.push(:switched(step, 0))
      verdict => expect verdict == :in_position
    }
  }

  events
}

// Runs a random order on its own, and compares it with its check unless a trip or another crew's
// job interfered. It says if it did.
fn is_compared(edit shift: Shift, edit rng: Rng) -> Bool {
  cancel_orders(edit shift)
  (before, steps) = (copy shift, random_steps(rng.below(1_000_000), shift))
  check = checked(before, steps)
  minutes = timing.minutes(before, check.passed) else {
    expect steps.is_empty() or not before.has_free_crew()
    return false
  }

  run_written(edit shift, steps)
  while not shift.orders.is_empty() and shift.minute() - before.minute() <= minutes {
    shift.advance()
    if shift.network.tagged != before.network.tagged { return false }
  }

  events = events_since(before, shift)
  if events.any(event => event is :tripped(_, _, _) | :stood_down(_, _)) { return false }
  expect shift.minute() - before.minute() == minutes
  expect events.filter(event => event is :switched(_, _) | :halted(_, _)) == foretold(check)

  (was_lit, is_lit) = (lit(before.network.closed), lit(shift.network.closed))
  expect check.passed.restored() == only_in(is_lit, was_lit)
  expect check.passed.dropped() == only_in(was_lit, is_lit)

  outages = shift.outages[before.minute()..] + List.filled(60, shift.network.customers_out())
  expect timing.saving(before, check.passed)
    == 60 * before.network.customers_out() - outages[..60].sum()
  true
}

fn runs_compared(seed: Int) -> Int { count_trials(seed, 80, 0.1, is_compared) }

test "left alone, a run has the customers, time and saving of its check" (seed: u16) {
  set_time_limit(2m)
  _ = runs_compared(seed)
}

test "plenty of those runs are left alone" { expect [1, 2, 3].sum(runs_compared) >= 10 }

// A written order or a back-out, and what the log has shown it to do. `dark` has those it has cut
// off that are dark so far. Only a back-out has `to_undo`, the first order's moves that are left.
data Watched {
  id: Int,
  may_cut: List<Section>,
  dark: List<Section> = [],
  moved: List<Step> = [],
  brought_back: List<Section> = [],
  to_undo: List<Step>? = none,
}

fn Watched.note_move(edit self, step: Step) {
  @moved.push(step)
  if edit @to_undo is some(earlier) {
    at = earlier.find_last_where(it => it.switch == step.switch and it.to != step.to)
    earlier.truncate(at else panic("a back-out moved {step.switch.label()} out of order"))
  }
}

// Replays what one move logged, and returns how many orders it stopped for their customers' sake.
fn audit_move(
  before: Shift,
  after: Shift,
  edit watched: List<Watched>,
  owner: fn(Switch) -> Int?,
) -> Int {
  var closed = copy before.network.closed, stops = 0
  has_ended = watched.map(it => it.id).filter(id => not after.orders.any(order => order.id == id))
  for event in events_since(before, after) {
    match event {
      :tripped(_, circuit, _) => closed.swap_remove(circuit.breaker)
      :closed_onto_fault(switch, was_known) => {
        expect not (was_known and watched.any(it => it.id == owner(switch)))
        closed.add(switch)
        for edit order in watched {
          if order.id == owner(switch) { order.note_move(close(switch)) }
        }
      }
      :switched(step, _) => {
        was_lit = lit(closed)
        if step.to == :open { closed.swap_remove(step.switch) } else { closed.add(step.switch) }
        is_lit = lit(closed)
        for edit order in watched {
          order.dark = only_in(order.dark, is_lit)
          if order.id != owner(step.switch) { continue }
          order.note_move(step)
          order.brought_back += only_in(is_lit, was_lit)
          order.dark += only_in(was_lit, is_lit)
          expect only_in(order.dark, order.may_cut) == []
        }
      }
      :left_dark(count, was_backing_out) => {
        at = watched.find_where(
          it => has_ended.has(it.id)
            and customers_in(it.dark) == count
            and (it.to_undo is not none) == was_backing_out
        )

        _ = watched.remove(at else panic("no order that has ended left {count} dark"))
      }
      :halted(_, :cuts_off_more(_) | :fails_to_relight(_)) => stops += 1
      else => {}
    }
  }

  expect watched.all(it => it.dark.is_empty() or not has_ended.has(it.id))
  watched.retain(it => not has_ended.has(it.id))
  for order in after.orders {
    seen = watched.first_where(it => it.id == order.id) else continue
    expect order.can_back_out() == (seen.to_undo is none and not seen.moved.is_empty())
  }

  stops
}

// Backs out of a written order, unless another order has yet to work one of the same switches.
fn audit_back_out(edit shift: Shift, edit watched: List<Watched>) {
  before = copy shift
  first = copy watched.first_where(it => it.to_undo is none and not it.moved.is_empty()) else return
  if first.moved.any(it => before.order_for(it.switch) is some(other) and other.id != first.id) {
    return
  }

  shift.back_out(first.id)
  id = shift.order_for(first.moved[0].switch)?.id else 0
  watched.push(Watched { id, may_cut: first.brought_back, to_undo: first.moved })
  _ = audit_move(before, shift, edit watched, _ => id)
}

fn cut_by(check: Check) -> List<Section> {
  var was_lit = lit(check.passed.start.closed), cut = List<Section>()
  for stage in check.passed.stages {
    cut += only_in(was_lit, lit(stage.network.closed))
    was_lit = lit(stage.network.closed)
  }

  cut
}

// Plays a storm with several written orders at once. No two orders share a switch, so that the log
// shows whose each step was.
fn stops_among_orders(seed: Int) -> Int {
  var watched = List<Watched>(), stops = 0
  _ = play_storm(seed, 80, (edit shift, edit rng) => {
    before = copy shift
    if shift.orders.size < 4 and rng.chance(0.2) {
      ordered = Switch.all.filter(switch => shift.order_for(switch) is not none)
      steps = random_steps(rng.below(1_000_000), shift, except: ordered)
      last = steps.last() else return
      run_written(edit shift, steps)

      // One that's over at once is never listed, so it's given an id that no order has.
      id = shift.order_for(last.switch)?.id else 0
      watched.push(Watched { id, may_cut: cut_by(checked(before, steps)) })
      stops += audit_move(before, shift, edit watched, _ => id)
    } else {
      move = reckless_move(edit rng, shift)
      if move is :run(_) and not shift.orders.is_empty() { return }
      if move == :back_out { return audit_back_out(edit shift, edit watched) }

      make(edit shift, move)
      stops += audit_move(before, shift, edit watched, switch => before.order_for(switch)?.id)
    }
  })

  stops
}

test "however orders overlap, each moves and cuts off only what it may, and logs whom it left dark" (
  seed: u16,
) {
  set_time_limit(2m)
  _ = stops_among_orders(seed)
}

test "some of those orders have to be stopped" {
  set_time_limit(2m)
  expect List.filled_by(12, stops_among_orders).sum() >= 3
}

// Runs a proposal or a random order on its own for a while, and backs out of it. Unless a trip or
// another crew's job interfered, every switch has to end where it began. It says if it was
// compared.
fn is_put_back(edit shift: Shift, edit storm_rng: Rng) -> Bool {
  cancel_orders(edit shift)
  seed = storm_rng.below(1_000_000)
  var rng = random.new(seed)
  before = copy shift
  make(edit shift, if rng.chance(0.5) { :run(u8.wrap(seed)) } else { :write(u8.wrap(seed)) })
  wait_until(edit shift, shift.minute() + rng.below(12))
  if not shift.orders.any(order => order.can_back_out()) { return false }

  earlier = copy shift
  shift.back_out(shift.orders[0].id)
  expect shift.outages == earlier.outages and shift.log[..earlier.log.size] == earlier.log
  while not shift.orders.is_empty() {
    shift.advance()
    if shift.network.tagged != before.network.tagged or shift.is_over() { return false }
  }

  if earlier.network.tagged != before.network.tagged
      or events_since(before, shift).any(event => event is :tripped(_, _, _)) {
    return false
  }

  expect shift.network.closed == before.network.closed
  true
}

fn runs_put_back(seed: Int) -> Int { count_trials(seed, 80, 0.3, is_put_back) }

test "left alone, backing out ends with every switch where it was" (seed: u16) {
  set_time_limit(2m)
  _ = runs_put_back(seed)
}

test "plenty of those are left alone too" { expect [1, 2, 3].sum(runs_put_back) >= 10 }

// Runs a proposal or a random order, lets the storm and the trainee change the town, and then backs
// out with nothing else going on. It says if that stopped rather than black someone out.
fn stops_to_spare(edit shift: Shift, edit rng: Rng) -> Bool {
  cancel_orders(edit shift)
  had_power = lit(shift.network.closed)
  if rng.chance(0.2) {
    make(edit shift, :run(u8(rng.below(256))))
  } else {
    steps = transfers(edit rng, shift)
    if not steps.is_empty() { run_written(edit shift, steps) }
  }

  first = shift.orders.first()?.id else return false
  for _ in 0..rng.below(12) {
    breaker = Circuit.all[rng.below(4)].breaker
    if rng.chance(0.2) { shift.give_order(:by_hand, [open(breaker)]) }
    shift.advance()
  }

  cancel_orders(edit shift, except: [first])
  if not shift.orders.any(order => order.can_back_out()) { return false }
  for index in 0..shift.crews.size {
    if shift.crews[index].section() is not none { shift.call_off(index) }
  }

  before = copy shift
  shift.back_out(first)
  finish_orders(edit shift)
  events = events_since(before, shift)
  if events.any(event => event is :tripped(_, _, _)) { return false }

  left_dark = only_in(lit(before.network.closed), lit(shift.network.closed))
  expect left_dark.filter(section => had_power.has(section)) == []
  events.any(event => event is :halted(_, :blacks_out(_)))
}

// Steps that move sections from one supply to another, some of them at once, and then need a crew.
fn transfers(edit rng: Rng, shift: Shift) -> List<Step> {
  var plan = Sequence(shift.network, shift.suspects())
  remote = Switch.all.filter(switch => not switch.needs_crew())
  for _ in 0..rng.between(1, 4) {
    for _ in 0..rng.between(1, 3) { _ = plan.add(open(remote[rng.below(remote.size)])) }
    for switch in rng.sample(remote, remote.size) {
      is_edge = plan.end().is_live(switch.near) != plan.end().is_live(switch.far)
      if is_edge and not plan.steps().has(open(switch)) { _ = plan.add(close(switch)) }
    }
  }

  _ = plan.add(open(:q3))
  plan.steps()
}

fn back_outs_stopped(seed: Int) -> Int { count_trials(seed, 60, 0.2, stops_to_spare) }

test "whatever has changed, backing out leaves nobody dark who had power before the order" (
  seed: u16,
) {
  set_time_limit(2m)
  _ = back_outs_stopped(seed)
}

test "some of those back-outs have to stop" {
  expect List.filled_by(20, back_outs_stopped).sum() >= 3
}
