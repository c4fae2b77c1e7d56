// Random written orders in random storms, compared with what their checks said.
import random { Rng }
import ./check { Check }
import ./event { Event }
import ./helpers { cancel_orders, checked, events_since, run_written }
import ./search { lit, only_in }
import ./shift { Shift }
import ./timing
import ./trainee { count_trials, random_steps }

// What the log should say of the steps, going by their verdicts.
fn foretold(check: Check) -> List<Event> {
  var events = List<Event>()
  for index, step in check.passed.steps() {
    match check.verdict(index) {
      :brings_back(count, _, _) => events.push(:switched(step, count))
      :cuts_off(count) => events.push(:switched(step, -count))
      :no_change => events.push(:switched(step, 0))
      verdict => expect verdict == :in_position
    }
  }

  events
}

// Runs a random order on its own, and compares it with its check unless a trip or another crew's
// job interfered. It says if it did.
fn is_compared(edit shift: Shift, edit rng: Rng) -> Bool {
  cancel_orders(edit shift)
  (before, steps) = (copy shift, random_steps(rng.below(1_000_000), shift))
  check = checked(before, steps)
  minutes = timing.minutes(before, check.passed) else {
    expect steps.is_empty() or not before.has_free_crew()
    return false
  }

  run_written(edit shift, steps)
  while not shift.orders.is_empty() and shift.minute() - before.minute() <= minutes {
    shift.advance()
    if shift.network.tagged != before.network.tagged { return false }
  }

  events = events_since(before, shift)
  if events.any(event => event is :tripped(_, _, _) | :stood_down(_, _)) { return false }
  expect shift.minute() - before.minute() == minutes
  expect events.filter(event => event is :switched(_, _) | :halted(_, _)) == foretold(check)

  (was_lit, is_lit) = (lit(before.network.closed), lit(shift.network.closed))
  expect check.passed.restored() == only_in(is_lit, was_lit)
  expect check.passed.dropped() == only_in(was_lit, is_lit)

  outages = shift.outages[before.minute()..] + List.filled(60, shift.network.customers_out())
  expect timing.saving(before, check.passed)
    == 60 * before.network.customers_out() - outages[..60].sum()
  true
}

fn runs_compared(seed: Int) -> Int { count_trials(seed, 80, 0.1, is_compared) }

test "left alone, a run has the customers, time and saving of its check" (seed: u16) {
  set_time_limit(2m)
  _ = runs_compared(seed)
}

test "plenty of those runs are left alone" { expect [1, 2, 3].sum(runs_compared) >= 10 }
