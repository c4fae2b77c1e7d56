import ../log_words { sentence }
import ./advice { Advice, advise }
import ./benchmark { follow }
import ./check { Check }
import ./event { Event }
import ./fault { Cause }
import ./network { Network, Step }
import ./promise { Promise }
import ./proposals { Proposal, proposals }
import ./shift { Shift }
import ./storm { Scenario, Storm, Strike }
import ./timing
import ./town { Section }

// The network after these steps. It fails with the Hazard if one is refused.
pub fn after_steps(steps: [Step], from: Network = Network.normal()) -> Network {
  var network = copy from
  for step in steps { network = network.after(step) }
  network
}

// The same, but passing over any step that's refused.
pub fn after_trying(steps: [Step], from: Network = Network.normal()) -> Network {
  var network = copy from
  for step in steps {
    network = network.after(step) catch _ { continue }
  }

  network
}

// A shift in which a branch falls on each of these sections at the given minute.
pub fn shift_with(strikes: [(Int, Section)], crews: Int = 2, radio_loss: F64 = 0.0) -> Shift {
  hits = strikes.map(((minute, site)) => Strike { minute, site, cause: Cause.limb })
  Shift(Storm { seed: 1, strikes: hits, crews, radio_loss })
}

pub fn wait_until(edit shift: Shift, minute: Int) {
  while shift.minute() < minute { shift.advance() }
}

// Lets time pass until no order is left.
pub fn finish_orders(edit shift: Shift) {
  while not shift.orders.is_empty() { shift.advance() }
}

pub fn cancel_orders(edit shift: Shift, except: [Int] = []) {
  for id in shift.orders.map(order => order.id) {
    if not except.has(id) { shift.cancel(id) }
  }
}

pub fn run_offer(edit shift: Shift, offer: Proposal) {
  shift.give_order(offer.purpose, offer.plan.steps())
}

// Runs the proposal that has this place in the list.
pub fn run_proposal(edit shift: Shift, index: Int) {
  offer = copy proposals(shift)[index]
  run_offer(edit shift, offer)
}

pub fn advice_for(shift: Shift) -> Advice { advise(shift, proposals(shift)) }

// Follows the coach up to this minute, whose own advice is left untaken.
pub fn follow_until(edit shift: Shift, minute: Int) {
  while shift.minute() < minute {
    next = advice_for(shift)
    if next.is_action() { follow(edit shift, next) } else { shift.advance() }
  }
}

// First squall at 18:06, with its fault narrowed to Chapel Street and nothing done yet.
pub fn squall_at_six() -> Shift {
  var shift = Shift(Scenario.squall.storm(0))
  wait_until(edit shift, 6)
  expect shift.customer_minutes() == 4770 and shift.suspects() == [:chapel_street]
  shift
}

pub fn checked(shift: Shift, steps: [Step]) -> Check {
  Check(shift.network, shift.suspects(), steps)
}

// The time and the saving on these steps' Run button. They have to pass their check.
pub fn figures(shift: Shift, steps: [Step]) -> (Int?, Int?) {
  check = checked(shift, steps)
  expect check.can_run()
  (timing.minutes(shift, check.passed), timing.saving(shift, check.passed))
}

// Runs these steps as a written order. They have to pass their check.
pub fn run_written(edit shift: Shift, steps: [Step]) {
  check = checked(shift, steps)
  expect check.can_run()
  shift.give_order(:written(Promise(check.passed)), steps)
}

// What has been logged since a shift was as it is in `before`.
pub fn events_since(before: Shift, now: Shift) -> List<Event> {
  now.log[before.log.size..].map(entry => entry.event)
}

// What the log says of the orders, with each line's minute.
pub fn story(shift: Shift) -> List<Text> {
  told =
    shift.log.filter(entry => entry.event is :switched(_, _) | :halted(_, _) | :left_dark(_, _))
  told.map(entry => "{entry.minute} {sentence(shift, entry.event)}")
}
