// Why each kind of order stops. The storm goes on while an order is carried out, so what's left of
// it is checked again in each minute, and a later step can stop it before its next is taken.
import ./check { Check }
import ./hand_back
import ./hazard { Hazard }
import ./network { Network, Step }
import ./opening
import ./order { Order }
import ./permitted { is_permitted, spares }
import ./sequence { Sequence }
import ./town { Section }

pub type Objection =
  | unsafe(Hazard)
  | may_be_faulted(Section)
  // The step would no longer do what it was proposed for.
  | out_of_date
  // The step would do worse by these sections than a written order's check said, or than a back-out
  // may.
  | cuts_off_more(List<Section>)
  | fails_to_relight(List<Section>)
  // A back-out's step would leave these dark, and they had power when the first order began.
  | blacks_out(List<Section>)

// The step that stops an order now, and why.
pub fn objection(order: Order, network: Network, suspects: [Section]) -> (Step, Objection)? {
  claim if result is none and order.next_step() is some(step) {
    is_permitted(step, order, network, suspects)
  }

  // A lockout names a danger that the step would really cause, once those before it were taken.
  // Only the check gives one, so each of the other reasons' functions claims that it doesn't.
  claim if result is some((step, :unsafe(danger))) {
    any plan: Sequence {
      order.would_take(network, plan)
        and order.steps.get(order.done + plan.stages.size) == step
        and plan.end().would_cause(step, danger)
    }
  }

  next = try order.next_step()
  if relights_first(order, next, network, suspects) { return none }

  // Any order stops for a step that's marked: one that's locked out, or that would energize a
  // suspect which the trainee wasn't warned of. `rest` has the steps before that one.
  check = order.rest(network, suspects.filter(section => not order.warned_of.has(section)))
  (rest, marked) = (check.passed, marked_step(order, check))
  proof if next.to == :open {
    opening.darkens_what_is_beyond(network.closed, next.switch, rest.stages[0].network.closed)
  }

  // Where a kind has several reasons, the first that applies is the one that's given.
  match order.purpose {
    :by_hand => marked

    // Each closing has to bring someone back, and each opening has to cut nobody off.
    :restoring(_) =>
      stale_step(rest, (step, gain) => gain > 0 or (step.to == :open and gain == 0)) else marked

    // Each closing has to bring someone back. It may drop people on the way, but has to end with
    // power for all who have it now, and for someone more.
    :handing_back => stale_step(rest, (step, gain) => gain > 0 or step.to == :open)
      else marked
      else if hand_back.gains(rest) { none } else { (next, :out_of_date) }

    // It may cut off only those whom its check did, and has to bring them back as that did.
    :written(promise) => marked else promise.breach(order.done, rest)

    // It may cut off only those whom the first order brought back. If they had power before that
    // order, it has to bring them back too.
    :backing_out(first) => first.extra_cut(rest) else marked else first.blackout(rest)
  }
}

// Whether an order takes its next step whatever is wrong with a later one, so that nobody is kept
// in the dark for that. The kinds differ in whose power counts.
fn relights_first(order: Order, next: Step, network: Network, suspects: [Section]) -> Bool {
  next.to == :closed and match order.purpose {
    :by_hand | :restoring(_) => false

    // Anyone's counts. It also gets past a switch that's closed already, since those whom it has
    // dropped may be waiting on the closing after that.
    :handing_back =>
      network.position(next.switch) == :closed or not relit_by(next, network, suspects).is_empty()

    // Only the power of those whom it has cut off itself counts.
    :written(_) => not order.left_dark.is_empty()
      and relit_by(next, network, suspects).any(section => order.left_dark.has(section))

    // Anyone's counts. If all that's wrong is a later blackout, it looks further than its next
    // step, and goes on while any run of steps before that cut would help (History.blackout).
    :backing_out(_) => not relit_by(next, network, suspects).is_empty()
  }
}

// The sections that a closing would bring back. There are none if it would be marked.
fn relit_by(closing: Step, network: Network, suspects: [Section]) -> List<Section> {
  claim result.is_empty() or spares(suspects, closing, network)

  if network.is_live(closing.switch.near) == network.is_live(closing.switch.far) { return [] }
  Check(network, suspects, [closing]).passed.restored()
}

fn marked_step(order: Order, check: Check) -> (Step, Objection)? {
  reason = try check.mark
  (order.steps[order.done + check.passed.stages.size], reason)
}

// The first step of a proposal that would move its switch, and not for the gain in customers that
// `is_as_proposed` asks for.
fn stale_step(rest: Sequence, is_as_proposed: fn(Step, Int) -> Bool) -> (Step, Objection)? {
  claim result is not some((_, :unsafe(_)))

  for index, stage in rest.stages {
    if rest.passes_over(index) or is_as_proposed(stage.step, rest.gain(index)) { continue }
    return (stage.step, :out_of_date)
  }

  none
}
