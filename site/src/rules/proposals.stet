// The sequences that the console offers at a moment in a shift.
import ./feedable { has_more_to_feed }
import ./hand_back
import ./network { Step }
import ./order { Purpose }
import ./paths { has_power, is_safe }
import ./planner { Reach }
import ./sequence { Sequence }
import ./shift { Shift }
import ./timing
import ./town { Circuit, Section, customers_in }

// `minutes` is how long it would take, and is none if it needs a crew and none is free.
pub type Proposal {
  pub readonly purpose: Purpose,
  pub readonly reach: Reach,
  pub readonly plan: Sequence,
  pub readonly minutes: Int?,
}
  // It's said to need a crew exactly if one of its steps does.
  claim (@reach == :with_crews) == any stage in @plan.stages { stage.step.switch.needs_crew() }

// The count on a Run button: those who have no power now, and have it after the last step.
pub fn Proposal.customers(self) -> Int {
  claim result
    == Section.all.filter(section => @plan.restores(section)).sum(it => Int(it.customers))

  customers_in(@plan.restored())
}

// Whether a plan starts from the shift as it stands, and keeps clear of each suspect.
spec fn fits(plan: Sequence, shift: Shift) -> Bool {
  identical(plan.start, shift.network) and every fault in shift.faults() {
    fault.is_repaired() or every section in fault.suspects { plan.avoided.has(section) }
  }
}

spec fn keeps_suspects_dead(plan: Sequence, shift: Shift) -> Bool {
  every stage in plan.stages {
    every fault in shift.faults() {
      fault.is_repaired()
        or every section in fault.suspects { not has_power(stage.network.closed, section) }
    }
  }
}

// A plan that fits turns on no suspect, and none has power to begin with.
proof fn fits_keeps_suspects_dead(plan: Sequence, shift: Shift) {
  require fits(plan, shift)
  claim keeps_suspects_dead(plan, shift)
}

// Whether a circuit has a section that could be fed, and no order is already seeing to it. A
// hand-back, a written order or a back-out counts only if it has yet to work a switch on that
// circuit.
pub spec fn needs_proposal(shift: Shift, circuit: Circuit) -> Bool {
  has_more_to_feed(shift.network, shift.suspects(), circuit) and every order in shift.orders {
    order.purpose != :restoring(circuit) and every at, step in order.steps {
      order.purpose is not (:handing_back | :written(_) | :backing_out(_))
        or at < order.done
        or (step.switch.near.circuit != circuit and step.switch.far.circuit != circuit)
    }
  }
}

pub fn proposals(shift: Shift) -> List<Proposal> {
  claim every offer in result { identical(offer.plan.start, shift.network) }

  // After each step, no sources are joined, no line is overloaded and no tagged section is live.
  claim every offer in result {
    every stage in offer.plan.stages { is_safe(stage.network.closed, shift.network.tagged) }
  }

  // No step puts power on a crew.
  claim every offer in result {
    every stage in offer.plan.stages {
      every crew in shift.crews {
        every section: Section {
          if crew.is_working_in(section) { not has_power(stage.network.closed, section) }
        }
      }
    }
  }

  // No step leaves power on a fault that's known of, though the planner isn't told where it is.
  claim every offer in result {
    every stage in offer.plan.stages {
      every fault in shift.faults() {
        fault.is_repaired() or not has_power(stage.network.closed, fault.site)
      }
    }
  }

  // Nor on any section where the clues say that one may be.
  claim every offer in result { keeps_suspects_dead(offer.plan, shift) }

  // A hand-back ends with power for everyone who has it now, and for someone who hasn't.
  claim every offer in result {
    if offer.purpose == :handing_back { hand_back.is_gain(offer.plan) }
  }

  // A circuit that needs a proposal has one.
  claim every circuit: Circuit {
    if needs_proposal(shift, circuit) {
      any offer in result { offer.purpose == :restoring(circuit) }
    }
  }

  found = restorations(shift)
  offers = if found.is_empty() and shift.orders.is_empty() { hand_backs(shift) } else { found }
  prove every offer in offers { keeps_suspects_dead(offer.plan, shift) } by {
    fits_keeps_suspects_dead(offer.plan, shift)
  }

  offers
}

fn hand_backs(shift: Shift) -> List<Proposal> {
  claim every offer in result { fits(offer.plan, shift) and hand_back.is_gain(offer.plan) }

  plan = hand_back.plan(shift.network, shift.suspects()) else return []

  // With no crew free, there's no telling how long those whom it dropped would wait for one.
  if plan.dropped_for_crews() > 0 and not shift.has_free_crew() { return [] }
  [proposal(shift, :handing_back, plan)]
}

fn restorations(shift: Shift) -> List<Proposal> {
  claim every offer in result { fits(offer.plan, shift) and offer.purpose is :restoring(_) }
  claim every circuit: Circuit {
    if needs_proposal(shift, circuit) {
      any offer in result { offer.purpose == :restoring(circuit) }
    }
  }

  var found = List<Proposal>()
  for at, circuit in Circuit.all {
    invariant every done in Circuit.all[..at] {
      if needs_proposal(shift, done) {
        any offer in found { offer.purpose == :restoring(done) }
      }
    }

    offers = for_circuit(shift, circuit)
    prove if needs_proposal(shift, circuit) { offers[0].purpose == :restoring(circuit) }
    found.append(offers)
  }

  found
}

// A plan with crews is offered only if it brings back more than the remote one.
fn for_circuit(shift: Shift, circuit: Circuit) -> List<Proposal> {
  claim every offer in result {
    fits(offer.plan, shift) and offer.purpose == :restoring(circuit)
  }

  claim if needs_proposal(shift, circuit) { not result.is_empty() }

  allowed = allowance(shift, circuit)
  var found = List<Proposal>()
  for reach in allowed.reaches {
    plan = planner.restore(shift.network, shift.suspects(), circuit, reach)
    if plan.stages.any(stage => allowed.barred.has(stage.step)) { continue }
    steps_before = found.last()?.plan.stages.size else 0
    if plan.stages.size > steps_before { found.push(proposal(shift, :restoring(circuit), plan)) }
  }

  found
}

// The kinds of plan that a circuit may be offered. One that has a `barred` step isn't offered.
data Allowance { reaches: List<Reach>, barred: List<Step> = [] }

const nothing_allowed = Allowance { reaches: [] }

// All that the orders under way hold back of a circuit's proposals.
fn allowance(shift: Shift, circuit: Circuit) -> Allowance {
  claim if needs_proposal(shift, circuit) {
    result.reaches == Reach.all and result.barred.is_empty()
  }

  var allowed = Allowance { reaches: Reach.all }
  for order in shift.orders {
    match order.purpose {
      :written(_) | :backing_out(_) if order.will_work_on(circuit) => return nothing_allowed
      :restoring(restored) if restored == circuit => {}

      // No plan may undo a hand-back by closing a tie that it has opened.
      :handing_back if order.will_work_on(circuit) => {
        undoing = order.history.undoing()
        allowed.barred += undoing.filter(step => step.switch.is_tie() and step.to == :closed)
      }
      else => continue
    }

    // While a restoration or a hand-back waits on a crew, a remote plan may open up, as when a
    // repair ends.
    if not order.is_at_manual_step() { return nothing_allowed }
    allowed.reaches = [:remote_only]
  }

  allowed
}

fn proposal(shift: Shift, purpose: Purpose, take plan: Sequence) -> Proposal {
  reach: Reach = if plan.crew_steps() == 0 { :remote_only } else { :with_crews }
  minutes = timing.minutes(shift, plan)
  Proposal { purpose, reach, plan, minutes }
}
