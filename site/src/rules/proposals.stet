// The sequences that the console offers at a moment in a shift.
import ./crew { nearest_free, switching_minutes }
import ./network { Step }
import ./order { Purpose }
import ./planner { Reach }
import ./sequence { Sequence }
import ./shift { Shift }
import ./streets
import ./town { Circuit, customers_in }

// `minutes` is how long it would take, and is none if it needs a crew and none is free.
pub data Proposal { purpose: Purpose, reach: Reach, plan: Sequence, minutes: Int? }

pub fn Proposal.customers(self) -> Int { customers_in(@plan.restored()) }

pub fn proposals(shift: Shift) -> List<Proposal> {
  found = Circuit.all.flat_map(circuit => for_circuit(shift, circuit))
  is_stuck = found.is_empty() and shift.suspects().is_empty() and shift.orders.is_empty()
  if not is_stuck or not shift.network.tagged.is_empty() { return found }
  plan = planner.back_to_normal(shift.network)
  if plan.restored().is_empty() { [] } else { [proposal(shift, :normalizing, :with_crews, plan)] }
}

// A plan with crews is offered only if it brings back more than the remote one.
fn for_circuit(shift: Shift, circuit: Circuit) -> List<Proposal> {
  var found = List<Proposal>()
  for reach in reaches_on_offer(shift, circuit) {
    plan = planner.restore(shift.network, shift.suspects(), circuit, reach)
    steps_before = found.last()?.plan.stages.size else 0
    if plan.stages.size > steps_before {
      found.push(proposal(shift, :restoring(circuit), reach, plan))
    }
  }

  found
}

// While a circuit's order waits on a crew, a remote plan may open up, as when a repair ends.
fn reaches_on_offer(shift: Shift, circuit: Circuit) -> List<Reach> {
  if shift.orders.any(order => order.purpose == :normalizing) { return [] }
  order =
    shift.orders.first_where(order => order.purpose == :restoring(circuit)) else return Reach.all
  if order.next_step()?.switch.needs_crew() == true { [:remote_only] } else { [] }
}

fn proposal(shift: Shift, purpose: Purpose, reach: Reach, take plan: Sequence) -> Proposal {
  minutes = minutes_for(shift, plan.steps())
  Proposal { purpose, reach, plan, minutes }
}

// The minutes until the last step is taken, if the crews that are free now stay free for it.
fn minutes_for(shift: Shift, steps: [Step]) -> Int? {
  var crews = shift.crews, minutes = steps.size - 1
  for step in steps.filter(step => step.switch.needs_crew()) {
    pole = streets.pole(step.switch)
    edit crew = crews[try nearest_free(crews, pole)]
    minutes += crew.place.blocks_to(pole) + switching_minutes
    crew.place = pole
  }

  minutes
}
