// Switching that the trainee has ordered. shift_orders.stet carries it out, and stops.stet says why
// it may stop short.
import ./check { Check }
import ./history { History }
import ./network { Network, Step }
import ./paths { has_power }
import ./promise { Promise }
import ./sequence { Sequence }
import ./town { Circuit, Section }

pub type Purpose =
  | by_hand
  | restoring(Circuit)
  | handing_back
  | written(Promise)
  // `first` is the history of the order that it undoes.
  | backing_out(first: History)

// `done` is how many of the steps have been taken. Trying a suspect section to see whether it holds
// is the trainee's right, so `warned_of` has the ones that were named as the order was given.
pub data Order {
  key id: Int,
  purpose: Purpose,
  steps: List<Step>,
  warned_of: List<Section>,
  history: History,
  done: Size = 0,
  // Whether its next step is due, and another remote switch has had this minute's turn.
  is_waiting_turn: Bool = false,
  // If it `may_leave_dark`, the sections that it has cut off, and that have been dark ever since.
  left_dark: List<Section> = [],
} where purpose == :by_hand or warned_of.is_empty()

pub fn Order.next_step(self) -> Step? { @steps.get(@done) }

pub fn Order.is_at_manual_step(self) -> Bool { @next_step()?.switch.needs_crew() == true }

pub fn Order.is_proposed(self) -> Bool { @purpose is :restoring(_) | :handing_back }

// Whether it may cut customers off on purpose, so that the log has to count them when it ends.
pub fn Order.may_leave_dark(self) -> Bool { @purpose is :written(_) | :backing_out(_) }

pub fn Order.can_back_out(self) -> Bool {
  not @history.moved.is_empty() and @purpose is not :backing_out(_)
}

// Whether a step that's left has a switch on this circuit.
pub fn Order.will_work_on(self, circuit: Circuit) -> Bool {
  @steps[@done..].any(it => it.switch.near.circuit == circuit or it.switch.far.circuit == circuit)
}

// Whether a step that's left will need a crew. One whose switch is in position is passed over.
pub fn Order.will_need_crew(self, network: Network) -> Bool {
  @steps[@done..].any(it => it.switch.needs_crew() and network.position(it.switch) != it.to)
}

// How the steps that are left would go from these lines.
pub fn Order.rest(self, network: Network, suspects: [Section]) -> Check {
  Check(network, suspects, @steps[@done..])
}

// Whether a plan starts from these lines, and has the first few of the steps that are left.
pub spec fn Order.would_take(self, network: Network, plan: Sequence) -> Bool {
  identical(plan.start, network)
    and every at, stage in plan.stages { @steps.get(@done + at) == stage.step }
}

// Whether the steps that are left, taken safely and in order from these lines, would reach one
// after which a section has power.
pub spec fn Order.would_light(self, network: Network, section: Section) -> Bool {
  any plan: Sequence {
    @would_take(network, plan)
      and any stage in plan.stages { has_power(stage.network.closed, section) }
  }
}
