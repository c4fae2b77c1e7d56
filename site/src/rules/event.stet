// What the console's log records. Faults and crews are known by their indexes in the shift.
import ./network { Step }
import ./reports { Remark }
import ./stops { Objection }
import ./town { Circuit, Section, Switch }

pub type Event =
  | tripped(fault_index: Int, Circuit, customers: Int)
  | indicated(fault_index: Int, Switch, is_flagged: Bool)
  // The radio has given all that it will about a trip.
  | polled(fault_index: Int, silent: List<Switch>)
  | called(fault_index: Int, Section, Remark)
  | dispatched(crew_index: Int, Section)
  | called_off(crew_index: Int, Section)
  | stood_down(crew_index: Int, Section)
  | cleared(crew_index: Int, Section)
  | found(crew_index: Int, fault_index: Int)
  | repaired(crew_index: Int, fault_index: Int)
  | sent_to_switch(crew_index: Int, Switch)
  // `gain` is how many customers came back, and is negative if some went off.
  | switched(Step, gain: Int)
  | closed_onto_fault(Switch, was_known: Bool)
  | halted(Step, Objection)
  // A written order or a back-out has ended, and this many whom it cut off are still dark.
  | left_dark(customers: Int, was_backing_out: Bool)

// The switch that an order moved, if that's what this is. A breaker that trips isn't worked.
pub fn Event.worked_switch(self) -> Switch? {
  match self {
    :switched(step, _) => step.switch
    :closed_onto_fault(switch, _) => switch
    else => none
  }
}

// What counts as working a remote switch, a breaker included. The claims go by this, and the code
// goes by `worked_switch`.
pub spec fn Event.is_remote_work(self) -> Bool {
  (self is :switched(step, _) and step.switch.control != :manual)
    or (self is :closed_onto_fault(switch, _) and switch.control != :manual)
}

pub data Entry { minute: Int, event: Event }
