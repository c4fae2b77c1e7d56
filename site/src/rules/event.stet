// What the console's log records. Faults and crews are known by their indexes in the shift.
import ./reports { Remark }
import ./town { Circuit, Section, Switch }

pub type Event =
  | tripped(fault_index: Int, Circuit, customers: Int)
  | indicated(fault_index: Int, Switch, is_flagged: Bool)
  // The radio has given all that it will about a trip.
  | polled(fault_index: Int, silent: List<Switch>)
  | called(fault_index: Int, Section, Remark)
  | dispatched(crew_index: Int, Section)
  | called_off(crew_index: Int, Section)
  | stood_down(crew_index: Int, Section)
  | cleared(crew_index: Int, Section)
  | found(crew_index: Int, fault_index: Int)
  | repaired(crew_index: Int, fault_index: Int)

pub data Entry { minute: Int, event: Event }
