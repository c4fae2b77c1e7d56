// What the console's log records. A fault is known by its index among the shift's faults.
import ./reports { Remark }
import ./town { Circuit, Section, Switch }

pub type Event =
  | tripped(fault_index: Int, Circuit, customers: Int)
  | indicated(fault_index: Int, Switch, is_flagged: Bool)
  // The radio has given all that it will about a trip.
  | polled(fault_index: Int, silent: List<Switch>)
  | called(fault_index: Int, Section, Remark)

pub data Entry { minute: Int, event: Event }
