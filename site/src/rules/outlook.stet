// What would happen if the trainee worked a switch by hand, as far as the console can tell.
import ./hazard { Hazard }
import ./network { Step }
import ./shift { Shift }
import ./town { Circuit, Section, Switch }

pub type Outlook =
  | already_ordered
  | refused(Hazard)
  // It's allowed, but if one of these sections has the fault, this circuit will trip.
  | gamble(suspects: List<Section>, at_stake: Circuit)
  | brings_back(customers: Int)
  | cuts_off(customers: Int)
  | no_change

// The step that would put a switch in its other position.
pub fn flip(shift: Shift, switch: Switch) -> Step {
  Step { switch, to: if shift.network.closed.has(switch) { :open } else { :closed } }
}

pub fn outlook(shift: Shift, step: Step) -> Outlook {
  // A lockout names a danger that the refused step would really cause.
  claim if result is :refused(danger) { shift.network.would_cause(step, danger) }

  if shift.order_for(step.switch) is not none { return :already_ordered }
  after = shift.network.after(step) catch hazard { return :refused(hazard) }
  tried = shift.tried_by(step)
  if tried.first() is some(first) and after.feeder(first) is some(circuit) {
    return :gamble(tried, circuit)
  }

  gain = shift.network.customers_out() - after.customers_out()
  if gain > 0 { :brings_back(gain) } else if gain < 0 { :cuts_off(-gain) } else { :no_change }
}
