// How the console puts things.
import ./rules/town { Switch }

pub fn switch_name(switch: Switch) -> Text {
  kind = if switch.control == :breaker {
    "Breaker"
  } else if switch.is_tie() {
    "Tie"
  } else {
    "Switch"
  }

  "{kind} {switch.label()}"
}
