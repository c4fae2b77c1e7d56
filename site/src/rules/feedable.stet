// What it means that a dark section could be brought back, which the planner mustn't overlook. None
// of this runs.
import ./network { Network }
import ./paths { has_power, is_safe }
import ./town { Circuit, Section, Switch }

// Whether `after` is `before` with `gate` closed, and each of the section's other switches open.
pub spec fn feeds_alone(
  before: Set<Switch>,
  section: Section,
  gate: Switch,
  after: Set<Switch>,
) -> Bool {
  every switch: Switch {
    after.has(switch) == (switch == gate or (before.has(switch) and not switch.touches(section)))
  }
}

// Whether a dark section has a live neighbor with amps to spare, and could be fed from there on its
// own, safely and without turning on a suspect.
pub spec fn can_feed(
  network: Network,
  suspects: [Section],
  section: Section,
  gate: Switch,
) -> Bool {
  gate.touches(section)
    and not has_power(network.closed, section)
    and not suspects.has(section)
    and not network.tagged.has(section)
    and section.amps <= gate.rating
    and network.can_spare(gate.across(section), section.amps)
    and every after: Set<Switch> {
      if feeds_alone(network.closed, section, gate, after) {
        is_safe(after, network.tagged)
          and every suspect in suspects { not has_power(after, suspect) }
      }
    }
}

pub spec fn has_more_to_feed(network: Network, suspects: [Section], circuit: Circuit) -> Bool {
  any section: Section {
    any gate: Switch {
      section.circuit == circuit and can_feed(network, suspects, section, gate)
    }
  }
}
