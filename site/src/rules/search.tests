// A second opinion on where power can get to, which shares no code with the network's.
import ./town { Circuit, Section, Switch, districts }

pub fn reached_from(section: Section, closed: Set<Switch>) -> List<Section> {
  var reached: List<Section> = [section], at = 0
  while at < reached.size {
    for switch in closed {
      if switch.near == reached[at] and not reached.has(switch.far) { reached.push(switch.far) }
      if switch.far == reached[at] and not reached.has(switch.near) { reached.push(switch.near) }
    }

    at += 1
  }

  reached
}

pub fn is_fed(section: Section, closed: Set<Switch>) -> Bool {
  reached_from(section, closed).any(it => it.is_source())
}

// The districts that have power.
pub fn lit(closed: Set<Switch>) -> List<Section> {
  reached = Circuit.all.flat_map(circuit => reached_from(circuit.source, closed))
  districts.filter(section => reached.has(section))
}

// What would go dark if this switch were opened.
pub fn past(switch: Switch, closed: Set<Switch>) -> List<Section> {
  only_in(lit(closed), lit(without(switch, closed)))
}

pub fn without(switch: Switch, closed: Set<Switch>) -> Set<Switch> {
  Set.of(closed.keys().filter(other => other != switch))
}

pub fn only_in(sections: [Section], others: [Section]) -> List<Section> {
  sections.filter(section => not others.has(section))
}
