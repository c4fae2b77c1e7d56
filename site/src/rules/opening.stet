// What opening a switch does, in terms of paths. A breaker has to be able to trip whatever else is
// going on, and its trip has to take the power off the fault.
import ./hazard
import ./paths {
  depends_on, feeds, has_power, is_in_loop, is_safe, keeps_sources_apart, leads, load_on,
}
import ./supply { Supply, carries, finds_every_path, is_settled, is_sound }
import ./town { Circuit, Section, Switch }

// Whether `after` is `before` with this switch open.
pub spec fn is_opened(before: Set<Switch>, switch: Switch, after: Set<Switch>) -> Bool {
  every other: Switch { after.has(other) == (before.has(other) and other != switch) }
}

spec fn is_traced(closed: Set<Switch>, supply: Supply) -> Bool {
  is_sound(closed, supply) and is_settled(closed, supply) and hazard.is_radial(closed, supply)
}

// The paths that are left are the ones that didn't use the switch.
proof fn keeps_path(
  before: Set<Switch>,
  switch: Switch,
  after: Set<Switch>,
  start: Section,
  path: [Switch],
  end: Section,
) {
  require is_opened(before, switch, after)
  claim leads(after, start, path, end) == (leads(before, start, path, end) and not path.has(switch))

  if path.last() is some(last) {
    keeps_path(before, switch, after, start, path[..path.size - 1], last.across(end))
  }
}

proof fn keeps_paths(before: Set<Switch>, switch: Switch, after: Set<Switch>) {
  require is_opened(before, switch, after)
  claim every start: Section {
    every path: List<Switch> {
      every end: Section {
        leads(after, start, path, end) == (leads(before, start, path, end) and not path.has(switch))
      }
    }
  } by {
    keeps_path(before, switch, after, start, path, end)
  }
}

// Just the sections that depended on the switch go dark, and none comes on.
pub proof fn darkens_what_is_beyond(before: Set<Switch>, switch: Switch, after: Set<Switch>) {
  require is_opened(before, switch, after)
  claim every section: Section {
    has_power(after, section)
      == (has_power(before, section) and not depends_on(before, section, switch))
  }

  keeps_paths(before, switch, after)
}

proof fn outlasts_closing(
  fewer: Set<Switch>,
  more: Set<Switch>,
  start: Section,
  path: [Switch],
  end: Section,
) {
  require every switch in fewer { more.has(switch) }
  claim if leads(fewer, start, path, end) { leads(more, start, path, end) }

  if path.last() is some(last) {
    outlasts_closing(fewer, more, start, path[..path.size - 1], last.across(end))
  }
}

// Nobody loses power unless a switch is opened.
pub proof fn is_needed_to_darken(before: Set<Switch>, after: Set<Switch>) {
  require every switch in before { after.has(switch) }
  claim every section: Section {
    if has_power(before, section) { has_power(after, section) }
  }

  prove every start: Section {
    every path: List<Switch> {
      every end: Section {
        if leads(before, start, path, end) { leads(after, start, path, end) }
      }
    }
  } by {
    outlasts_closing(before, after, start, path, end)
  }
}

// A section that's still live gets its power the way that it did.
proof fn keeps_route(
  before: Set<Switch>,
  supply: Supply,
  switch: Switch,
  after: Set<Switch>,
  section: Section,
  line: Switch,
) {
  require is_opened(before, switch, after) and is_traced(before, supply)
  claim depends_on(after, section, line)
    == (has_power(after, section) and depends_on(before, section, line))

  darkens_what_is_beyond(before, switch, after)
  finds_every_path(before, supply)
  hazard.routes_agree(before, supply)
  if supply.get(section) is some(feed) {
    keeps_path(before, switch, after, feed.source, feed.route, section)
    prove if depends_on(after, section, line) { feed.route.has(line) }
  }

  keeps_paths(before, switch, after)
}

proof fn adds_no_load(
  before: Set<Switch>,
  supply: Supply,
  switch: Switch,
  after: Set<Switch>,
  line: Switch,
) {
  require is_opened(before, switch, after) and is_traced(before, supply)
  claim load_on(after, line) <= load_on(before, line)

  prove every section: Section {
    if depends_on(after, section, line) { depends_on(before, section, line) }
  } by {
    keeps_route(before, supply, switch, after, section, line)
  }
}

proof fn makes_no_loop(
  before: Set<Switch>,
  supply: Supply,
  switch: Switch,
  after: Set<Switch>,
  line: Switch,
) {
  require is_opened(before, switch, after) and is_traced(before, supply)
  claim if is_in_loop(after, line) { is_in_loop(before, line) }

  darkens_what_is_beyond(before, switch, after)
  keeps_route(before, supply, switch, after, line.near, line)
  keeps_route(before, supply, switch, after, line.far, line)
  finds_every_path(before, supply)
  hazard.routes_agree(before, supply)
  if after.has(line) and has_power(after, line.near) {
    prove supply.has(line.near) and not supply[line.near].route.has(switch)
    prove carries(supply, line)
    prove supply.has(line.far) and not supply[line.far].route.has(switch)
    prove has_power(after, line.far)
  }
}

pub proof fn is_always_safe(
  before: Set<Switch>,
  supply: Supply,
  switch: Switch,
  after: Set<Switch>,
  tagged: Set<Section>,
) {
  require is_opened(before, switch, after) and is_traced(before, supply) and is_safe(before, tagged)
  claim is_safe(after, tagged)

  prove keeps_sources_apart(after) by { keeps_paths(before, switch, after) }
  prove every line: Switch { not is_in_loop(after, line) } by {
    makes_no_loop(before, supply, switch, after, line)
  }

  prove every line: Switch { load_on(after, line) <= line.rating } by {
    adds_no_load(before, supply, switch, after, line)
  }

  darkens_what_is_beyond(before, switch, after)
}

// There's no way out of a substation but through its breaker.
pub proof fn leaves_by_breaker(
  closed: Set<Switch>,
  circuit: Circuit,
  path: [Switch],
  end: Section,
) {
  claim if leads(closed, circuit.source, path, end) and end != circuit.source {
    path.has(circuit.breaker)
  }

  if path.last() is some(last) {
    leaves_by_breaker(closed, circuit, path[..path.size - 1], last.across(end))
  }
}
