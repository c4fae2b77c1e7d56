// Follows the closed switches out from the substations, to find which sections have power.
import ./paths { has_power, leads }
import ./town { Section, Switch }

// How power reaches a section: the source, and the switches that it passes on the way.
pub data Feed { source: Section, route: List<Switch> }

// The feed of each section that has power.
pub type Supply = Map<Section, Feed>

// Whether the feed on one side of a switch is that of the other side, carried through it.
pub fn carries(supply: Supply, switch: Switch) -> Bool {
  near = supply.get(switch.near) else return false
  far = supply.get(switch.far) else return false
  far.follows(near, switch) or near.follows(far, switch)
}

fn Feed.follows(self, before: Feed, switch: Switch) -> Bool {
  @source == before.source and @route.last() == switch and @route[..@route.size - 1] == before.route
}

// Every feed is a real path whose switches all carry power, and every source feeds itself.
pub spec fn is_sound(closed: Set<Switch>, supply: Supply) -> Bool {
  (every section, feed in supply {
    feed.source.is_source()
      and leads(closed, feed.source, feed.route, section)
      and every switch in feed.route { carries(supply, switch) }
  })
    and every source: Section {
      if source.is_source() { supply.get(source) == Feed { source, route: [] } }
    }
}

// No closed switch has power on just one side.
pub spec fn is_settled(closed: Set<Switch>, supply: Supply) -> Bool {
  every switch in closed { supply.has(switch.near) == supply.has(switch.far) }
}

// Spreads power across the closed switches until it can go no further.
pub fn trace(closed: Set<Switch>) -> Supply {
  claim every section: Section { result.has(section) == has_power(closed, section) }
  claim is_sound(closed, result) and is_settled(closed, result)

  var supply = sources()
  loop {
    invariant is_sound(closed, supply)

    var has_spread = false
    for switch in closed {
      if spread(edit supply, switch, closed) { has_spread = true }
    }

    if not has_spread {
      proof finds_every_path(closed, supply)
      return supply
    }
  }
}

fn sources() -> Supply {
  claim every section: Section {
    result.get(section)
      == if section.is_source() { some(Feed { source: section, route: [] }) } else { none }
  }

  var supply = Supply()
  for section in Section.all {
    if section.is_source() { supply[section] = Feed { source: section, route: [] } }
  }

  supply
}

// Carries power across a closed switch that has it on just one side, and says whether it did.
fn spread(edit supply: Supply, switch: Switch, closed: Set<Switch>) -> Bool {
  proved require closed.has(switch) and is_sound(closed, supply)
  claim is_sound(closed, supply)
  claim if not result {
    identical(supply, old supply) and supply.has(switch.near) == supply.has(switch.far)
  }

  if supply.has(switch.near) == supply.has(switch.far) { return false }
  lit = if supply.has(switch.near) { switch.near } else { switch.far }
  supply[switch.across(lit)] = Feed {
    source: supply[lit].source,
    route: supply[lit].route + [switch],
  }

  true
}

// A supply that has settled has every section that a path reaches, by induction along the path.
pub proof fn finds_every_path(closed: Set<Switch>, supply: Supply) {
  require is_sound(closed, supply) and is_settled(closed, supply)
  claim every section: Section { supply.has(section) == has_power(closed, section) }

  prove every source: Section {
    every path: List<Switch> {
      every section: Section {
        if source.is_source() and leads(closed, source, path, section) { supply.has(section) }
      }
    }
  } by {
    finds_path(closed, supply, source, path, section)
  }
}

proof fn finds_path(
  closed: Set<Switch>,
  supply: Supply,
  source: Section,
  path: [Switch],
  section: Section,
) {
  require is_sound(closed, supply) and is_settled(closed, supply)
  claim if source.is_source() and leads(closed, source, path, section) { supply.has(section) }

  if path.last() is some(last) {
    finds_path(closed, supply, source, path[..path.size - 1], last.across(section))
  }
}
