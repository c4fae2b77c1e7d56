// Why the interlock's quick tests, which look only at each section's one route, agree with the
// rules in paths.stet, which are about every path.
part of hazard

// A live switch that's on neither side's route isn't needed by either side.
proof fn finds_a_real_loop(closed: Set<Switch>, supply: Supply, switch: Switch) {
  require is_sound(closed, supply) and is_settled(closed, supply)
  require closed.has(switch) and supply.has(switch.near) and not carries(supply, switch)
  claim is_in_loop(closed, switch)

  prove leads(closed, supply[switch.near].source, supply[switch.near].route, switch.near)
  prove leads(closed, supply[switch.far].source, supply[switch.far].route, switch.far)
}

// Each side of such a switch has its own route from a source. If that's one source, it's a ring.
proof fn names_what_it_joins(closed: Set<Switch>, supply: Supply, switch: Switch) {
  require is_sound(closed, supply) and is_settled(closed, supply)
  require closed.has(switch) and supply.has(switch.near) and not carries(supply, switch)

  spec near = supply[switch.near]
  spec far = supply[switch.far]
  claim feeds(closed, near.source, switch.near) and feeds(closed, far.source, switch.far)
  claim if near.source == far.source { completes_ring(closed, switch) }

  prove leads(closed, near.source, near.route, switch.near) and not near.route.has(switch)
  prove leads(closed, far.source, far.route, switch.far) and not far.route.has(switch)
}

// In a radial network, any path to a section starts at its feed's source and covers its route.
proof fn has_one_route(
  closed: Set<Switch>,
  supply: Supply,
  source: Section,
  path: [Switch],
  section: Section,
) {
  require is_sound(closed, supply) and is_settled(closed, supply) and is_radial(closed, supply)
  claim if source.is_source() and leads(closed, source, path, section) {
    supply.get(section) is some(feed)
      and feed.source == source
      and every switch in feed.route { path.has(switch) }
  }

  if path.last() is some(last) {
    has_one_route(closed, supply, source, path[..path.size - 1], last.across(section))
  }
}

// So a section depends on just the switches on its route.
proof fn depends_on_route(closed: Set<Switch>, supply: Supply, section: Section, switch: Switch) {
  require is_sound(closed, supply) and is_settled(closed, supply) and is_radial(closed, supply)
  claim depends_on(closed, section, switch) == passes(supply, section, switch)

  prove every source: Section {
    every path: List<Switch> {
      if source.is_source()
          and leads(closed, source, path, section)
          and passes(supply, section, switch) {
        path.has(switch)
      }
    }
  } by {
    has_one_route(closed, supply, source, path, section)
  }
}

pub proof fn routes_agree(closed: Set<Switch>, supply: Supply) {
  require is_sound(closed, supply) and is_settled(closed, supply) and is_radial(closed, supply)
  claim every section: Section {
    every switch: Switch {
      depends_on(closed, section, switch) == passes(supply, section, switch)
    }
  } by {
    depends_on_route(closed, supply, section, switch)
  }
}

pub proof fn loads_agree(closed: Set<Switch>, supply: Supply, switch: Switch) {
  require is_sound(closed, supply) and is_settled(closed, supply) and is_radial(closed, supply)
  claim load(supply, switch) == load_on(closed, switch)

  prove every section: Section {
    depends_on(closed, section, switch) == passes(supply, section, switch)
  } by {
    depends_on_route(closed, supply, section, switch)
  }
}

// A radial network has no joined sources and no loops.
proof fn radial_is_apart(closed: Set<Switch>, supply: Supply) {
  require is_sound(closed, supply) and is_settled(closed, supply) and is_radial(closed, supply)
  claim keeps_sources_apart(closed)
  claim every switch: Switch { not is_in_loop(closed, switch) }

  finds_every_path(closed, supply)
  prove every section: Section {
    every source: Section {
      every path: List<Switch> {
        if source.is_source() and leads(closed, source, path, section) {
          supply.get(section) is some(feed) and feed.source == source
        }
      }
    }
  } by {
    has_one_route(closed, supply, source, path, section)
  }

  prove every switch: Switch { not is_in_loop(closed, switch) } by {
    depends_on_route(closed, supply, switch.near, switch)
    depends_on_route(closed, supply, switch.far, switch)
  }
}
