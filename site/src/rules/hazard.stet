// The interlock, which decides whether an arrangement of the switches is safe.
import ./paths {
  depends_on, feeds, has_power, is_in_loop, is_safe, keeps_sources_apart, leads, load_on,
}
import ./supply { Feed, Supply, is_settled, is_sound, carries, finds_every_path }
import ./town { Section, Switch }

pub type Hazard =
  | endangers_crew(Section)
  | joins_sources(Section, Section)
  | makes_loop(Switch)
  | overloads(Switch, amps: Int)

// Every closed switch that's live is the last step on the route to one of its sides.
pub spec fn is_radial(closed: Set<Switch>, supply: Supply) -> Bool {
  every switch in closed {
    if supply.has(switch.near) { carries(supply, switch) }
  }
}

pub fn find(closed: Set<Switch>, tagged: Set<Section>, supply: Supply) -> Hazard? {
  proved require is_sound(closed, supply) and is_settled(closed, supply)
  claim (result is none) == is_safe(closed, tagged)
  claim if result is none { is_radial(closed, supply) }

  proof finds_every_path(closed, supply)
  for section in tagged {
    if supply.has(section) { return :endangers_crew(section) }
  }

  for switch in closed {
    if supply.has(switch.near) and not carries(supply, switch) {
      proof finds_a_real_loop(closed, supply, switch)
      (one, other) = (supply[switch.near].source, supply[switch.far].source)
      return if one == other { :makes_loop(switch) } else { :joins_sources(one, other) }
    }
  }

  proof radial_is_apart(closed, supply)
  for switch in Switch.all {
    amps = load(supply, switch)
    proof loads_agree(closed, supply, switch)
    if amps > switch.rating { return :overloads(switch, amps) }
  }

  none
}

pub fn load(supply: Supply, switch: Switch) -> Int {
  Section.all.sum(section => if passes(supply, section, switch) { Int(section.amps) } else { 0 })
}

pub fn passes(supply: Supply, section: Section, switch: Switch) -> Bool {
  supply.get(section) is some(feed) and feed.route.has(switch)
}

proof fn finds_a_real_loop(closed: Set<Switch>, supply: Supply, switch: Switch) {
  require is_sound(closed, supply) and is_settled(closed, supply)
  require closed.has(switch) and supply.has(switch.near) and not carries(supply, switch)
  claim is_in_loop(closed, switch)

  prove leads(closed, supply[switch.near].source, supply[switch.near].route, switch.near)
  prove leads(closed, supply[switch.far].source, supply[switch.far].route, switch.far)
}

// In a radial network, any path to a section starts at its feed's source and covers its route.
proof fn has_one_route(
  closed: Set<Switch>,
  supply: Supply,
  source: Section,
  path: [Switch],
  section: Section,
) {
  require is_sound(closed, supply) and is_settled(closed, supply) and is_radial(closed, supply)
  claim if source.is_source() and leads(closed, source, path, section) {
    supply.get(section) is some(feed)
      and feed.source == source
      and every switch in feed.route { path.has(switch) }
  }

  if path.last() is some(last) {
    has_one_route(closed, supply, source, path[..path.size - 1], last.across(section))
  }
}

proof fn depends_on_route(closed: Set<Switch>, supply: Supply, section: Section, switch: Switch) {
  require is_sound(closed, supply) and is_settled(closed, supply) and is_radial(closed, supply)
  claim depends_on(closed, section, switch) == passes(supply, section, switch)

  finds_every_path(closed, supply)
  prove every source: Section {
    every path: List<Switch> {
      if source.is_source()
          and leads(closed, source, path, section)
          and passes(supply, section, switch) {
        path.has(switch)
      }
    }
  } by {
    has_one_route(closed, supply, source, path, section)
  }
}

pub proof fn loads_agree(closed: Set<Switch>, supply: Supply, switch: Switch) {
  require is_sound(closed, supply) and is_settled(closed, supply) and is_radial(closed, supply)
  claim load(supply, switch) == load_on(closed, switch)

  prove every section: Section {
    depends_on(closed, section, switch) == passes(supply, section, switch)
  } by {
    depends_on_route(closed, supply, section, switch)
  }
}

proof fn radial_is_apart(closed: Set<Switch>, supply: Supply) {
  require is_sound(closed, supply) and is_settled(closed, supply) and is_radial(closed, supply)
  claim keeps_sources_apart(closed)
  claim every switch: Switch { not is_in_loop(closed, switch) }

  finds_every_path(closed, supply)
  prove every section: Section {
    every source: Section {
      every path: List<Switch> {
        if source.is_source() and leads(closed, source, path, section) {
          supply.get(section) is some(feed) and feed.source == source
        }
      }
    }
  } by {
    has_one_route(closed, supply, source, path, section)
  }

  prove every switch: Switch { not is_in_loop(closed, switch) } by {
    depends_on_route(closed, supply, switch.near, switch)
    depends_on_route(closed, supply, switch.far, switch)
  }
}
