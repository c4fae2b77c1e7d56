// The interlock, which decides whether an arrangement of the switches is safe.
import ./paths {
  completes_ring, depends_on, feeds, has_power, is_in_loop, is_safe, keeps_sources_apart, leads,
  load_on,
}
import ./supply { Feed, Supply, is_settled, is_sound, carries, finds_every_path }
import ./town { Section, Switch }

part hazard_proofs

pub type Hazard =
  | endangers_crew(Section)
  | joins_sources(Section, Section)
  | makes_loop(Switch)
  | overloads(Switch, amps: Int)

// Whether this arrangement really has the danger, just as it's named.
pub spec fn Hazard.is_true_of(self, closed: Set<Switch>, tagged: Set<Section>) -> Bool {
  match self {
    :endangers_crew(section) => tagged.has(section) and has_power(closed, section)
    :joins_sources(one, other) => one != other and any switch in closed {
      feeds(closed, one, switch.near) and feeds(closed, other, switch.far)
    }
    :makes_loop(switch) => completes_ring(closed, switch)
    :overloads(switch, amps) => amps == load_on(closed, switch) and amps > switch.rating
  }
}

// Every closed switch that's live is the last step on the route to one of its sides.
pub spec fn is_radial(closed: Set<Switch>, supply: Supply) -> Bool {
  every switch in closed {
    if supply.has(switch.near) { carries(supply, switch) }
  }
}

// Returns a hazard exactly when there is one, so nothing that's safe is ever refused.
pub fn find(closed: Set<Switch>, tagged: Set<Section>, supply: Supply) -> Hazard? {
  proved require is_sound(closed, supply) and is_settled(closed, supply)
  claim (result is none) == is_safe(closed, tagged)
  claim if result is none { is_radial(closed, supply) }
  claim if result is some(found) { found.is_true_of(closed, tagged) }

  proof finds_every_path(closed, supply)
  for section in tagged {
    if supply.has(section) { return :endangers_crew(section) }
  }

  for switch in closed {
    if supply.has(switch.near) and not carries(supply, switch) {
      proof finds_a_real_loop(closed, supply, switch)
      proof names_what_it_joins(closed, supply, switch)
      (one, other) = (supply[switch.near].source, supply[switch.far].source)
      return if one == other { :makes_loop(switch) } else { :joins_sources(one, other) }
    }
  }

  proof radial_is_apart(closed, supply)
  for switch in Switch.all {
    amps = load(supply, switch)
    proof loads_agree(closed, supply, switch)
    if amps > switch.rating { return :overloads(switch, amps) }
  }

  none
}

pub fn load(supply: Supply, switch: Switch) -> Int {
  Section.all.sum(section => if passes(supply, section, switch) { Int(section.amps) } else { 0 })
}

// Whether a section's power comes through a switch.
pub fn passes(supply: Supply, section: Section, switch: Switch) -> Bool {
  supply.get(section) is some(feed) and feed.route.has(switch)
}
