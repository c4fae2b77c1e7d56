// Hands borrowed sections back, so that a circuit which has lent too much can feed those who are
// waiting. Two sources can't be joined even for a moment, so the borrowers are dropped for a while.
import ./network { Network, close, open }
import ./paths { has_power }
import ./planner { Reach, pick_up_all }
import ./sequence { Sequence }
import ./town { Circuit, Section, Switch, customers_in }

// Whether a plan ends with power for everyone who had it, and for someone who hadn't.
pub spec fn is_gain(plan: Sequence) -> Bool {
  (any section: Section { plan.restores(section) }) and every section: Section {
    if has_power(plan.start.closed, section) { has_power(plan.end().closed, section) }
  }
}

// A plan that gains by handing back as few ties as it can, if there is one.
pub fn plan(network: Network, suspects: [Section]) -> Sequence? {
  claim if result is some(found) {
    identical(found.start, network) and found.avoided == suspects and is_gain(found)
  }

  if not is_anyone_waiting(network, suspects) { return none }
  start = Sequence(network, suspects)
  var ties = Switch.all.filter(switch => switch.is_tie() and network.closed.has(switch))

  // A tie whose borrowers can be relit straight away goes before one that depends on another.
  ties.sort_by(tie => not handing_back(start, [tie]).dropped().is_empty())
  choices = subsets(ties)
  for count in 1..=ties.size {
    plans = choices.filter(it => it.size == count).filter_map(chosen => gaining(start, chosen))
    if plans.min_by(cost) is some(best) { return best }
  }

  none
}

// Whether a healthy section is dark beside a live one. If none is, there's no need to search.
fn is_anyone_waiting(network: Network, suspects: [Section]) -> Bool {
  network.dark_sections().any(
    section => not suspects.has(section)
      and section.switches().any(switch => network.is_live(switch.across(section)))
  )
}

fn subsets(ties: [Switch]) -> List<List<Switch>> {
  var found: List<List<Switch>> = [[]]
  for tie in ties { found += found.map(subset => subset + [tie]) }
  found
}

// It's worst to keep the dropped waiting for a crew. After that, the most customers win.
fn cost(plan: Sequence) -> (Int, Int, Int, Int) {
  deepest = plan.stages.map(stage => stage.network.customers_out()).max() else 0
  (plan.dropped_for_crews(), -customers_in(plan.restored()), plan.crew_steps(), deepest)
}

// Hands back these ties and uses the amps that it frees, unless that's no gain.
fn gaining(start: Sequence, ties: [Switch]) -> Sequence? {
  claim if result is some(plan) { plan.is_from(start) and is_gain(plan) }

  var plan = handing_back(start, ties)
  if not plan.dropped().is_empty() { return none }
  for reach in Reach.all {
    for circuit in Circuit.all { pick_up_all(edit plan, circuit, reach) }
  }

  if gains(plan) { plan } else { none }
}

pub fn gains(plan: Sequence) -> Bool {
  claim if result { is_gain(plan) }

  first = plan.restored().first() else return false
  prove plan.restores(first)
  plan.dropped().is_empty()
}

fn handing_back(start: Sequence, ties: [Switch]) -> Sequence {
  claim result.is_from(start)

  var plan = copy start
  for tie in ties {
    _ = plan.add(open(tie))
    while not plan.dropped().is_empty() and with_next_closing(plan) is some(longer) {
      plan = longer
    }
  }

  plan
}

// Closes one more of the switches that are normally closed. Those that relight the dropped come
// first, and of those, the remote ones.
fn with_next_closing(plan: Sequence) -> Sequence? {
  claim if result is some(longer) { longer.is_from(plan) }

  var options = List<Sequence>()
  for switch in Switch.all {
    is_edge = plan.end().is_live(switch.near) and not plan.end().is_live(switch.far)
    if switch.is_tie() or not is_edge { continue }
    var longer = copy plan
    if longer.add(close(switch)) { options.push(longer) }
  }

  options.min_by(it => (it.dropped() == plan.dropped(), it.crew_steps()))
}
