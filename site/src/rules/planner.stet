// Proposes switching. It's told where faults may be, and never where they really are.
import ./feedable { can_feed, feeds_alone, has_more_to_feed }
import ./network { Network, Step, close, open }
import ./sequence { Sequence }
import ./town { Circuit, Section, Switch, customers_in }

// Which switches a plan may use.
pub type Reach = remote_only | with_crews

// One way to bring back some dark `sections`: open `cuts` all round them, and then close `gate`.
// They get their power through the switches in `inner`, and can draw `spare` amps more.
data Pickup {
  gate: Switch,
  sections: List<Section>,
  spare: Int,
  inner: List<Switch> = [],
  cuts: List<Switch> = [],
}

// Brings back what it can of a circuit. Remote switches come first, since they take only a minute.
pub fn restore(network: Network, suspects: [Section], circuit: Circuit, reach: Reach) -> Sequence {
  claim identical(result.start, network) and result.avoided == suspects

  // With crews, it doesn't stop while there's a section that could be fed.
  claim if reach == :with_crews { not has_more_to_feed(result.end(), suspects, circuit) }

  var plan = Sequence(network, suspects)
  pick_up_all(edit plan, circuit, :remote_only)
  if reach == :with_crews { pick_up_all(edit plan, circuit, :with_crews) }
  plan
}

// Lengthens a plan by each pickup on a circuit that it can safely make.
pub fn pick_up_all(edit plan: Sequence, circuit: Circuit, reach: Reach) {
  claim identical(plan.start, old plan.start) and plan.avoided == old plan.avoided
  claim if reach == :with_crews { not has_more_to_feed(plan.end(), plan.avoided, circuit) }

  loop {
    var options = pickups(plan, circuit, reach)
    options.sort_by(rank)
    plan = first_safe(plan, options) else return
  }
}

// A circuit's own supply is used before a neighbor's. After that, the most customers win.
fn rank(pickup: Pickup) -> (Bool, Int, Int, Int) {
  crew_steps = (pickup.cuts + [pickup.gate]).count(switch => switch.needs_crew())
  (pickup.gate.is_tie(), -customers_in(pickup.sections), crew_steps, -pickup.spare)
}

// Whether this cuts every closed switch round a section but its gate, and no others.
spec fn Pickup.cuts_round(self, network: Network, section: Section) -> Bool {
  every switch: Switch {
    @cuts.has(switch)
      == (network.closed.has(switch) and switch.touches(section) and switch != @gate)
  }
}

// Whether this takes in just one section, which can be fed. The proofs follow only these pickups.
spec fn Pickup.is_sure(self, plan: Sequence) -> Bool {
  any section: Section {
    @cuts_round(plan.end(), section) and can_feed(plan.end(), plan.avoided, section, @gate)
  }
}

fn first_safe(plan: Sequence, options: [Pickup]) -> Sequence? {
  claim if result is none {
    every option in options { not option.is_sure(plan) }
  }

  claim if result is some(longer) {
    identical(longer.start, plan.start) and longer.avoided == plan.avoided
  }

  for option in options {
    if extended(plan, option) is some(longer) { return longer }
  }

  none
}

fn extended(plan: Sequence, pickup: Pickup) -> Sequence? {
  claim if pickup.is_sure(plan) { result is not none }
  claim if result is some(longer) {
    identical(longer.start, plan.start) and longer.avoided == plan.avoided
  }

  var longer = copy plan
  for at, cut in pickup.cuts {
    invariant every switch: Switch {
      longer.end().closed.has(switch)
        == (plan.end().closed.has(switch) and not pickup.cuts[..at].has(switch))
    }

    if not longer.add(open(cut)) { return none }
  }

  prove every section: Section {
    every after: Set<Switch> {
      if pickup.cuts_round(plan.end(), section)
          and can_feed(plan.end(), plan.avoided, section, pickup.gate)
          and close(pickup.gate).leads_to(longer.end().closed, after) {
        longer.allows(after)
      }
    }
  } by {
    prove feeds_alone(plan.end().closed, section, pickup.gate, after)
  }

  if longer.add(close(pickup.gate)) { longer } else { none }
}

// Every pickup that starts from a live section and goes on into a dark one of this circuit.
fn pickups(plan: Sequence, circuit: Circuit, reach: Reach) -> List<Pickup> {
  claim if reach == :with_crews and has_more_to_feed(plan.end(), plan.avoided, circuit) {
    any pickup in result { pickup.is_sure(plan) }
  }

  Switch.all.flat_map(gate => pickups_at(gate, plan, circuit, reach))
}

fn pickups_at(gate: Switch, plan: Sequence, circuit: Circuit, reach: Reach) -> List<Pickup> {
  claim every section: Section {
    if reach == :with_crews
        and section.circuit == circuit
        and can_feed(plan.end(), plan.avoided, section, gate) {
      result.last() is some(last) and last.is_sure(plan)
    }
  }

  network = plan.end()
  if network.is_live(gate.near) == network.is_live(gate.far) { return [] }
  lender = if network.is_live(gate.near) { gate.near } else { gate.far }
  first = gate.across(lender)
  if first.circuit != circuit or not reach.covers(gate) { return [] }

  spare = min(network.spare_amps(lender), Int(gate.rating))
  taking_in(Pickup { gate, sections: [], spare }, gate, plan, reach, first)
}

// The ways to finish a pickup that goes on through `entry` to `section`.
fn taking_in(
  take pickup: Pickup,
  entry: Switch,
  plan: Sequence,
  reach: Reach,
  section: Section,
) -> List<Pickup> {
  claim if reach == :with_crews
      and old pickup == Pickup { gate: entry, sections: [], spare: old pickup.spare }
      and section.amps <= old pickup.spare
      and not plan.avoided.has(section)
      and not plan.start.tagged.has(section) {
    result.last() is some(last) and last.gate == entry and last.cuts_round(plan.end(), section)
  }

  is_barred = plan.avoided.has(section) or plan.start.tagged.has(section)
  if is_barred or pickup.sections.has(section) or section.amps > pickup.spare { return [] }
  pickup.sections.push(section)
  pickup.inner.push(entry)
  pickup.spare -= section.amps
  finishing(pickup, plan, reach)
}

// At each closed switch on its edge, a pickup either takes in the next section or makes a cut.
fn finishing(take pickup: Pickup, plan: Sequence, reach: Reach) -> List<Pickup> {
  claim if reach == :with_crews and (old pickup).is_around_one(plan.end()) {
    result.last() is some(last)
      and last.gate == old pickup.gate
      and last.cuts_round(plan.end(), (old pickup).sections[0])
  }

  (switch, section) = pickup.loose_end(plan.end()) else return [pickup]
  var found = taking_in(copy pickup, switch, plan, reach, section)
  if reach.covers(switch) {
    pickup.cuts.push(switch)
    found.append(finishing(pickup, plan, reach))
  }

  found
}

// Whether this has just one section so far, and has made cuts only on its edge.
spec fn Pickup.is_around_one(self, network: Network) -> Bool {
  @sections.size == 1 and @inner == [@gate] and every cut in @cuts {
    network.closed.has(cut) and cut.touches(@sections[0]) and cut != @gate
  }
}

// A closed switch that leads on from the pickup and hasn't been decided, and where it leads.
fn Pickup.loose_end(self, network: Network) -> (Switch, Section)? {
  claim if @is_around_one(network) {
    match result {
      some((switch, _)) =>
        network.closed.has(switch) and switch.touches(@sections[0]) and switch != @gate
      none => @cuts_round(network, @sections[0])
    }
  }

  for at, section in @sections {
    invariant if at > 0 and @is_around_one(network) { @cuts_round(network, @sections[0]) }

    for switch in section.switches() {
      if network.closed.has(switch) and not @inner.has(switch) and not @cuts.has(switch) {
        return (switch, switch.across(section))
      }
    }
  }

  none
}

fn Reach.covers(self, switch: Switch) -> Bool { self == :with_crews or not switch.needs_crew() }
