// Proposes switching. It's told where faults may be, and never where they really are.
import ./network { Network, Step, close, open }
import ./sequence { Sequence }
import ./town { Circuit, Section, Switch, customers_in }

// Which switches a plan may use.
pub type Reach = remote_only | with_crews

// One way to bring back some dark `sections`: open `cuts` all round them, and then close `gate`.
// They get their power through the switches in `inner`, and can draw `spare` amps more.
data Pickup {
  gate: Switch,
  sections: List<Section>,
  spare: Int,
  inner: List<Switch> = [],
  cuts: List<Switch> = [],
}

// Brings back what it can of a circuit. Remote switches come first, since they take only a minute.
pub fn restore(network: Network, suspects: [Section], circuit: Circuit, reach: Reach) -> Sequence {
  claim identical(result.start, network) and result.avoided == suspects

  var plan = Sequence(network, suspects)
  pick_up_all(edit plan, circuit, :remote_only)
  if reach == :with_crews { pick_up_all(edit plan, circuit, :with_crews) }
  plan
}

fn pick_up_all(edit plan: Sequence, circuit: Circuit, reach: Reach) {
  claim identical(plan.start, old plan.start) and plan.avoided == old plan.avoided

  loop {
    var options = pickups(plan, circuit, reach)
    options.sort_by(rank)
    plan = first_safe(plan, options) else return
  }
}

// A circuit's own supply is used before a neighbor's. After that, the most customers win.
fn rank(pickup: Pickup) -> (Bool, Int, Int, Int) {
  crew_steps = pickup.steps().count(step => step.switch.needs_crew())
  (pickup.gate.is_tie(), -customers_in(pickup.sections), crew_steps, -pickup.spare)
}

fn Pickup.steps(self) -> List<Step> { @cuts.map(open) + [close(@gate)] }

fn first_safe(plan: Sequence, options: [Pickup]) -> Sequence? {
  claim if result is some(longer) {
    identical(longer.start, plan.start) and longer.avoided == plan.avoided
  }

  for option in options {
    if extended(copy plan, option.steps()) is some(longer) { return longer }
  }

  none
}

fn extended(take plan: Sequence, steps: [Step]) -> Sequence? {
  claim if result is some(longer) {
    identical(longer.start, plan.start) and longer.avoided == plan.avoided
  }

  var longer = plan
  for step in steps {
    if not longer.add(step) { return none }
  }

  longer
}

// Every pickup that starts from a live section and goes on into a dark one of this circuit.
fn pickups(plan: Sequence, circuit: Circuit, reach: Reach) -> List<Pickup> {
  network = plan.end()
  Switch.all.flat_map(gate => {
    if network.is_live(gate.near) == network.is_live(gate.far) { return [] }
    lender = if network.is_live(gate.near) { gate.near } else { gate.far }
    first = gate.across(lender)
    if first.circuit != circuit or not reach.covers(gate) { return [] }

    spare = min(network.spare_amps(lender), Int(gate.rating))
    taking_in(Pickup { gate, sections: [], spare }, gate, plan, reach, first)
  })
}

// The ways to finish a pickup that goes on through `entry` to `section`.
fn taking_in(
  take pickup: Pickup,
  entry: Switch,
  plan: Sequence,
  reach: Reach,
  section: Section,
) -> List<Pickup> {
  is_barred = plan.avoided.has(section) or plan.start.tagged.has(section)
  if is_barred or pickup.sections.has(section) or section.amps > pickup.spare { return [] }
  pickup.sections.push(section)
  pickup.inner.push(entry)
  pickup.spare -= section.amps
  finishing(pickup, plan, reach)
}

// At each closed switch on its edge, a pickup either takes in the next section or makes a cut.
fn finishing(take pickup: Pickup, plan: Sequence, reach: Reach) -> List<Pickup> {
  (switch, section) = pickup.loose_end(plan.end()) else return [pickup]
  var found = taking_in(copy pickup, switch, plan, reach, section)
  if reach.covers(switch) {
    pickup.cuts.push(switch)
    found.append(finishing(pickup, plan, reach))
  }

  found
}

// A closed switch that leads on from the pickup and hasn't been decided, and where it leads.
fn Pickup.loose_end(self, network: Network) -> (Switch, Section)? {
  for section in @sections {
    for switch in section.switches() {
      if network.closed.has(switch) and not @inner.has(switch) and not @cuts.has(switch) {
        return (switch, switch.across(section))
      }
    }
  }

  none
}

fn Reach.covers(self, switch: Switch) -> Bool { self == :with_crews or not switch.needs_crew() }

// Hands borrowed sections back, one tie at a time, until everyone has power. It's for when the
// faults are all mended but a circuit has lent too much to pick up its own customers. Two sources
// can't be joined even for a moment, so each tie is opened before anything is closed.
pub fn back_to_normal(network: Network) -> Sequence {
  claim identical(result.start, network)

  var plan = Sequence(network, [])
  for tie in Switch.all.filter(switch => switch.is_tie() and network.closed.has(switch)) {
    if plan.end().customers_out() == 0 { break }
    _ = plan.add(open(tie))
    close_normal_switches(edit plan)
  }

  plan
}

// The switches are listed from each substation outward, so one pass is enough.
fn close_normal_switches(edit plan: Sequence) {
  claim identical(plan.start, old plan.start)

  for switch in Switch.all {
    is_edge = plan.end().is_live(switch.near) and not plan.end().is_live(switch.far)
    if is_edge and not switch.is_tie() { _ = plan.add(close(switch)) }
  }
}
