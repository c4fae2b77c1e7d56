// A second opinion on what the console should be proposing, for the tests that play whole shifts.
import ./network { Network, open }
import ./order { Order }
import ./planner { Reach }
import ./proposals { proposals }
import ./shift { Shift }
import ./town { Circuit, Section }

// The dark sections that could safely be fed on their own, found by trying each switch of each.
fn left_to_pick_up(network: Network, suspects: [Section], reach: Reach) -> List<Section> {
  network.dark_sections().filter(
    section => not suspects.has(section) and section.switches().any(gate => {
      cuts = section.switches().filter(switch => network.closed.has(switch))
      if reach == :remote_only and (cuts + [gate]).any(switch => switch.needs_crew()) {
        return false
      }

      closed = Set.of(network.closed.keys().filter(switch => not cuts.has(switch)) + [gate])
      tried = Network(closed, network.tagged) catch _ { return false }
      tried.is_live(section)
    })
  )
}

fn has_yet_to_work(order: Order, circuit: Circuit) -> Bool {
  order.steps[order.done..].any(
    it => [it.switch.near, it.switch.far].any(side => side.circuit == circuit)
  )
}

// The kinds of plan that a circuit is owed, if it isn't being restored already.
fn reaches_owed(shift: Shift, circuit: Circuit) -> List<Reach> {
  working = shift.orders.filter(order => has_yet_to_work(order, circuit))
  if working.any(order => order.purpose is :written(_) | :backing_out(_)) { return [] }
  handing = working.first_where(order => order.purpose == :handing_back) else return Reach.all
  remote = planner.restore(shift.network, shift.suspects(), circuit, :remote_only)
  undoes = remote.steps().any(
    step => step.switch.is_tie()
      and step.to == :closed
      and handing.history.moved.has(open(step.switch))
  )

  if handing.steps[handing.done].switch.needs_crew() and not undoes { [:remote_only] } else { [] }
}

pub fn expect_nothing_left_out(shift: Shift) {
  for circuit in Circuit.all {
    if shift.orders.any(order => order.purpose == :restoring(circuit)) { continue }
    offers = proposals(shift).filter(it => it.purpose == :restoring(circuit))
    owed = reaches_owed(shift, circuit)
    expect offers.all(it => owed.has(it.reach))
    for reach in owed {
      offer = offers.last_where(it => reach == :with_crews or it.reach == reach)
      end = offer?.plan.end() else shift.network
      expect not left_to_pick_up(end, shift.suspects(), reach).any(it => it.circuit == circuit)
    }
  }
}
