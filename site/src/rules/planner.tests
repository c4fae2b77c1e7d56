import ./hand_back
import ./helpers { after_steps, after_trying }
import ./town { districts }

fn steps_for(suspects: [Section], reach: Reach) -> List<Step> {
  circuit = suspects[0].circuit
  restore(after_steps([open(circuit.breaker)]), suspects, circuit, reach).steps()
}

test "a fault is cut out on each side, and what's beyond it borrows from a neighbor" {
  remote: List<Step> = [open(:q2), close(:qb), open(:q4), close(:t4)]
  expect steps_for([:chapel_street], :remote_only) == remote
  expect steps_for([:chapel_street], :with_crews) == remote + [open(:q3), close(:t2)]
}

test "load that's too much for one neighbor is split between two" {
  expect steps_for([:quarry_road], :remote_only) == [open(:q4), close(:t4), open(:q2), close(:t2)]
}

test "a spur with no tie stays dark behind its fault" {
  plan = restore(after_steps([open(:ab)]), [:kings_avenue], :abbey, :with_crews)
  expect plan.end().dark_sections() == [:kings_avenue, :castle_green]
}

test "nothing is proposed while the whole circuit is suspect" {
  expect steps_for(districts.filter(section => section.circuit == :mill), :with_crews) == []
}

test "a section where a crew is working is left dead, even if it isn't suspect" {
  var network = after_steps([open(:qb)])
  expect network.tag(:north_gate)
  expect restore(network, [], :quarry, :with_crews).end().dark_sections() == [:north_gate]
}

test "a plan only ever adds to who has power" (
  steps: List<Step>,
  suspects: List<Section>,
  circuit: Circuit,
  reach: Reach,
) {
  network = after_trying([open(circuit.breaker)] + steps)
  plan = restore(network, suspects, circuit, reach)
  var before = network
  for stage in plan.stages {
    expect before.live_sections().all(section => stage.network.is_live(section))
    expect stage.network.position(stage.step.switch) != before.position(stage.step.switch)
    before = stage.network
  }

  expect plan.stages.is_empty() == plan.restored().is_empty()
  expect reach == :with_crews or plan.crew_steps() == 0
}

// The network once there's nothing left to restore or to hand back.
fn after_every_plan(take network: Network) -> Network {
  loop {
    for circuit in Circuit.all { network = restore(network, [], circuit, :with_crews).end() }
    if Circuit.all.any(it => not restore(network, [], it, :with_crews).stages.is_empty()) {
      continue
    }

    plan = hand_back.plan(network, []) else return network
    network = plan.end()
  }
}

test "a dark town with every tie closed can be planned for" {
  ties = Switch.all.filter(switch => switch.is_tie())
  network = after_steps(Circuit.all.map(circuit => open(circuit.breaker)) + ties.map(close))
  expect not restore(network, [], :mill, :with_crews).restored().is_empty()
  expect after_every_plan(network).customers_out() == 0
}

test "with no faults, restoring and handing back give everyone power" (steps: List<Step>) {
  expect after_every_plan(after_trying(steps)).customers_out() == 0
}
