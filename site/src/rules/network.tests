import random
import ./helpers { after_steps, after_trying }
import ./search { is_fed, past, reached_from, without }

test "normally everyone has power, and each breaker carries its own circuit" {
  network = Network.normal()
  expect network.customers_out() == 0
  expect Circuit.all.map(circuit => network.load(circuit.breaker)) == [280, 270, 280, 300]
  expect network.load(:q4) == 115 and network.load(:t4) == 0
}

test "a tie can't be closed between two live circuits" {
  for tie in Switch.all.filter(switch => switch.is_tie()) {
    expect after_steps([close(tie)]) fails :joins_sources(_, _)
  }
}

test "a section that has been cut off can borrow from a neighbor" {
  expect after_steps([open(:q4)]).customers_out() == 600
  network = after_steps([open(:q4), close(:t4)])
  expect network.customers_out() == 0 and network.feeder(:market_square) == :mill
  expect network.load(:mb) == 395 and network.beyond(:t4) == [:school_lane, :market_square]
}

test "borrowing too much is refused" {
  expect after_steps([open(:q2), close(:t2)]) fails :overloads(:ab, 470)
  expect after_steps([open(:h4), close(:t3)]).load(:q5) == 190

  // Harbor's breaker could take these 170 amps with Old Town off, but the spur to the tie can't.
  expect after_steps([open(:h5), open(:m2), close(:t7)]) fails :overloads(:h3, 210)
}

test "a tagged section can't be energized from either end" {
  var network = after_steps([open(:q4)])
  expect not network.tag(:chapel_street)
  expect network.tag(:market_square)
  for switch in [Switch.q4, Switch.t3, Switch.t4] {
    expect network.after(close(switch)) fails :endangers_crew(:market_square)
  }

  network.untag(:market_square)
  expect network.after(close(:q4)).customers_out() == 0
}

test "a ring of dead lines can't be energized" {
  ring = [open(:qb), open(:mb), close(:t1), close(:t4)]
  expect after_steps(ring + [close(:qb)]) fails :makes_loop(_)
}

// A breaker has to be able to trip whatever else is going on.
test "opening a switch is never refused" (steps: List<Step>, switch: Switch) {
  expect after_trying(steps).after(open(switch)).position(switch) == :open
}

// Whether a plain search finds this danger with these switches closed.
fn is_real(danger: Hazard, closed: Set<Switch>, tagged: Set<Section>) -> Bool {
  match danger {
    :endangers_crew(section) => tagged.has(section) and is_fed(section, closed)
    :joins_sources(one, other) => one != other
      and one.is_source()
      and other.is_source()
      and reached_from(one, closed).has(other)
    :makes_loop(switch) => closed.has(switch)
      and is_fed(switch.near, closed)
      and reached_from(switch.near, without(switch, closed)).has(switch.far)
    :overloads(switch, amps) =>
      amps == past(switch, closed).sum(it => Int(it.amps)) and amps > switch.rating
  }
}

// Switches and tags at random, checks the reason for each lockout, and returns those reasons.
fn checked_lockouts(seed: Int) -> List<Hazard> {
  var network = Network.normal(), rng = random.new(seed), reasons = List<Hazard>()
  for _ in 0..100 {
    switch = Switch.all[rng.below(Switch.all.size)]
    if rng.chance(0.05) { _ = network.tag(switch.far) }
    step = if rng.chance(0.2) or (switch.control == :breaker and rng.chance(0.5)) {
      open(switch)
    } else {
      close(switch)
    }

    network = network.after(step) catch danger {
      expect is_real(danger, Set.of(network.closed.keys() + [switch]), network.tagged)
      reasons.push(danger)
      continue
    }
  }

  reasons
}

test "a lockout names a danger that the step would really cause" (seed: u16) {
  _ = checked_lockouts(seed)
}

test "those lockouts are of every kind" {
  reasons = List.filled_by(40, seed => seed).flat_map(checked_lockouts)
  expect reasons.any(it => it is :endangers_crew(_)) and reasons.any(it => it is :makes_loop(_))
  expect reasons.any(it => it is :joins_sources(_, _))
  expect reasons.any(it => it is :overloads(line, _) and line.control != :breaker)
}
