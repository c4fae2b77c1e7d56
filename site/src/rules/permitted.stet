// What's proved of each step that an order goes on to take, in terms of paths. None of this runs.
import ./network { Network, Step }
import ./opening
import ./order { Order }
import ./paths { depends_on, has_power }
import ./town { Section, Switch }

// No order's step energizes a suspect unless the trainee was warned of it, and an opening has to
// meet its order's terms.
pub spec fn is_permitted(step: Step, order: Order, network: Network, suspects: [Section]) -> Bool {
  spares(suspects.filter(section => not order.warned_of.has(section)), step, network)
    and (step.to == :closed or may_open(step.switch, order, network))
}

// Whether a step would turn on none of these sections.
pub spec fn spares(sections: [Section], step: Step, network: Network) -> Bool {
  any after: Set<Switch> {
    step.leads_to(network.closed, after) and every section in sections {
      has_power(network.closed, section) or not has_power(after, section)
    }
  }
}

// A hand-back opens a switch only on the way to bringing back someone who's dark. A back-out cuts
// off only those whom the first order brought back, and would relight those of them who had power.
spec fn may_open(switch: Switch, order: Order, network: Network) -> Bool {
  match order.purpose {
    :handing_back => any section: Section {
      not has_power(network.closed, section) and order.would_light(network, section)
    }
    :backing_out(first) => every section: Section {
      if depends_on(network.closed, section, switch) {
        first.brought_back.has(section)
          and (not first.had_power.has(section) or order.would_light(network, section))
      }
    }
    else => true
  }
}

// What that means for the lines that the step really leaves.
pub proof fn is_harmless(
  step: Step,
  order: Order,
  before: Network,
  after: Network,
  suspects: [Section],
) {
  require is_permitted(step, order, before, suspects) and after.follows(before, step)
  claim every section in suspects {
    order.warned_of.has(section)
      or has_power(before.closed, section)
      or not has_power(after.closed, section)
  }

  claim if order.purpose is :backing_out(first) {
    every section: Section {
      first.brought_back.has(section)
        or has_power(after.closed, section)
        or not has_power(before.closed, section)
    }
  }

  prove every same: Set<Switch> {
    every section: Section {
      if step.leads_to(before.closed, same) and has_power(after.closed, section) {
        has_power(same, section)
      }
    }
  } by {
    opening.is_needed_to_darken(after.closed, same)
  }

  if step.to == :open {
    opening.darkens_what_is_beyond(before.closed, step.switch, after.closed)
  } else {
    opening.is_needed_to_darken(before.closed, after.closed)
  }
}
