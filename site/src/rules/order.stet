// Switching that the trainee has ordered. The storm goes on while it's carried out, so what's left
// of an order is checked again before each step.
import ./check { Check }
import ./hazard { Hazard }
import ./network { Network, Step }
import ./paths { depends_on, has_power }
import ./promise { Promise }
import ./sequence { Sequence }
import ./town { Circuit, Section }

pub type Purpose =
  | by_hand
  | restoring(Circuit)
  | handing_back
  | written(Promise)
  // `first` is the history of the order that it undoes.
  | backing_out(first: History)

// What an order found, and what it has really done so far.
pub data History {
  // The sections that had power as it was given.
  had_power: List<Section>,
  // The steps that it has taken, less those that it passed over.
  moved: List<Step> = [],
  // The sections that any of those steps brought back.
  brought_back: List<Section> = [],
}

// `done` is how many of the steps have been taken. Trying a suspect section to see whether it holds
// is the trainee's right, so `warned_of` has the ones that were named as the order was given.
pub data Order {
  key id: Int,
  purpose: Purpose,
  steps: List<Step>,
  warned_of: List<Section>,
  history: History,
  done: Size = 0,
  // Whether its next step is due, and another remote switch has had this minute's turn.
  is_waiting_turn: Bool = false,
  // If it `may_leave_dark`, the sections that it has cut off, and that have been dark ever since.
  left_dark: List<Section> = [],
} where purpose == :by_hand or warned_of.is_empty()

pub type Objection =
  | unsafe(Hazard)
  | may_be_faulted(Section)
  // The step would no longer do what it was proposed for.
  | out_of_date
  // The step would do worse by these sections than a written order's check said, or than a back-out
  // may.
  | cuts_off_more(List<Section>)
  | fails_to_relight(List<Section>)
  // A back-out's step would leave these dark, and they had power when the first order began.
  | blacks_out(List<Section>)

pub fn Order.next_step(self) -> Step? { @steps.get(@done) }

pub fn Order.is_at_manual_step(self) -> Bool { @next_step()?.switch.needs_crew() == true }

pub fn Order.is_proposed(self) -> Bool { @purpose is :restoring(_) | :handing_back }

// Whether it may cut customers off on purpose, so that the log has to count them when it ends.
pub fn Order.may_leave_dark(self) -> Bool { @purpose is :written(_) | :backing_out(_) }

pub fn Order.can_back_out(self) -> Bool {
  not @history.moved.is_empty() and @purpose is not :backing_out(_)
}

// Whether these steps are the opposite of each that moved a switch, last first, and no others.
pub spec fn History.is_undone_by(self, steps: [Step]) -> Bool {
  steps.size == @moved.size and every at, step in steps {
    step.switch == @moved[@moved.size - 1 - at].switch
      and step.to != @moved[@moved.size - 1 - at].to
  }
}

// The steps that would put back the switches that it has moved.
pub fn History.undoing(self) -> List<Step> {
  claim @is_undone_by(result)

  @moved.reversed().map(step => step.opposite())
}

// Whether a step that's left has a switch on this circuit.
pub fn Order.will_work_on(self, circuit: Circuit) -> Bool {
  @steps[@done..].any(it => it.switch.near.circuit == circuit or it.switch.far.circuit == circuit)
}

// Whether a step that's left will need a crew. One whose switch is in position is passed over.
pub fn Order.will_need_crew(self, network: Network) -> Bool {
  @steps[@done..].any(it => it.switch.needs_crew() and network.position(it.switch) != it.to)
}

// How the steps that are left would go from these lines.
pub fn Order.rest(self, network: Network, suspects: [Section]) -> Check {
  Check(network, suspects, @steps[@done..])
}

// Whether the steps that are left, taken safely and in order from these lines, would reach one
// after which a section has power.
pub spec fn Order.would_light(self, network: Network, section: Section) -> Bool {
  any plan: Sequence {
    identical(plan.start, network)
      and (every at, stage in plan.stages { @steps.get(@done + at) == stage.step })
      and any stage in plan.stages { has_power(stage.network.closed, section) }
  }
}

// A step that's left which can't be taken, and why.
pub fn Order.objection(self, network: Network, suspects: [Section]) -> (Step, Objection)? {
  claim if result is none and @purpose == :handing_back and @next_step()?.to == :open {
    any section: Section {
      not has_power(network.closed, section) and @would_light(network, section)
    }
  }

  claim if result is none
      and @purpose is :backing_out(first)
      and @next_step() is some(step)
      and step.to == :open {
    every section in first.had_power {
      if depends_on(network.closed, section, step.switch) { @would_light(network, section) }
    }
  }

  next = try @next_step()
  if @purpose is :written(promise) { return @objection_to_written(promise, network, suspects) }

  // Those whom a hand-back has dropped, or whom a back-out is about to bring back, aren't kept
  // waiting because a later step is off.
  is_relighting = next.to == :closed and match @purpose {
    :handing_back => true
    :backing_out(_) => network.is_live(next.switch.near) != network.is_live(next.switch.far)
    else => false
  }

  var end = copy network
  for step in if is_relighting { [next] } else { @steps[@done..] } {
    end = @take_step(end, step, suspects) catch objection { return (step, objection) }
  }

  strands_someone = not network.lost_in(end).is_empty()
  if strands_someone and @is_proposed() { return (next, :out_of_date) }
  if is_relighting { return none }

  match @purpose {
    // Those whom a hand-back was for may have been brought back some other way.
    :handing_back => {
      rest = @rest(network, suspects).passed
      gained = rest.restored().first() else return (next, :out_of_date)
      prove rest.restores(gained) and @would_light(network, gained)
      none
    }
    :backing_out(first) => first.blackout(@rest(network, suspects).passed)
    else => none
  }
}

// The first step of a back-out that cuts off for good anyone who had power, if it should stop now.
fn History.blackout(self, rest: Sequence) -> (Step, Objection)? {
  claim if result is none and not rest.stages.is_empty() {
    every section in @had_power {
      if rest.cuts_off(0, section) {
        any stage in rest.stages { has_power(stage.network.closed, section) }
      }
    }
  }

  var dropped = List<Section>()
  for index, stage in rest.stages {
    invariant every section in @had_power {
      if index > 0 and rest.cuts_off(0, section) and not dropped.has(section) {
        any relit in rest.stages { has_power(relit.network.closed, section) }
      }
    }

    dropped += rest.cut_off_by(index).filter(section => @had_power.has(section))
    dropped.retain(section => not stage.network.is_live(section))
    prove every section in @had_power {
      if rest.cuts_off(0, section) and not dropped.has(section) {
        any relit in rest.stages { has_power(relit.network.closed, section) }
      }
    }

    // Those whom it can bring back first aren't kept waiting because a later cut is off.
    if dropped.is_empty() and not stage.network.lost_in(rest.start).is_empty() { return none }
  }

  // The cut to name comes just after the last stage with power for whoever is dark longest.
  longest = try dropped.first()
  cut = (rest.stages.find_last_where(stage => stage.network.is_live(longest)) else -1) + 1
  (rest.stages[cut].step, :blacks_out(rest.cut_off_by(cut).filter(it => dropped.has(it))))
}

fn Order.objection_to_written(
  self,
  promise: Promise,
  network: Network,
  suspects: [Section],
) -> (Step, Objection)? {
  rest = @rest(network, suspects)

  // Those whom it has cut off aren't kept waiting because a later step is off.
  if rest.passed.stages.first() is some(next)
      and @left_dark.any(section => next.network.is_live(section)) {
    return none
  }

  if rest.mark is some(reason) { return (@steps[@done + rest.passed.stages.size], reason) }
  promise.breach(@done, rest.passed)
}

// The network after a step. It fails with an Objection.
pub fn Order.take_step(self, before: Network, step: Step, suspects: [Section]) -> Network {
  claim if succeeds { result.follows(before, step) }
  claim if fails :unsafe(danger) { before.would_cause(step, danger) }
  claim if succeeds {
    every section in suspects {
      @warned_of.has(section)
        or has_power(before.closed, section)
        or not has_power(result.closed, section)
    }
  }

  claim if succeeds and @purpose is :backing_out(first) {
    every section: Section {
      first.brought_back.has(section)
        or has_power(result.closed, section)
        or not has_power(before.closed, section)
    }
  }

  after = before.after(step) catch hazard { fail Objection.unsafe(hazard) }
  for section in suspects {
    if after.is_live(section) and not before.is_live(section) and not @warned_of.has(section) {
      fail Objection.may_be_faulted(section)
    }
  }

  if @purpose is :backing_out(first) {
    others = before.lost_in(after).filter(section => not first.brought_back.has(section))
    if not others.is_empty() { fail Objection.cuts_off_more(others) }
  }

  // Each closing that was proposed brings someone back, and a restoration opens only dead lines.
  if not @is_proposed() or before.position(step.switch) == step.to { return after }
  gain = before.customers_out() - after.customers_out()
  is_useful = if step.to == :closed { gain > 0 } else { gain == 0 or @purpose == :handing_back }
  if not is_useful { fail Objection.out_of_date }
  after
}
