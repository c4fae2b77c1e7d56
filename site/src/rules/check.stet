// What the console makes of a switching order that the trainee has written. It's given the lines
// and the suspects, so it knows nothing of other orders, or of where the faults really are.
import ./network { Network, Step, without_power }
import ./paths { has_power, is_safe, load_on }
import ./sequence { Sequence }
import ./stops { Objection }
import ./town { Section, Switch }

// What's said of one step.
pub type Verdict =
  // `line` has the fewest amps to spare of those whose load it raises, and would carry `amps`.
  | brings_back(customers: Int, line: Switch, amps: Int)
  | cuts_off(customers: Int)
  | no_change
  | in_position
  | marked(Objection)
  | unchecked

// `passed` has the steps up to the one that's marked, or all of them if there's no `mark`.
pub type Check { pub readonly passed: Sequence, pub readonly mark: Objection? }

pub fn Check.new(network: Network, suspects: [Section], steps: [Step]) -> Check {
  claim identical(result.passed.start, network) and result.passed.avoided == suspects

  // The steps pass in order, up to one whose mark is true.
  claim every index, stage in result.passed.stages { steps.get(index) == stage.step }
  claim match result.mark {
    none => result.passed.stages.size == steps.size
    some(reason) => steps.get(result.passed.stages.size) is some(step)
      and is_true_mark(reason, step, result.passed)
  }

  // An opening is never marked.
  claim if result.mark is not none { steps.get(result.passed.stages.size)?.to == :closed }

  var passed = Sequence(network, suspects)
  for at, step in steps {
    invariant passed.steps() == steps[..at]

    if passed.add(step) { continue }
    mark = objection_to(step, passed)
    return Check { passed, mark }
  }

  Check { passed, mark: none }
}

// Whether a plan's next step would really do this. A suspect is named only if the step is safe
// otherwise.
spec fn is_true_mark(reason: Objection, step: Step, plan: Sequence) -> Bool {
  match reason {
    :unsafe(danger) => plan.end().would_cause(step, danger)
    :may_be_faulted(section) => plan.avoided.has(section) and any closed: Set<Switch> {
      step.leads_to(plan.end().closed, closed)
        and is_safe(closed, plan.start.tagged)
        and has_power(closed, section)
    }
    else => false
  }
}

// Why a plan refused a step. The interlock's reason comes first.
fn objection_to(step: Step, plan: Sequence) -> Objection {
  claim is_true_mark(result, step, plan)

  after = plan.end().after(step) catch hazard { return :unsafe(hazard) }
  suspect = plan.avoided.first_where(section => after.is_live(section))
    else panic("a step that the interlock allows is refused only for a suspect")
  :may_be_faulted(suspect)
}

pub fn Check.can_run(self) -> Bool { @mark is none and not @passed.stages.is_empty() }

pub fn Check.verdict(self, index: Size) -> Verdict {
  claim if result is :cuts_off(count) { count > 0 and @is_gain_of(index, -count) }
  claim if result is :no_change { @is_gain_of(index, 0) }
  claim if result is :brings_back(count, line, amps) {
    count > 0
      and @is_gain_of(index, count)
      and amps == load_on(@passed.stages[index].network.closed, line)
      and is_tightest(line, @passed.before(index).closed, @passed.stages[index].network.closed)
  }

  if index == @passed.stages.size and @mark is some(reason) { return :marked(reason) }
  if index >= @passed.stages.size { return :unchecked }
  if @passed.passes_over(index) { return :in_position }
  gain = @passed.gain(index)
  if gain == 0 { return :no_change }
  if gain < 0 { return :cuts_off(-gain) }

  after = @passed.stages[index].network
  line = tightest_line(@passed.before(index), after)
    else panic("those who are brought back draw their amps through some line")
  :brings_back(gain, line, after.load(line))
}

spec fn Check.is_gain_of(self, index: Size, count: Int) -> Bool {
  count
    == without_power(@passed.before(index).closed)
      - without_power(@passed.stages[index].network.closed)
}

// Of the lines whose load has risen, whether this has the fewest amps to spare, and then most load.
spec fn is_tightest(line: Switch, before: Set<Switch>, after: Set<Switch>) -> Bool {
  spare = line.rating - load_on(after, line)
  load_on(after, line) > load_on(before, line) and every other: Switch {
    if load_on(after, other) > load_on(before, other) {
      spare < other.rating - load_on(after, other)
        or (spare == other.rating - load_on(after, other)
          and load_on(after, line) >= load_on(after, other))
    }
  }
}

fn tightest_line(before: Network, after: Network) -> Switch? {
  claim if result is some(line) { is_tightest(line, before.closed, after.closed) }

  raised = Switch.all.filter(line => after.load(line) > before.load(line))
  raised.min_by(line => (line.rating - after.load(line), -after.load(line)))
}
