// What the console makes of a switching order that the trainee has written. It's given the lines
// and the suspects, so it knows nothing of other orders, or of where the faults really are.
import ./network { Network, Step }
import ./order { Objection }
import ./sequence { Sequence }
import ./town { Section, Switch }

// What's said of one step.
pub type Verdict =
  // `line` has the fewest amps to spare of those whose load it raises, and would carry `amps`.
  | brings_back(customers: Int, line: Switch, amps: Int)
  | cuts_off(customers: Int)
  | no_change
  | in_position
  | marked(Objection)
  | unchecked

// `passed` has the steps up to the one that's marked, or all of them if there's no `mark`.
pub type Check { pub readonly passed: Sequence, pub readonly mark: Objection? }

pub fn Check.new(network: Network, suspects: [Section], steps: [Step]) -> Check {
  var passed = Sequence(network, suspects)
  for step in steps {
    if passed.add(step) { continue }
    mark = objection_to(step, passed)
    return Check { passed, mark }
  }

  Check { passed, mark: none }
}

// Why a plan refused a step. The interlock's reason comes first.
fn objection_to(step: Step, plan: Sequence) -> Objection {
  after = plan.end().after(step) catch hazard { return :unsafe(hazard) }
  suspect = plan.avoided.first_where(section => after.is_live(section))
    else panic("a step that the interlock allows is refused only for a suspect")
  :may_be_faulted(suspect)
}

pub fn Check.can_run(self) -> Bool { @mark is none and not @passed.stages.is_empty() }

pub fn Check.verdict(self, index: Size) -> Verdict {
  if index == @passed.stages.size and @mark is some(reason) { return :marked(reason) }
  if index >= @passed.stages.size { return :unchecked }
  if @passed.passes_over(index) { return :in_position }
  gain = @passed.gain(index)
  if gain == 0 { return :no_change }
  if gain < 0 { return :cuts_off(-gain) }

  after = @passed.stages[index].network
  line = tightest_line(@passed.before(index), after)
    else panic("those who are brought back draw their amps through some line")
  :brings_back(gain, line, after.load(line))
}

// Of the lines whose load has risen, the one with the fewest amps to spare, and then the most load.
fn tightest_line(before: Network, after: Network) -> Switch? {
  raised = Switch.all.filter(line => after.load(line) > before.load(line))
  raised.min_by(line => (line.rating - after.load(line), -after.load(line)))
}
