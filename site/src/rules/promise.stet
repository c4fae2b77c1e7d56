// What a written order's check said that it would do to the customers. The order is held to that.
import ./network { Step }
import ./paths { has_power }
import ./sequence { Sequence }
import ./stops { Objection }
import ./town { Section }

pub type Promise {
  // The sections that any step was to cut off.
  may_cut_off: List<Section>,
  // For each step, the sections that it was to bring back.
  to_bring_back: List<List<Section>>,
  // The sections that were to have power after the last step.
  to_end_lit: List<Section>,
}

pub fn Promise.new(plan: Sequence) -> Promise {
  cuts = List.filled_by(plan.stages.size, index => plan.cut_off_by(index))
  Promise {
    may_cut_off: Section.all.filter(section => cuts.any(cut => cut.has(section))),
    to_bring_back: List.filled_by(plan.stages.size, index => plan.brought_back_by(index)),
    to_end_lit: plan.end().live_sections(),
  }
}

// A step that would break the promise, and how. `rest` has what's left after `done` steps, as it
// would go now.
pub fn Promise.breach(self, done: Size, rest: Sequence) -> (Step, Objection)? {
  claim result is not some((_, :unsafe(_)))

  // If it may go on, each section that it will cut off was to be, and ends up lit if it was to.
  claim if result is none {
    every index in 0..rest.stages.size {
      every section: Section {
        if rest.cuts_off(index, section) {
          @may_cut_off.has(section)
            and (has_power(rest.end().closed, section) or not @to_end_lit.has(section))
        }
      }
    }
  }

  var cut = List<Section>()
  for index, stage in rest.stages {
    invariant every earlier in 0..index {
      every section: Section {
        if rest.cuts_off(earlier, section) { @may_cut_off.has(section) }
      }
    }

    lost = rest.cut_off_by(index)
    unplanned = lost.filter(section => not @may_cut_off.has(section))
    if not unplanned.is_empty() { return (stage.step, :cuts_off_more(unplanned)) }

    cut += lost
    due_back = @to_bring_back[done + index].filter(section => cut.has(section))
    stranded = due_back.filter(section => not stage.network.is_live(section))
    if not stranded.is_empty() { return (stage.step, :fails_to_relight(stranded)) }
  }

  // A section may also be cut off afresh, after the last step that was to bring it back.
  left_off = @to_end_lit.filter(section => not rest.end().is_live(section))
  for index, stage in reverse rest.stages {
    invariant every later in index..rest.stages.size {
      every section in left_off { not rest.cuts_off(later, section) }
    }

    lost = rest.cut_off_by(index)
    stranded = left_off.filter(section => lost.has(section))
    if not stranded.is_empty() { return (stage.step, :cuts_off_more(stranded)) }
  }

  none
}
