// What an order has really done. A back-out of that order is planned from this, and held to it, as
// a written order is held to its Promise.
import ./network { Step }
import ./paths { has_power }
import ./sequence { Sequence }
import ./stops { Objection }
import ./town { Section }

pub data History {
  // The sections that had power as the order was given.
  had_power: List<Section>,
  // The steps that it has taken, less those that it passed over.
  moved: List<Step> = [],
  // The sections that any of those steps brought back.
  brought_back: List<Section> = [],
}

// Whether these steps are the opposite of each that moved a switch, last first, and no others.
pub spec fn History.is_undone_by(self, steps: [Step]) -> Bool {
  steps.size == @moved.size and every at, step in steps {
    step.switch == @moved[@moved.size - 1 - at].switch
      and step.to != @moved[@moved.size - 1 - at].to
  }
}

// The steps that would put back the switches that it has moved.
pub fn History.undoing(self) -> List<Step> {
  claim @is_undone_by(result)

  @moved.reversed().map(step => step.opposite())
}

// The first step of a back-out that would cut off anyone whom the order didn't bring back. `rest`
// has the steps that the back-out has left, as they would go now.
pub fn History.extra_cut(self, rest: Sequence) -> (Step, Objection)? {
  claim result is not some((_, :unsafe(_)))
  claim if result is none and not rest.stages.is_empty() {
    every section: Section {
      if rest.cuts_off(0, section) { @brought_back.has(section) }
    }
  }

  for index, stage in rest.stages {
    invariant every section: Section {
      if index > 0 and rest.cuts_off(0, section) { @brought_back.has(section) }
    }

    others = rest.cut_off_by(index).filter(section => not @brought_back.has(section))
    if not others.is_empty() { return (stage.step, :cuts_off_more(others)) }
  }

  none
}

// The step of a back-out that would cut off for good anyone who had power. It's none for now if the
// steps before that cut would bring back someone who's dark, and relight all whom they drop.
pub fn History.blackout(self, rest: Sequence) -> (Step, Objection)? {
  claim result is not some((_, :unsafe(_)))
  claim if result is none and not rest.stages.is_empty() {
    every section in @had_power {
      if rest.cuts_off(0, section) {
        any stage in rest.stages { has_power(stage.network.closed, section) }
      }
    }
  }

  var dropped = List<Section>()
  for index, stage in rest.stages {
    invariant every section in @had_power {
      if index > 0 and rest.cuts_off(0, section) and not dropped.has(section) {
        any relit in rest.stages { has_power(relit.network.closed, section) }
      }
    }

    dropped += rest.cut_off_by(index).filter(section => @had_power.has(section))
    dropped.retain(section => not stage.network.is_live(section))
    prove every section in @had_power {
      if rest.cuts_off(0, section) and not dropped.has(section) {
        any relit in rest.stages { has_power(relit.network.closed, section) }
      }
    }

    if dropped.is_empty() and not stage.network.lost_in(rest.start).is_empty() { return none }
  }

  // The cut to name comes just after the last stage with power for whoever is dark longest.
  longest = try dropped.first()
  cut = (rest.stages.find_last_where(stage => stage.network.is_live(longest)) else -1) + 1
  (rest.stages[cut].step, :blacks_out(rest.cut_off_by(cut).filter(it => dropped.has(it))))
}
