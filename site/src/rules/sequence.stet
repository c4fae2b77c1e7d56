// A switching sequence, which is safe at every step and not just at its end.
import ./network { Network, Step }
import ./opening
import ./paths { has_power, is_safe }
import ./town { Section, Switch, customers_in }

// A step, and the network just after it.
pub data Stage { step: Step, network: Network }

// `avoided` has the sections that may be faulted. The only way to lengthen a Sequence is `add`, so
// a planner can try what it likes and needs no proof of its own.
pub type Sequence {
  pub readonly start: Network,
  pub readonly avoided: List<Section>,
  pub readonly stages: List<Stage>,
}
  // Each stage is what its step makes of the one before.
  claim every i, stage in @stages {
    stage.network.follows(if i == 0 { @start } else { @stages[i - 1].network }, stage.step)
  }
  // No stage joins two sources, overloads a line or energizes a section where a crew is working.
  claim every stage in @stages { is_safe(stage.network.closed, @start.tagged) }
  // No stage turns on a section that may be faulted.
  claim every stage in @stages {
    every section in @avoided {
      has_power(@start.closed, section) or not has_power(stage.network.closed, section)
    }
  }
  claim every stage in @stages { identical(stage.network.tagged, @start.tagged) }

pub fn Sequence.new(take start: Network, take avoided: List<Section>) -> Sequence {
  claim identical(result.start, start) and result.avoided == avoided and result.stages.is_empty()

  Sequence { start, avoided, stages: [] }
}

// Whether this starts from the same lines as another, and keeps clear of the same sections.
pub spec fn Sequence.is_from(self, other: Sequence) -> Bool {
  identical(@start, other.start) and @avoided == other.avoided
}

pub fn Sequence.end(self) -> read Network {
  if @stages.is_empty() { @start } else { @stages[@stages.size - 1].network }
}

// The network just before a step.
pub fn Sequence.before(self, index: Int) -> read Network {
  if index == 0 { @start } else { @stages[index - 1].network }
}

// How many customers a step brings back, which is negative if it cuts some off.
pub fn Sequence.gain(self, index: Int) -> Int {
  @before(index).customers_out() - @stages[index].network.customers_out()
}

pub spec fn Sequence.cuts_off(self, index: Int, section: Section) -> Bool {
  has_power(@before(index).closed, section)
    and not has_power(@stages[index].network.closed, section)
}

pub fn Sequence.cut_off_by(self, index: Int) -> List<Section> {
  claim every section: Section { result.has(section) == @cuts_off(index, section) }

  @before(index).lost_in(@stages[index].network)
}

pub fn Sequence.brought_back_by(self, index: Int) -> List<Section> {
  @stages[index].network.lost_in(@before(index))
}

// Whether any step brings a section back, even one that an earlier step cut off.
pub fn Sequence.relights(self, section: Section) -> Bool {
  for index, stage in @stages {
    if stage.network.is_live(section) and not @before(index).is_live(section) { return true }
  }

  false
}

// Whether a step finds its switch already in position.
pub fn Sequence.passes_over(self, index: Int) -> Bool {
  step = @stages[index].step
  @before(index).position(step.switch) == step.to
}

// Whether this arrangement is safe, and turns on no section that's to be avoided.
pub spec fn Sequence.allows(self, closed: Set<Switch>) -> Bool {
  is_safe(closed, @start.tagged) and every section in @avoided {
    has_power(@start.closed, section) or not has_power(closed, section)
  }
}

// Adds a step unless it's unsafe, and says whether it did.
pub fn Sequence.add(edit self, step: Step) -> Bool {
  claim identical(@start, old @start) and @avoided == old @avoided
  claim if result { @steps() == old @steps() + [step] } else { identical(self, old self) }
  claim if result { @end().follows(old @end(), step) }
  claim if step.to == :open { result }
  claim if every after: Set<Switch> {
    if step.leads_to((old @end()).closed, after) { (old self).allows(after) }
  } {
    result
  }

  network = @end().after(step) catch _ { return false }
  proof if step.to == :open {
    opening.darkens_what_is_beyond(@end().closed, step.switch, network.closed)
  }

  if @avoided.any(section => network.is_live(section) and not @start.is_live(section)) {
    return false
  }

  @stages.push(Stage { step, network })
  true
}

pub fn Sequence.steps(self) -> List<Step> { @stages.map(stage => stage.step) }

// Whether a section is dark at the start, and has power after the last step.
pub spec fn Sequence.restores(self, section: Section) -> Bool {
  not has_power(@start.closed, section)
    and @stages.last() is some(last)
    and has_power(last.network.closed, section)
}

pub fn Sequence.restored(self) -> List<Section> {
  claim result == Section.all.filter(section => @restores(section))

  Section.all.filter(section => not @start.is_live(section) and @end().is_live(section))
}

// The sections that have power at the start, and not after the last step.
pub fn Sequence.dropped(self) -> List<Section> {
  claim every section: Section {
    result.has(section)
      == (has_power(@start.closed, section) and not has_power(@end().closed, section))
  }

  @start.lost_in(@end())
}

// How many of the customers who have power at the start are without it, added up over each step
// that waits for a crew.
pub fn Sequence.dropped_for_crews(self) -> Int {
  var count = 0
  for i in 1..@stages.size {
    if @stages[i].step.switch.needs_crew() {
      count += customers_in(@start.lost_in(@stages[i - 1].network))
    }
  }

  count
}

pub fn Sequence.crew_steps(self) -> Int { @stages.count(stage => stage.step.switch.needs_crew()) }
