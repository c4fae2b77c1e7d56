// The state of the town's lines. Nothing outside this file can make or change a Network, and every
// function here has to keep it safe, so no button, proposal or storm can reach an unsafe state.
import ./hazard { Hazard }
import ./opening
import ./paths { depends_on, feeds, has_power, is_safe, load_on }
import ./supply { Feed, Supply, finds_every_path, is_settled, is_sound }
import ./town { Circuit, Section, Switch }

pub type Position = open | closed

// One operation of one switch.
pub data Step { switch: Switch, to: Position }

pub fn open(switch: Switch) -> Step { Step { switch, to: :open } }

pub fn close(switch: Switch) -> Step { Step { switch, to: :closed } }

pub fn Step.opposite(self) -> Step {
  if @to == :open { close(@switch) } else { open(@switch) }
}

// Whether `after` is `before` with this step taken.
pub spec fn Step.leads_to(self, before: Set<Switch>, after: Set<Switch>) -> Bool {
  every switch: Switch {
    after.has(switch) == if switch == @switch { @to == :closed } else { before.has(switch) }
  }
}

// `tagged` has the sections where a crew is working.
pub type Network {
  pub readonly closed: Set<Switch>,
  pub readonly tagged: Set<Section>,
  supply: Supply,
}
  claim is_safe(@closed, @tagged)
  claim is_sound(@closed, @supply)
    and is_settled(@closed, @supply)
    and hazard.is_radial(@closed, @supply)

// Fails with the Hazard if this arrangement isn't safe.
pub fn Network.new(take closed: Set<Switch>, take tagged: Set<Section>) -> Network {
  claim succeeds == is_safe(closed, tagged)
  claim if fails found { found.is_true_of(closed, tagged) }
  claim if succeeds {
    identical(result.closed, closed) and identical(result.tagged, tagged)
  }

  traced = supply.trace(closed)
  if hazard.find(closed, tagged, traced) is some(found) { fail found }
  Network { closed, tagged, supply: traced }
}

pub fn Network.normal() -> Network {
  closed = Set.of(Switch.all.filter(switch => not switch.is_tie()))
  Network(closed, Set<Section>()) catch _ { panic("the town's normal arrangement is safe") }
}

// The network as it would be after a step. It fails with the Hazard if that isn't safe.
pub fn Network.after(self, step: Step) -> Network {
  claim if succeeds { result.follows(self, step) }
  claim if step.to == :open { succeeds }
  claim if fails {
    any closed: Set<Switch> {
      step.leads_to(@closed, closed) and not is_safe(closed, @tagged)
    }
  }

  claim if fails found { @would_cause(step, found) }

  var closed = copy @closed
  if step.to == :closed { closed.add(step.switch) } else { closed.swap_remove(step.switch) }
  proof if step.to == :open {
    opening.is_always_safe(@closed, @supply, step.switch, closed, @tagged)
  }

  Network(closed, copy @tagged)
}

// Whether taking a step would really bring about this danger.
pub spec fn Network.would_cause(self, step: Step, danger: Hazard) -> Bool {
  any closed: Set<Switch> {
    step.leads_to(@closed, closed) and danger.is_true_of(closed, @tagged)
  }
}

// Whether this is `before` with one step taken, and nothing else changed.
pub spec fn Network.follows(self, before: Network, step: Step) -> Bool {
  identical(@tagged, before.tagged) and step.leads_to(before.closed, @closed)
}

// Holds a section dead for a crew. That's refused if it's live.
pub fn Network.tag(edit self, section: Section) -> Bool {
  claim result == not has_power(@closed, section)
  claim identical(@closed, old @closed)
  claim every other: Section {
    @tagged.has(other) == ((old @tagged).has(other) or (result and other == section))
  }

  if @is_live(section) { return false }
  @tagged.add(section)
  true
}

pub fn Network.untag(edit self, section: Section) {
  claim identical(@closed, old @closed)
  claim every other: Section {
    @tagged.has(other) == ((old @tagged).has(other) and other != section)
  }

  @tagged.swap_remove(section)
}

pub fn Network.position(self, switch: Switch) -> Position {
  if @closed.has(switch) { :closed } else { :open }
}

pub fn Network.is_live(self, section: Section) -> Bool {
  claim result == has_power(@closed, section)

  proof finds_every_path(@closed, @supply)
  @supply.has(section)
}

// The circuit that feeds a section now, if any does.
pub fn Network.feeder(self, section: Section) -> Circuit? {
  claim (result is not none) == has_power(@closed, section)
  claim if result is some(circuit) { feeds(@closed, circuit.source, section) }
  claim if result is some(circuit) and not section.is_source() {
    depends_on(@closed, section, circuit.breaker)
  }

  proof finds_every_path(@closed, @supply)
  proof hazard.routes_agree(@closed, @supply)
  proof if @supply.get(section) is some(feed) {
    opening.leaves_by_breaker(@closed, feed.source.circuit, feed.route, section)
  }

  (try @supply.get(section)).source.circuit
}

// The switch through which power comes into a section.
pub fn Network.inlet(self, section: Section) -> Switch? { @supply.get(section)?.route.last() }

// The sections whose power comes through a switch, whichever way it's going.
pub fn Network.beyond(self, switch: Switch) -> List<Section> {
  claim every section: Section { result.has(section) == depends_on(@closed, section, switch) }

  proof hazard.routes_agree(@closed, @supply)
  Section.all.filter(section => hazard.passes(@supply, section, switch))
}

pub fn Network.load(self, switch: Switch) -> Int {
  claim result == load_on(@closed, switch)

  proof hazard.loads_agree(@closed, @supply, switch)
  hazard.load(@supply, switch)
}

pub fn Network.live_sections(self) -> List<Section> {
  claim every section: Section { result.has(section) == has_power(@closed, section) }

  Section.all.filter(section => @is_live(section))
}

pub fn Network.dark_sections(self) -> List<Section> {
  claim every section: Section { result.has(section) == not has_power(@closed, section) }

  Section.all.filter(section => not @is_live(section))
}

// The sections that have power here, and not in `later`.
pub fn Network.lost_in(self, later: Network) -> List<Section> {
  claim every section: Section {
    result.has(section) == (has_power(@closed, section) and not has_power(later.closed, section))
  }

  Section.all.filter(section => @is_live(section) and not later.is_live(section))
}

pub spec fn without_power(closed: Set<Switch>) -> Int {
  Section.all.sum(section => if has_power(closed, section) { 0 } else { Int(section.customers) })
}

pub fn Network.customers_out(self) -> Int {
  claim result == without_power(@closed)

  proof finds_every_path(@closed, @supply)
  Section.all.sum(section => if @supply.has(section) { 0 } else { Int(section.customers) })
}

// Whether a section is live, and each line that it depends on could carry this much more.
pub spec fn Network.can_spare(self, section: Section, amps: Int) -> Bool {
  has_power(@closed, section) and every line: Switch {
    if depends_on(@closed, section, line) { load_on(@closed, line) + amps <= line.rating }
  }
}

// How many more amps a live section could pass on before a line on its route was full.
pub fn Network.spare_amps(self, section: Section) -> Int {
  claim every amps: u16 {
    if @can_spare(section, amps) { amps <= result }
  }

  proof finds_every_path(@closed, @supply)
  proof hazard.routes_agree(@closed, @supply)
  feed = @supply.get(section) else return 0
  feed.route.map(switch => switch.rating - @load(switch)).min() else Int.max_value()
}
