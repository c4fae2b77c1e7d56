// What the storm has really done, how that trips breakers, and how word of it reaches the console.
// The truth stays in this file. All that comes out is clues, and events for the log.
import random
import ./event { Event }
import ./fault { Clue, Fault }
import ./network { Network, open }
import ./paths { depends_on, has_power }
import ./reports { Call, Reading }
import ./storm { Storm, Strike }
import ./streets { Corner }
import ./town { Section, Switch, customers_in }

// The minute by which a trip's readings are all in.
data Poll { fault_index: Int, due: Int }

pub type Damage {
  pub readonly storm: Storm,
  pub readonly faults: List<Fault> = [],
  // The strike that caused each fault.
  struck: List<Strike> = [],
  // The strikes that are still to come, or that hit a dead line and haven't been noticed.
  unseen: List<Strike>,
  // The readings and calls that haven't reached the console yet.
  readings: List<Reading> = [],
  calls: List<Call> = [],
  polls: List<Poll> = [],
}
  // No strike is lost, and each fault is where its strike was.
  claim every strike in @storm.strikes { @unseen.has(strike) or @struck.has(strike) }
  claim @struck.size == @faults.size and every index, fault in @faults {
    fault.site == @struck[index].site
      and (fault.cause is none or fault.cause == @struck[index].cause)
  }
  // Every report that's on its way is true, however late it arrives.
  claim every reading in @readings { is_true_reading(reading, @struck) }
  claim every call in @calls { is_true_call(call, @struck) }

spec fn is_true_reading(reading: Reading, struck: [Strike]) -> Bool {
  0 <= reading.fault_index < struck.size
    and reading.is_flagged == reading.beyond.has(struck[reading.fault_index].site)
}

spec fn is_true_call(call: Call, struck: [Strike]) -> Bool {
  0 <= call.fault_index < struck.size and call.is_true_of(struck[call.fault_index])
}

// Whether a crew has repaired what this strike did.
pub spec fn Damage.has_repaired(self, strike: Strike) -> Bool {
  any index, fault in @faults { fault.is_repaired() and @struck[index] == strike }
}

// Whether an unrepaired fault is really in this section, noticed or not.
pub spec fn Damage.is_broken(self, section: Section, minute: Int) -> Bool {
  (any fault in @faults { not fault.is_repaired() and fault.site == section })
    or any strike in @unseen { strike.minute <= minute and strike.site == section }
}

// Whether there's no power on any section that's suspected, or that has a hidden fault.
pub spec fn Damage.is_cut_off(self, closed: Set<Switch>, minute: Int) -> Bool {
  (every fault in @faults {
    fault.is_repaired() or every section in fault.suspects { not has_power(closed, section) }
  }) and every strike in @unseen { strike.minute > minute or not has_power(closed, strike.site) }
}

// Whether no fault has been noticed since `before`, and none has more suspects.
pub spec fn Damage.narrows(self, before: Damage) -> Bool {
  @unseen == before.unseen
    and @struck == before.struck
    and @faults.size == before.faults.size
    and every index, fault in @faults { fault.narrows(before.faults[index]) }
}

pub fn Damage.new(storm: Storm) -> Damage { Damage { storm, unseen: storm.strikes } }

// Whether the storm has passed, and every fault is repaired.
pub fn Damage.is_mended(self) -> Bool {
  @unseen.is_empty() and @faults.all(fault => fault.is_repaired())
}

// The strike behind each fault, and then those that nobody has noticed.
pub fn Damage.strikes(self) -> List<Strike> { @struck + @unseen }

// Whether these sections, if there are any, take in every fault.
pub spec fn Damage.is_within(self, sections: [Section], minute: Int) -> Bool {
  sections.is_empty() or every section: Section {
    if @is_broken(section, minute) { sections.has(section) }
  }
}

// Opens the breaker of each circuit that's feeding a fault. `was_dark` is given if a switch has
// just been worked, and has the sections that had no power before that.
pub fn Damage.trip_breakers(
  edit self,
  edit network: Network,
  minute: Int,
  was_dark: [Section] = [],
) -> List<Event> {
  proved require @is_within(was_dark, minute)
  claim @is_cut_off(network.closed, minute)
  claim identical(network.tagged, (old network).tagged)
  claim if result.is_empty() { identical(network, old network) }
  claim every event in result { event is :tripped(_, _, _) }

  var trips = List<Event>()
  while @notice_live_fault(network, minute) is some(index) {
    invariant @is_within(was_dark, minute)

    trips.push(@trip(edit network, index, minute, was_dark))
  }

  live = network.live_sections()
  for edit fault in @faults {
    if not fault.is_repaired() { fault.rule_out_live(minute, live) }
  }

  trips
}

// The index of a fault that has power on it. If it's a new one, it's added to the list.
fn Damage.notice_live_fault(edit self, network: Network, minute: Int) -> Int? {
  claim every section: Section {
    if @is_broken(section, minute) { (old self).is_broken(section, minute) }
  }

  claim match result {
    some(index) => 0 <= index < @faults.size
      and not @faults[index].is_repaired()
      and has_power(network.closed, @faults[index].site)
    none => every section: Section {
      if @is_broken(section, minute) { not has_power(network.closed, section) }
    }
  }

  for index, fault in @faults {
    if not fault.is_repaired() and network.is_live(@struck[index].site) { return index }
  }

  @discover(network.live_sections(), minute)
}

// Adds the first strike that has hit any of these sections unnoticed, and returns its fault's
// index.
fn Damage.discover(edit self, sections: [Section], minute: Int) -> Int? {
  at = try @unseen.find_where(strike => strike.minute <= minute and sections.has(strike.site))
  strike = @unseen.remove(at)
  @faults.push(Fault(strike.site))
  @struck.push(strike)
  @faults.size - 1
}

fn Damage.trip(
  edit self,
  edit network: Network,
  index: Int,
  minute: Int,
  was_dark: [Section],
) -> Event {
  proved require 0 <= index < @faults.size and has_power(network.closed, @faults[index].site)
  proved require was_dark.is_empty() or was_dark.has(@faults[index].site)
  claim @narrows(old self) and identical(network.tagged, (old network).tagged)

  // The breaker that the log names is the one that was feeding the fault, and no other opens.
  claim result is :tripped(named, tripped, _)
    and named == index
    and depends_on((old network).closed, @faults[index].site, tripped.breaker)
    and network.follows(old network, open(tripped.breaker))

  // The indicators hold what they showed just before it opened.
  claim every reading in @readings {
    if reading.fault_index == index {
      reading.was_taken_on((old network).closed, @faults[index].site)
    }
  }

  circuit = network.feeder(@struck[index].site) else panic("only a live fault trips a breaker")
  fed = network.beyond(circuit.breaker)
  @send_reports(network, index, circuit.breaker, minute)
  network = network.after(open(circuit.breaker)) catch _ {
    panic("opening a switch is always safe")
  }

  // If closing a switch set it off, the fault is in what that energized, and nobody there lost
  // power.
  tried = fed.filter(section => was_dark.has(section))
  area = if tried.is_empty() { fed } else { tried }
  @faults[index].note(Clue { minute, witness: :breaker(circuit), area, is_inside: true })
  :tripped(index, circuit, customers_in(fed) - customers_in(tried))
}

// Each site has its own random numbers, so what's reported doesn't depend on what came before.
fn Damage.send_reports(edit self, faulted: Network, index: Int, breaker: Switch, minute: Int) {
  proved require 0 <= index < @faults.size
  claim identical(@faults, old @faults) and @narrows(old self)
  claim every reading in @readings {
    if reading.fault_index == index { reading.was_taken_on(faulted.closed, @faults[index].site) }
  }

  strike = @struck[index]
  var rng = random.stream(@storm.seed, Int(strike.site))
  if @faults[index].clues.is_empty() {
    @calls += reports.calls(edit rng, faulted.beyond(breaker), strike, index, minute)
  }

  @readings.retain(reading => reading.fault_index != index)
  @readings += reports.readings(
    edit rng,
    faulted,
    breaker,
    strike.site,
    index,
    minute,
    @storm.radio_loss,
  )
  @polls.retain(poll => poll.fault_index != index)
  @polls.push(Poll { fault_index: index, due: minute + reports.radio_minutes })
}

// Takes the readings and calls that come in this minute.
pub fn Damage.take_reports(edit self, network: Network, minute: Int) -> List<Event> {
  claim @narrows(old self)
  claim every event in result { not event.is_remote_work() }

  var events = @read_indicators(@readings.filter(reading => reading.due == minute), minute)
  for call in @calls.filter(call => call.due == minute) {
    if @answer(call, network) is some(event) { events.push(event) }
  }

  for poll in @polls.filter(poll => poll.due == minute) {
    silent = @readings.filter(reading => reading.fault_index == poll.fault_index)
    events.push(:polled(poll.fault_index, silent.map(reading => reading.pole)))
  }

  @calls.retain(call => call.due > minute)
  @polls.retain(poll => poll.due > minute)
  events
}

// Takes the readings that a crew can see from this corner.
pub fn Damage.read_poles_at(edit self, place: Corner, minute: Int) -> List<Event> {
  claim @narrows(old self)
  claim every event in result { not event.is_remote_work() }

  @read_indicators(@readings.filter(reading => streets.pole(reading.pole) == place), minute)
}

fn Damage.read_indicators(edit self, due: [Reading], minute: Int) -> List<Event> {
  proved require every reading in due { is_true_reading(reading, @struck) }
  claim @narrows(old self)

  var events = List<Event>()
  for reading in due { events.push(@read_indicator(reading, minute)) }
  @readings.retain(reading => not due.has(reading))
  events
}

fn Damage.read_indicator(edit self, reading: Reading, minute: Int) -> Event {
  proved require is_true_reading(reading, @struck)
  claim @narrows(old self)

  // The log says that it's flashing exactly if the fault was beyond it, and the console takes it
  // so.
  spec index = reading.fault_index
  claim result == :indicated(index, reading.pole, reading.beyond.has(@faults[index].site))
  claim @faults[index].clues.last() is some(clue)
    and clue.witness == :indicator(reading.pole)
    and clue.area == reading.beyond

  @faults[reading.fault_index].note(Clue {
    minute,
    witness: :indicator(reading.pole),
    area: reading.beyond,
    is_inside: reading.is_flagged,
  })

  :indicated(reading.fault_index, reading.pole, reading.is_flagged)
}

// Nobody calls once their lights are back on, or about damage that a crew has already found.
fn Damage.answer(edit self, call: Call, network: Network) -> Event? {
  proved require is_true_call(call, @struck)
  claim @narrows(old self)
  claim result is none or result == :called(call.fault_index, call.from, call.remark)
  claim if result is not none and call.remark == :lights_out {
    not has_power(network.closed, call.from)
  }

  if call.area() is some(area) {
    if @faults[call.fault_index].is_found() { return none }
    clue = Clue { minute: call.due, witness: :caller(call.from), area, is_inside: true }
    @faults[call.fault_index].note(clue)
  } else if network.is_live(call.from) {
    return none
  }

  :called(call.fault_index, call.from, call.remark)
}

// Has a crew look over a section, and returns the index of the fault that it finds there.
pub fn Damage.patrol(edit self, network: Network, section: Section, minute: Int) -> Int? {
  proved require @is_cut_off(network.closed, minute) and not has_power(network.closed, section)
  claim @is_cut_off(network.closed, minute)

  // It finds nothing exactly if there's nothing to find.
  claim (result is none) == not (old self).is_broken(section, minute)
  claim if result is some(index) { @faults.get(index)?.site == section }

  _ = @discover([section], minute)
  spec before = self
  for index in 0..@faults.size {
    invariant @unseen == before.unseen and @struck == before.struck
    invariant every other in index..@faults.size { identical(@faults[other], before.faults[other]) }
    invariant every other in 0..index {
      @faults[other].narrows(before.faults[other])
        and @faults[other].is_repaired() == before.faults[other].is_repaired()
        and (@faults[other].is_repaired()
          or not @faults[other].suspects.has(section)
          or @faults[other].is_found())
    }

    if @faults[index].is_repaired() or not @faults[index].suspects.has(section) { continue }
    seen = if @struck[index].site == section { some(@struck[index].cause) } else { none }
    @faults[index].note_patrol(minute, section, seen)
  }

  @found_in(section)
}

// The index of an unrepaired fault that a crew has found in this section.
pub fn Damage.found_in(self, section: Section) -> Int? {
  @faults.find_where(
    fault => fault.is_found() and not fault.is_repaired() and fault.suspects.has(section)
  )
}

// Does a minute of the repair in a section, and returns the fault's index if that finishes it.
pub fn Damage.repair(edit self, section: Section, minute: Int) -> Int? {
  claim @narrows(old self)

  index = @found_in(section) else panic("a crew stops repairing when its fault is mended")
  @faults[index].work(minute)
  if not @faults[index].is_repaired() { return none }
  @readings.retain(reading => reading.fault_index != index)
  index
}

// Whether readings may still come by radio.
pub fn Damage.is_polling(self) -> Bool { not @polls.is_empty() }

pub type Signal = flashing | clear | silent

// What an indicator has said about a fault that's still to be repaired, if anything.
pub fn Damage.signal(self, index: Int, pole: Switch) -> Signal? {
  if @faults[index].is_repaired() { return none }
  if @readings.any(it => it.fault_index == index and it.pole == pole) {
    return if @polls.any(poll => poll.fault_index == index) { none } else { :silent }
  }

  clue = try @faults[index].clues.last_where(clue => clue.witness == :indicator(pole))
  if clue.is_inside { :flashing } else { :clear }
}
