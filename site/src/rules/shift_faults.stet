// How faults trip breakers, and how word of them reaches the console.
part of shift

// The minute by which a trip's readings are all in.
data Poll { fault_index: Int, due: Int }

// The sections where any unrepaired fault may be.
pub fn Shift.suspects(self) -> List<Section> {
  claim every fault in @faults { fault.is_repaired() or result.has(fault.site) }

  Section.all.filter(
    section => @faults.any(fault => not fault.is_repaired() and fault.suspects.has(section))
  )
}

// Whether readings may still come by radio.
pub fn Shift.is_polling(self) -> Bool { not @polls.is_empty() }

// Opens the breaker of each circuit that's feeding a fault. `was_dark` is given if a switch has
// just been worked, and has the sections that had no power before that.
fn Shift.trip_breakers(edit self, was_dark: [Section] = []) {
  while @notice_live_fault() is some(index) { @trip(index, was_dark) }

  (minute, live) = (@minute(), @network.live_sections())
  for edit fault in @faults {
    if not fault.is_repaired() { fault.rule_out_live(minute, live) }
  }
}

// The index of a fault that has power on it. If it's a new one, it's added to the list.
fn Shift.notice_live_fault(edit self) -> Int? {
  known = @faults.find_where(fault => not fault.is_repaired() and @network.is_live(fault.site))
  if known is not none { return known }
  @discover(@network.live_sections())
}

// Adds the first strike that has hit any of these sections unnoticed, and returns its fault's
// index.
fn Shift.discover(edit self, sections: [Section]) -> Int? {
  at = try @unseen.find_where(strike => strike.minute <= @minute() and sections.has(strike.site))
  strike = @unseen.remove(at)
  @faults.push(Fault(strike.site, strike.cause))
  @faults.size - 1
}

fn Shift.trip(edit self, index: Int, was_dark: [Section]) {
  site = @faults[index].site
  circuit = @network.feeder(site) else panic("only a live fault trips a breaker")
  fed = @network.beyond(circuit.breaker)
  @send_reports(index, circuit.breaker)
  @network = @network.after(open(circuit.breaker)) catch _ {
    panic("opening a switch is always safe")
  }

  // If closing a switch set it off, the fault is in what that energized, and nobody there lost
  // power.
  tried = fed.filter(section => was_dark.has(section))
  @faults[index].observe(@minute(), :breaker(circuit), if tried.is_empty() { fed } else { tried })
  @record(:tripped(index, circuit, customers_in(fed) - customers_in(tried)))
}

// Each site has its own random numbers, so what's reported doesn't depend on what came before.
fn Shift.send_reports(edit self, index: Int, breaker: Switch) {
  (site, minute) = (@faults[index].site, @minute())
  var rng = random.stream(@storm.seed, Int(site))
  if @faults[index].clues.is_empty() {
    @calls += reports.calls(edit rng, @network.beyond(breaker), site, index, minute)
  }

  @readings.retain(reading => reading.fault_index != index)
  @readings += reports.readings(edit rng, @network, breaker, index, minute, @storm.radio_loss)
  @polls.retain(poll => poll.fault_index != index)
  @polls.push(Poll { fault_index: index, due: minute + reports.radio_minutes })
}

fn Shift.take_reports(edit self) {
  minute = @minute()
  @read_indicators(@readings.filter(reading => reading.due == minute))
  for call in @calls.filter(call => call.due == minute) { @answer(call) }
  for poll in @polls.filter(poll => poll.due == minute) {
    silent = @readings.filter(reading => reading.fault_index == poll.fault_index)
    @record(:polled(poll.fault_index, silent.map(reading => reading.pole)))
  }

  @calls.retain(call => call.due > minute)
  @polls.retain(poll => poll.due > minute)
}

fn Shift.read_indicators(edit self, due: [Reading]) {
  for reading in due {
    is_flagged =
      @faults[reading.fault_index].observe(@minute(), :indicator(reading.pole), reading.beyond)
    @record(:indicated(reading.fault_index, reading.pole, is_flagged))
  }

  @readings.retain(reading => not due.has(reading))
}

// Nobody calls once their lights are back on, or about damage that a crew has already found.
fn Shift.answer(edit self, call: Call) {
  if call.area() is some(area) {
    if @faults[call.fault_index].is_found() { return }
    @faults[call.fault_index].observe(@minute(), :caller(call.from), area)
  } else if @network.is_live(call.from) {
    return
  }

  @record(:called(call.fault_index, call.from, call.remark))
}

pub type Signal = flashing | clear | silent

// What an indicator has said about a fault that's still to be repaired, if anything.
pub fn Shift.signal(self, index: Int, pole: Switch) -> Signal? {
  if @faults[index].is_repaired() { return none }
  if @readings.any(it => it.fault_index == index and it.pole == pole) {
    return if @polls.any(poll => poll.fault_index == index) { none } else { :silent }
  }

  clue = try @faults[index].clues.last_where(clue => clue.witness == :indicator(pole))
  if clue.is_inside { :flashing } else { :clear }
}
