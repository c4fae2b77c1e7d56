// Goes through a shift's log as an inspector would, with the storm's own record and a plain search,
// to see that each line and each clue was true.
import ../log_words { sentence }
import ./benchmark { play_on }
import ./event { Event }
import ./fault { Witness }
import ./helpers { shift_with, wait_until }
import ./network { Step, close, open }
import ./reports { indicators }
import ./search { lit, past }
import ./shift { Shift }
import ./storm { Strike }
import ./town { Circuit, Section, Switch, customers_in, districts }
import ./trainee { move_recklessly, play_storm }

fn within_earshot(from: Section) -> List<Section> {
  districts.filter(
    section => section == from
      or Switch.all.any(
        switch => (switch.near, switch.far) == (from, section)
          or (switch.near, switch.far) == (section, from)
      )
  )
}

data Finding { witness: Witness, area: Set<Section>, is_inside: Bool }

// What the log says about one fault. `closed` is how the switches stood at its latest trip, and
// `unread` has the indicators that have yet to report on that.
data Record {
  strike: Strike,
  closed: Set<Switch> = Set(),
  unread: List<Switch> = [],
  findings: List<Finding> = [],
  is_repaired: Bool = false,
}

// `tried` has what was just energized, if that's about to trip a breaker. `ever_lit` has each
// section and minute in which it had power.
data Audit {
  records: List<Record>,
  closed: Set<Switch>,
  tried: List<Section>? = none,
  ever_lit: Set<(Section, Int)> = Set(),
  sent_to: Map<Int, Section> = Map(),
}

fn Audit.is_broken(self, section: Section, minute: Int) -> Bool {
  @records.any(
    it => it.strike.site == section and it.strike.minute <= minute and not it.is_repaired
  )
}

fn Audit.take_step(edit self, step: Step) {
  expect @closed.has(step.switch) == (step.to == :open)
  if step.to == :open { @closed.swap_remove(step.switch) } else { @closed.add(step.switch) }
}

fn Audit.check_trip(edit self, index: Int, circuit: Circuit, lost: Int, minute: Int) {
  (site, fed) = (@records[index].strike.site, past(circuit.breaker, @closed))
  expect fed.has(site) and @is_broken(site, minute)
  expect lost == customers_in(fed) - customers_in(@tried else [])
  area = Set.of(@tried else fed)
  @records[index].findings.push(Finding { witness: :breaker(circuit), area, is_inside: true })
  @records[index].closed = @closed
  @records[index].unread = indicators.filter(pole => @closed.has(pole) and fed.has(pole.near))
  @take_step(open(circuit.breaker))
  @tried = none
}

fn Audit.check(edit self, event: Event, minute: Int) {
  before = lit(@closed)
  match event {
    :tripped(index, circuit, lost) => @check_trip(index, circuit, lost, minute)
    :indicated(index, pole, is_flagged) => {
      edit record = @records[index]
      area = Set.of(past(pole, record.closed))
      expect record.unread.has(pole) and is_flagged == area.has(record.strike.site)
      record.unread.retain(other => other != pole)
      record.findings.push(Finding { witness: :indicator(pole), area, is_inside: is_flagged })
    }
    :polled(index, silent) => expect @records[index].is_repaired or silent == @records[index].unread
    :called(_, from, :lights_out) => expect not before.has(from)
    :called(index, from, remark) => {
      edit record = @records[index]
      area = Set.of(if remark == :heard_bang { within_earshot(from) } else { [from] })
      expect area.has(record.strike.site)
        and (remark == :heard_bang or remark == :saw_damage(record.strike.cause))
      record.findings.push(Finding { witness: :caller(from), area, is_inside: true })
    }
    :switched(step, gain) => {
      @take_step(step)
      expect gain == customers_in(lit(@closed)) - customers_in(before)
      expect not lit(@closed).any(section => @is_broken(section, minute))
    }
    :closed_onto_fault(switch, _) => {
      @take_step(close(switch))
      @tried = lit(@closed).filter(section => not before.has(section))
    }
    :dispatched(crew, section) => @sent_to[crew] = section
    :stood_down(_, section) => expect before.has(section)
    :cleared(_, section) => expect not @is_broken(section, minute) and not before.has(section)
    :found(crew, index) => expect @sent_to[crew] == @records[index].strike.site
    :repaired(crew, index) => {
      expect @sent_to[crew] == @records[index].strike.site and not before.has(@sent_to[crew])
      @records[index].is_repaired = true
    }
    :called_off(_, _) | :sent_to_switch(_, _) | :halted(_, _) | :left_dark(_, _) => {}
  }

  if @tried is none { @note_lit(minute) }
}

fn Audit.note_lit(edit self, minute: Int) {
  for section in lit(@closed) { @ever_lit.add((section, minute)) }
}

fn audit(ended: Shift) {
  strikes = ended.reveal_strikes() else panic("only a shift that's over is audited")
  records = strikes[..ended.faults().size].map(strike => Record { strike })
  expect Set.of(records.map(it => it.strike)) == Set.of(ended.storm_faced().strikes)

  var books = Audit { records, closed: Set.of(Switch.all.filter(switch => not switch.is_tie())) }
  for minute, out in ended.outages + [0] {
    for entry in ended.log.filter(entry => entry.minute == minute) {
      books.check(entry.event, minute)
    }

    live = lit(books.closed)
    expect out == 6420 - customers_in(live)
    expect not live.any(section => books.is_broken(section, minute))
  }

  for index, fault in ended.faults() {
    reported = fault.clues.filter(clue => clue.witness is not (:power_held | :patrol(_)))
    expect reported.map(it => Finding {
      witness: it.witness,
      area: Set.of(it.area),
      is_inside: it.is_inside,
    }) == books.records[index].findings

    for clue in fault.clues.filter(clue => clue.witness == :power_held) {
      expect clue.area.all(section => books.ever_lit.has((section, clue.minute)))
    }
  }
}

test "whatever a trainee does, the log, the clues and the tally are true" (seed: u16) {
  set_time_limit(2m)
  shift = play_storm(seed, 100, move_recklessly)
  audit(play_on(shift, :veteran))
}

// A shift in which North Gate and Chapel Street are borrowed from Abbey, so that power goes the
// wrong way past Q3, and then a branch falls.
fn struck_while_borrowing(site: Section) -> Shift {
  var shift = shift_with([(10, site)])
  shift.give_order(:by_hand, [open(:q2), open(:q4), close(:t2), close(:t4)])
  wait_until(edit shift, 13)
  shift
}

fn said_of(pole: Switch, shift: Shift) -> List<Text> {
  readings = shift.log.filter(entry => entry.event is :indicated(_, read, _) and read == pole)
  readings.map(entry => sentence(shift, entry.event))
}

test "where power runs the other way past a pole, so does what's beyond it" {
  chapel = struck_while_borrowing(:chapel_street)
  expect said_of(:q3, chapel) == ["Indicator at Q3 is flashing: the fault is beyond it."]
  expect chapel.suspects() == [:chapel_street] and chapel.network.position(:ab) == :open

  // Normally it's North Gate that's beyond Q3.
  north = struck_while_borrowing(:north_gate)
  expect said_of(:q3, north) == ["Indicator at Q3 saw no fault current."]
  expect north.suspects() == [:north_gate, :orchard_lane]

  // The switch at Q2 is open, so its indicator has nothing to say.
  expect said_of(:q2, chapel) == [] and said_of(:a1, chapel).size == 1
}

test "a fault anywhere on a borrowing network is reported truly" {
  audit(play_on(struck_while_borrowing(each(districts)), :veteran))
}

test "a reading that's taken late still tells of the lines as they were at the trip" {
  var shift = shift_with([(10, :north_gate)], radio_loss: 1.0)
  shift.give_order(:by_hand, [open(:q2), open(:q4), close(:t2)])
  wait_until(edit shift, 10)

  // The crew reads Q3 when it comes to open it, and by then nothing is beyond it.
  shift.give_order(:by_hand, [open(:t2), open(:q3)])
  wait_until(edit shift, 20)
  expect said_of(:q3, shift) == ["Indicator at Q3 saw no fault current."]
  expect shift.suspects().has(:north_gate) and not shift.suspects().has(:chapel_street)
}
