// One trainee's shift, played a minute at a time.
import ./crew { Crew, nearest_free, patrol_minutes, switching_minutes }
import ./damage { Damage, Signal }
import ./event { Entry, Event }
import ./fault { Fault }
import ./history { History }
import ./network { Network, Step, without_power }
import ./order { Order, Purpose }
import ./paths { depends_on, has_power }
import ./permitted { is_permitted }
import ./stops
import ./storm { Storm, Strike }
import ./streets
import ./town { Section, Switch, customers_in }

part shift_crews
part shift_orders

// The day shift takes over after this long, whatever is left.
pub const longest_shift = 720

pub type Shift {
  damage: Damage,
  pub readonly network: Network,
  pub readonly crews: List<Crew>,
  pub readonly orders: List<Order> = [],
  orders_given: Int = 0,
  // How many customers were without power in each minute so far.
  pub readonly outages: List<Int> = [],
  pub readonly log: List<Entry> = [],
}
  // A section where a crew is working is tagged, and never has power.
  claim every crew in @crews {
    every section: Section {
      if crew.is_working_in(section) {
        @network.tagged.has(section) and not has_power(@network.closed, section)
      }
    }
  }
  // No tag outlasts its crew, so the interlock never protects someone who isn't there.
  claim every section in @network.tagged {
    any crew in @crews { crew.is_working_in(section) }
  }
  // No fault has power on it, noticed or not, and nor does any section that's suspected.
  claim @damage.is_cut_off(@network.closed, @outages.size)
  // No two remote switches are ever worked in the same minute.
  claim every i, one in @log {
    every j, other in @log {
      if i != j and one.event.is_remote_work() and other.event.is_remote_work() {
        one.minute != other.minute
      }
    }
  }
  // Nothing is taken out of the log, so a turn that has been used is never given back.
  claim every method {
    old @log.size <= @log.size and @log[..old @log.size] == old @log
  }
  // Only the passing of a minute moves the tally or the clock, and nothing that the trainee does.
  claim every method except [advance] { @outages == old @outages }

// The same from the town's side: once the storm has struck a section, it's dead until it's
// repaired.
pub proof fn Shift.keeps_faults_dead(self) {
  claim every strike in @damage.storm.strikes {
    if strike.minute <= @minute() and not @damage.has_repaired(strike) {
      not has_power(@network.closed, strike.site)
    }
  }
}

pub fn Shift.new(storm: Storm) -> Shift {
  claim result.minute() == 0 and result.customer_minutes() == 0

  crews = List.filled_by(storm.crews, index => Crew { name: "Crew {index + 1}" })
  Shift { damage: Damage(storm), network: Network.normal(), crews }
}

// The storm, so that it can be faced again.
pub fn Shift.storm_faced(self) -> Storm { @damage.storm }

pub fn Shift.minute(self) -> Int { @outages.size }

pub fn Shift.customer_minutes(self) -> Int { @outages.sum() }

// The faults that the console knows of, in the order that they were noticed.
pub fn Shift.faults(self) -> [Fault] { @damage.faults }

// The sections where any unrepaired fault may be.
pub fn Shift.suspects(self) -> List<Section> {
  claim every fault in @faults() { fault.is_repaired() or result.has(fault.site) }
  claim every section: Section {
    result.has(section)
      == any fault in @faults() { not fault.is_repaired() and fault.suspects.has(section) }
  }

  claim every section in result { not has_power(@network.closed, section) }

  Section.all.filter(
    section => @faults().any(fault => not fault.is_repaired() and fault.suspects.has(section))
  )
}

pub fn Shift.is_polling(self) -> Bool { @damage.is_polling() }

pub fn Shift.signal(self, index: Int, pole: Switch) -> Signal? { @damage.signal(index, pole) }

pub fn Shift.is_restored(self) -> Bool { @damage.is_mended() and @network.customers_out() == 0 }

pub fn Shift.is_over(self) -> Bool { @is_restored() or @minute() >= longest_shift }

// All that the storm really did, which isn't told until the shift is over. It begins with the
// strike behind each fault, in the faults' order.
pub fn Shift.reveal_strikes(self) -> List<Strike>? {
  claim (result is not none) == @is_over()
  claim if result is some(strikes) {
    (every strike in @damage.storm.strikes { strikes.has(strike) })
      and every index, fault in @faults() { strikes.get(index)?.site == fault.site }
  }

  if @is_over() { @damage.strikes() } else { none }
}

// Lets a minute pass.
pub fn Shift.advance(edit self) {
  // The tally grows by exactly the customers who had no path to a source.
  claim @outages.sum() == old @outages.sum() + without_power(old @network.closed)
  claim @customer_minutes() == old @customer_minutes() + without_power(old @network.closed)

  // The clock moves by one minute, and the minutes that have gone stay as they were.
  claim @minute() == old @minute() + 1 and @outages[..@outages.size - 1] == old @outages

  @outages.push(@network.customers_out())
  minute = @outages.size
  trips = @damage.trip_breakers(edit @network, minute)
  heard = @damage.take_reports(@network, minute)
  @record_all(trips + heard)
  @work_crews()
  @work_orders()
}

spec fn Shift.is_turn_free(self) -> Bool {
  every entry in @log {
    entry.minute != @minute() or not entry.event.is_remote_work()
  }
}

fn Shift.record(edit self, take event: Event) {
  proved require not event.is_remote_work() or @is_turn_free()

  @log.push(Entry { minute: @minute(), event })
}

fn Shift.record_all(edit self, events: [Event]) {
  proved require every event in events { not event.is_remote_work() }

  minute = @minute()
  @log += events.map(event => Entry { minute, event })
}
