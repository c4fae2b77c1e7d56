// One trainee's shift, played a minute at a time.
import random
import ./crew { Crew, nearest_free, patrol_minutes, switching_minutes }
import ./event { Entry, Event }
import ./fault { Fault }
import ./network { Network, Step, open, without_power }
import ./order { Order, Purpose, take_step }
import ./paths { has_power }
import ./reports { Call, Reading }
import ./storm { Storm, Strike }
import ./streets
import ./town { Section, Switch, customers_in }

part shift_crews
part shift_faults
part shift_orders

// The day shift takes over after this long, whatever is left.
pub const longest_shift = 720

pub type Shift {
  pub readonly storm: Storm,
  pub readonly network: Network,
  pub readonly crews: List<Crew>,
  pub readonly orders: List<Order> = [],
  orders_given: Int = 0,
  // How many customers were without power in each minute so far.
  pub readonly outages: List<Int> = [],
  pub readonly faults: List<Fault> = [],
  pub readonly log: List<Entry> = [],
  // The strikes that are still to come, or that hit a dead line and haven't been noticed.
  unseen: List<Strike>,
  // The readings and calls that haven't reached the console yet.
  readings: List<Reading> = [],
  calls: List<Call> = [],
  polls: List<Poll> = [],
}
  // A section where a crew is working is tagged, and never has power.
  claim every crew in @crews {
    every section: Section {
      if crew.is_working_in(section) {
        @network.tagged.has(section) and not has_power(@network.closed, section)
      }
    }
  }
  // No tag outlasts its crew, so the interlock never protects someone who isn't there.
  claim every section in @network.tagged {
    any crew in @crews { crew.is_working_in(section) }
  }
  // Only the passing of a minute moves the tally or the clock, and nothing that the trainee does.
  claim every method except [advance] { @outages == old @outages }

pub fn Shift.new(storm: Storm) -> Shift {
  claim result.minute() == 0 and result.customer_minutes() == 0

  crews = List.filled_by(storm.crews, index => Crew { name: "Crew {index + 1}" })
  Shift { storm, network: Network.normal(), crews, unseen: storm.strikes }
}

pub fn Shift.minute(self) -> Int { @outages.size }

pub fn Shift.customer_minutes(self) -> Int { @outages.sum() }

pub fn Shift.is_restored(self) -> Bool {
  @unseen.is_empty() and @faults.all(fault => fault.is_repaired()) and @network.customers_out() == 0
}

pub fn Shift.is_over(self) -> Bool { @is_restored() or @minute() >= longest_shift }

// Lets a minute pass.
pub fn Shift.advance(edit self) {
  // The tally grows by exactly the customers who had no path to a source.
  claim @outages.sum() == old @outages.sum() + without_power(old @network.closed)
  claim @customer_minutes() == old @customer_minutes() + without_power(old @network.closed)

  // The clock moves by one minute, and the minutes that have gone stay as they were.
  claim @minute() == old @minute() + 1 and @outages[..@outages.size - 1] == old @outages

  @outages.push(@network.customers_out())
  @trip_breakers()
  @take_reports()
  @work_crews()
  @work_orders()
}

fn Shift.record(edit self, take event: Event) { @log.push(Entry { minute: @minute(), event }) }
