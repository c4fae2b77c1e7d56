// What an experienced operator would do next, knowing only what the console shows.
import ./crew { nearest_free }
import ./fault { Fault }
import ./order { Order, Purpose }
import ./proposals { Proposal }
import ./shift { Shift }
import ./stops
import ./streets
import ./town { Section }

// Manual switching that takes no longer than this is done before a crew goes to a fault.
const quick_job_minutes = 6

pub type Advice =
  // This crew is driving to a section that the proposal for this purpose would relight.
  | call_off(crew_index: Int, Section, Purpose)
  | run(Proposal)
  | send_crew(fault_index: Int, Section)
  | await_readings
  | await_work
  | stand_by

// Whether an order has no crew on it, and has yet to move a manual switch.
spec fn is_owed_crew(shift: Shift, order: Order) -> Bool {
  (every crew in shift.crews { not (crew.job is some(:switching(id, _)) and id == order.id) })
    and any at, step in order.steps {
      at >= order.done
        and step.switch.control == :manual
        and shift.network.closed.has(step.switch) == (step.to == :open)
    }
}

// Once no crew is in a proposal's way, remote switching and quick manual jobs come first, and then
// each fault needs a crew. Any crews that are left over can work more distant switches, or else
// help to search.
pub fn advise(shift: Shift, offered: [Proposal]) -> Advice {
  // Advice that takes a crew leaves one free for each order that will need one.
  claim if result is :send_crew(_, _) or (result is :run(offer) and offer.reach == :with_crews) {
    shift.crews.count(crew => crew.job is none) > shift.orders.count(it => is_owed_crew(shift, it))
  }

  if crew_in_the_way(shift, offered) is some(advice) { return advice }
  if shift.is_polling() { return :await_readings }
  if offered.first_where(it => it.reach == :remote_only) is some(remote) { return :run(remote) }
  if has_crew_to_spare(shift) and job_for_crew(shift, offered) is some(advice) { return advice }
  if shift.network.customers_out() > 0 { :await_work } else { :stand_by }
}

// Whether a crew would be left over once each order that will need one had been given one.
fn has_crew_to_spare(shift: Shift) -> Bool {
  claim result
    == (shift.crews.count(crew => crew.job is none)
      > shift.orders.count(it => is_owed_crew(shift, it)))

  shift.crews.count(crew => crew.is_free()) > shift.orders.count(order => awaits_crew(shift, order))
}

fn awaits_crew(shift: Shift, order: Order) -> Bool {
  claim result == is_owed_crew(shift, order)

  shift.crew_for_order(order.id) is none and order.will_need_crew(shift.network)
}

fn job_for_crew(shift: Shift, offered: [Proposal]) -> Advice? {
  worthwhile = offered.filter(it => beats_the_repair(shift, it) and not may_cost_more(shift, it))
  quick = worthwhile.filter(it => it.minutes is some(minutes) and minutes <= quick_job_minutes)
  if quick.max_by(it => it.customers()) is some(best) { return :run(best) }
  if patrol(shift, is_first_crew: true) is some(advice) { return advice }
  if worthwhile.max_by(it => it.customers()) is some(best) { return :run(best) }
  patrol(shift, is_first_crew: false)
}

// A crew tags a dark section as it arrives, and that would lock out the step that was to relight
// it.
fn crew_in_the_way(shift: Shift, offered: [Proposal]) -> Advice? {
  for index, crew in shift.crews {
    some(:heading_to(section)) = crew.job else continue
    if relighting(shift, offered, section) is some(purpose) {
      return :call_off(index, section, purpose)
    }
  }

  none
}

// The purpose of a proposal that would relight a section. A running one that's about to stop won't.
fn relighting(shift: Shift, offered: [Proposal], section: Section) -> Purpose? {
  suspects = shift.suspects()
  running: read Order? = shift.orders.first_where(
    order => order.is_proposed()
      and order.rest(shift.network, suspects).passed.relights(section)
      and stops.objection(order, shift.network, suspects) is none
  )

  running?.purpose else offered.first_where(offer => offer.plan.relights(section))?.purpose
}

// A section for a free crew to patrol. The first crew goes to a fault that has none yet.
fn patrol(shift: Shift, is_first_crew: Bool) -> Advice? {
  for index, fault in shift.faults() {
    if fault.is_repaired() or (is_first_crew and is_attended(shift, fault)) { continue }
    open = fault.suspects.filter(section => shift.crew_on(section) is none)
    section = open.min_by(section => drive_to(shift, section) else 0) else continue
    return :send_crew(index, section)
  }

  none
}

fn is_attended(shift: Shift, fault: Fault) -> Bool {
  fault.suspects.any(section => shift.crew_on(section) is not none)
}

// How long the nearest free crew would take to get to a section.
pub fn drive_to(shift: Shift, section: Section) -> Int? {
  place = streets.worksite(section)
  shift.crews[try nearest_free(shift.crews, place)].place.blocks_to(place)
}

// Whether a crew is free for this, and would finish before a repair on the same circuit does.
fn beats_the_repair(shift: Shift, proposal: Proposal) -> Bool {
  minutes = proposal.minutes else return false
  not shift.crews.any(crew => {
    section = crew.worksite() else return false
    left = shift.repair_left(section) else return false
    proposal.purpose == :restoring(section.circuit) and left <= minutes
  })
}

// Whether a hand-back would keep its borrowers dark for a crew's drive, when a repair may yet make
// it needless.
fn may_cost_more(shift: Shift, proposal: Proposal) -> Bool {
  proposal.plan.dropped_for_crews() > 0 and not shift.suspects().is_empty()
}

pub fn Advice.is_action(self) -> Bool { self is :call_off(_, _, _) | :run(_) | :send_crew(_, _) }

// Whether this calls for something that the earlier advice didn't.
pub fn Advice.is_new_action(self, earlier: Advice) -> Bool {
  if self is :run(now) and earlier is :run(before) {
    return now.plan.steps() != before.plan.steps()
  }

  @is_action() and self != earlier
}
