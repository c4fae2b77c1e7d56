// Handing back a tie is the only proposal that takes anyone's power away, if only for a while.
import random
import ./advice { advise }
import ./benchmark { follow }
import ./helpers {
  advice_for, after_steps, after_trying, finish_orders, follow_until, run_written, shift_with,
  story, wait_until,
}
import ./left_out { expect_nothing_left_out }
import ./network { Network, Step, close, open }
import ./proposals { Proposal, is_compared, proposals, summaries }
import ./shift { Shift }
import ./storm { Scenario, Storm, Strike }
import ./town { districts }
import ./trainee { move_recklessly }

// Mill is lending through three ties, and has no amps left for its own Bridge Street.
fn with_mill_full(strikes: [(Int, Section)], crews: Int = 2) -> Shift {
  var shift = shift_with(strikes, crews: crews)
  lending: List<Step> = [open(:q1), close(:t1), open(:q4), close(:t4), open(:h3), close(:t7)]
  shift.give_order(:by_hand, [open(:m4)] + lending)
  wait_until(edit shift, 70)
  expect shift.orders.is_empty() and shift.network.load(:mb) == 445
  shift
}

test "a tie isn't opened once the circuit that was to take its customers back has tripped" {
  var shift = with_mill_full([(71, :north_gate)])
  shift.give_order(:handing_back, [open(:t1), close(:q1), close(:m4)])
  wait_until(edit shift, 100)
  expect shift.network.is_live(:slate_hill) and shift.orders.is_empty()
  expect shift.log.any(entry => entry.event == :halted(close(:q1), :out_of_date))
}

test "those who have been dropped get their power back, even if the rest of the order is off" {
  var shift = with_mill_full([(71, :ferry_road)])
  shift.give_order(:handing_back, [open(:t4), close(:q4), close(:m4)])
  wait_until(edit shift, 72)
  expect shift.network.feeder(:school_lane) == :quarry
}

// Takes the advice for a minute, and returns any hand-back that was on offer.
fn advise_a_minute(edit shift: Shift) -> Proposal? {
  var offered: Proposal? = none
  loop {
    offers = proposals(shift)
    offered = offers.first_where(it => it.purpose == :handing_back) else offered
    next = advise(shift, offers)
    if not next.is_action() { break }
    follow(edit shift, next)
  }

  shift.advance()
  offered
}

// The first hand-back that a veteran is offered, in the first storm from this seed on that has one.
fn a_hand_back(seed: Int) -> (Storm, Int, Proposal) {
  for later in seed..seed + 1000 {
    var shift = Shift(Scenario.unforecast.storm(later))
    while not shift.is_over() {
      if advise_a_minute(edit shift) is some(offer) {
        return (shift.storm_faced(), shift.minute(), offer)
      }
    }
  }

  panic("some storms call for a hand-back")
}

test "wherever the storm strikes, a hand-back cuts off only those whom it can bring back" (
  seed: u16,
) {
  set_time_limit(2m)
  (storm, minute, _) = a_hand_back(seed)
  var rng = random.new(seed)
  unstruck = districts.filter(section => not storm.strikes.any(it => it.site == section))
  site = rng.choice(unstruck) else panic("a storm spares some sections")
  extra = Strike { minute: minute + rng.below(8), site, cause: :limb }
  var shift = Shift(Storm { ..storm, strikes: storm.strikes + [extra] })
  while shift.minute() < minute + 40 {
    logged = shift.log.size
    _ = advise_a_minute(edit shift)
    for entry in shift.log[logged..] {
      :switched(step, gain) = entry.event else continue

      // If anything has happened since the step, the lines are no longer as it left them.
      if gain >= 0 or entry != shift.log.last() { continue }
      order = shift.orders.first_where(it => it.purpose == :handing_back)
        else panic("only a hand-back cuts anyone off, and never as its last step")
      ended = after_steps(order.steps[order.done..], from: shift.network)
      expect shift.network.after(close(step.switch)).live_sections().all(it => ended.is_live(it))
    }
  }
}

// The shift once the trainee has switched by hand, on a night with no storm.
fn after_switching(steps: [Step]) -> Shift {
  var shift = shift_with([])
  shift.give_order(:by_hand, steps)
  finish_orders(edit shift)
  shift
}

fn steps_on_offer(shift: Shift) -> List<List<Step>> { proposals(shift).map(it => it.plan.steps()) }

const abbey_lending: List<Step> = [
  open(:h4), close(:t6), open(:q4), close(:t4), open(:q2), close(:t2),
]

// Abbey has no amps left for its own Castle Green, and the last of the switching is long over.
fn with_abbey_full() -> Shift {
  var shift = after_switching([open(:a5)] + abbey_lending)
  wait_until(edit shift, 30)
  expect shift.network.dark_sections() == [:castle_green] and shift.network.load(:ab) == 445
  shift
}

test "when a circuit has lent too much to feed its own spur, a tie is handed back" {
  expect steps_on_offer(with_abbey_full()) == [[open(:t2), close(:q2), close(:a5)]]
}

test "handing back a tie takes the time that it says, and counts only those who were dark" {
  shift = with_abbey_full()

  // The crew is still at A5, so it's two remote steps and three minutes there.
  expect summaries(shift) == [(:with_crews, 220, 5)] and is_compared(shift, proposals(shift)[0])
}

test "a tie that's in nobody's way isn't handed back" {
  shift = after_switching([open(:a5), open(:q1), close(:t1)] + abbey_lending)
  expect steps_on_offer(shift) == [[open(:t2), close(:q2), close(:a5)]]
}

// Market Square is dark, since Quarry and Harbor have both lent too much to feed it.
fn with_market_square_waiting() -> Shift {
  after_switching([open(:q5), open(:m2), close(:t4), open(:a4), close(:t6)])
}

test "nobody is dropped for a crew's drive if remote switches could relight them" {
  plan = proposals(with_market_square_waiting())[0].plan
  expect plan.restored() == [:market_square]
  expect plan.stages.all(it => not it.step.switch.needs_crew() or it.network.customers_out() == 0)
  expect plan.steps() == [open(:t6), close(:a4), close(:t3)]
}

fn is_better(before: Network, after: Network) -> Bool {
  before.live_sections().all(it => after.is_live(it))
    and after.customers_out() < before.customers_out()
}

test "a hand-back drops nobody that it needn't, nor for longer than it must" (seed: u16) {
  set_time_limit(2m)
  plan = a_hand_back(seed).2.plan
  steps = plan.steps()
  expect is_better(plan.start, plan.end())
  for at, step in steps {
    before = after_steps(steps[..at], from: plan.start)

    // With any one of its ties left as it was, the rest would be no gain.
    if step.to == :open and before.load(step.switch) > 0 {
      without = after_trying(steps.filter(it => it != step), from: plan.start)
      expect not is_better(plan.start, without)
    }

    // No crew is sent to close a switch while a later, remote one could relight the dropped.
    if step.to == :open or not step.switch.needs_crew() { continue }
    dropped = plan.start.live_sections().filter(it => not before.is_live(it))
    expect not steps[at..].any(later => {
      sooner = before.after(later) catch _ { return false }
      not later.switch.needs_crew() and dropped.any(it => sooner.is_live(it))
    })
  }
}

test "a hand-back that works only remote switches isn't said to need a crew" {
  offer = proposals(with_market_square_waiting())[0]
  expect offer.plan.crew_steps() == 0 and offer.reach == :remote_only
}

test "a hand-back that would help is offered while a fault elsewhere is still to be repaired" {
  var shift = with_mill_full([(71, :castle_green)])
  wait_until(edit shift, 75)
  shift.give_order(:by_hand, [open(:a5), close(:ab)])
  wait_until(edit shift, 95)
  expect shift.network.dark_sections() == [:castle_green, :bridge_street]
  expect steps_on_offer(shift) == [[open(:t4), close(:q4), close(:m4)]]
}

// Whether opening one tie and closing one other switch would safely relight its borrowers, and
// either light someone else or leave amps for them. It tries every pair.
fn could_gain_by_one_tie(shift: Shift) -> Bool {
  (now, suspects) = (shift.network, shift.suspects())
  for tie in Switch.all.filter(it => it.is_tie() and now.closed.has(it)) {
    for home in Switch.all.filter(it => not it.is_tie() and not now.closed.has(it)) {
      if home.needs_crew() and not shift.has_free_crew() { continue }
      swapped = now.after(open(tie))
      if not swapped.is_live(home.near) { continue }
      after = swapped.after(close(home)) catch _ { continue }
      if suspects.any(it => after.is_live(it)) { continue }
      if now.live_sections().any(it => not after.is_live(it)) { continue }
      ends = Circuit.all.map(it => planner.restore(after, suspects, it, :with_crews))
      if ends.any(it => is_better(now, it.end())) { return true }
    }
  }

  false
}

test "the console has nothing to offer only if handing back a tie wouldn't help" (seed: u16) {
  set_time_limit(2m)
  var shift = Shift(Scenario.unforecast.storm(seed))
  while not shift.is_over() {
    _ = advise_a_minute(edit shift)
    if shift.minute() % 5 == 0 and shift.orders.is_empty() and proposals(shift).is_empty() {
      expect not could_gain_by_one_tie(shift)
    }
  }
}

test "while a fault is open, dropping customers for a crew's drive is left to the trainee" {
  var shift = with_mill_full([(71, :quarry_road)])
  wait_until(edit shift, 75)
  shift.give_order(:by_hand, [open(:q2), close(:t2)])
  shift.send_crew(:quarry_road)
  wait_until(edit shift, 77)
  expect steps_on_offer(shift) == [[open(:t7), close(:h3), close(:m4)]]
  expect advise(shift, proposals(shift)) == :await_work
}

test "nobody is dropped to wait for a crew while none is free" {
  var shift = with_mill_full([(71, :quarry_road)], crews: 1)
  wait_until(edit shift, 75)
  shift.give_order(:by_hand, [open(:q2), close(:t2)])
  wait_until(edit shift, 77)
  expect steps_on_offer(shift).size == 1
  shift.send_crew(:quarry_road)
  expect steps_on_offer(shift) == []
}

test "a circuit that trips during a hand-back elsewhere gets its proposals" {
  var shift = with_mill_full([(71, :priory_fields)])
  shift.give_order(:handing_back, [open(:t1), close(:q1), close(:m4)])
  wait_until(edit shift, 75)
  expect shift.orders.size == 1
  expect steps_on_offer(shift).first() == [open(:a2), close(:ab), open(:a4), close(:t6)]
}

fn coached(seed: Int, minute: Int) -> Shift {
  var shift = Shift(Scenario.unforecast.storm(seed))
  follow_until(edit shift, minute)
  shift
}

fn steps_left(shift: Shift) -> List<List<Step>> { shift.orders.map(it => it.steps[it.done..]) }

test "a remote proposal overtakes a hand-back that needs a crew, which then cuts nobody off" {
  var shift = coached(2, 51)
  expect steps_left(shift) == [[open(:m3), close(:t4)]]
  expect steps_on_offer(shift) == [[open(:m5), close(:m2)]]
  expect advice_for(shift) is :run(offer) and (offer.customers(), offer.minutes) == (720, 2)
  follow_until(edit shift, 54)
  expect shift.orders.is_empty() and not shift.crews.any(it => it.job is some(:switching(_, _)))
  follow_until(edit shift, 62)
  expect story(shift).reversed()[..3].reversed() == [
    "52 M5 opened.",
    "53 M2 closed. 720 customers are back on.",
    "54 Order stopped. “Open M3” would no longer do what it was proposed for.",
  ]
}

test "a hand-back that still has someone to bring back goes on after a remote proposal" {
  var shift = coached(355, 56)
  expect steps_left(shift) == [[close(:t7)]] and steps_on_offer(shift) == [[close(:hb)]]
  expect advice_for(shift) is :run(offer) and (offer.customers(), offer.minutes) == (340, 0)
  follow_until(edit shift, 59)
  expect story(shift).reversed()[..2].reversed()
    == ["56 HB closed. 340 customers are back on.", "59 T7 closed. 270 customers are back on."]
}

test "a repaired circuit doesn't stay dark for as long as a hand-back waits for a crew" {
  var shift = coached(2971, 106)
  expect shift.orders.map(it => it.purpose) == [:handing_back]

  // Harbor has just tripped, and has to be parted from King's Avenue on the way.
  expect steps_on_offer(shift)[0] == [close(:ab), open(:h4), close(:a4)]
  follow_until(edit shift, 110)
  expect shift.network.feeder(:kings_avenue) == :abbey
}

test "the tie that a hand-back has opened isn't offered for closing while its crew drives" {
  var shift = after_switching([open(:m4), open(:q5), close(:t3)])
  shift.advance()
  shift.give_order(:handing_back, [open(:t3), close(:q5), close(:m4)])
  expect steps_left(shift) == [[close(:q5), close(:m4)]] and steps_on_offer(shift) == []
  shift.cancel(shift.orders[0].id)
  expect steps_on_offer(shift)[0] == [close(:t3)]
}

test "a hand-back drops nobody once those whom it was for have been switched on by another order" {
  var shift = after_switching([open(:m5), open(:q1), close(:t1)])
  shift.give_order(:handing_back, [open(:t1), close(:q1), close(:m5)])
  run_written(edit shift, [close(:m5)])
  wait_until(edit shift, shift.minute() + 30)
  expect shift.log.last()?.event == :halted(open(:t1), :out_of_date)
  expect shift.network.feeder(:slate_hill) == :mill and shift.network.customers_out() == 0
}

test "a hand-back that needs a crew hides no remote restoration but one that would undo it" (
  seed: u16,
  is_coached: Bool,
) {
  set_time_limit(2m)
  (storm, minute, _) = a_hand_back(seed)
  var shift = Shift(storm), rng = random.new(seed)
  follow_until(edit shift, minute)
  while shift.minute() < minute + 30 {
    if is_coached or shift.minute() == minute {
      follow_until(edit shift, shift.minute() + 1)
    } else {
      move_recklessly(edit shift, edit rng)
    }

    expect_nothing_left_out(shift)
  }
}
