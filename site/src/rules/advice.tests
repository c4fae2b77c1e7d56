import ./benchmark { follow, play }
import ./event { Event }
import ./helpers {
  advice_for, events_since, follow_until, run_offer, run_written, shift_with, story, wait_until,
}
import ./network { Step, close, open }
import ./proposals { proposals }
import ./storm { Scenario }
import ./trainee { make, play_storm, reckless_move }

test "a crew works a switch that's beside it before it drives off to another fault" {
  var shift = shift_with([(1, :bridge_street), (20, :cliff_walk)], crews: 1)
  wait_until(edit shift, 1)
  shift.give_order(:by_hand, [open(:m4)])
  wait_until(edit shift, 6)
  shift.give_order(:by_hand, [close(:mb)])
  shift.send_crew(:bridge_street)
  wait_until(edit shift, 23)
  follow(edit shift, advice_for(shift))
  wait_until(edit shift, 45)

  // The repair has just ended, a block from M4.
  expect advice_for(shift) is :run(offer) and offer.plan.steps() == [close(:m4)]
  follow(edit shift, advice_for(shift))
  wait_until(edit shift, 49)
  expect advice_for(shift) is :send_crew(1, _)
}

test "no crew is sent to switch round a fault whose repair will be over first" {
  var shift = shift_with([(1, :chapel_street)])
  wait_until(edit shift, 4)
  follow(edit shift, advice_for(shift))
  shift.send_crew(:chapel_street)

  // The switching takes 9 minutes, and the repair ends at 47.
  wait_until(edit shift, 37)
  expect advice_for(shift) is :run(_)
  shift.advance()
  expect advice_for(shift) == :await_work
}

fn great_storm_at_eleven() -> Shift {
  var shift = Shift(Scenario.great_storm.storm(0))
  follow_until(edit shift, 11)
  expect shift.crews.map(it => it.job)
    == [:heading_to(:kings_avenue), :heading_to(:castle_green), :heading_to(:priory_fields)]
  shift
}

test "crews are called off the sections that a proposal would relight, before it's run" {
  var shift = great_storm_at_eleven()
  logged = shift.log.size
  follow_until(edit shift, 12)
  expect shift.log[logged..].map(it => it.event)[..3]
    == [:called_off(0, :kings_avenue), :called_off(1, :castle_green), :switched(open(:a4), 0)]
  expect shift.crews[2].section() == :priory_fields
  expect story(shift).last() == "12 T6 closed. 630 customers are back on."
}

test "nobody is called off unless the trainee chooses it" {
  var shift = great_storm_at_eleven()
  shift.give_order(:restoring(:abbey), [open(:a4), close(:t6)])
  shift.advance()
  expect story(shift).last()
    == "12 Order stopped. “Close T6” would energize King's Avenue, where a crew is working."
}

// Calls `visit` with each piece of advice in a storm. The trainee takes it or not at random, so
// that the coach has to deal with crews and orders that it never asked for.
fn in_a_half_coached_shift(seed: Int, visit: fn(Shift, Advice)) {
  _ = play_storm(seed, 100, (edit shift, edit rng) => {
    next = advice_for(shift)
    visit(shift, next)
    if next.is_action() and rng.chance(0.5) {
      follow(edit shift, next)
    } else {
      move = if rng.chance(0.05) {
        :write(u8(rng.below(256)))
      } else {
        reckless_move(edit rng, shift)
      }

      make(edit shift, move)
    }
  })
}

// The sections that any of these steps would turn on.
fn relit_by(steps: [Step], shift: Shift) -> List<Section> {
  var network = copy shift.network, relit = List<Section>()
  for step in steps {
    was_dark = network.dark_sections()
    network = network.after(step) catch _ { break }
    turned_on = was_dark.filter(section => network.is_live(section))
    if turned_on.any(section => shift.suspects().has(section)) { break }
    relit += turned_on
  }

  relit
}

// The crews that are driving to a section which a proposal, offered or running, would relight.
fn crews_in_the_way(shift: Shift) -> List<Text> {
  running = shift.orders.filter(
    order => order.purpose is :restoring(_) | :handing_back
      and stops.objection(order, shift.network, shift.suspects()) is none
  )

  plans =
    proposals(shift).map(it => it.plan.steps()) + running.map(it => it.steps[it.done..].list())
  relit = plans.flat_map(steps => relit_by(steps, shift))
  shift.crews.filter(it => it.job is some(:heading_to(to)) and relit.has(to)).map(it => it.name)
}

test "the coach's first move is to call off a crew exactly if it's in a proposal's way" (
  seed: u16,
) {
  set_time_limit(2m)
  in_a_half_coached_shift(seed, (shift, next) => {
    var after = copy shift
    follow(edit after, next)
    stopped = events_since(shift, after).filter_map(event => match event {
      :called_off(index, _) => some(shift.crews[index].name)
      else => none
    })

    expect stopped == crews_in_the_way(shift).first_items(1)
  })
}

test "no order that the coach advises is stopped by a crew that the coach sent" (seed: u16) {
  set_time_limit(2m)
  ended = play(Scenario.unforecast.storm(seed), :veteran)
  expect not ended.log.any(entry => entry.event is :halted(_, :unsafe(:endangers_crew(_))))
}

// Gale warning at 18:06, just after the trainee has run "730 back in 12 min".
fn gale_with_an_order() -> Shift {
  var shift = Shift(Scenario.gale.storm(0))
  wait_until(edit shift, 6)
  offer = copy proposals(shift).first_where(it => (it.customers(), it.minutes) == (730, 12))
    else panic("Harbor has that proposal")
  run_offer(edit shift, offer)
  shift
}

fn crews_sent(shift: Shift) -> List<(Int, Event)> {
  sent = shift.log.filter(entry => entry.event is :dispatched(_, _) | :sent_to_switch(_, _))
  sent.map(entry => (entry.minute, entry.event))
}

test "the coach leaves a crew free for an order that's about to need it" {
  var shift = gale_with_an_order()
  follow_until(edit shift, 18)
  expect crews_sent(shift)[..2] == [(6, :dispatched(0, :rope_walk)), (8, :sent_to_switch(1, :h5))]
  expect story(shift).last() == "18 T3 closed. 390 customers are back on."
}

test "the trainee may still send that crew, and then the order waits" {
  var shift = gale_with_an_order()
  follow(edit shift, advice_for(shift))
  shift.send_crew(:the_strand)
  expect crews_sent(shift).last() == (6, :dispatched(1, :the_strand))
  wait_until(edit shift, 26)
  expect story(shift).last() == "26 T3 closed. 390 customers are back on."
}

// The orders that were at the same manual step a minute ago, and still have no crew for it.
fn stuck_orders(before: Shift, now: Shift) -> List<Int> {
  waiting = now.orders.filter(
    order => order.next_step()?.switch.needs_crew() == true
      and now.crew_for_order(order.id) is none
      and before.orders.any(it => (it.id, it.done) == (order.id, order.done))
  )

  waiting.map(order => order.id)
}

test "no order waits for a free crew if it had one to begin with, and the coach has the rest" (
  seed: u16,
) {
  set_time_limit(2m)
  _ = play_storm(seed, 150, (edit shift, edit rng) => {
    // Now and then it's the trainee who runs something, with nothing else under way.
    if shift.orders.is_empty() and shift.has_free_crew() and rng.chance(0.1) {
      pick = u8(rng.below(256))
      make(edit shift, if rng.chance(0.5) { :write(pick) } else { :run(pick) })
    }

    before = copy shift
    follow_until(edit shift, shift.minute() + 1)
    expect stuck_orders(before, shift) == []
  })
}

test "a crew is kept for each order that will need one, and none for a step that won't" {
  var shift = shift_with([(1, :chapel_street)], crews: 2)
  wait_until(edit shift, 4)
  follow(edit shift, advice_for(shift))
  run_written(edit shift, [open(:a4), close(:a1)])
  run_written(edit shift, [open(:m5), open(:m4)])
  expect advice_for(shift) == :send_crew(0, :chapel_street)
  run_written(edit shift, [open(:h4), open(:h1), open(:h5)])
  expect advice_for(shift) == :await_work and shift.crews.all(crew => crew.is_free())
}
