import ./network { Step, close, open }
import ./storm { Scenario }
import ./town { Circuit, Section, Switch }

test "the first squall's tallies are what they come to by hand" {
  storm = Scenario.squall.storm(0)

  // The trip is at 3. Power comes back to 470 at 7, 600 at 9, 180 at 18, and 340 at 74.
  expect play(storm, :veteran).customer_minutes() == 470 * 4 + 600 * 6 + 180 * 15 + 340 * 71
  expect play(storm, :repairs_only).customer_minutes() == 1590 * 71
}

test "the veteran does better than repairs alone in each scenario" {
  for scenario in Scenario.all {
    (veteran, plain) = (play(scenario.storm(1), :veteran), play(scenario.storm(1), :repairs_only))
    expect veteran.is_restored() and plain.is_restored()
    expect veteran.customer_minutes() < plain.customer_minutes()
  }
}

test "stars go by how near the tally is to the veteran's" {
  shift = play(Scenario.squall.storm(0), :veteran)
  expect [29_382, 29_381, 21_547, 21_546].map(tally => stars(shift, tally)) == [3, 2, 2, 1]
  expect stars(Shift(Scenario.squall.storm(0)), 1000) == 0
}

// Anything that a trainee can do.
type Move = flip(Switch) | send(Section) | call_off(u8) | run(u8) | cancel | wait(u8)

fn make(edit shift: Shift, move: Move) {
  match move {
    :flip(switch) => shift.give_order(:by_hand, [
      if shift.network.closed.has(switch) { open(switch) } else { close(switch) },
    ])
    :send(section) => shift.send_crew(section) catch _ { return }
    :call_off(crew) => shift.call_off(Int(crew) % shift.crews.size)
    :run(pick) => if proposals(shift).get(Int(pick) % 2) is some(offer) {
      follow(edit shift, :run(offer))
    }
    :cancel => if shift.orders.first()?.id is some(id) { shift.cancel(id) }
    :wait(minutes) => for _ in 0..minutes % 16 {
      shift.advance()
      expect_sound(shift)
    }
  }
}

// A second opinion on who has power, which shares no code with the network's.
fn reached_from(section: Section, closed: Set<Switch>) -> List<Section> {
  var reached: List<Section> = [section], at = 0
  while at < reached.size {
    for switch in closed {
      if switch.near == reached[at] and not reached.has(switch.far) { reached.push(switch.far) }
      if switch.far == reached[at] and not reached.has(switch.near) { reached.push(switch.near) }
    }

    at += 1
  }

  reached
}

fn expect_sound(shift: Shift) {
  live = Circuit.all.flat_map(circuit => reached_from(circuit.source, shift.network.closed))
  expect live.sorted_by(section => Int(section)) == shift.network.live_sections()
  expect shift.network.tagged == Set.of(shift.crews.filter_map(crew => crew.worksite()))
  expect not shift.suspects().any(section => live.has(section))
}

test "whatever a trainee does, no known fault is left live, and the advice can still end the storm" (
  seed: u8,
  moves: List<Move>,
) {
  set_time_limit(2m)
  var shift = Shift(Scenario.unforecast.storm(seed))
  for move in moves.first_items(30) {
    make(edit shift, move)
    expect_sound(shift)
  }

  ended = play_on(shift, :veteran)
  expect ended.is_restored() and ended.faults.size == 5
}
