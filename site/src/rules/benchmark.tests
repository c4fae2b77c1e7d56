import ./search { reached_from }
import ./storm { Scenario }
import ./town { Circuit }
import ./trainee { Move, make }

test "the first squall's tallies are what they come to by hand" {
  storm = Scenario.squall.storm(0)

  // The trip is at 3. Power comes back to 470 at 7, 600 at 9, 180 at 18, and 340 at 74.
  expect play(storm, :veteran).customer_minutes() == 470 * 4 + 600 * 6 + 180 * 15 + 340 * 71
  expect play(storm, :repairs_only).customer_minutes() == 1590 * 71
}

test "the veteran does better than repairs alone in each scenario" {
  for scenario in Scenario.all {
    (veteran, plain) = (play(scenario.storm(1), :veteran), play(scenario.storm(1), :repairs_only))
    expect veteran.is_restored() and plain.is_restored()
    expect veteran.customer_minutes() < plain.customer_minutes()
  }
}

test "stars go by how near the tally is to the veteran's" {
  shift = play(Scenario.squall.storm(0), :veteran)
  expect [29_382, 29_381, 21_547, 21_546].map(tally => stars(shift, tally)) == [3, 2, 2, 1]
  expect stars(Shift(Scenario.squall.storm(0)), 1000) == 0
}

fn expect_sound(shift: Shift) {
  live = Circuit.all.flat_map(circuit => reached_from(circuit.source, shift.network.closed))
  expect live.sorted_by(section => Int(section)) == shift.network.live_sections()
  expect shift.network.tagged == Set.of(shift.crews.filter_map(crew => crew.worksite()))
  expect not shift.suspects().any(section => live.has(section))
}

// A generated wait is cut to under 16 minutes, and split up so that each of them is checked.
fn by_the_minute(move: Move) -> List<Move> {
  if move is :wait(minutes) { List.filled(minutes % 16, Move.wait(1)) } else { [move] }
}

test "whatever a trainee does, no known fault is left live, and the advice can still end the storm" (
  seed: u8,
  moves: List<Move>,
) {
  set_time_limit(2m)
  var shift = Shift(Scenario.unforecast.storm(seed))
  for move in moves.first_items(30).flat_map(by_the_minute) {
    make(edit shift, move)
    expect_sound(shift)
  }

  ended = play_on(shift, :veteran)
  expect ended.is_restored() and ended.faults().size == 5
}

// Plays to the end as a trainee does who takes the advice in every minute.
fn taking_all_advice(take shift: Shift) -> Shift {
  loop {
    next = advise(shift, proposals(shift))
    if next.is_action() {
      follow(edit shift, next)
    } else if shift.is_over() {
      return shift
    } else {
      shift.advance()
    }
  }
}

test "the veteran takes advice that comes in a minute when nothing is logged" {
  storm = Scenario.unforecast.storm(1060)
  expect play(storm, :veteran).customer_minutes()
    == taking_all_advice(Shift(storm)).customer_minutes()
}

test "the other two forecast storms keep their tallies" {
  (scenario, tallies) =
    each((Scenario.gale, [221_820, 402_990]), (Scenario.great_storm, [444_370, 743_310]))
  expect Operator.all.map(it => play(scenario.storm(0), it).customer_minutes()) == tallies
}
