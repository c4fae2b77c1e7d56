// The console must go only by its clues. So these play two different storms side by side, and for
// as long as their logs read the same, so must everything else that the console says.
import random
import ../log_words
import ../words
import ./advice { Advice, advise }
import ./fault { Cause }
import ./helpers { checked, shift_with, wait_until }
import ./outlook { flip, outlook }
import ./proposals { proposals }
import ./shift { Shift }
import ./storm { Scenario, Storm, Strike }
import ./timing
import ./town { Section, Switch, districts }
import ./trainee { make, random_steps, reckless_move }

fn log_of(shift: Shift) -> List<Text> {
  shift.log.map(entry => "{entry.minute} {log_words.sentence(shift, entry.event)}")
}

fn expect_same_console(one: Shift, other: Shift) {
  (offers, other_offers) = (proposals(one), proposals(other))
  expect offers == other_offers
  expect advise(one, offers) == advise(other, other_offers)
  expect one.suspects() == other.suspects() and one.is_polling() == other.is_polling()
  expect one.crews.map(it => words.activity(one, it))
    == other.crews.map(it => words.activity(other, it))
  expect districts.map(it => one.repair_left(it)) == districts.map(it => other.repair_left(it))
  expect one.faults().map(it => (it.suspects, it.cause))
    == other.faults().map(it => (it.suspects, it.cause))
  for index in 0..one.faults().size {
    expect Switch.all.map(it => one.signal(index, it))
      == Switch.all.map(it => other.signal(index, it))
  }

  expect one.reveal_strikes() is none or one.is_over()

  for switch in Switch.all.filter(switch => not one.network.closed.has(switch)) {
    expect outlook(one, flip(one, switch)) == outlook(other, flip(other, switch))
  }

  // A preview draws one of the check's stages.
  steps = (offers.last()?.plan.steps() else []) + random_steps(one.minute(), one)
  (check, other_check) = (checked(one, steps), checked(other, steps))
  expect check == other_check
  expect timing.minutes(one, check.passed) == timing.minutes(other, other_check.passed)
  expect timing.saving(one, check.passed) == timing.saving(other, other_check.passed)
}

test "two faults that the readings can't tell apart get the same proposals and advice" {
  var one = shift_with([(1, :school_lane)]), other = shift_with([(1, :market_square)])

  // In between, the same readings come in a different order.
  for minute in [1, 4] {
    wait_until(edit one, minute)
    wait_until(edit other, minute)
    expect_same_console(one, other)
  }

  expect one.suspects() == [:school_lane, :market_square] and not proposals(one).is_empty()
}

test "a strike on a dead line, or one that's still to come, changes nothing on the console" {
  hidden = each(Section.ferry_road, :station_road, :bridge_street)
  var one = shift_with([(1, :mill_lane)])
  var other = shift_with([(1, :mill_lane), (2, hidden), (31, :old_town)])
  for minute in 1..=30 {
    wait_until(edit one, minute)
    wait_until(edit other, minute)
    expect_same_console(one, other)
  }

  expect proposals(other).last()?.plan.end().is_live(hidden) == true
}

test "whatever the trainee does, storms with the same log have the same console" (
  seed: u16,
  changed: u8,
  cause: Cause,
) {
  set_time_limit(2m)
  storm = Storm { ..Scenario.unforecast.storm(seed), radio_loss: 1.0 }
  var rng = random.new(seed), strikes = copy storm.strikes

  // One strike lands elsewhere on its circuit with another cause, and those after it never come.
  strikes.truncate(Int(changed) % 3 + 1)
  last = strikes.pop() else panic("a storm has strikes")
  unstruck = districts.filter(section => not strikes.any(it => it.site == section))
  site = rng.choice(unstruck.filter(it => it.circuit == last.site.circuit)) else last.site
  strikes.push(Strike { ..last, site, cause })

  var one = Shift(storm), other = Shift(Storm { ..storm, strikes })
  while log_of(one) == log_of(other) and one.minute() < 150 {
    expect one.faults().map(it => it.clues) == other.faults().map(it => it.clues)
    if one.minute() >= last.minute - 1 { expect_same_console(one, other) }
    move = reckless_move(edit rng, one)
    make(edit one, move)
    make(edit other, move)
  }
}

test "where a fault really was is told only once the shift is over" {
  var shift = shift_with([(1, :school_lane)], radio_loss: 1.0)
  wait_until(edit shift, 719)
  expect shift.reveal_strikes() is none and shift.faults()[0].cause is none
  shift.advance()
  expect shift.reveal_strikes() == [Strike { minute: 1, site: :school_lane, cause: :limb }]
}
