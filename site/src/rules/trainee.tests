// A trainee who does things at random, for the tests that play whole shifts.
import random { Rng }
import ./helpers { run_offer, run_written }
import ./network { Step }
import ./outlook { flip }
import ./proposals { proposals }
import ./sequence { Sequence }
import ./shift { Shift }
import ./storm { Scenario }
import ./town { Section, Switch }

// Anything that a trainee can do.
pub type Move =
  | flip(Switch)
  | send(Section)
  | call_off(u8)
  | run(u8)
  | write(seed: u8)
  | cancel
  | back_out
  | wait(minutes: u8)

pub fn make(edit shift: Shift, move: Move) {
  match move {
    :flip(switch) => shift.give_order(:by_hand, [flip(shift, switch)])
    :send(section) => shift.send_crew(section) catch _ { return }
    :call_off(crew) => shift.call_off(Int(crew) % shift.crews.size)
    :run(pick) => {
      offers = proposals(shift)
      offer = offers.get(Int(pick) % max(offers.size, 1)) else return
      run_offer(edit shift, offer)
    }
    :write(seed) => {
      steps = random_steps(seed, shift)
      if not steps.is_empty() { run_written(edit shift, steps) }
    }
    :cancel => if shift.orders.first()?.id is some(id) { shift.cancel(id) }
    :back_out => if shift.orders.first_where(it => it.can_back_out())?.id is some(id) {
      shift.back_out(id)
    }
    :wait(minutes) => for _ in 0..minutes { shift.advance() }
  }
}

// Calls `play` again and again in this seed's Unforecast storm, until it has reached this minute.
pub fn play_storm(seed: Int, until: Int, play: fn(edit Shift, edit Rng)) -> Shift {
  var shift = Shift(Scenario.unforecast.storm(seed)), rng = random.new(seed)
  while shift.minute() < until { play(edit shift, edit rng) }
  shift
}

pub fn move_recklessly(edit shift: Shift, edit rng: Rng) {
  make(edit shift, reckless_move(edit rng, shift))
}

// Plays a storm recklessly, with this chance of a trial on a copy of it after each move. It returns
// how many of the trials said yes.
pub fn count_trials(
  seed: Int,
  until: Int,
  chance: F64,
  trial: fn(edit Shift, edit Rng) -> Bool,
) -> Int {
  var count = 0
  _ = play_storm(seed, until, (edit shift, edit rng) => {
    move_recklessly(edit shift, edit rng)
    if not rng.chance(chance) { return }
    var spare = copy shift
    if trial(edit spare, edit rng) { count += 1 }
  })

  count
}

// Steps that pass their check. Half are next to the dark, and a few find their switch in position.
pub fn random_steps(seed: Int, shift: Shift, except: [Switch] = []) -> List<Step> {
  var rng = random.new(seed), plan = Sequence(shift.network, shift.suspects())
  for _ in 0..rng.between(1, 9) {
    beside_dark = plan.end().dark_sections().flat_map(section => section.switches())
    choices: [Switch] = if rng.chance(0.5) { beside_dark } else { Switch.all }
    switch = rng.choice(choices) else continue
    closes = plan.end().closed.has(switch) == rng.chance(0.15)
    if not except.has(switch) {
      _ = plan.add(Step { switch, to: if closes { :closed } else { :open } })
    }
  }

  plan.steps()
}

// A move that's likely to matter. Most are next to the dark, so that sections get borrowed, and
// faults get fed from either side.
pub fn reckless_move(edit rng: Rng, shift: Shift) -> Move {
  dark = rng.choice(shift.network.dark_sections()) else Section.school_lane
  match rng.below(20) {
    0..=2 => :flip(rng.choice(dark.switches()) else panic("every section has a switch"))
    3 => :flip(Switch.all[rng.below(Switch.all.size)])
    4 | 5 => :send(dark)
    6..=8 => :run(u8(rng.below(256)))
    9 => if rng.chance(0.5) { :cancel } else { :call_off(u8(rng.below(3))) }
    10 if shift.orders.any(it => it.can_back_out()) => :back_out
    else => :wait(1)
  }
}
