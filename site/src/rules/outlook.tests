import random { Rng }
import ./helpers { shift_with, wait_until }
import ./network { close, open }
import ./town { districts }
import ./trainee { Move, make, reckless_move }

// Quarry Road is faulted, and only Slate Hill is still joined to it. T1 leads from there to Mill.
fn with_quarry_road_cut_out(others: [(Int, Section)]) -> Shift {
  var shift = shift_with([(1, Section.quarry_road)] + others)
  wait_until(edit shift, 5)
  shift.give_order(:by_hand, [open(:q2)])
  shift
}

test "a closing that was harmless when it was ordered stops if it has become a gamble" {
  var shift = with_quarry_road_cut_out([(1, :ferry_road)])
  expect outlook(shift, close(:t1)) == :no_change
  shift.give_order(:by_hand, [close(:t1)])

  // Mill comes back while the crew is on its way to T1.
  shift.give_order(:restoring(:mill), [open(:m5), close(:mb)])
  wait_until(edit shift, 30)
  expect shift.network.position(:mb) == :closed and shift.network.position(:t1) == :open
  expect shift.log.any(entry => entry.event == :halted(close(:t1), :may_be_faulted(:quarry_road)))
}

test "a crew does close onto a suspect section if the trainee was warned of it" {
  var shift = with_quarry_road_cut_out([])
  expect outlook(shift, close(:t1)) == :gamble([:quarry_road, :slate_hill], :mill)
  shift.give_order(:by_hand, [close(:t1)])
  wait_until(edit shift, 30)
  expect shift.log.any(entry => entry.event == :closed_onto_fault(:t1, true))
}

// Sends a crew to close a manual switch, wherever there's an open one, and otherwise does anything.
fn impatient_move(edit rng: Rng, shift: Shift) -> Move {
  distant = Switch.all.filter(it => it.needs_crew() and not shift.network.closed.has(it))
  if rng.chance(0.3) and rng.choice(distant) is some(switch) { return :flip(switch) }
  reckless_move(edit rng, shift)
}

test "no switch closes onto a known fault unless its order came with a warning" (seed: u16) {
  set_time_limit(2m)
  var rng = random.new(seed), warnings = Map<Switch, List<Section>>()
  var shift = shift_with(rng.sample(districts, 4).map(site => (1, site)), crews: 4, radio_loss: 0.5)
  while shift.minute() < 40 {
    move = impatient_move(edit rng, shift)
    if move is :flip(switch) and shift.order_for(switch) is none {
      warnings[switch] = if outlook(shift, flip(shift, switch)) is :gamble(named, _) {
        named
      } else {
        []
      }
    }

    logged = shift.log.size
    make(edit shift, move)
    for at in logged..shift.log.size {
      :closed_onto_fault(switch, true) = shift.log[at].event else continue
      :tripped(index, _, _) = shift.log[at + 1].event else panic("a trip follows such a closing")
      expect shift.faults()[index].suspects.any(it => warnings.get(switch)?.has(it) == true)
    }
  }
}
