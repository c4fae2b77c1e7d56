// Several written orders and back-outs at once, each followed through the log.
import ./check { Check }
import ./helpers { checked, events_since, run_written }
import ./network { Step, close }
import ./search { lit, only_in }
import ./shift { Shift }
import ./town { Section, Switch, customers_in }
import ./trainee { make, play_storm, random_steps, reckless_move }

// A written order or a back-out, and what the log has shown it to do. `dark` has those it has cut
// off that are dark so far. Only a back-out has `to_undo`, the first order's moves that are left.
data Watched {
  // It's none for an order that was over at once, and so was never listed.
  id: Int?,
  may_cut: List<Section>,
  dark: List<Section> = [],
  moved: List<Step> = [],
  brought_back: List<Section> = [],
  to_undo: List<Step>? = none,
}

fn Watched.note_move(edit self, step: Step) {
  @moved.push(step)
  if edit @to_undo is some(earlier) {
    at = earlier.find_last_where(it => it.switch == step.switch and it.to != step.to)
    earlier.truncate(at else panic("a back-out moved {step.switch.label()} out of order"))
  }
}

// Replays what one move logged, and returns how many orders it stopped for their customers' sake.
fn audit_move(
  before: Shift,
  after: Shift,
  edit watched: List<Watched>,
  owner: fn(Switch) -> Int?,
) -> Int {
  var closed = copy before.network.closed, stops = 0
  has_ended = watched.map(it => it.id).filter(id => not after.orders.any(order => order.id == id))
  for event in events_since(before, after) {
    match event {
      :tripped(_, circuit, _) => closed.swap_remove(circuit.breaker)
      :closed_onto_fault(switch, was_known) => {
        expect not (was_known and watched.any(it => it.id == owner(switch)))
        closed.add(switch)
        for edit order in watched {
          if order.id == owner(switch) { order.note_move(close(switch)) }
        }
      }
      :switched(step, _) => {
        was_lit = lit(closed)
        if step.to == :open { closed.swap_remove(step.switch) } else { closed.add(step.switch) }
        is_lit = lit(closed)
        for edit order in watched {
          order.dark = only_in(order.dark, is_lit)
          if order.id != owner(step.switch) { continue }
          order.note_move(step)
          order.brought_back += only_in(is_lit, was_lit)
          order.dark += only_in(was_lit, is_lit)
          expect only_in(order.dark, order.may_cut) == []
        }
      }
      :left_dark(count, was_backing_out) => {
        at = watched.find_where(
          it => has_ended.has(it.id)
            and customers_in(it.dark) == count
            and (it.to_undo is not none) == was_backing_out
        )

        _ = watched.remove(at else panic("no order that has ended left {count} dark"))
      }
      :halted(_, :cuts_off_more(_) | :fails_to_relight(_)) => stops += 1
      else => {}
    }
  }

  expect watched.all(it => it.dark.is_empty() or not has_ended.has(it.id))
  watched.retain(it => not has_ended.has(it.id))
  for order in after.orders {
    seen = watched.first_where(it => it.id == order.id) else continue
    expect order.can_back_out() == (seen.to_undo is none and not seen.moved.is_empty())
  }

  stops
}

// Backs out of a written order, unless another order has yet to work one of the same switches.
fn audit_back_out(edit shift: Shift, edit watched: List<Watched>) {
  before = copy shift
  first = copy watched.first_where(it => it.to_undo is none and not it.moved.is_empty()) else return
  if first.moved.any(it => before.order_for(it.switch) is some(other) and other.id != first.id) {
    return
  }

  shift.back_out(first.id else panic("only listed orders are still watched"))
  id = shift.order_for(first.moved[0].switch)?.id
  watched.push(Watched { id, may_cut: first.brought_back, to_undo: first.moved })
  _ = audit_move(before, shift, edit watched, _ => id)
}

fn cut_by(check: Check) -> List<Section> {
  var was_lit = lit(check.passed.start.closed), cut = List<Section>()
  for stage in check.passed.stages {
    cut += only_in(was_lit, lit(stage.network.closed))
    was_lit = lit(stage.network.closed)
  }

  cut
}

// Plays a storm with several written orders at once. No two orders share a switch, so that the log
// shows whose each step was.
fn stops_among_orders(seed: Int) -> Int {
  var watched = List<Watched>(), stops = 0
  _ = play_storm(seed, 80, (edit shift, edit rng) => {
    before = copy shift
    if shift.orders.size < 4 and rng.chance(0.2) {
      ordered = Switch.all.filter(switch => shift.order_for(switch) is not none)
      steps = random_steps(rng.below(1_000_000), shift, except: ordered)
      last = steps.last() else return
      run_written(edit shift, steps)
      id = shift.order_for(last.switch)?.id
      watched.push(Watched { id, may_cut: cut_by(checked(before, steps)) })
      stops += audit_move(before, shift, edit watched, _ => id)
    } else {
      move = reckless_move(edit rng, shift)
      if move is :run(_) and not shift.orders.is_empty() { return }
      if move == :back_out { return audit_back_out(edit shift, edit watched) }

      make(edit shift, move)
      stops += audit_move(before, shift, edit watched, switch => before.order_for(switch)?.id)
    }
  })

  stops
}

test "however orders overlap, each moves and cuts off only what it may, and logs whom it left dark" (
  seed: u16,
) {
  set_time_limit(2m)
  _ = stops_among_orders(seed)
}

test "some of those orders have to be stopped" {
  set_time_limit(2m)
  expect List.filled_by(12, stops_among_orders).sum() >= 3
}
