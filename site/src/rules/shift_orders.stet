// How orders are given and carried out. Each takes one step a minute, or waits for its crew or its
// turn, since the console works only one remote switch in a minute.
part of shift

// Orders some switching, and starts on it at once if it can. A new proposal replaces one for the
// same circuit.
pub fn Shift.give_order(edit self, purpose: Purpose, steps: [Step]) {
  if purpose == :by_hand and steps.any(step => @order_for(step.switch) is not none) { return }
  if purpose is :restoring(_) | :handing_back
      and @orders.first_where(order => order.purpose == purpose)?.id is some(id) {
    @end_order(id)
  }

  warned_of = if purpose == :by_hand { steps.flat_map(step => @tried_by(step)) } else { [] }
  @orders_given += 1
  history = History { had_power: @network.live_sections() }
  @orders.push(Order { id: @orders_given, purpose, steps, warned_of, history })
  @work_order(@orders_given)
}

// The suspect sections that a step would energize if it were taken now.
pub fn Shift.tried_by(self, step: Step) -> List<Section> {
  after = @network.after(step) catch _ { return [] }
  @suspects().filter(section => after.is_live(section))
}

// The trainee's Cancel, which leaves the switches as they are.
pub fn Shift.cancel(edit self, id: Int) { @end_order(id) }

// Every order ends here, whether it has finished, stopped, or been canceled or replaced. That drops
// any steps that it has left, frees its crew, and logs whom it has left dark.
fn Shift.end_order(edit self, id: Int) {
  @free_crew(id)
  if @orders.first_where(order => order.id == id) is some(order)
      and not order.left_dark.is_empty() {
    @record(:left_dark(customers_in(order.left_dark), order.purpose is :backing_out(_)))
  }

  @orders.retain(order => order.id != id)
}

// Cancels an order, and gives a new one that puts back the switches that it moved.
pub fn Shift.back_out(edit self, id: Int) {
  // The new order undoes just what the first one moved, and goes by that order's own history.
  claim before Shift.give_order(_, purpose, steps) {
    any first in old @orders {
      first.id == id
        and first.history.is_undone_by(steps)
        and purpose == :backing_out(first.history)
    }
  }

  order = copy @orders.first_where(order => order.id == id and order.can_back_out()) else return
  @cancel(id)
  @give_order(:backing_out(order.history), order.history.undoing())
}

// The order that has yet to work this switch, if any.
pub fn Shift.order_for(self, switch: Switch) -> read Order? {
  @orders.first_where(order => order.steps[order.done..].any(step => step.switch == switch))
}

pub fn Shift.crew_for_order(self, id: Int) -> Int? {
  @crews.find_where(crew => crew.job is some(:switching(order_id, _)) and order_id == id)
}

// Whether working this switch has to wait for a later minute's turn. The log keeps a turn that was
// used, whatever has become of the order that used it.
pub fn Shift.must_wait_turn(self, switch: Switch) -> Bool {
  claim result == (switch.control != :manual and not @is_turn_free())

  not switch.needs_crew()
    and @log.any(
      entry => entry.minute == @minute() and entry.event.worked_switch()?.needs_crew() == false
    )
}

// The orders are kept oldest first, so the oldest that can use this minute's turn gets it.
fn Shift.work_orders(edit self) {
  for id in @orders.map(order => order.id) { @work_order(id) }

  // The day shift is told whom a written order or a back-out has left dark.
  if @minute() < longest_shift { return }
  for order in @orders.filter(order => order.may_leave_dark()) { @end_order(order.id) }
}

// An order's work for one minute. Nothing but its own end moves it in the list.
fn Shift.work_order(edit self, id: Int) {
  at = @orders.find_where(order => order.id == id) else return
  if stops.objection(@orders[at], @network, @suspects()) is some((step, objection)) {
    @record(:halted(step, objection))
    return @end_order(id)
  }

  if @orders[at].next_step() is some(step) { @try_step(at, step) }
  if @orders[at].next_step() is none { @end_order(id) }
}

// Takes an order's next step unless that has to wait. A switch that's in position is passed over.
fn Shift.try_step(edit self, at: Int, step: Step) {
  proved require @orders.get(at)?.next_step() == step
    and is_permitted(step, @orders[at], @network, @suspects())

  if @network.position(step.switch) != step.to {
    if not @get_ready(at, step.switch) { return }
    @operate(at, step)
  }

  @free_crew(@orders[at].id)
  @orders[at].done += 1
  @orders[at].is_waiting_turn = false
}

// Has an order ask for what a switch needs, a crew or the turn, and says whether it can go ahead.
fn Shift.get_ready(edit self, at: Int, switch: Switch) -> Bool {
  if switch.needs_crew() { return @has_crew_ready(@orders[at].id, switch) }
  @orders[at].is_waiting_turn = @must_wait_turn(switch)
  not @orders[at].is_waiting_turn
}

// Sends a crew to the switch if none has been sent, and says whether it has finished there.
fn Shift.has_crew_ready(edit self, id: Int, switch: Switch) -> Bool {
  if @crew_for_order(id) is some(index) {
    return @crews[index].minutes_on_site >= switching_minutes
  }

  index = nearest_free(@crews, streets.pole(switch)) else return false
  @crews[index].assign(:switching(id, switch))
  @record(:sent_to_switch(index, switch))
  false
}

fn Shift.free_crew(edit self, id: Int) {
  if @crew_for_order(id) is some(index) { @crews[index].assign(none) }
}

// Moves the switch of an order's next step, and logs what came of it.
fn Shift.operate(edit self, at: Int, step: Step) {
  spec order = old @orders[at]
  proved require step.switch.control == :manual or @is_turn_free()

  // An order works only its next step, and only if that really moves the switch.
  proved require order.steps.get(order.done) == step
    and @network.closed.has(step.switch) == (step.to == :open)
  proved require is_permitted(step, order, @network, @suspects())

  // A hand-back opens a switch only on the way to bringing back someone who's dark.
  proved require if order.purpose == :handing_back and step.to == :open {
    any section: Section {
      not has_power(@network.closed, section) and order.would_light(@network, section)
    }
  }

  // A back-out takes power from nobody who had it when the first order began, unless the steps that
  // it has left would bring them back.
  proved require if order.purpose is :backing_out(first) and step.to == :open {
    every section in first.had_power {
      if depends_on(@network.closed, section, step.switch) { order.would_light(@network, section) }
    }
  }

  // A back-out's step takes power from nobody but those whom the first order brought back.
  claim before Damage.trip_breakers(_, switched, _, _) {
    if order.purpose is :backing_out(first) {
      every section: Section {
        first.brought_back.has(section)
          or has_power(switched.closed, section)
          or not has_power(old @network.closed, section)
      }
    }
  }

  // Only a switch that's worked by hand puts power on a suspect, even for the instant before a
  // trip.
  claim before Damage.trip_breakers(_, switched, _, _) {
    order.purpose == :by_hand or every fault in old @faults() {
      fault.is_repaired()
        or every section in fault.suspects { not has_power(switched.closed, section) }
    }
  }

  (minute, known) = (@minute(), @faults().size)
  (was_dark, were_out) = (@network.dark_sections(), @network.customers_out())
  after = @network.after(step) catch _ { panic("an order is checked before each step") }
  proof permitted.is_harmless(step, order, @network, after, @suspects())
  @network = after

  gain = were_out - @network.customers_out()
  lost = @network.dark_sections().filter(section => not was_dark.has(section))
  trips = @damage.trip_breakers(edit @network, minute, was_dark: was_dark)
  @record(match trips.first() {
    some(:tripped(index, _, _)) => :closed_onto_fault(step.switch, index < known)
    else => :switched(step, gain)
  })

  @record_all(trips)
  @note_move(at, step, lost, was_dark.filter(section => @network.is_live(section)))
}

// Notes what an order's step has done, and has every order forget those who have power again.
fn Shift.note_move(edit self, at: Int, step: Step, lost: [Section], gained: [Section]) {
  edit mover = @orders[at]
  mover.history.moved.push(step)
  mover.history.brought_back.extend(gained)
  if mover.may_leave_dark() { mover.left_dark.extend(lost) }
  for edit order in @orders {
    order.left_dark.retain(section => not @network.is_live(section))
  }
}
