// How long a plan would take if it were ordered now, and what it would save.
import ./crew { nearest_free, switching_minutes }
import ./sequence { Sequence }
import ./shift { Shift }
import ./streets
import ./town { Switch }

// A saving is counted over this many minutes from now.
pub const saving_minutes = 60

// The minutes until the last step is taken. It's none if a crew is needed and none is free.
pub fn minutes(shift: Shift, plan: Sequence) -> Int? { (try step_minutes(shift, plan)).last() }

// The customer minutes saved, against nothing changing at all. A loss is negative.
pub fn saving(shift: Shift, plan: Sequence) -> Int? {
  var saved = 0
  for index, minute in try step_minutes(shift, plan) {
    if minute < saving_minutes { saved += plan.gain(index) * (saving_minutes - minute) }
  }

  saved
}

// The switch of a plan's first step, if it would have to wait for the next minute's turn. No later
// step would, since each is due in a minute of its own.
pub fn waiting_switch(shift: Shift, plan: Sequence) -> Switch? {
  switch = (try plan.stages.first()).step.switch
  if not plan.passes_over(0) and shift.must_wait_turn(switch) { switch } else { none }
}

// The minutes until each step is taken, if the crews that are free now stay free for the plan, and
// no other order takes a turn that it needs.
fn step_minutes(shift: Shift, plan: Sequence) -> List<Int>? {
  var crews = shift.crews, found = List<Int>()
  var minute = if waiting_switch(shift, plan) is none { 0 } else { 1 }
  for index, stage in plan.stages {
    switch = stage.step.switch
    if switch.needs_crew() and not plan.passes_over(index) {
      pole = streets.pole(switch)
      edit crew = crews[try nearest_free(crews, pole)]
      minute += crew.place.blocks_to(pole) + switching_minutes
      crew.place = pole
    }

    found.push(minute)
    minute += 1
  }

  found
}
