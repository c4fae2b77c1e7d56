// How the console puts things.
import ./rules/crew { Crew, patrol_minutes }
import ./rules/hazard { Hazard }
import ./rules/network { Step }
import ./rules/order { Purpose }
import ./rules/sequence { Sequence }
import ./rules/shift { Shift }
import ./rules/stops { Objection }
import ./rules/town { Section, Switch }

// A shift starts at six in the evening.
pub fn clock(minute: Int) -> Text {
  "{((18 + minute / 60) % 24).zero_pad(2)}:{(minute % 60).zero_pad(2)}"
}

pub fn customers(count: Int) -> Text { "{count.with_commas()} customers" }

// The items as they're said, as in "A, B and C".
pub fn listed(items: [Text], conjunction: Str = "and") -> Text {
  last = items.last() else return ""
  if items.size == 1 { last } else { "{items[..items.size - 1].join(", ")} {conjunction} {last}" }
}

pub fn sections(named: [Section]) -> Text { listed(named.map(section => "{section.label}")) }

pub fn fault_name(index: Int) -> Text { "Fault {index + 1}" }

pub fn switch_name(switch: Switch) -> Text {
  kind = match switch.control {
    :breaker => "Breaker"
    else => if switch.is_tie() { "Tie" } else { "Switch" }
  }

  "{kind} {switch.label()}"
}

pub fn command(step: Step) -> Text {
  "{if step.to == :open { "Open" } else { "Close" }} {step.switch.label()}"
}

pub fn purpose(aim: Purpose) -> Text {
  match aim {
    :by_hand => "Your own switching"
    :restoring(circuit) => "Restore {circuit.label}"
    :handing_back => "Hand back borrowed lines"
    :written(_) => "Your written order"
    :backing_out(_) => "Backing out"
  }
}

pub fn when(minutes: Int?) -> Text {
  match minutes {
    none => "once a crew is free"
    some(0) => "at once"
    some(count) => "in {count} min"
  }
}

// What a plan's step is for.
pub fn effect(plan: Sequence, index: Int) -> Text {
  (before, gain) = (plan.before(index), plan.gain(index))
  (after, switch) = (plan.stages[index].network, plan.stages[index].step.switch)
  if gain < 0 { return "drops {(-gain).with_commas()} for now" }
  if gain == 0 { return cut(plan, index) }

  first = if before.is_live(switch.near) { switch.far } else { switch.near }
  feeder = after.feeder(first) else panic("a step that brings customers back has a feeder")
  if feeder == first.circuit { return "brings back {gain.with_commas()}" }
  "borrows from {feeder.label} for {gain.with_commas()}"
}

// An opening cuts off whichever side is still dark after the next closing.
fn cut(plan: Sequence, index: Int) -> Text {
  switch = plan.stages[index].step.switch
  closing = plan.stages[index..].first_where(stage => stage.step.to == :closed)
    else return "parts two dead lines"
  left = if closing.network.is_live(switch.near) { switch.far } else { switch.near }
  "{if plan.avoided.has(left) { "isolates" } else { "splits off" }} {left.label}"
}

// These two finish a sentence that starts "It would".
pub fn hazard(danger: Hazard) -> Text {
  match danger {
    :endangers_crew(section) => "energize {section.label}, where a crew is working"
    :joins_sources(one, other) =>
      "join two live sources, {one.circuit.label} and {other.circuit.label}"
    :makes_loop(_) => "make a live loop"
    :overloads(switch, amps) =>
      "overload the line at {switch.label()}, with {amps} A where it can take {switch.rating} A"
  }
}

pub fn objection(reason: Objection) -> Text {
  match reason {
    :unsafe(danger) => hazard(danger)
    :may_be_faulted(section) => "energize {section.label}, which may be faulted"
    :out_of_date => "no longer do what it was proposed for"
    :cuts_off_more(lost) => "now cut off {sections(lost)} too"
    :fails_to_relight(stranded) => "no longer bring back {sections(stranded)}"
    :blacks_out(lost) => "black out {sections(lost)}, which had power before the first order"
  }
}

// What a crew is doing, to follow its name.
pub fn activity(shift: Shift, crew: Crew) -> Text {
  job = crew.job else return "is free"
  away = crew.minutes_away()
  match job {
    :switching(_, switch) if away > 0 => "is {away} min from {switch.label()}"
    :switching(_, switch) => "is working {switch.label()}"
    :heading_to(section) => "is {away} min from {section.label}"
    :patrolling(section) =>
      "is patrolling {section.label}, {patrol_minutes - crew.minutes_on_site} min left"
    :repairing(section) =>
      "is repairing {section.label}, {shift.repair_left(section) else 0} min left"
  }
}

expect hazard(:overloads(:h3, 210)) == "overload the line at H3, with 210 A where it can take 180 A"

expect clock(0) == "18:00" and clock(365) == "00:05"

expect listed([]) == ""
  and listed(["A"]) == "A"
  and listed(["A", "B", "C"], conjunction: "or") == "A, B or C"
