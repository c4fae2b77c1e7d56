// How the log tells each event.
import ./rules/event { Event }
import ./rules/network { Step }
import ./rules/reports { Remark }
import ./rules/shift { Shift }
import ./rules/town { Section, Switch }
import ./words { customers, fault_name }

pub type Tone = alarm | reading | call | crew | switching | good

const complaints: List<Text> = [
  "Our lights have gone out.",
  "The whole street is dark.",
  "How long will it be? The freezer's full.",
  "No power here, and the baby's awake.",
  "We're down to one candle.",
  "It flickered twice and then went off.",
  "I was halfway through cooking dinner.",
]

pub table tone(event: Event) -> Tone {
  :tripped(_, _, _) or :closed_onto_fault(_, _) or :halted(_, _) or :left_dark(_, _) => :alarm
  :indicated(_, _, _) or :polled(_, _) => :reading
  :called(_, _, _)                     => :call
  :repaired(_, _)                      => :good
  :switched(_, gain)                   => if gain > 0 { :good } else { :switching }
  else                                 => :crew
}

pub fn sentence(shift: Shift, event: Event) -> Text {
  match event {
    :tripped(fault, circuit, 0) => "{circuit.label} breaker tripped on {fault_name(fault)}."
    :tripped(fault, circuit, lost) =>
      "{circuit.label} breaker tripped on {fault_name(fault)}. {customers(lost)} are off."
    :indicated(_, pole, true) => "Indicator at {pole.label()} is flashing: the fault is beyond it."
    :indicated(_, pole, false) => "Indicator at {pole.label()} saw no fault current."
    :polled(fault, silent) => polled(fault, silent)
    :called(fault, from, remark) => "Caller in {from.label}: “{quote(fault, from, remark)}”"
    :dispatched(crew, section) => "{shift.crews[crew].name} sent to {section.label}."
    :sent_to_switch(crew, switch) => "{shift.crews[crew].name} sent to work {switch.label()}."
    :called_off(crew, section) => "{shift.crews[crew].name} called off {section.label}."
    :stood_down(crew, section) =>
      "{shift.crews[crew].name} found {section.label} live, and stood down."
    :cleared(crew, section) =>
      "{shift.crews[crew].name} patrolled {section.label} and found nothing."
    :found(crew, fault) => {
      cause = shift.faults()[fault].cause else panic("a crew sees the cause of what it finds")
      "{shift.crews[crew].name} found {fault_name(fault)}. {cause.label}."
    }
    :repaired(crew, fault) =>
      "{shift.crews[crew].name} repaired {fault_name(fault)} and is clear of the line."
    :switched(step, gain) => switched(step, gain)
    :closed_onto_fault(switch, true) => "{switch.label()} closed onto a fault."
    :closed_onto_fault(switch, false) =>
      "{switch.label()} closed onto a new fault, which was hidden while its line was dead."
    :halted(step, reason) =>
      "Order stopped. “{words.command(step)}” would {words.objection(reason)}."
    :left_dark(count, false) => "{customers(count)} whom your written order cut off are still dark."
    :left_dark(count, true) => "{customers(count)} whom backing out cut off are still dark."
  }
}

fn polled(fault: Int, silent: [Switch]) -> Text {
  if silent.is_empty() { return "All readings are in for {fault_name(fault)}." }
  "No answer from {words.listed(silent.map(pole => pole.label()), conjunction: "or")}. A crew that drives past can take the reading."
}

fn quote(fault: Int, from: Section, remark: Remark) -> Text {
  match remark {
    :lights_out => complaints[(Int(from) + fault) % complaints.size]
    :heard_bang => "There was a bang and a flash, not far from here."
    :saw_damage(cause) => "{cause.sighting}."
  }
}

fn switched(step: Step, gain: Int) -> Text {
  done = "{step.switch.label()} {if step.to == :open { "opened" } else { "closed" }}."
  if gain == 0 { return done }
  "{done} {customers(gain.abs())} are {if gain > 0 { "back on" } else { "off" }}."
}
