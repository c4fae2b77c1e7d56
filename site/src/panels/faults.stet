// What the console knows about each fault that's still to be repaired.
import icons { Icon }
import ../desk
import ../rules/advice { drive_to }
import ../rules/fault { Clue, Fault }
import ../rules/reports { indicators }
import ../rules/town { Section }
import ../words
import ./clicks { is_first_click }

pub view Faults() {
  <section class="panel" aria-label="Faults" tabindex="-1">
    <h2>"Faults"</h2>
    if desk.suspects.is_empty() { <p>"There are no known faults."</p> }
    for index, fault in desk.shift.faults() key index {
      if not fault.is_repaired() { <FaultCard index={index} fault={fault}/> }
    }
  </section>
}

view FaultCard(index: Int, fault: Fault) {
  <article class="slip fault">
    <header>
      <h3>{finding(fault)}</h3>
      <small>"{words.fault_name(index)} · {words.clock(fault.known_since() else 0)}"</small>
    </header>
    if fault.location() is some(section)
        and desk.shift.crew_on(section) is some(crew)
        and crew.job == :repairing(section) {
      <Repair fault={fault} crew_name={crew.name}/>
    } else {
      if not fault.is_found() { <Evidence index={index} fault={fault}/> }
      <div class="suspects">
        for section in fault.suspects { <Suspect section={section}/> }
      </div>
    }
  </article>
}

view Repair(fault: Fault, crew_name: Str) {
  cause = fault.cause else return
  left = fault.minutes_left() else return

  <div class="repair">
    <progress
      aria-label="Repair"
      max={cause.repair_minutes}
      value={fault.minutes_worked}
    ></progress>
    <p class="attended">
      <Icon name={icons.hard_hat}/>"{crew_name}, {left} min left"
    </p>
  </div>
}

fn finding(fault: Fault) -> Text {
  section = fault.location() else return "In one of {fault.suspects.size} sections"
  if fault.cause is some(cause) {
    "{cause.label} in {section.label}"
  } else {
    "Narrowed to {section.label}"
  }
}

view Evidence(index: Int, fault: Fault) {
  <ul class="evidence" aria-label="Evidence">
    for pole in indicators {
      signal = desk.shift.signal(index, pole) else continue
      <li class="signal-{signal.name}">"{pole.label()} {signal.name}"</li>
    }
    for i, clue in fault.clues key i {
      if summary(clue) is some(text) { <li>{text}</li> }
    }
  </ul>
}

fn summary(clue: Clue) -> Text? {
  match clue.witness {
    :breaker(circuit) => "{circuit.breaker.label()} tripped"
    :caller(section) => "Call from {section.label}"
    :patrol(section) => "{section.label} patrolled"
    :power_held => "{words.sections(clue.area)} held"
    :indicator(_) => none
  }
}

view Suspect(section: Section) {
  if desk.shift.crew_on(section) is some(crew) {
    <p class="attended">
      <Icon name={icons.hard_hat}/>"{crew.name} {words.activity(desk.shift, crew)}"
    </p>
  } else {
    <SendButton section={section}/>
  }
}

pub view SendButton(section: Section) {
  live drive = drive_to(desk.shift, section)

  <button
    class="small"
    class.primary={desk.hint is some(:send_crew(_, advised)) and advised == section}
    aria-label="Send a crew to {section.label}"
    disabled={@drive is none or desk.phase != :on_duty}
    on.click={if is_first_click(event) { desk.send_crew(section) }}
  >
    <Icon name={icons.truck}/>
    "Send a crew to {section.label}"
    <span class="drive">
      if @drive is some(minutes) { "{minutes} min" } else { "none free" }
    </span>
  </button>
}
