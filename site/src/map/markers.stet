// What comes and goes on the map: indicators, calls, faults, trucks and a proposal's steps.
import ../desk
import ../draft
import ../rules/crew { Crew }
import ../rules/damage { Signal }
import ../rules/reports { indicators }
import ../rules/streets
import ../rules/town { Section, Switch }
import ./geometry { housing, line_through, point }

// A call stays on the map for this many minutes.
const call_minutes = 6

// These go under the switches, so that they hide none.
pub view LowerMarkers() {
  <g class="markers" aria-hidden="true">
    for crew in desk.shift.crews {
      if crew.minutes_away() > 0 {
        <path class="route" d={line_through(crew.place.route_to(crew.destination()).map(point))}/>
      }
    }
    for i, entry in desk.shift.log key i {
      if entry.event is :called(_, from, remark)
          and entry.minute + call_minutes > desk.shift.minute() {
        <CallPin from={from} number={i} is_clue={remark != :lights_out}/>
      }
    }
  </g>
}

pub view UpperMarkers() {
  <g class="markers" aria-hidden="true">
    for pole in indicators { <Indicator pole={pole}/> }
    for index, fault in desk.shift.faults() key index {
      if fault.location() is some(section) and not fault.is_repaired() {
        <FaultMark section={section}/>
      }
    }
    for index, crew in desk.shift.crews { <Truck crew={crew} index={index}/> }
    for i, step in draft.mapped_proposal?.plan.steps() else [] key i {
      <g
        class="step-number"
        data-name={step.switch.name}
        transform={point(streets.pole(step.switch)).translation()}
      >
        <circle cx="-19" cy="-19" r="11"/>
        <text x="-19" y="-14.5">"{i + 1}"</text>
      </g>
    }
  </g>
}

view Indicator(pole: Switch) {
  <g transform={point(streets.pole(pole)).translation()}>
    <path
      class="indicator signal-{latest_signal(pole)?.name else "none"}"
      data-name={pole.name}
      d="M16 -25 l8 8 l-8 8 l-8 -8 z"
    />
  </g>
}

fn latest_signal(pole: Switch) -> Signal? {
  for index in reverse 0..desk.shift.faults().size {
    if desk.shift.signal(index, pole) is some(signal) { return signal }
  }

  none
}

view CallPin(from: Section, number: Int, is_clue: Bool) {
  live houses = housing(from).houses

  <g
    class="call"
    class.clue={is_clue}
    data-name={from.name}
    transform={@houses[number % @houses.size].translation()}
  >
    <circle class="ring" r="18"/>
    <path d="M0 -4 l-5 -7 h-3 q-4 0 -4 -4 v-10 q0 -4 4 -4 h16 q4 0 4 4 v10 q0 4 -4 4 h-3 z"/>
    <text y="-15">
      if is_clue { "!" } else { "?" }
    </text>
  </g>
}

view FaultMark(section: Section) {
  <g
    class="fault-mark"
    data-name={section.name}
    transform={point(streets.worksite(section)).translation()}
  >
    <circle class="ring" r="30"/>
    <circle r="14"/>
    <path d="M2 -10 L-6 2 H-1 L-2 10 L6 -2 H1 Z"/>
  </g>
}

// Trucks park beside a corner, each in its own space, so that they hide nothing.
view Truck(crew: Crew, index: Int) {
  live place = point(crew.place)

  <g
    class="truck"
    class.busy={not crew.is_free()}
    style.translate="{(@place.x + F64(index - 1) * 32.0).round_to(1)}px {(@place.y + 25.0).round_to(1)}px"
    style.transition-duration="{desk.pace.minute.ms()}ms"
  >
    <path d="M-15 -9 h19 v4 h6 l5 6 v7 h-30 z"/>
    <circle cx="-8" cy="8" r="3.5"/>
    <circle cx="8" cy="8" r="3.5"/>
    <text x="-5" y="3.5">"{index + 1}"</text>
  </g>
}
