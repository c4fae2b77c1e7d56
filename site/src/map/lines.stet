// The sections and switches on the map, as they stand or as a draft's preview has them.
import ../desk
import ../draft
import ../rules/streets
import ../rules/town { Section, Switch }
import ../words
import ./geometry { housing, line_through, outline, point, stamped }

const house_shape = "m-5 5 v-7 l5 -4.5 l5 4.5 v7 z"
const window_shape = "m-2.2 -1.4 h4.4 v4.4 h-4.4 z"

// A section's houses, whose windows are lit while it has power.
pub view Houses(section: Section) {
  live homes = housing(section)

  <g class="houses" data-name={section.name} class.lit={draft.mapped.is_live(section)}>
    for i, block in @homes.blocks key i {
      <circle class="glow" cx={block.x} cy={block.y} r="52" fill="url(#lamplight)"/>
    }
    <path class="walls" d={stamped(@homes.houses, house_shape)}/>
    <path class="windows" d={stamped(@homes.houses, window_shape)}/>
  </g>
}

// A section's wires, in the color of the circuit that feeds it now. If it's dark, it has a halo in
// the color of the one that's proposed.
pub view Wires(section: Section) {
  live feeder = draft.mapped.feeder(section)
  live promised = if @feeder is none {
    draft.mapped_proposal?.plan.end().feeder(section)
  } else {
    none
  }

  live inlet = draft.mapped.inlet(section)

  <g
    class="section fed-by-{@feeder?.name else "none"}"
    class.suspect={desk.suspects.has(section)}
    class.tagged={draft.mapped.tagged.has(section)}
    data-promised={@promised?.name}
    class.selected={desk.selection == :section(section)}
    data-name={section.name}
    role="button"
    tabindex="0"
    aria-label={section.label}
    on.click={desk.select(:section(section))}
    on.keydown.enter={desk.select(:section(section))}
    on.keydown.space.prevent={desk.select(:section(section))}
  >
    <path class="frontage" d={outline(section)}/>
    <path class="halo" d={outline(section)}/>
    <path class="wire" d={outline(section)}/>
    if @feeder is not none { <path class="flow" d={flow(section, @inlet)}/> }
    if section.is_source() { <Substation section={section}/> }
    <text class="name" transform={geometry.label_point(section).translation()}>
      if section.is_source() { {section.circuit.label} } else { {section.label} }
    </text>
  </g>
}

// The wires, each drawn in the direction that power goes along it.
fn flow(section: Section, inlet: Switch?) -> Text {
  paths = streets.wires(section).map(wire => {
    is_inward = wire.last() == inlet.map(streets.pole)
    points = wire.map(point)
    line_through(if is_inward { points.reversed() } else { points })
  })

  paths.join(" ")
}

// A substation, with a gauge of how near its breaker is to its limit.
view Substation(section: Section) {
  live breaker = section.circuit.breaker
  live amps = draft.mapped.load(@breaker)

  <g class="substation" transform={point(streets.worksite(section)).translation()}>
    <rect x="-22" y="-22" width="44" height="44" rx="9"/>
    <path d="M3 -14 L-9 3 H-1 L-3 14 L9 -3 H1 Z"/>
    <line class="gauge" x1="-24" x2="24" y1="-32" y2="-32"/>
    <line class="load" x1="-24" x2={48 * @amps / Int(@breaker.rating) - 24} y1="-32" y2="-32"/>
    <text class="amps" y="-42">"{@amps}/{@breaker.rating} A"</text>
  </g>
}

// A closed switch is filled and an open one is hollow. One that needs a crew is round.
pub view SwitchMark(switch: Switch) {
  live is_closed = draft.mapped.closed.has(switch)
  live feeder = if @is_closed { draft.mapped.feeder(switch.near) } else { none }

  <g
    class="switch fed-by-{@feeder?.name else "none"}"
    class.open={not @is_closed}
    class.tripped={not @is_closed and switch.control == :breaker}
    class.selected={desk.selection == :switch(switch)}
    data-name={switch.name}
    transform={point(streets.pole(switch)).translation()}
    role="button"
    tabindex="0"
    aria-label="{words.switch_name(switch)}, {draft.mapped.position(switch).name}"
    on.click={desk.select(:switch(switch))}
    on.keydown.enter={desk.select(:switch(switch))}
    on.keydown.space.prevent={desk.select(:switch(switch))}
  >
    <circle class="target" r="23"/>
    <rect x="-14" y="-14" width="28" height="28" rx={if switch.needs_crew() { 14 } else { 4 }}/>
    <text y="4.5">{switch.label()}</text>
  </g>
}
