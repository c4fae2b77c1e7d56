// The switch or section that's selected on the map, and what can be done with it.
import icons { Icon }
import ../desk
import ../draft
import ../rules/network { Step, close, open }
import ../rules/outlook { Outlook, flip }
import ../rules/town { Section, Switch }
import ../words
import ./clicks { is_first_click }
import ./faults { SendButton }
import ./legend { Legend }

pub view Inspector() {
  if desk.selection is some(selection) { <Selected selection={selection}/> } else { <Legend/> }
}

view Selected(selection: desk.Selection) {
  <section class="inspector" aria-label="Selected" aria-live="polite">
    match selection {
      :switch(switch) => <SwitchDetails switch={switch}/>
      :section(section) => <SectionDetails section={section}/>
    }
    <button class="icon ghost" aria-label="Deselect" on.click={desk.deselect()}>
      <Icon name={icons.x}/>
    </button>
  </section>
}

// While the map is a preview, this says that the details aren't.
view NowTag() {
  if draft.previewed_step is not none { <small class="now">"Now"</small> }
}

view SwitchDetails(switch: Switch) {
  live step = flip(desk.shift, switch)
  live forecast = outlook.outlook(desk.shift, @step)
  live is_risky = @forecast is :gamble(_, _) | :cuts_off(_)
  live is_barred = @forecast is :refused(_) | :already_ordered

  <div class="details">
    <NowTag/>
    <h2>"{words.switch_name(switch)} is {desk.shift.network.position(switch).name}"</h2>
    <p class="facts">
      if switch.needs_crew() { "Needs a crew" } else { "Remote" }
      " · carrying {desk.shift.network.load(switch)} of {switch.rating} A"
    </p>
    <p class="outlook" class.risky={@is_risky or @forecast is :refused(_)}>
      {foretell(@step, @forecast)}
    </p>
    if draft.is_open { <AddToDraft switch={switch}/> }
  </div>
  if desk.phase == :on_duty {
    <div class="control">
      <button
        id="operate"
        class.danger={@is_risky}
        disabled={@is_barred}
        on.click={if is_first_click(event) { desk.operate(@step) }}
      >
        <Icon
          name={
            if @forecast is :refused(_) {
              icons.lock
            } else if switch.needs_crew() {
              icons.truck
            } else {
              icons.radio_tower
            }
          }
        />
        {words.command(@step)}
      </button>
      if turn_note(@step, @forecast) is some(note) { <p class="turn">{note}</p> }
    </div>
  }
}

// Both steps are offered, whatever the switch's position, since an earlier step may change that.
view AddToDraft(switch: Switch) {
  <div class="adding">
    <span>"Draft step {draft.rows.size + 1}:"</span>
    for step in [open(switch), close(switch)] key step.to {
      <button
        class="small"
        aria-label="Add {words.command(step)} to the draft"
        on.click={draft.add(step)}
      >
        <Icon name={icons.plus}/>{words.command(step)}
      </button>
    }
  </div>
}

fn turn_note(step: Step, forecast: Outlook) -> Str? {
  if desk.shift.orders.any(order => order.is_waiting_turn and order.next_step() == step) {
    return "Waiting its turn"
  }

  if forecast is :refused(_) | :already_ordered { return none }
  if desk.shift.must_wait_turn(step.switch) { "Will wait its turn" } else { none }
}

fn foretell(step: Step, forecast: Outlook) -> Text {
  doing = if step.to == :open { "Opening it" } else { "Closing it" }
  match forecast {
    :already_ordered => "It's part of an order that's under way."
    :refused(hazard) => "Locked out. {doing} would {words.hazard(hazard)}."
    :gamble(suspects, circuit) => "{doing} would energize {words.sections(suspects)}. A fault there will trip all of {circuit.label}."
    :brings_back(count) => "{doing} would bring back {words.customers(count)}."
    :cuts_off(count) => "{doing} would cut off {words.customers(count)}."
    :no_change => "{doing} wouldn't change who has power."
  }
}

view SectionDetails(section: Section) {
  live breaker = section.circuit.breaker
  live is_dark = not desk.shift.network.is_live(section)

  <div class="details">
    <NowTag/>
    <h2>{section.label}</h2>
    if section.is_source() {
      <p class="facts">"Supplying {desk.shift.network.load(@breaker)} of {@breaker.rating} A"</p>
    } else {
      <p class="facts">"{words.customers(section.customers)} · {section.amps} A"</p>
      <p class="outlook">{condition(section)}</p>
    }
  </div>
  if @is_dark and desk.shift.crew_on(section) is none { <SendButton section={section}/> }
}

fn condition(section: Section) -> Text {
  if desk.shift.network.feeder(section) is some(feeder) {
    return if feeder == section.circuit {
      "Fed by {feeder.label}."
    } else {
      "Borrowing from {feeder.label}."
    }
  }

  if desk.shift.crew_on(section) is some(crew) {
    return "Dark. {crew.name} {words.activity(desk.shift, crew)}."
  }

  if desk.suspects.has(section) {
    "Dark, and may be faulted."
  } else {
    "Dark, with no known fault."
  }
}
