// The draft of a written order, with what the check says of each step.
import icons { Icon }
import extra/sortable { Sortable }
import ../desk
import ../draft { Row }
import ../rules/check { Check, Verdict }
import ../rules/network { Step }
import ../rules/sequence { Sequence }
import ../rules/timing
import ../rules/town { customers_in }
import ../words
import ./clicks { is_first_click }
import ./saving { Saving }
import ./turn_note { TurnNote }

pub view DraftCard() {
  <article id="draft" class="slip draft" aria-label="Your draft" tabindex="-1">
    <header>
      <h3>"Your draft"</h3>
      <button
        class="link"
        aria-label="Discard the draft"
        on.click={if is_first_click(event) { draft.discard() }}
      >
        "Discard"
      </button>
    </header>
    if draft.rows.is_empty() {
      <small>"Select a switch on the map, and add its Open or Close."</small>
    } else {
      <Sortable
        items={draft.rows}
        id={item => item.id}
        name={item => words.command(item.step)}
        label="Steps of the draft"
        on.move={draft.reorder(value)}
      >
        view row(item) { <DraftStep item={item}/> }
      </Sortable>
    }
    <RunDraft shown={draft.checked}/>
  </article>
}

view DraftStep(item: Row) {
  index = draft.rows.find_where(row => row.id == item.id) else return
  verdict = draft.checked.verdict(index)
  has_passed = verdict is not (:marked(_) | :unchecked)

  <div
    class="draft-step"
    class.marked={verdict is :marked(_)}
    class.unchecked={verdict == :unchecked}
  >
    <button
      class="plain pick"
      aria-pressed={draft.previewed_step == index}
      disabled={not has_passed}
      on.click={if is_first_click(event) { draft.toggle_preview(item.id) }}
    >
      <span class="place">"{index + 1}"</span>
      <span class="says">
        <b>{words.command(item.step)}</b>" "<span>{note(item.step, verdict)}</span>
      </span>
      if has_passed { <Icon name={icons.eye} role="img" aria-label="Preview"/> }
    </button>
    <button
      class="icon ghost"
      aria-label="Remove step {index + 1}"
      on.click={if is_first_click(event) { draft.remove(item.id) }}
    >
      <Icon name={icons.x}/>
    </button>
  </div>
}

fn note(step: Step, verdict: Verdict) -> Text {
  crew = if step.switch.needs_crew() { " · needs a crew" } else { "" }
  match verdict {
    :brings_back(count, line, amps) =>
      "brings back {count.with_commas()}, with {line.label()} at {amps} of {line.rating} A{crew}"
    :cuts_off(count) => "cuts off {count.with_commas()}{crew}"
    :no_change => "changes nobody's power{crew}"
    :in_position => "is already in position"
    :marked(reason) => "would {words.objection(reason)}"
    :unchecked => "unchecked"
  }
}

view RunDraft(shown: Check) {
  <button
    id="run-draft"
    class="run"
    disabled={not shown.can_run()}
    on.click={if is_first_click(event) { draft.run(shown) }}
  >
    <strong>"Run the draft"</strong>
    " "
    <span>
      if shown.can_run() {
        {outcome(shown.passed)}
      } else if shown.mark is none {
        "once it has a step"
      } else {
        "once step {shown.passed.stages.size + 1} is put right"
      }
    </span>
  </button>
  if shown.can_run() {
    <Saving plan={shown.passed}/>
    <TurnNote plan={shown.passed}/>
  }
}

fn outcome(plan: Sequence) -> Text {
  (back, off) = (customers_in(plan.restored()), customers_in(plan.dropped()))
  time = words.when(timing.minutes(desk.shift, plan))
  "{back.with_commas()} back and {off.with_commas()} left off {time}"
}
