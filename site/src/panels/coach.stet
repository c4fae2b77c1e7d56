// Says why the clock has stopped, and what a veteran would do next.
import browser
import icons { Icon }
import ../desk
import ../rules/advice { Advice }
import ../rules/proposals { Proposal }
import ../words

pub view Coach() {
  // The advised button may be below the fold when there are several faults.
  task show_advised {
    run while desk.is_waiting
    restart on desk.hint

    await next_draw()
    document.query_selector(":is(.work, .crews) .primary")?.scroll_into_view(block: :nearest)
  }

  <section class="coach" class.waiting={desk.is_waiting} aria-label="Coach">
    <header>
      <h2>{heading()}</h2>
      if desk.is_stopped {
        <button class="small" on.click={desk.toggle_pause()}>
          <Icon name={icons.play}/>"Carry on"
        </button>
      } else if desk.next_move is :await_work | :stand_by and desk.pace != :racing {
        <button class="small" on.click={desk.set_pace(:racing)}>
          <Icon name={icons.fast_forward}/>"Hurry on"
        </button>
      }
    </header>
    if desk.hint is some(hint) { <p role="status">{explain(hint)}</p> }
  </section>
}

fn heading() -> Str {
  if desk.is_paused { return "Paused" }
  if desk.is_waiting { return "The clock is waiting for you" }
  match desk.next_move {
    :call_off(_, _, _) | :run(_) | :send_crew(_, _) => "Your move, against the clock"
    :await_readings => "Readings are coming in"
    :await_work => "Work is under way"
    :stand_by => "All quiet"
  }
}

fn explain(hint: Advice) -> Text {
  match hint {
    :call_off(index, section, purpose) => "Call {desk.shift.crews[index].name} off {section.label}. “{words.purpose(purpose)}” can't relight it with a crew there."
    :run(offer) => explain_offer(offer)
    :send_crew(index, section) if desk.shift.faults()[index].location() is none =>
      "{words.fault_name(index)} isn't pinned down yet. Send a crew to patrol {section.label}."
    :send_crew(index, section) =>
      "{words.fault_name(index)} is in {section.label}. Send a crew to repair it."
    :await_readings =>
      "A flashing indicator means that the fault is beyond its pole. Watch the red stretch shrink."
    :await_work =>
      "A veteran would now wait for a job to be finished, or for the storm to strike again."
    :stand_by => "Everyone has power. Watch for a breaker to trip."
  }
}

fn explain_offer(offer: Proposal) -> Text {
  (title, count) = (words.purpose(offer.purpose), words.customers(offer.customers()))
  if offer.reach == :remote_only {
    return "Run “{title}”. Remote switches alone can bring back {count}."
  }

  "Run “{title}”. It needs a crew, and brings back {count}."
}
