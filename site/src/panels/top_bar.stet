// The clock, its controls and the running tally.
import icons { Icon }
import ../desk { Pace }
import ../words

pub view TopBar() {
  <header>
    <h1><Icon name={icons.lightbulb}/>"Switching the Lights Back On"</h1>
    if desk.phase != :briefing {
      <ClockControls/>
      <dl>
        <div class.alarm={desk.shift.network.customers_out() > 0}>
          <dt>"Without power"</dt>
          <dd id="customers-out">{desk.shift.network.customers_out().with_commas()}</dd>
        </div>
        <div>
          <dt>"Customer minutes"</dt>
          <dd id="tally">{desk.shift.customer_minutes().with_commas()}</dd>
        </div>
      </dl>
    }
    <nav aria-label="Shift">
      if desk.phase == :on_duty {
        <button
          class="icon ghost"
          aria-label="Leave this shift"
          data-tip="Leave this shift"
          on.click={desk.abandon()}
        >
          <Icon name={icons.log_out}/>
        </button>
      }
      <button
        class="icon ghost"
        aria-label="How it works"
        data-tip="How it works"
        data-tip-keys="?"
        on.click={desk.show_help(true)}
      >
        <Icon name={icons.circle_question_mark}/>
      </button>
    </nav>
  </header>
}

view ClockControls() {
  <div class="clock">
    <span role="timer" class.stopped={not desk.is_running}>{words.clock(desk.shift.minute())}</span>
    if desk.phase == :on_duty {
      <button
        class="icon"
        aria-label={if desk.is_stopped { "Resume" } else { "Pause" }}
        data-tip="Pause or carry on"
        data-tip-keys="P"
        on.click={desk.toggle_pause()}
      >
        <Icon name={if desk.is_stopped { icons.play } else { icons.pause }}/>
      </button>
      <div class="segmented" role="group" aria-label="Speed">
        for pace in Pace.all {
          <button aria-pressed={desk.pace == pace} on.click={desk.set_pace(pace)}>
            {pace.label}
          </button>
        }
      </div>
    }
  </div>
}
