// What the trainee sees before a storm.
import ../desk
import ../records
import ../rules/storm { Scenario }
import ../rules/town { customers_in, districts }
import ../words
import ./stars { Stars }

pub view Briefing() {
  var chosen = desk.scenario
  var options = desk.options

  <form class="briefing" on.submit={desk.start(@chosen, @options)}>
    <hgroup>
      <h2>"A storm is coming in."</h2>
      <p>
        "You have the night desk in Wickhaven, and {words.customers(customers_in(districts))}. "
        "When a line goes down, cut it out and borrow power from next door. "
        "Every minute that a customer spends in the dark goes on your tally."
      </p>
    </hgroup>
    <fieldset>
      <legend>"Tonight's forecast"</legend>
      for scenario in Scenario.all {
        <label class="scenario">
          <input
            type="radio"
            name="scenario"
            aria-label={scenario.label}
            checked={@chosen == scenario}
            on.change={@chosen = scenario}
          />
          <span><strong>{scenario.label}</strong><small>{scenario.summary}</small></span>
          if records.best(scenario) is some(best) {
            <span class="best">
              <Stars count={best.stars}/><small>"Best {best.tally.with_commas()}"</small>
            </span>
          }
        </label>
      }
    </fieldset>
    <div class="options">
      <label>
        <input type="checkbox" role="switch" checked={edit @options.coaches}/>
        "Tell me what to do next"
      </label>
      <label>
        <input type="checkbox" role="switch" checked={edit @options.waits}/>
        "Stop the clock for each decision"
      </label>
    </div>
    <button class="primary">"Start the shift"</button>
  </form>
}
