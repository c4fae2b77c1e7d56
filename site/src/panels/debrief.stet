// How the shift went, beside two other operators who faced the same storm.
import ../desk { Review }
import ../words
import ./clicks { is_first_click }
import ./fault_report { FaultReport }
import ./outage_chart { OutageChart }
import ./stars { Stars }

pub view Debrief(review: Review) {
  var shows_faults = false

  <section class="debrief" aria-label="Debrief">
    <hgroup>
      <Stars count={review.stars}/>
      <h2 tabindex="-1" autofocus>
        if desk.shift.is_restored() {
          "The lights are back on."
        } else {
          "The day shift takes over."
        }
      </h2>
      <p>{verdict(desk.shift.customer_minutes(), review)}</p>
    </hgroup>
    <OutageChart
      yours={desk.shift.outages}
      veteran={review.veteran}
      repairs_only={review.repairs_only}
    />
    <h3>"Customer minutes without power"</h3>
    <dl>
      <div class="yours"><dt>"You"</dt><dd>{desk.shift.customer_minutes().with_commas()}</dd></div>
      <div class="veteran">
        <dt>"A veteran, taking all the advice"</dt><dd>{review.veteran.sum().with_commas()}</dd>
      </div>
      <div class="repairs-only">
        <dt>"Waiting for the repairs"</dt><dd>{review.repairs_only.sum().with_commas()}</dd>
      </div>
    </dl>
    <footer>
      <button class="primary" on.click={if is_first_click(event) { desk.leave() }}>
        "Another storm"
      </button>
      <button on.click={if is_first_click(event) { desk.replay() }}>
        "Try it again"
      </button>
      <button on.click={@shows_faults = true}>"Fault report"</button>
    </footer>
    if @shows_faults { <FaultReport on.close={@shows_faults = false}/> }
  </section>
}

fn verdict(tally: Int, review: Review) -> Text {
  ended = words.clock(desk.shift.minute())
  if not desk.shift.is_restored() {
    return "At {ended}, {words.customers(desk.shift.network.customers_out())} were still in the dark."
  }

  gap = tally - review.veteran.sum()
  comparison = if gap < 0 {
    "You beat the veteran by {(-gap).with_commas()} customer minutes."
  } else if gap == 0 {
    "You matched the veteran. Can you find a way to do better?"
  } else {
    "You were {gap.with_commas()} customer minutes behind the veteran."
  }

  "Everyone had power by {ended}. {comparison}"
}
