// The state of the console, and everything that the trainee can do to it.
import tab
import widgets/toasts
import ./rules/network { Step }
import ./rules/order { Purpose }
import ./rules/proposals { Proposal }
import ./rules/shift { Shift }
import ./rules/storm { Scenario }
import ./rules/town { Section, Switch }

pub type Phase = briefing | on_duty | finished
pub type Selection = section(Section) | switch(Switch)

// `minute` is how long one of the storm's minutes really takes.
pub table Pace | label: Str | minute: Duration {
  steady       | "1×"       | 800ms
  brisk        | "4×"       | 200ms
  racing       | "16×"      | 50ms
}

pub var phase = Phase.briefing
pub var scenario = Scenario.squall
pub var shift = Shift(Scenario.squall.storm(0))
pub var selection: Selection? = none
pub var pace = Pace.steady
pub var is_paused = false

// The proposal that the pointer or the focus was last on.
var pointed_at: Purpose? = none

pub live suspects = @shift.suspects()
pub live offers = if @phase == :on_duty { proposals.proposals(@shift) } else { [] }
pub live previewed = longest_offer(@pointed_at) else longest_offer(@offers.first()?.purpose)
pub live is_running = @phase == :on_duty and not @is_paused and tab.visible

task run_clock {
  run while @is_running
  restart on @pace

  loop {
    await sleep(@pace.minute)
    pass_minute()
  }
}

fn pass_minute() {
  faults_before = @shift.faults.size
  @shift.advance()
  if @shift.faults.size > faults_before { @pace = :steady }
  if @shift.is_over() { @phase = :finished }
}

pub fn start(chosen: Scenario) {
  @scenario = chosen
  @shift = Shift(chosen.storm(Random.below(1_000_000)))
  @phase = :on_duty
  @selection = none
  @pace = :steady
  @is_paused = false
}

pub fn toggle_pause() { @is_paused = not @is_paused }

pub fn set_pace(chosen: Pace) {
  @pace = chosen
  @is_paused = false
}

pub fn select(target: Selection) { @selection = target }

pub fn deselect() { @selection = none }

// The buttons that call this are disabled whenever no crew could go.
pub fn send_crew(section: Section) {
  @shift.send_crew(section) catch _ { toasts.show("No crew can go there now.", kind: :warning) }
}

pub fn run(offer: Proposal) { @shift.give_order(offer.purpose, offer.plan.steps()) }

pub fn operate(step: Step) { @shift.give_order(:by_hand, [step]) }

pub fn cancel(order_id: Int) { @shift.cancel(order_id) }

pub fn point_at(purpose: Purpose) { @pointed_at = purpose }

// A circuit's plan with crews begins with all of its remote one.
pub fn longest_offer(purpose: Purpose?) -> Proposal? {
  @offers.last_where(offer => offer.purpose == purpose)
}

pub fn call_off(crew_index: Int) {
  if @shift.crews[crew_index].job is some(:switching(order_id, _)) {
    @shift.cancel(order_id)
  } else {
    @shift.call_off(crew_index)
  }
}
