// The state of the console, and everything that the trainee can do to it.
import router
import tab
import widgets/dialog
import widgets/toasts
import ./draft
import ./log_words
import ./records { Best }
import ./rules/advice { Advice, advise }
import ./rules/benchmark
import ./rules/network { Step }
import ./rules/order { Purpose }
import ./rules/promise { Promise }
import ./rules/proposals { Proposal }
import ./rules/sequence { Sequence }
import ./rules/shift { Shift }
import ./rules/storm { Scenario, Storm }
import ./rules/town { Section, Switch }

// The other operators' outages in the same storm, a minute at a time, and the trainee's rating.
pub data Review { veteran: List<Int>, repairs_only: List<Int>, stars: Int }

pub type Phase = briefing | on_duty | finished(Review)
pub type Selection = section(Section) | switch(Switch)

// `minute` is how long one of the storm's minutes really takes.
pub table Pace | label: Str | minute: Duration {
  steady       | "1×"       | 800ms
  brisk        | "4×"       | 200ms
  racing       | "16×"      | 50ms
}

pub data Options { coaches: Bool = true, waits: Bool = true }

pub var phase = Phase.briefing
pub var scenario = Scenario.squall
pub var shift = Shift(Scenario.squall.storm(0))
pub var selection: Selection? = none
pub var pace = Pace.steady
pub var is_paused = false
pub var options = Options {}
pub var shows_help = false

// Whether the clock has stopped for a decision that the trainee hasn't yet made or passed over.
pub var is_waiting = false

// The proposal that was last advised or pointed at, which is the one that's highlighted.
var pointed_at: Purpose? = none

pub live suspects = @shift.suspects()
pub live offers = if @phase == :on_duty { proposals.proposals(@shift) } else { [] }
pub live next_move = advise(@shift, @offers)
pub live hint: Advice? = if @options.coaches and @phase == :on_duty { @next_move } else { none }
pub live highlighted = longest_offer(@pointed_at) else @offers.last()
pub live is_stopped = @is_paused or @is_waiting
live is_distracted = @shows_help or abandon.running or not tab.visible
pub live is_running = @phase == :on_duty and not @is_stopped and not @is_distracted

task run_clock {
  run while @is_running
  restart on @pace

  loop {
    await sleep(@pace.minute)
    pass_minute()
  }
}

// A shift isn't saved, so the browser asks before a reload or a closed tab throws one away.
task guard_shift {
  run while @phase == :on_duty

  await router.ask_before_leaving("Leave this shift? Its tally won't be kept.")
}

fn pass_minute() {
  (earlier, logged) = (copy @next_move, @shift.log.size)
  @shift.advance()
  announce(logged)
  if not @next_move.is_new_action(earlier) { return }
  if @hint is some(:run(offer)) { @pointed_at = offer.purpose }
  if @hint is some(:call_off(_, _, purpose)) { @pointed_at = purpose }
  @is_waiting = @options.waits
}

// Acts on whatever has been logged since the log had this many entries.
fn announce(logged: Int) {
  for entry in @shift.log[logged..] {
    if entry.event is :tripped(_, _, _) { @pace = :steady }
    if entry.event is :halted(_, _) | :closed_onto_fault(_, _) {
      toasts.show(log_words.sentence(@shift, entry.event), kind: :warning, duration: 8s)
    }
  }

  if @shift.is_over() { finish() }
}

fn finish() {
  veteran = benchmark.play(@shift.storm_faced(), :veteran)
  repairs_only = benchmark.play(@shift.storm_faced(), :repairs_only)
  stars = benchmark.stars(@shift, veteran.customer_minutes())
  @phase = :finished(Review { veteran: veteran.outages, repairs_only: repairs_only.outages, stars })
  records.submit(@scenario, Best { tally: @shift.customer_minutes(), stars })
  draft.discard()
}

// Everything that the trainee does to the shift goes through here. Once there's nothing more to
// decide, a clock that was waiting goes on.
fn command<E>(change: fn(edit Shift) fails E) fails E {
  if @phase != :on_duty { return }
  logged = @shift.log.size
  change(edit @shift)
  announce(logged)
  if not @next_move.is_action() { @is_waiting = false }
}

pub fn start(chosen: Scenario, chosen_options: Options) {
  @scenario = chosen
  @options = chosen_options
  face(chosen.storm(Random.below(1_000_000)))
}

pub fn replay() { face(@shift.storm_faced()) }

fn face(storm: Storm) {
  @shift = Shift(storm)
  @phase = :on_duty
  @selection = none
  set_pace(:steady)
}

// Goes back to the briefing, and to a town that's at peace.
pub fn leave() {
  @shift = Shift(@scenario.storm(0))
  @phase = :briefing
  @selection = none
  draft.discard()
}

pub action abandon() {
  skip if running

  detail = "Its tally won't be kept."
  if await dialog.confirm("Leave this shift?", detail: detail, accept: "Leave", decline: "Stay") {
    leave()
  }
}

pub fn show_help(is_shown: Bool) { @shows_help = is_shown }

pub fn toggle_pause() {
  @is_paused = not @is_stopped
  @is_waiting = false
}

pub fn set_pace(chosen: Pace) {
  @pace = chosen
  @is_paused = false
  @is_waiting = false
}

pub fn select(target: Selection) { @selection = target }

pub fn deselect() { @selection = none }

// Its button is disabled when no crew could go, but the clock may have moved since that was drawn.
pub fn send_crew(section: Section) {
  command(it => it.send_crew(section)) catch _ {
    toasts.show("No crew can go to {section.label} now.", kind: :warning)
  }
}

pub fn run(offer: Proposal) {
  command(it => it.give_order(offer.purpose, offer.plan.steps()))
}

pub fn run_written(plan: Sequence) {
  command(it => it.give_order(:written(Promise(plan)), plan.steps()))
}

pub fn operate(step: Step) { command(it => it.give_order(:by_hand, [step])) }

pub fn cancel(order_id: Int) { command(it => it.cancel(order_id)) }

pub fn back_out(order_id: Int) { command(it => it.back_out(order_id)) }

pub fn call_off(crew_index: Int) { command(it => it.call_off(crew_index)) }

pub fn point_at(purpose: Purpose) { @pointed_at = purpose }

// A circuit's plan with crews begins with all of its remote one.
fn longest_offer(purpose: Purpose?) -> Proposal? {
  @offers.last_where(offer => offer.purpose == purpose)
}
