// The sequences that the console proposes, the trainee's draft, and the orders that are under way.
import icons { Icon }
import ../desk
import ../draft
import ../rules/network { Step }
import ../rules/order { Order, Purpose }
import ../rules/proposals { Proposal }
import ../words
import ./clicks { is_first_click }
import ./draft_card { DraftCard }
import ./saving { Saving }
import ./turn_note { TurnNote }

pub view Switching() {
  live purposes = Set.of(desk.offers.map(offer => offer.purpose)).keys()

  <section class="panel switching" aria-label="Switching" tabindex="-1">
    <h2>"Switching"</h2>
    if draft.is_open {
      <DraftCard/>
    } else {
      <button class="link write" on.click={if is_first_click(event) { draft.begin([]) }}>
        "Write an order"
      </button>
    }
    for purpose in @purposes key words.purpose(purpose) { <ProposalCard purpose={purpose}/> }
    for order in desk.shift.orders { <OrderCard order={order}/> }
    if @purposes.is_empty() and desk.shift.orders.is_empty() {
      <p>
        if desk.shift.network.customers_out() == 0 {
          "Everyone has power."
        } else {
          "The console has no switching to propose yet."
        }
      </p>
    }
  </section>
}

view ProposalCard(purpose: Purpose) {
  live offers = desk.offers.filter(offer => offer.purpose == purpose)

  plan = @offers.last()?.plan else return

  <article
    class="slip proposal"
    class.highlighted={desk.highlighted?.purpose == purpose}
    on.pointerenter={desk.point_at(purpose)}
    on.focusin={desk.point_at(purpose)}
  >
    <header><h3>{words.purpose(purpose)}</h3><small>"Proposed"</small></header>
    <ol>
      for i, stage in plan.stages key i {
        <li><StepLine step={stage.step} note={words.effect(plan, i)}/></li>
      }
    </ol>
    <div class="choices">
      for offer in @offers key offer.reach {
        <div class="choice"><RunButton offer={offer}/><Saving plan={offer.plan}/></div>
      }
    </div>
    <div class="copies">
      for offer in @offers key offer.reach {
        <button
          class="link"
          aria-label="Copy to draft: {title(offer)}"
          on.click={if is_first_click(event) { draft.begin(offer.plan.steps()) }}
        >
          "Copy to draft"
        </button>
      }
    </div>
    <TurnNote plan={plan}/>
  </article>
}

fn title(offer: Proposal) -> Text {
  how = if offer.reach == :remote_only { "remotely" } else { "with a crew" }
  "{words.purpose(offer.purpose)} {how}"
}

view RunButton(offer: Proposal) {
  live steps = offer.plan.stages.size
  live is_advised = desk.hint is some(:run(advised))
    and (advised.purpose, advised.reach) == (offer.purpose, offer.reach)

  <button
    aria-label={title(offer)}
    class.primary={@is_advised}
    on.click={if is_first_click(event) { desk.run(offer) }}
  >
    <strong>
      if @steps == 1 { "Run step 1" } else { "Run steps 1–{@steps}" }
    </strong>
    " "
    <span>"{offer.customers().with_commas()} back {words.when(offer.minutes)}"</span>
  </button>
}

view OrderCard(order: Order) {
  // Several of the trainee's own orders may be waiting, so each is known by its step.
  live name = if order.purpose is :by_hand | :written(_) | :backing_out(_) {
    words.listed(order.steps.map(words.command))
  } else {
    words.purpose(order.purpose)
  }

  <article class="slip order">
    <header>
      <h3>{words.purpose(order.purpose)}</h3>
      if order.can_back_out() {
        <button
          class="link"
          aria-label="Back out: {@name}"
          on.click={if is_first_click(event) { desk.back_out(order.id) }}
        >
          "Back out"
        </button>
      }
      <button
        class="link"
        aria-label="Cancel: {@name}"
        on.click={if is_first_click(event) { desk.cancel(order.id) }}
      >
        "Cancel"
      </button>
    </header>
    <ol>
      for i, step in order.steps key i {
        <li class.done={i < order.done} class.current={i == order.done}>
          <StepLine step={step} note={progress(order, i)}/>
        </li>
      }
    </ol>
  </article>
}

fn progress(order: Order, index: Int) -> Text {
  if index < order.done { return "done" }
  if index > order.done { return "" }
  if order.is_waiting_turn { return "waiting its turn" }
  if desk.shift.crew_for_order(order.id) is some(at) {
    crew = desk.shift.crews[at]
    return "{crew.name} {words.activity(desk.shift, crew)}"
  }

  is_stuck = order.steps[index].switch.needs_crew() and not desk.shift.has_free_crew()
  if is_stuck { "waiting for a free crew" } else { "next" }
}

view StepLine(step: Step, note: Str) {
  <b>{words.command(step)}</b>
  " "
  <span>{note}</span>
  if step.switch.needs_crew() {
    <Icon name={icons.truck} role="img" aria-label="Needs a crew"/>
  }
}
