// How the console works.
import widgets/dialog
import widgets/shortcuts
import ../desk
import ../keys
import ../rules/crew { patrol_minutes, switching_minutes }
import ../rules/timing { saving_minutes }

pub view Help() {
  <dialog.Dialog class="wide-dialog" aria-label="How it works" on.close={desk.show_help(false)}>
    <h2 tabindex="-1" autofocus>"How it works"</h2>
    <div class="topics">
      <section>
        <h3>"1. Narrow it down"</h3>
        <p>
          "A fault trips its circuit's breaker. An indicator flashes if the fault is beyond its pole, and some callers have heard or seen it. "
          "A crew can patrol a section in {patrol_minutes} minutes. The red stretch is what the clues still allow."
        </p>
      </section>
      <section>
        <h3>"2. Cut it out, and borrow"</h3>
        <p>
          "Open the switches around the fault, and close a tie to feed the rest from a neighbor that has amps to spare. "
          "Square switches work remotely. Round ones need a crew to drive there, and then {switching_minutes} minutes more."
        </p>
      </section>
      <section>
        <h3>"3. Repair it"</h3>
        <p>
          "A crew repairs what it finds, and then the section has to be switched back on. "
          "A second fault can hide on a dead line, and trips whichever circuit feeds it."
        </p>
      </section>
      <section>
        <h3>"One remote switch a minute"</h3>
        <p>
          "The console works at most one remote switch or breaker in any minute, in the whole town, whether by hand, from a proposal or from a written order. "
          "The rest wait their turn, oldest order first, and are checked again before they move. Trips and crews use no turn, and wait for none."
        </p>
      </section>
      <section>
        <h3>"What's locked out"</h3>
        <p>
          "No switch will close if that would join two live sources, overload a line or energize a section where a crew is working. "
          "You may try a suspect section by hand. If it holds it's cleared, and if not, the breaker trips."
        </p>
      </section>
      <section>
        <h3>"Write your own order"</h3>
        <p>
          "Press “Write an order”, or copy a proposal. Select switches to add their steps, and move a step by its handle. "
          "The draft is checked against the town as it stands, and can't be run while a step is locked out or would energize a suspect. "
          "Pick a step to preview the town after it. The clock doesn't stop."
        </p>
      </section>
      <section>
        <h3>"Run it"</h3>
        <p>
          "Under each Run button is what it saves or costs over the next {saving_minutes} minutes, against nothing changing. "
          "A written order may cut customers off. It stops if what's left fails the check, would cut off anyone else, or would cut someone off and no longer bring them back. "
          "If its next step safely relights those it cut off, it takes that first."
        </p>
      </section>
      <section>
        <h3>"Back out of an order"</h3>
        <p>
          "Once an order has moved a switch, “Back out” cancels it and puts its switches back, last first. That takes turns and crews like any order, and the tally stands. "
          "It may cut off those whom the order brought back, but won't leave them dark if they had power when that order began. It stops if what's left would do that, is locked out, would energize a suspect or would cut off anyone else."
        </p>
      </section>
      <section>
        <h3>"Stars"</h3>
        <p>
          "A veteran who takes all the advice faces the same storm. Come within 10% of that tally for three stars, or 50% for two. "
          "The veteran never gambles and always waits for the readings, and so can be beaten."
        </p>
      </section>
      <shortcuts.Sheet commands={keys.commands}/>
    </div>
    <footer><button on.click={desk.show_help(false)}>"Close"</button></footer>
  </dialog.Dialog>
}
