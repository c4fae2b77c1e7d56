// What running a plan now would save or cost, to go under its Run button.
import ../desk
import ../rules/sequence { Sequence }
import ../rules/timing { saving_minutes }

pub view Saving(plan: Sequence) {
  saved = timing.saving(desk.shift, plan) else return

  <p class="saving" class.cost={saved < 0}>
    <b>"{if saved < 0 { "Costs" } else { "Saves" }} {saved.abs().with_commas()}"</b>
    " customer minutes over {saving_minutes} min"
  </p>
}
