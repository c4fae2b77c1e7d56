// The switching order that the trainee is writing. Nothing here changes the town until it's run.
import extra/sortable
import widgets/dialog
import ./desk
import ./rules/check { Check }
import ./rules/network { Step }

// A step may be repeated, so each has an id to be moved or removed by.
pub data Row { key id: Int, step: Step }

pub var is_open = false
pub var rows: List<Row> = []
var rows_made = 0
var previewed_id: Int? = none

pub live checked = Check(desk.shift.network, desk.suspects, @rows.map(row => row.step))

// The index of the step that's being previewed.
pub live previewed_step =
  @rows[..@checked.passed.stages.size].find_where(row => row.id == @previewed_id)

// The lines that the map draws.
pub live mapped = if @previewed_step is some(index) {
  @checked.passed.stages[index].network
} else {
  desk.shift.network
}

// The proposal that the map draws on those lines. It starts from the real town, so a preview hides
// it.
pub live mapped_proposal = if @previewed_step is none { desk.highlighted } else { none }

// A preview whose step has stopped passing doesn't come back unasked.
task forget_preview {
  run while @previewed_id is not none and @previewed_step is none

  @previewed_id = none
}

// Begins a draft with these steps, asking first if that would lose any.
pub action begin(steps: List<Step>) {
  skip if running

  if not @rows.is_empty() {
    detail = "The proposal will take the place of its {@rows.size.with_noun("step", "steps")}."
    if not await dialog.confirm(
      "Overwrite your draft?",
      detail: detail,
      accept: "Overwrite",
      decline: "Keep it",
    ) {
      return
    }
  }

  @is_open = true
  @rows.clear()
  for step in steps { add_row(step) }
  Window.focus("draft")
}

// If the shift ends while the question above is open, that goes too.
pub fn discard() {
  begin.stop()
  @is_open = false
  @rows.clear()
}

fn add_row(step: Step) {
  @rows_made += 1
  @rows.push(Row { id: @rows_made, step })
}

pub fn add(step: Step) {
  add_row(step)

  // Where app.css puts the desk under the map, this would scroll the page away from the map.
  if not Window.matches_media("(width < 900px) or (height <= 540px)") {
    Window.scroll_into_view("run-draft")
  }
}

pub fn remove(id: Int) { @rows.retain(row => row.id != id) }

pub fn reorder(move: sortable.Move<Int>) { move.apply(edit @rows, row => row.id) }

// Previews the town after a step, or goes back to the real one if that step is previewed already.
pub fn toggle_preview(id: Int) {
  if @previewed_id == id { return end_preview() }
  @previewed_id = id
  Window.scroll_into_view("map")
}

pub fn end_preview() { @previewed_id = none }

// The clock may have moved since the check was drawn, and the order is held to what was shown.
pub fn run(shown: Check) {
  if not shown.can_run() { return }
  discard()
  desk.run_written(shown.passed)
}
