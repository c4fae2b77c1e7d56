// The switching order that the trainee is writing. Nothing here changes the town until it's run.
import extra/sortable
import ./desk
import ./rules/check { Check }
import ./rules/network { Step }

// A step may be repeated, so each has an id to be moved or removed by.
pub data Row { key id: Int, step: Step }

pub var is_open = false
pub var rows: List<Row> = []
var rows_made = 0

pub live checked = Check(desk.shift.network, desk.suspects, @rows.map(row => row.step))

pub fn begin() {
  @is_open = true
  Window.focus("draft")
}

pub fn discard() {
  @is_open = false
  @rows.clear()
}

pub fn add(step: Step) {
  @rows_made += 1
  @rows.push(Row { id: @rows_made, step })

  // On a narrow screen, this would scroll the page away from the map.
  if Window.matches_media("(width >= 900px)") { Window.scroll_into_view("run-draft") }
}

pub fn remove(id: Int) { @rows.retain(row => row.id != id) }

pub fn reorder(move: sortable.Move<Int>) { move.apply(edit @rows, row => row.id) }

// The clock may have moved since the check was drawn, and the order is held to what was shown.
pub fn run(shown: Check) {
  if not shown.can_run() { return }
  discard()
  desk.run_written(shown.passed)
}
