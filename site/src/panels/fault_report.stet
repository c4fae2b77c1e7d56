// Where each of the night's faults turned out to be, and how long it took.
import fields
import extra/data_table
import widgets/dialog
import ../desk
import ../rules/fault { Fault }
import ../rules/storm { Strike }
import ../words

// The times are minutes into the shift, so that they sort properly past midnight.
pub data Row {
  number: Int,
  section: Text,
  damage: Text,
  noticed: Int?,
  found: Int?,
  repaired: Int?,
}

pub Row is fields.Fields

pub view FaultReport(on.close) {
  live rows = all_rows()
  live columns = [
    data_table.column("number", "Fault"),
    data_table.column("section", "Section"),
    data_table.column("damage", "Damage"),
    data_table.column("noticed", "Noticed"),
    data_table.column("found", "Found"),
    data_table.column("repaired", "Repaired"),
  ]
  live table = data_table.table(@rows, it => "{it.number}", @columns)

  <dialog.Dialog class="wide-dialog" aria-label="Fault report" on.close={on.close()}>
    <h2>"Fault report"</h2>
    <data_table.Table table={@table} label="Faults">
      view cell(record, field) {
        match field {
          "noticed" => "{time(record.noticed)}"
          "found" => "{time(record.found)}"
          "repaired" => "{time(record.repaired)}"
          else => "{@table.cell_text(record, field)}"
        }
      }
    </data_table.Table>
    <footer><button on.click={on.close()}>"Close"</button></footer>
  </dialog.Dialog>
}

fn all_rows() -> List<Row> {
  strikes = desk.shift.reveal_strikes() else panic("the report is for a shift that's over")
  List.filled_by(strikes.size, index => row(index, strikes[index]))
}

// A strike that stayed hidden has no fault on the console.
fn row(index: Int, strike: Strike) -> Row {
  fault: read Fault? = desk.shift.faults().get(index)
  Row {
    number: index + 1,
    section: strike.site.label,
    damage: strike.cause.label,
    noticed: fault?.known_since(),
    found: fault?.found_at(),
    repaired: fault?.repaired_at,
  }
}

fn time(minute: Int?) -> Text { words.clock(minute else return "Never") }
