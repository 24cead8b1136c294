// Every pour of one bone.
import fields
import locale
import extra/data_table
import /share/text_direction { isolate }
import /src/casting/mold { Outcome }
import /src/pours { LoggedPour }
import ../words

data Row { cast: Text, outcome: Outcome, note: Text, preparator: Text, at: Moment }

Row is fields.Fields

pub view PourLog(pours: List<LoggedPour>) {
  live rows = pours.map(pour => Row {
    cast: words.cast(pour.mold, pour.number),
    outcome: pour.outcome,
    note: pour.note,
    preparator: pour.preparator,
    at: pour.at,
  })

  live columns = [
    data_table.column("cast", "Cast"),
    data_table.column("outcome", "Outcome"),
    data_table.column("note", "Note", sortable: false, cell_class: "wrap"),
    data_table.column("preparator", "Recorded by"),
    data_table.column("at", "When"),
  ]
  live table = data_table.table(@rows, row => row.cast, @columns)

  <data_table.Table table={@table} label="Pours" empty="Nothing has been poured yet.">
    view cell(row, field) {
      match field {
        "outcome" if row.outcome is :good => <span class="status success">"Good"</span>
        "outcome" => <span class="status danger">"Failed"</span>
        "at" => "{locale.date_time(row.at)}"
        else => "{isolate(@table.cell_text(row, field))}"
      }
    }
  </data_table.Table>
  if @table.page_count > 1 { <data_table.Footer table={@table}/> }
}
