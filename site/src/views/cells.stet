// Every cell, in a table to sort and search.
import extra/data_table { DataTable, column }
import ../library
import ../rules/experiment { CellId }
import ../rules/report
import ../rules/units { time }
import ../tracking

pub view CellsPanel(on.pick: CellId) {
  live columns = [
    column("cell", "Cell", sortable: false),
    column("treatment", "Treatment", filter: true),
    column("born", "Born", numeric: true),
    column("ended", "Ended", numeric: true),
    column("outcome", "Outcome", filter: true),
    column("cycle", "Cycle time", numeric: true, searchable: false),
    column("note", "Note"),
  ]
  live table = data_table.table(report.rows(library.open), row => row.cell, @columns)

  <section class="sheet">
    <DataTable class="in-pane" table={@table} label="Cells">
      view cell(row, field) {
        match field {
          "cell" => <button class="link" on.click={on.pick(row.id)}>{row.cell}</button>
          "cycle" => if row.cycle is some(frames) { "{time(F64(frames), tracking.film)}" }
          else => "{@table.cell_text(row, field)}"
        }
      }
    </DataTable>
  </section>
}
