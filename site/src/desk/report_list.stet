// Every report that has a reference.
import fields
import extra/data_table
import ../airport_clock
import ../rules/holding { State }
import ./casework
import ./progress { StateBadge }

data Row { reference: Text, name: Text, state: State }
pub Row is fields.Fields

const columns = [
  data_table.column("reference", "Reference", sortable: false),
  data_table.column("name", "Name", sortable: false, cell_class: "wrap"),
  data_table.column("state", "State", sortable: false, cell_class: "card-top", searchable: false),
]

pub view ReportList(on.open: Text) {
  live rows = casework.on_file.in_order(airport_clock.tonight).map(case => Row {
    reference: case.report.reference,
    name: case.report.contact.name,
    state: case.state(airport_clock.tonight),
  })

  live table = data_table.table(@rows, row => row.reference, columns)

  <section id="reports" class="sheet">
    <data_table.Search table={@table} label="Search by name or reference" autocomplete="off"/>
    <data_table.Table table={@table} label="Reports" empty="No report has been finished yet.">
      view cell(row, field) {
        match field {
          "reference" => <button class="link row-link" on.click={on.open(row.reference)}>
            {row.reference}
          </button>
          "name" => <span class="name">{row.name}</span>
          else => <StateBadge state={row.state}/>
        }
      }
    </data_table.Table>
    if not @rows.is_empty() { <data_table.Footer table={@table}/> }
  </section>
}
