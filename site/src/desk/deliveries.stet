// The delivery address for each day on which the bag could still land.
import fields
import extra/data_table
import ../airport_clock
import ../rules/days { Day, day_name, last_van_hour }
import ../rules/delivery
import ../rules/trip { Trip }
import ../views/shared/destination { Destination }
import ../views/shared/search_is_over { SearchIsOver }

data Row { lands: Day, stop: Size?, evening: Day? }
pub Row is fields.Fields

const columns = [
  data_table.column("lands", "Bag lands", has_data: false),
  data_table.column("address", "Deliver to", cell_class: "wrap", has_data: false),
  data_table.column("when", "Evening of", has_data: false),
]

pub view Deliveries(trip: Trip) {
  live rows = delivery.schedule(trip, airport_clock.next_van)
    .map(it => Row { lands: it.lands, stop: it.delivery?.stop, evening: it.delivery?.day })

  live table = data_table.table(@rows, row => "{row.lands}", columns)

  <section id="deliveries" class="sheet">
    <header>
      <h2>"Where to deliver, by day of arrival"</h2>
      <p class="hint">"For a bag that lands after {last_van_hour}:00, use the next day's row."</p>
    </header>
    if @rows.is_empty() {
      <SearchIsOver/>
    } else {
      <data_table.Table table={@table} label="Deliveries" cards={false}>
        view cell(row, field) {
          match field {
            "lands" => <b class="lands">{day_name(row.lands)}</b>
            "address" => <Destination trip={trip} stop={row.stop}/>
            else => <span class="evening" class.planned={row.evening is not none}>
              {row.evening.map(day => day_name(day)) else "To arrange"}
            </span>
          }
        }
      </data_table.Table>
    }
  </section>
}
