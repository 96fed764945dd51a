// The numbers behind the chart, with a row for each week.
import fields
import time { Date }
import extra/data_table { column }
import ../../share/plan { Plan }
import ../../share/words

pub data WeekRow { number: Int, monday: Date, packed: Int, loaded: Int, stock: Int, free: Int }

pub WeekRow is fields.Fields

pub fn rows(plan: Plan) -> List<WeekRow> {
  List.filled_by(plan.weeks(), week => WeekRow {
    number: week + 1,
    monday: plan.supply.calendar.monday(week),
    packed: plan.packing[week],
    loaded: plan.loading[week],
    stock: plan.supply.stock[week],
    free: plan.free(week),
  })
}

pub view WeekTable(plan: Plan) {
  live columns = [
    column("number", "Week", sortable: false),
    column("monday", "Begins", sortable: false),
    column("packed", "Packed", sortable: false),
    column("loaded", "Loaded", sortable: false),
    column("stock", "Stock", sortable: false),
    column("free", "Free", sortable: false),
  ]
  live table = data_table.table(rows(plan), row => "{row.number}", @columns, data_table.Query {
    page_size: plan.weeks(),
  })

  <data_table.Table table={@table} label="Weeks" cards={false} class="weeks">
    view cell(row, field) {
      has_ended = plan.supply.has_ended(row.number - 1)
      match field {
        "monday" => {
          "{words.day(row.monday)} "
          if row.number == plan.supply.this_week + 1 { <span class="badge primary">"Now"</span> }
          if has_ended { <span class="badge">"Ended"</span> }
        }
        "packed" => <Amount trays={row.packed}/>
        "loaded" => <Amount trays={row.loaded}/>
        "stock" => <Amount trays={row.stock}/>
        "free" => <strong class={if has_ended { "muted" } else { "free-trays" }}>
          <Amount trays={row.free}/>
        </strong>
        else => "{row.number}"
      }
    }
  </data_table.Table>
}

pub view Amount(trays: Int) {
  <span class.muted={trays == 0} class.deficit={trays < 0}>{trays.with_commas()}</span>
}
