// Every shipment of a season, to sort, filter and download.
import browser
import csv
import fields
import icons { Icon }
import time { Date }
import extra/data_table { column }
import ../../share/plan { Plan, PlannedShipment }
import ../../share/words
import ../../src/plans
import ./edit_shipment { ChangeButton, ShipmentEditor }
import ./season_layout { SeasonLayout }

data ShipmentRow { shipment: PlannedShipment, week: Int, sails: Date, due: Date, status: Text }

ShipmentRow is fields.Fields

fn rows(plan: Plan) -> List<ShipmentRow> {
  plan.shipments.map(shipment => ShipmentRow {
    shipment,
    week: shipment.week + 1,
    sails: shipment.booking.sails(),
    due: shipment.due(),
    status: plan.status(shipment).label,
  })
}

view ShipmentsScreen(id: Text) at "/seasons/{id}/shipments" in SeasonLayout {
  live plan = await Server.plans.get(id)
  live columns = [
    column("shipment.market", "Market", filter: true),
    column("shipment.booking.trays", "Trays"),
    column("week", "Loading week"),
    column("sails", "Sails"),
    column("shipment.booking.arrives", "Arrives", also_shows: ["due"]),
    column("status", "Status", filter: true),
    column("shipment.note", "Your note", cell_class: "wrap"),
    data_table.actions_column("Changes", width: 96),
  ]
  live table =
    data_table.table(rows(@plan), row => row.shipment.id, @columns, default_sort: "sails")
  live total = @table.matching_rows().sum(row => row.shipment.booking.trays)
  var editing_id: Text? = none

  <data_table.DataTable
    table={@table}
    label="All shipments"
    empty="Nobody has planned an arrival yet."
  >
    view buttons() {
      <span class="muted total">"{words.trays(@total)} in all"</span>
      <button on.click={Files.download(File([sheet(@table.matching_rows())], "shipments.csv"))}>
        <Icon name={icons.download}/>"Download"
      </button>
    }
    view cell(row, field) {
      match field {
        "shipment.market" => <strong>{row.shipment.market}</strong>
        "shipment.booking.trays" => "{row.shipment.booking.trays.with_commas()}"
        "sails" => "{words.day(row.sails)}"
        "shipment.booking.arrives" => <Arrival shipment={row.shipment}/>
        "status" => <span class="badge {@plan.status(row.shipment).tone}">{row.status}</span>
        "actions" => <ChangeButton plan={@plan} shipment={row.shipment} id={edit @editing_id}/>
        else => "{@table.cell_text(row, field)}"
      }
    }
  </data_table.DataTable>
  <ShipmentEditor plan={@plan} id={edit @editing_id}/>
}

view Arrival(shipment: PlannedShipment) {
  "{words.day(shipment.booking.arrives)} "
  if shipment.new_arrival() is some(day) {
    <span class="badge warning" data-tip="The sailing time has changed.">
      "Now {words.day(day)}"
    </span>
  }
}

fn sheet(shown: [ShipmentRow]) -> Text {
  var writer = csv.Writer.for_people(',', [:words])
  writer.write_row([
    "Market", "Trays", "Loading week", "Sails", "Arrives", "Status", "Your note", "Now arrives",
  ])
  for row in shown {
    PlannedShipment { market, booking, note, .. } = row.shipment
    writer.write_row([
      market,
      "{booking.trays}",
      "{row.week}",
      "{row.sails}",
      "{booking.arrives}",
      row.status,
      note,
      row.shipment.new_arrival().map(day => "{day}") else "",
    ])
  }

  // Excel needs the byte-order mark to show letters such as the ā of Māori.
  "\u{feff}{writer.take_text()}"
}
