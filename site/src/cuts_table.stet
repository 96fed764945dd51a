// Each shipment's cut, in a preview or a proposal.
import fields
import time { Date }
import extra/data_table { column }
import ../../share/cuts { Cut }
import ../../share/plan { Plan }
import ../../share/words

// A shipment that has been cancelled has no market, arrival or note.
data CutRow {
  id: Text,
  market: Text?,
  week: Int,
  arrives: Date?,
  trays: Int,
  off: Int,
  left: Int,
  note: Text,
}

CutRow is fields.Fields

fn rows(plan: Plan, asked: [Cut]) -> List<CutRow> {
  shipments = Map.of(plan.shipments, it => (it.id, (it.market, it.due(), it.note)))
  asked.map(cut => CutRow {
    id: cut.shipment_id,
    market: shipments.get(cut.shipment_id)?.0,
    week: cut.week + 1,
    arrives: shipments.get(cut.shipment_id)?.1,
    trays: cut.trays,
    off: cut.off,
    left: cut.left(),
    note: shipments.get(cut.shipment_id)?.2 else "",
  })
}

pub view CutsTable(
  plan: Plan,
  asked: List<Cut>,
  label: Str,
  names_markets: Bool = false,
  shows_notes: Bool = false,
) {
  live columns = [
    column("market", "Market", sortable: false),
    column("week", "Week", sortable: false),
    column("arrives", "Arrives", sortable: false),
    column("trays", "Trays", sortable: false),
    column("off", "Cut", sortable: false),
    column("left", "Left", sortable: false),
  ].filter(it => names_markets or it.field != "market")
  live table = data_table.table(rows(plan, asked), row => row.id, @columns)

  <data_table.Table table={@table} label={label} cards={false} class="cuts">
    view row(index, row) {
      <data_table.TableRow table={@table} index={index} row={row}>
        view cell(cut, field) {
          match field {
            "arrives" => "{cut.arrives.map(day => words.day(day)) else ""}"
            "trays" => "{cut.trays.with_commas()}"
            "off" => <strong>"{cut.off.with_commas()}"</strong>
            "left" => if cut.left == 0 {
              <span class="badge danger">"Cancels it"</span>
            } else {
              "{cut.left.with_commas()}"
            }
            else => "{@table.cell_text(cut, field)}"
          }
        }
      </data_table.TableRow>

      // A card is too narrow for another column, so a note goes under its cut.
      if shows_notes and not row.record.note.is_blank() {
        <tr class="note-row">
          <td colspan={@columns.size}><div class="order-note">{row.record.note}</div></td>
        </tr>
      }
    }
  </data_table.Table>
  if @table.page_count > 1 { <data_table.Footer table={@table}/> }
}
