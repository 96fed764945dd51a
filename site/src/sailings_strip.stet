// Goes under the stock chart. Each market has a row, with a dot in each week in which it loads.
import ../../share/plan { Plan }
import ../../share/words

// Returns the trays that each market loads in each week, by the market's name.
fn loads_by_market(plan: Plan) -> Map<Text, List<Int>> {
  var loads = Map<Text, List<Int>>()
  for shipment in plan.shipments.sorted_by(it => it.market) {
    edit weeks = loads.get_or_insert(shipment.market, List.filled(plan.weeks(), 0))
    weeks[shipment.week] += shipment.booking.trays
  }

  loads
}

pub view SailingsStrip(plan: Plan, on.pick: Int) {
  live loads = loads_by_market(plan)
  live largest = @loads.values().flat_map(weeks => weeks).max() else 1

  for market, weeks in @loads key market {
    <div class="chart-row sailings">
      <span>{market}</span>
      <div class="chart-weeks">
        for week, trays in weeks key week {
          summary = "{market} loads {words.trays(trays)} in week {week + 1}"
          <div>
            if trays > 0 {
              <button
                class="plain"
                class.is-short={plan.supply.stock[week] < 0}
                tabindex="-1"
                aria-label={summary}
                data-tip={summary}
                on.click={on.pick(week)}
              >
                // A dot's area is in proportion to its trays.
                <i style.width="{100.0 * (F64(trays) / F64(@largest)).sqrt()}%"></i>
              </button>
            }
          </div>
        }
      </div>
    </div>
  }
}
