// Says whether a booking fits. If it doesn't, this says whom it would starve, and offers what
// would.
import icons { Icon }
import ../../share/booking { Booking, Trays }
import ../../share/plan { Plan, PlannedShipment }
import ../../share/stock { no_load }
import ../../share/words
import ./ended_week { CutOffer }
import ./resize_button { ResizeButton }

pub view Verdict(
  plan: Plan,
  wanted: Booking,
  saved: PlannedShipment?,
  on.move: Int,
  on.resize: Trays,
) {
  (supply, holds) = (plan.supply, saved?.load() else no_load)
  week = wanted.loading_week(supply.calendar)
  preview = supply.trying(wanted, holds)
  left = preview.stock

  // Its notice already says that it can't be changed.
  if saved is some(shipment) and supply.has_sailed(shipment.week) { return }

  if supply.misfit(wanted, holds) is some(misfit) {
    <p class="danger"><Icon name={icons.circle_alert}/>{supply.explain(misfit, wanted, holds)}</p>
    if misfit is :too_many { <Starved plan={plan} week={week} saved={saved}/> }
    <div class="row">
      if misfit is :too_many {
        <ResizeButton trays={stock.room(supply.stock, week, holds)} on.resize={on.resize(value)}/>
      }
      if supply.first_week_for(wanted.trays, holds) is some(other) {
        <button type="button" class="small" on.click={on.move(other)}>
          "Load it all in week {other + 1}"
        </button>
      }
    </div>
  } else if left[week] < 0 {
    <p class="warning">
      <Icon name={icons.triangle_alert}/>"Its week is still {words.trays(-left[week])} short."
    </p>
    <CutOffer supply={preview} week={week} trays={wanted.trays} on.resize={on.resize(value)}/>
  } else {
    <p class="success">
      <Icon name={icons.circle_check}/>
      "It fits, with {words.trays(stock.free(left, week))} to spare."
    </p>
  }
}

view Starved(plan: Plan, week: Int, saved: PlannedShipment?) {
  tightest = stock.tightest_week(plan.supply.stock, week, saved?.load() else no_load)
  markets = plan.markets_loading(tightest, except_id: saved?.id)

  if not markets.is_empty() {
    <p>
      <Icon name={icons.users}/>
      "Any more would starve {words.listed(markets)} in week {tightest + 1}."
    </p>
  }
}
