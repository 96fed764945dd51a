// Says whether a booking fits. If it doesn't, this says whom it would starve, and offers what
// would.
import icons { Icon }
import ../../share/booking { Booking, Trays }
import ../../share/plan { Plan, PlannedShipment }
import ../../share/stock { no_load }
import ../../share/supply { Supply }
import ../../share/words

pub view Verdict(
  plan: Plan,
  wanted: Booking,
  saved: PlannedShipment?,
  on.move: Int,
  on.resize: Trays,
) {
  (supply, holds) = (plan.supply, saved?.load() else no_load)
  week = wanted.loading_week(supply.calendar)
  preview = supply.trying(wanted, holds)
  left = preview.stock

  if saved is some(shipment) and supply.has_sailed(shipment.week) { return }

  if supply.misfit(wanted, holds) is some(misfit) {
    <p class="danger"><Icon name={icons.circle_alert}/>{supply.explain(misfit, wanted, holds)}</p>
    if misfit is :too_many { <Starved plan={plan} week={week} saved={saved}/> }
    <div class="row">
      if misfit is :too_many {
        <ResizeButton trays={stock.room(supply.stock, week, holds)} on.resize={on.resize(value)}/>
      }
      if supply.first_week_for(wanted.trays, holds) is some(other) {
        <button type="button" class="small" on.click={on.move(other)}>
          "Load it all in week {other + 1}"
        </button>
      }
    </div>
  } else if left[week] < 0 {
    <p class="warning">
      <Icon name={icons.triangle_alert}/>"Its week is still {words.trays(-left[week])} short."
    </p>
    // A week that has ended may be missing less than it's short, and has an offer of its own.
    if not supply.has_ended(week) {
      <CutOffer supply={preview} week={week} trays={wanted.trays} on.resize={on.resize(value)}/>
    }
  } else {
    <p class="success">
      <Icon name={icons.circle_check}/>
      "It fits, with {words.trays(stock.free(left, week))} to spare."
    </p>
  }
}

// `supply` is as it would be with the shipment's `trays`, which leave their open week short.
view CutOffer(supply: Supply, week: Int, trays: Int, on.resize: Trays) {
  (shortage, cut) = (-supply.stock[week], supply.left_to_cut(week))

  if cut < shortage {
    part: Text = if cut == 0 {
      "All of that"
    } else {
      "{(shortage - cut).with_commas()} of those {shortage.with_commas()}"
    }

    <p><Icon name={icons.history}/>"{part} must come off weeks that have ended."</p>
  }
  if cut > 0 {
    <div class="row"><ResizeButton trays={trays - cut} on.resize={on.resize(value)}/></div>
  }
}

view Starved(plan: Plan, week: Int, saved: PlannedShipment?) {
  tightest = stock.tightest_week(plan.supply.stock, week, saved?.load() else no_load)
  markets = plan.markets_loading(tightest, except_id: saved?.id)

  if not markets.is_empty() {
    <p>
      <Icon name={icons.users}/>
      "Any more would starve {words.listed(markets)} in week {tightest + 1}."
    </p>
  }
}

// Draws nothing unless `trays` is enough for a shipment.
pub view ResizeButton(trays: Int, on.resize: Trays) {
  amount = Trays.of(trays) else return

  <button type="button" class="small" on.click={on.resize(amount)}>
    "Make it {amount.with_commas()}"
  </button>
}
