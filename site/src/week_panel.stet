// The week that's picked on the chart: what's free in it, and why it isn't more.
import ../../share/plan { Plan }
import ../../share/stock { no_load }
import ../../share/words
import ./new_shipment { NewShipmentButton }

pub view WeekPanel(plan: Plan, week: Int) {
  calendar = plan.supply.calendar

  <div class="week-panel">
    <hgroup>
      <p>
        "Week {week + 1}, {words.day(calendar.monday(week))} to {words.day(calendar.sunday(week))}"
      </p>
      <h3>"{words.trays(plan.free(week))} free"</h3>
    </hgroup>
    <p class="reason">
      if plan.supply.has_ended(week) { "This week has ended. " }
      {explain(plan, week)}
    </p>
    if not plan.supply.has_ended(week) {
      <NewShipmentButton plan={plan} week={week}>"Load in week {week + 1}"</NewShipmentButton>
    }
  </div>
}

fn explain(plan: Plan, week: Int) -> Text {
  on_hand = plan.supply.stock[week]
  if on_hand < 0 {
    return "The stock is {words.trays(-on_hand)} short of what's been promised."
  }

  if on_hand == 0 { return "There's no fruit left in stock." }
  if on_hand == plan.free(week) { return "No later sailing depends on this week's stock." }

  tightest = stock.tightest_week(plan.supply.stock, week, no_load)
  lowest =
    "{plan.supply.stock[tightest].with_commas()} in {words.week(plan.supply.calendar, tightest)}"
  markets = words.listed(plan.markets_loading(tightest))
  "The stock is {words.trays(on_hand)}. It falls to {lowest}, after loading for {markets}."
}
