// Names the first short week and the shipments affected. It draws nothing if no week is short.
import icons { Icon }
import ../../share/plan { Plan, PlannedShipment }
import ../../share/stock
import ../../share/words
import ../../src/markets { Managers }

pub view ShortfallAlert(
  plan: Plan,
  managers: Managers,
  buttons: view(PlannedShipment),
  offer: view(),
) {
  short = plan.shortfall() else return
  affected = plan.affected()

  <div class="shortfall" role="status">
    <h2><Icon name={icons.triangle_alert}/>{short.headline(plan.supply.calendar)}</h2>
    <p>
      if short.at_worst > short.missing {
        "At its worst the season is {words.trays(short.at_worst)} short. "
      }
      "Nothing has been trimmed. Managers will need to {remedy(plan, affected)}."
    </p>
    offer()
    for week in 0..plan.weeks() {
      loading = affected.filter(shipment => shipment.week == week)
      if loading.is_empty() { continue }
      <div class="short-week">
        <hgroup>
          <h3>"Week {week + 1}, {words.day(plan.supply.calendar.monday(week))}"</h3>
          <p class="deficit">"{(-plan.supply.stock[week]).with_commas()} short"</p>
          if plan.supply.has_ended(week) {
            <p class="missing">
              "Missing {words.trays_or_none(stock.missing(plan.supply.stock, week))}"
            </p>
          }
        </hgroup>
        <ul>
          for shipment in loading {
            <li>
              <div>
                <strong>"{shipment.market}, {words.trays(shipment.booking.trays)}"</strong>
                <small class="muted">{describe(shipment, managers)}</small>
              </div>
              buttons(shipment)
            </li>
          }
        </ul>
      </div>
    }
    if has_unlisted_past_week(plan) {
      <p class="muted">
        "The other short weeks that have ended loaded nothing, so they're missing no trays."
      </p>
    }
  </div>
}

fn remedy(plan: Plan, affected: [PlannedShipment]) -> Text {
  have_ended = affected.all(it => plan.supply.has_ended(it.week))
  if have_ended { return "cut these shipments by what's missing" }

  // A delay only helps if enough fruit is packed in the end.
  change = if plan.supply.stock[plan.weeks() - 1] < 0 { "cut" } else { "cut or delay" }
  "{change} these shipments, or earlier ones"
}

// The alert only lists the short weeks that have shipments.
fn has_unlisted_past_week(plan: Plan) -> Bool {
  for week in 0..plan.supply.weeks_ended() {
    if plan.supply.stock[week] < 0 and plan.loading[week] == 0 { return true }
  }

  false
}

fn describe(shipment: PlannedShipment, managers: Managers) -> Text {
  names = managers.get(shipment.market_id) else "no manager"
  change = shipment.new_arrival().map(day => ", now {words.day(day)}") else ""
  "Arrives {words.day(shipment.booking.arrives)}{change} · {names}"
}
