// Names the first short week and the shipments affected. It draws nothing if no week is short.
import icons { Icon }
import ../../share/plan { Plan, PlannedShipment }
import ../../share/words

pub view ShortfallAlert(plan: Plan, buttons: view(PlannedShipment)) {
  short = plan.shortfall() else return

  <div class="shortfall" role="status">
    <h2><Icon name={icons.triangle_alert}/>{short.headline(plan.supply.calendar)}</h2>
    <p>
      if short.at_worst > short.missing {
        "At its worst the season is {words.trays(short.at_worst)} short. "
      }
      "Nothing has been trimmed. Cutting or delaying these shipments, or earlier ones, closes the gap."
    </p>
    <ul class="list">
      for shipment in short.affected {
        <AffectedRow plan={plan} shipment={shipment}>buttons(shipment)</AffectedRow>
      }
    </ul>
  </div>
}

view AffectedRow(plan: Plan, shipment: PlannedShipment, children: view()) {
  <li>
    <div>
      <strong>"{shipment.market}, {words.trays(shipment.booking.trays)}"</strong>
      <small>
        "Loads in {words.week(plan.supply.calendar, shipment.week)}"
        if not shipment.managers.is_empty() { " · {shipment.managers}" }
      </small>
    </div>
    children()
    <span class="badge danger">
      "Week is {(-plan.supply.stock[shipment.week]).with_commas()} short"
    </span>
  </li>
}
