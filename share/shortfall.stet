// What goes wrong when more is promised than will be packed.
import ./calendar { Calendar }
import ./plan { PlannedShipment }
import ./stock
import ./words

// `missing` is how short the first short week is, and `at_worst` how short the shortest is.
pub data Shortfall { week: Size, missing: Int, at_worst: Int, affected: List<PlannedShipment> }

// Earlier sailings get their fruit first, so the shipments affected are those of the short weeks.
pub fn find(projected: [Int], shipments: [PlannedShipment]) -> Shortfall? {
  require shipments.all(shipment => shipment.week < projected.size)
  claim (result is none) == (every trays in projected { trays >= 0 })
  claim if result is some(found) {
    found.week == stock.first_short_week(projected)
      and found.missing == -projected[found.week]
      and found.affected == shipments.filter(it => projected[it.week] < 0)
  }

  // `at_worst` more trays from the start would cover every week, and one fewer wouldn't.
  claim if result is some(found) {
    (every trays in projected { trays + found.at_worst >= 0 })
      and (any trays in projected { trays + found.at_worst == 0 })
  }

  week = try stock.first_short_week(projected)
  Shortfall {
    week,
    missing: -projected[week],
    at_worst: -(try projected.min()),
    affected: shipments.filter(it => projected[it.week] < 0),
  }
}

pub fn Shortfall.headline(self, calendar: Calendar) -> Text {
  "The fruit first runs short in {words.week(calendar, @week)}, by {words.trays(@missing)}."
}
