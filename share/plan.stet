// A season's whole plan, as one person is shown it.
import json { Json }
import time { Date }
import ./booking { Booking, Note, ShipmentDetails }
import ./calendar { days_after, max_weeks }
import ./shortfall { Shortfall }
import ./stock { Load }
import ./supply { Supply }

pub type Packed = Int where 0 <= it <= 100_000_000, "Enter a whole number from 0 to 100,000,000."

// The trays that will be packed in each week of a season.
pub type Packing = List<Packed> where 1 <= it.size <= max_weeks

// An estimate is edited in this form, so that two planners' changes are merged week by week.
pub data WeekEstimate { key week: Int, trays: Packed }

pub fn by_week(packing: Packing) -> List<WeekEstimate> {
  claim result.size == packing.size
  claim every at in 0..packing.size { result[at].week == at and result[at].trays == packing[at] }

  List.filled_by(packing.size, week => WeekEstimate { week, trays: packing[week] })
}

pub data PlannedShipment {
  key id: Text,
  market_id: Text,
  market: Text,
  // The market's sailing time today, which any new dates use.
  market_days: Int,
  // How long this shipment takes. It's `market_days` until its week has ended, and from then on
  // the market's time as that week ended.
  voyage_days: Int,
  week: Size,
  booking: Booking,
  is_mine: Bool,
  note: Note,  // This is blank unless it's mine.
}

// They're sent under their first names, so that a tab that's open through an upgrade still works.
pub PlannedShipment is Json {
  market_days as "days_now"
  voyage_days as "days_at_sea"
}

pub fn PlannedShipment.load(self) -> Load { Load { week: @week, trays: @booking.trays } }

pub fn PlannedShipment.due(self) -> Date {
  claim result.day_number() == @booking.arrives.day_number() - @booking.sailing_days + @voyage_days

  days_after(@booking.sails(), @voyage_days)
}

// Returns none if it's due on the day that was planned.
pub fn PlannedShipment.new_arrival(self) -> Date? {
  claim (result is none) == (@due().day_number() == @booking.arrives.day_number())
  claim result is none or result == @due()

  if @voyage_days == @booking.sailing_days { none } else { @due() }
}

pub fn PlannedShipment.details(self) -> ShipmentDetails {
  ShipmentDetails { booking: @booking, note: @note }
}

pub table Status | label: Str | tone: Literal {
  covered        | "Covered"  | "success"
  loading        | "Loading"  | "hue-1"
  sailed         | "Sailed"   | "muted"
  short          | "Short"    | "danger"
}

// `packing` and `loading` have each week's trays, and the shipments are in order of sailing.
pub data Plan {
  id: Text,
  name: Text,
  supply: Supply,
  packing: Packing,
  loading: List<Int>,
  shipments: List<PlannedShipment>,
}

pub fn Plan.weeks(self) -> Size { @packing.size }

pub fn Plan.free(self, week: Int) -> Int {
  claim @supply.stock[week..].min() is some(lowest) and result == max(0, lowest)

  stock.free(@supply.stock, week)
}

pub fn Plan.shortfall(self) -> Shortfall? {
  claim result?.week == stock.first_short_week(@supply.stock)

  shortfall.find(@supply.stock)
}

pub fn Plan.affected(self) -> List<PlannedShipment> {
  claim result == @shipments.filter(it => @supply.stock[it.week] < 0)

  @shipments.filter(it => shortfall.affects(@supply.stock, it.week))
}

pub fn Plan.status(self, shipment: PlannedShipment) -> Status {
  spec is_short = @supply.stock[shipment.week] < 0
  claim (result is :short) == is_short
  claim (result is :sailed) == (not is_short and shipment.week < @supply.this_week)
  claim (result is :covered) == (not is_short and shipment.week > @supply.this_week)

  if shortfall.affects(@supply.stock, shipment.week) { return :short }
  if @supply.has_sailed(shipment.week) { return :sailed }
  if shipment.week == @supply.this_week { :loading } else { :covered }
}

// Returns the plan as it would be with another estimate.
pub fn Plan.repacked(self, packing: Packing) -> Plan {
  claim every week in 0..packing.size {
    result.supply.stock[week] == packing[..week + 1].sum() - @loading[..week + 1].sum()
  }

  // Nothing else differs, so a preview trims no shipment.
  claim identical(result, Plan { ..self, packing, supply: result.supply })
  claim result.supply.calendar == @supply.calendar and result.supply.this_week == @supply.this_week

  Plan { ..self, packing, supply: Supply { ..@supply, stock: stock.project(packing, @loading) } }
}

// Returns the names of the markets that load in this week, leaving out one shipment if it's given.
pub fn Plan.markets_loading(self, week: Int, except_id: Text? = none) -> List<Text> {
  claim every name: Text {
    result.has(name)
      == @shipments.any(it => it.market == name and it.week == week and it.id != except_id)
  }

  var markets = List<Text>()
  for shipment in @shipments {
    if shipment.week != week or shipment.id == except_id { continue }
    if not markets.has(shipment.market) { markets.push(shipment.market) }
  }

  markets
}
