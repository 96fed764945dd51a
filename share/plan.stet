// A season's whole plan, as one person is shown it.
import ./booking { Booking, Note }
import ./calendar { max_weeks }
import ./shortfall { Shortfall }
import ./stock
import ./supply { Supply }

pub type Packed = Int where 0 <= it <= 100_000_000, "Enter a whole number from 0 to 100,000,000."

// The trays that will be packed in each week of a season.
pub type Packing = List<Packed> where 1 <= it.size <= max_weeks

pub data PlannedShipment {
  key id: Text,
  market_id: Text,
  market: Text,
  managers: Text,
  week: Size,
  booking: Booking,
  is_mine: Bool,
  note: Note,  // This is blank unless it's mine.
}

// `packing` and `loading` have each week's trays, and the shipments are in order of sailing.
pub data Plan {
  id: Text,
  name: Text,
  supply: Supply,
  packing: Packing,
  loading: List<Int>,
  shipments: List<PlannedShipment>,
}

pub fn Plan.free(self, week: Int) -> Int { stock.free(@supply.stock, week) }
pub fn Plan.weeks(self) -> Size { @packing.size }
pub fn Plan.shortfall(self) -> Shortfall? { shortfall.find(@supply.stock, @shipments) }
