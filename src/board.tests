// A small marketing board for the scenes to start from.
import calls { Edit, ExportCall }
import time { Date }
import server/scenarios { TestClient }
import ../share/booking { Booking, ShipmentDetails }
import ../share/calendar { Day }
import ../share/plan { Packing, Plan, by_week }
import ./estimates
import ./markets { MarketDetails }
import ./people { invited }
import ./plans
import ./seasons
import ./shipments

// Pat is the planner. Ann manages Japan, which is 14 days away, and Bo manages Spain, which is 31.
pub data Board {
  pat: TestClient,
  ann: TestClient,
  bo: TestClient,
  gold: Text,
  japan: Text,
  spain: Text,
}

// The season begins on the scene's first day, Monday 1 March 2027. With nothing loaded, its stock
// is [1000, 3000, 3500, 3500, 5000, 5000].
pub fn set_up() -> Board {
  ((pat, _), (ann, ann_id), (bo, bo_id)) = (invited("pat", :planner), invited("ann"), invited("bo"))
  gold = pat.send(Server.seasons.add("Gold", march(1), 6))
  japan = pat.send(Server.markets.add(MarketDetails {
    name: "Japan",
    sailing_days: 14,
    manager_ids: [ann_id],
  }))

  spain = pat.send(Server.markets.add(MarketDetails {
    name: "Spain",
    sailing_days: 31,
    manager_ids: [bo_id],
  }))

  board = Board { pat, ann, bo, gold, japan, spain }
  board.estimate([1000, 2000, 500, 0, 1500, 0])
  board
}

pub fn march(day: time.Day) -> Day { Date { year: 2027, month: 3, day } }
pub fn april(day: time.Day) -> Day { Date { year: 2027, month: 4, day } }

pub fn to_japan(arrives: Day, trays: Int) -> Booking {
  Booking { arrives, sailing_days: 14, trays }
}

pub fn to_spain(arrives: Day, trays: Int) -> Booking {
  Booking { arrives, sailing_days: 31, trays }
}

pub fn Board.plan(self) -> Plan { @pat.send(Server.plans.get(@gold)) }

pub fn Board.estimate(self, packing: Packing) {
  change = Edit.of(by_week(@plan().packing), by_week(packing))
  _ = @pat.send(Server.estimates.revise(@gold, change, ""))
}

pub fn Board.adding(self, market_id: Str, booking: Booking, note: Str = "") -> ExportCall<Text> {
  Server.shipments.add(@gold, market_id, ShipmentDetails { booking, note })
}

pub fn Board.ship_to_japan(self, arrives: Day, trays: Int) -> Text {
  @ann.send(@adding(@japan, to_japan(arrives, trays)))
}

pub fn Board.ship_to_spain(self, arrives: Day, trays: Int) -> Text {
  @bo.send(@adding(@spain, to_spain(arrives, trays)))
}

pub fn Board.change_japan(self, change: fn(edit MarketDetails)) { @change_market(@japan, change) }

pub fn Board.change_market(self, id: Str, change: fn(edit MarketDetails)) {
  was = copy @pat.send(Server.markets.list()).filter(it => it.id == id)[0].details
  var details = copy was
  change(edit details)
  _ = @pat.send(Server.markets.update(id, Edit.of(was, details)))
}
