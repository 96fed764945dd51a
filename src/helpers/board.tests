// A small marketing board for the scenes to start from, and the calls that its people make.
import calls { Edit, ExportCall, Seen }
import time { Date }
import server/scenarios { TestClient }
import ../../share/booking { Booking, ShipmentDetails }
import ../../share/calendar { Day, Monday }
import ../../share/cuts { Cut }
import ../../share/plan { Packing, Plan, PlannedShipment, by_week }
import ../../share/sharing
import ../answers
import ../estimates
import ../history
import ../markets { MarketDetails }
import ../plans
import ../proposals
import ../seasons
import ../shipments
import ../standings { ShownProposal }
import ./accounts { invited }

// Pat is the planner. Ann manages Japan, which is 14 days away, and Bo manages Spain, which is 31.
// `season` is the id of the season that the methods work on.
pub data Board {
  pat: TestClient,
  ann: TestClient,
  bo: TestClient,
  season: Text,
  japan: Text,
  spain: Text,
}

// The season, Gold, begins on the scene's first day, Monday 1 March 2027. With nothing loaded, its
// stock is [1000, 3000, 3500, 3500, 5000, 5000].
pub fn set_up() -> Board {
  ((pat, _), (ann, ann_id), (bo, bo_id)) = (invited("pat", :planner), invited("ann"), invited("bo"))
  season = pat.send(Server.seasons.add("Gold", march(1), 6))
  japan = pat.send(adding_market("Japan", 14, ann_id))
  spain = pat.send(adding_market("Spain", 31, bo_id))
  board = Board { pat, ann, bo, season, japan, spain }
  board.estimate([1000, 2000, 500, 0, 1500, 0])
  board
}

pub fn march(day: time.Day) -> Day { Date { year: 2027, month: 3, day } }
pub fn april(day: time.Day) -> Day { Date { year: 2027, month: 4, day } }

pub fn latest_change(reader: TestClient) -> Text {
  changes = reader.send(Server.history.list(none))
  "{changes.items[0].author} {changes.items[0].text}"
}

// Seasons

// Returns the same people and markets, at work on a new season.
pub fn Board.in_new_season(self, name: Str, weeks: Int, starts: Monday = march(1)) -> Board {
  Board { ..self, season: @pat.send(Server.seasons.add(name, starts, weeks)) }
}

pub fn Board.plan(self) -> Plan { @pat.send(Server.plans.get(@season)) }

pub fn Board.estimate(self, packing: Packing) {
  change = Edit.of(by_week(@plan().packing), by_week(packing))
  _ = @pat.send(Server.estimates.revise(@season, change, ""))
}

// Markets

pub type Market = japan | spain

pub fn Board.market_id(self, market: Market) -> Text {
  if market is :japan { @japan } else { @spain }
}

pub fn Board.manager(self, market: Market) -> TestClient {
  if market is :japan { @ann } else { @bo }
}

pub fn adding_market(name: Str, sailing_days: Int, manager_id: Str) -> ExportCall<Text> {
  Server.markets.add(MarketDetails { name, sailing_days, manager_ids: [manager_id] })
}

pub fn Board.change_market(self, market: Market, change: fn(edit MarketDetails)) {
  id = @market_id(market)
  was = copy @pat.send(Server.markets.list()).filter(it => it.id == id)[0].details
  var details = copy was
  change(edit details)
  _ = @pat.send(Server.markets.update(id, Edit.of(was, details)))
}

pub fn Board.change_japan(self, change: fn(edit MarketDetails)) { @change_market(:japan, change) }

pub fn Board.retime(self, market: Market, days: Int) {
  @change_market(market, it => { it.sailing_days = days })
}

// Shipments

pub fn to_japan(arrives: Day, trays: Int) -> Booking {
  Booking { arrives, sailing_days: 14, trays }
}

pub fn to_spain(arrives: Day, trays: Int) -> Booking {
  Booking { arrives, sailing_days: 31, trays }
}

pub fn Board.adding(self, market_id: Str, booking: Booking, note: Str = "") -> ExportCall<Text> {
  Server.shipments.add(@season, market_id, ShipmentDetails { booking, note })
}

pub fn changing(id: Str, was: Booking, wanted: Booking) -> ExportCall<ShipmentDetails> {
  change = Edit.of(ShipmentDetails { booking: was }, ShipmentDetails { booking: wanted })
  Server.shipments.update(id, change)
}

pub fn cancelling(id: Str, booking: Booking) -> ExportCall<()> {
  Server.shipments.cancel(id, Seen.of(ShipmentDetails { booking }))
}

pub fn Board.ship_to_japan(self, arrives: Day, trays: Int, note: Str = "") -> Text {
  @ann.send(@adding(@japan, to_japan(arrives, trays), note: note))
}

pub fn Board.ship_to_spain(self, arrives: Day, trays: Int) -> Text {
  @bo.send(@adding(@spain, to_spain(arrives, trays)))
}

pub fn Board.first_shipment(self, market: Market) -> PlannedShipment {
  @plan().shipments.first_where(it => it.market_id == @market_id(market)) else never
}

// The market's manager changes its first shipment by hand. This fails if that's refused.
pub fn Board.resize(self, market: Market, trays: Int) {
  was = @first_shipment(market)
  _ = @manager(market).send(changing(was.id, was.booking, Booking { ..was.booking, trays }))
}

// In order of sailing.
pub fn Board.sizes(self) -> List<Int> { @plan().shipments.map(it => Int(it.booking.trays)) }

// Proposals

pub fn previewed(plan: Plan, spared: [Text] = []) -> List<Cut> {
  :shared(found) = sharing.share_out(plan, spared) else panic("a week can't be covered")
  found
}

// Returns what a screen that shows the new proposal would send.
pub fn proposed(planner: TestClient, season: Str, spared: List<Text> = []) -> Seen<Text> {
  found = previewed(planner.send(Server.plans.get(season)), spared)
  planner.send(Server.proposals.propose(season, spared, Seen.of(found)))
  Seen.of(planner.send(Server.standings.get(season))?.id else never)
}

pub fn Board.propose(self, spared: List<Text> = []) -> Seen<Text> {
  proposed(@pat, @season, spared)
}

// As Bo is shown it.
pub fn Board.proposal(self) -> ShownProposal? { @bo.send(Server.standings.get(@season)) }

// Returns each cut's market, its week's number and the trays that come off.
pub fn Board.asked(self) -> List<(Text, Int, Int)> {
  (@proposal()?.asks else []).flat_map(ask => {
    ask.cuts.map(it => (ask.market, it.week + 1, Int(it.off)))
  })
}

pub fn Board.accepting(self, market_id: Str, seen: Seen<Text>) -> ExportCall<()> {
  Server.answers.accept(@season, market_id, seen)
}

pub fn Board.declining(self, market_id: Str, seen: Seen<Text>, reason: Str = "") -> ExportCall<()> {
  Server.answers.decline(@season, market_id, seen, reason)
}
