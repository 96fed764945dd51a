// Opens a season's screens, and reads back what they show.
import test_tabs { BrowserTab, css }
import server/scenarios { TestClient }
import ./board { Board, Market }

pub fn open_stock(board: Board, reader: TestClient) -> BrowserTab {
  reader.open_tab("/seasons/{board.season}")
}

pub fn open_shipments(board: Board, reader: TestClient) -> BrowserTab {
  reader.open_tab("/seasons/{board.season}/shipments")
}

pub fn open_estimate(board: Board) -> BrowserTab {
  board.pat.open_tab("/seasons/{board.season}/packing")
}

// The market's manager opens the form of a shipment in the shortfall alert. `arrives` is its day
// as that's shown, such as "17 Mar".
pub fn open_form(board: Board, market: Market, arrives: Str) -> BrowserTab {
  tab = open_stock(board, board.manager(market))
  tab.click("Change {board.first_shipment(market).market}'s arrival on {arrives}")
  tab
}

// Opens the form for a new shipment, and types in it.
pub fn fill_in(board: Board, manager: TestClient, arrival: Str, trays: Str) -> BrowserTab {
  tab = open_stock(board, manager)
  tab.click("Plan an arrival")
  tab.type("Arrival", arrival)
  tab.type("Trays", trays)
  tab
}

pub fn open_preview(board: Board) -> BrowserTab {
  tab = open_stock(board, board.pat)
  tab.click("Share out the shortfall")
  tab
}

pub fn table_column(tab: BrowserTab, position: Int) -> List<Text> {
  tab.texts(css("tbody td:nth-child({position})"))
}

// What a shipment's form says of the booking as it's typed.
pub fn verdict(tab: BrowserTab) -> List<Text> { tab.texts(css(".verdict p")) }

// The question that a confirmation asks, or "" if none is open.
pub fn question(tab: BrowserTab) -> Text { tab.texts(css("dialog[open]:not(.booking)")).join(" ") }

// Each asked market's status in the proposal.
pub fn standings(tab: BrowserTab) -> List<Text> { tab.texts(css(".ask > .row > .badge")) }

pub fn unfold_all(tab: BrowserTab) {
  for heading in tab.texts(css(".ask details:not([open]) > summary")) { tab.click(heading) }
}

pub fn accept(tab: BrowserTab, market: Str) {
  tab.click("Accept {market}'s cuts")
  tab.click("Make the cuts")
}
