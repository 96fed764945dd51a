// The planner makes a proposal, or ends it with a new estimate, through the page.
import calls { Seen }
import test_tabs { BrowserTab, css }
import server/scenarios { becomes_true, checkpoint, wait }
import ../share/calendar { days_after }
import ../share/plan { Packed }
import ./helpers/accounts { id_of }
import ./helpers/board { Board, adding_market, latest_change, march, set_up, to_japan }
import ./helpers/screens { accept, open_estimate, open_preview, open_stock, standings }
import ./helpers/set_ups { one_tiny_shipment, short_season }
import ./main { play }

with scenarios

// Previewing and proposing

fn cells(tab: BrowserTab, position: Int) -> List<Text> {
  tab.texts(css("dialog .cuts tbody td:nth-child({position})"))
}

fn totals(tab: BrowserTab) -> List<Text> { tab.texts(css(".market-totals li > span")) }

test "the planner previews each cut, each market's total and the chart, and proposes them"
    with test_tabs {
  play(() => {
    board = short_season()
    expect not open_stock(board, board.ann).is_visible("Share out the shortfall")
    tab = open_preview(board)
    expect tab.texts(css(".market-totals strong")) == ["Japan", "Spain"]
    expect totals(tab) == ["120 trays off", "80 trays off"]
    expect [1, 2, 3, 4, 5, 6].map(position => cells(tab, position)) == [
      ["Japan", "Spain", "Japan"],
      ["1", "2", "3"],
      ["17 Mar", "10 Apr", "31 Mar"],
      ["300", "400", "300"],
      ["60", "80", "60"],
      ["240", "320", "240"],
    ]
    stocks = [1, 2, 3, 4, 5, 6].map(it => tab.name_of(css("dialog .week-bar:nth-child({it})")))
    expect stocks.map(it => it.words().list()[4].to_int() else never) == [560, 240, 0, 0, 300, 300]

    tab.click("Propose these cuts")
    expect tab.count(css("dialog.share-out")) == 0
    expect board.asked() == [("Japan", 1, 60), ("Japan", 3, 60), ("Spain", 2, 80)]
  })
}

test "the preview follows which markets are spared, and names a week that can't be covered"
    with test_tabs {
  play(() => {
    board = short_season()
    board.ann.send(board.accepting(board.japan, board.propose()))
    tab = open_preview(board)
    expect tab.has_text(css("dialog.share-out"), "This replaces the current proposal")
    expect cells(tab, 5) == ["22", "37", "21"]
    tab.click("Spare Japan")
    expect cells(tab, 5) == ["80"] and totals(tab) == ["no trays off", "80 trays off"]
    tab.click("Spare Spain")
    expect tab.has_text(css("dialog .alert"), "too little left to cut to cover week 3 (15 Mar).")
    expect tab.is_disabled("Propose these cuts") and cells(tab, 5).is_empty()
    tab.click("Spare Japan")
    expect cells(tab, 5) == ["40", "40"]
    tab.click("Propose these cuts")
    expect board.asked() == [("Japan", 1, 40), ("Japan", 3, 40)]
  })
}

test "a preview whose figures change while it's open has to be proposed again" with test_tabs {
  has_refreshed = each(false, true)
  play(() => {
    board = short_season()
    tab = open_preview(board)
    if not has_refreshed { tab.set_network(:offline) }
    board.resize(:spain, 250)
    if has_refreshed {
      expect becomes_true(15s, () => cells(tab, 5) == ["18", "15", "17"])
    }

    tab.set_network(:ok)
    tab.click("Propose these cuts")
    expect board.proposal() is none
    expect becomes_true(15s, () => cells(tab, 5) == ["18", "15", "17"])
    tab.click("Propose these cuts")
    expect board.asked() == [("Japan", 1, 18), ("Japan", 3, 17), ("Spain", 2, 15)]
  })
}

test "a cut of every tray is previewed as a cancellation" with test_tabs {
  play(() => {
    tab = open_preview(one_tiny_shipment())
    expect cells(tab, 5) == ["1", "50", "49"] and cells(tab, 6) == ["Cancels it", "50", "51"]
  })
}

test "turning the page of a long preview proposes nothing" with test_tabs {
  play(() => {
    board = set_up()
    for _ in 0..26 { _ = board.ship_to_japan(march(17), 10) }
    board.estimate([233, 0, 0, 0, 0, 0])
    tab = open_preview(board)
    expect cells(tab, 5) == List.filled(1, Text("2")) + List.filled(24, Text("1"))
    tab.click("Next page")
    expect cells(tab, 5) == ["1"] and board.proposal() is none
  })
}

// The page and the server each multiply numbers whose product doesn't fit in 64 bits.
test "the page and the server agree on the cuts of the largest season" with test_tabs {
  set_time_limit(2m)
  (packed_before_last, expected): (Packed, List<Int>) = each(
    (100_000_000, List.filled(39, 1_666_667) + List.filled(21, 1_666_666)),
    (1, List.filled(60, 99_999_999)),
  )
  play(() => {
    board = set_up().in_new_season("Vast", 60)
    board.estimate(List.filled(60, 100_000_000))
    for week in 0..60 {
      _ = board.ship_to_japan(days_after(march(17), 7 * week), 100_000_000)
    }

    board.estimate(List.filled_by(60, week => if week < 59 { packed_before_last } else { 1 }))
    open_preview(board).click("Propose these cuts")
    expect board.asked().map(it => it.2) == expected
    board.ann.send(board.accepting(board.japan, Seen.of(board.proposal()?.id else never)))
    expect board.plan().shortfall() is none and board.plan().supply.stock[59] == 0
  })
}

// What a new estimate does to a proposal

// Japan has accepted its 120 trays off, and Spain is waiting for 80. All of the mail has gone.
fn half_answered() -> Board {
  board = short_season()
  board.ann.send(board.accepting(board.japan, board.propose()))
  wait(1m)
  board
}

fn ending_notice(tab: BrowserTab) -> List<Text> { tab.texts(css(".ends-proposal")) }

test "one more tray in a week that isn't short keeps the proposal and its answers" with test_tabs {
  play(() => {
    (board, since) = (half_answered(), checkpoint())
    planner = open_estimate(board)
    planner.type("Trays packed in week 6", "1")
    expect ending_notice(planner).is_empty()
    planner.click("Save estimate")
    expect latest_change(board.bo)
      == "pat revised 1 week of the estimate, taking the crop from 1,300 to 1,301 trays. The fruit first runs short in week 3 (15 Mar), by 80 trays."

    bo = open_stock(board, board.bo)
    expect standings(bo) == ["Accepted", "Waiting"] and bo.is_visible("Spain, 80 trays off")
    wait(1h)
    expect since.outgoing_calls("MAIL").is_empty()
    accept(bo, "Spain")
    expect board.plan().supply.stock == [560, 240, 0, 0, 300, 301]
  })
}

test "the planner is told that an estimate ends the proposal, and so is the history"
    with test_tabs {
  play(() => {
    board = half_answered()
    planner = open_estimate(board)
    planner.type("Trays packed in week 1", "790")
    expect ending_notice(planner) == [
      "Saving this ends the proposal, since it changes how short a week is. Japan has accepted 120 trays off. Accepted cuts stay, and a new proposal shares afresh unless you spare a market.",
    ]
    planner.click("Save estimate")
    expect board.proposal() is none and ending_notice(planner).is_empty()
    expect board.sizes() == [240, 400, 240, 200] and board.plan().supply.stock[2] == -90
    expect latest_change(board.bo)
      == "pat revised 1 week of the estimate, taking the crop from 1,300 to 1,290 trays. The fruit first runs short in week 3 (15 Mar), by 90 trays. That ended the proposal."
  })
}

test "the notice names each market that has accepted, and follows the answers" with test_tabs {
  play(() => {
    board = short_season()
    korea = board.pat.send(adding_market("Korea", 14, id_of(board.pat, "bo")))

    board.estimate([1100, 0, 0, 0, 500, 0])
    _ = board.bo.send(board.adding(korea, to_japan(march(24), 100)))
    board.estimate([880, 0, 0, 0, 500, 0])
    planner = open_estimate(board)
    planner.type("Trays packed in week 1", "2000")
    expect ending_notice(planner).is_empty()

    seen = board.propose()
    expect becomes_true(15s, () => ending_notice(planner).size == 1)
    expect not ending_notice(planner)[0].contains("has accepted")
    board.ann.send(board.accepting(board.japan, seen))
    board.bo.send(board.accepting(korea, seen))
    board.bo.send(board.declining(board.spain, seen))
    accepted =
      "week is. Japan has accepted 120 trays off. Korea has accepted 20 trays off. Accepted"
    expect becomes_true(15s, () => ending_notice(planner)[0].contains(accepted))

    // No week is short now, so the line has no shortfall to give.
    planner.click("Save estimate")
    expect latest_change(board.bo).ends_with("to 2,500 trays. That ended the proposal.")
  })
}

test "the screen and the history say that a proposal ends just when it does" with test_tabs {
  set_time_limit(2m)
  (week, trays, ends) = each(
    (1, 801, true),
    (3, 80, true),
    (4, 1, true),  // Week 3 is as short as it was, and is still the worst.
    (5, 280, false),
    (5, 279, true),
    (5, 9000, false),
  )
  play(() => {
    board = half_answered()
    planner = open_estimate(board)
    planner.type("Trays packed in week {week}", "{trays}")
    expect ending_notice(planner).size == if ends { 1 } else { 0 }
    planner.click("Save estimate")
    expect (board.proposal() is none) == ends
    expect latest_change(board.bo).contains("ended the proposal") == ends
  })
}
