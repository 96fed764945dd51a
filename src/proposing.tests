// The planner previews and proposes cuts, through the page.
import calls { Seen }
import test_tabs { BrowserTab, css }
import server/scenarios { becomes_true }
import ../share/calendar { days_after }
import ../share/plan { Packed }
import ./helpers/board { march, set_up }
import ./helpers/screens { open_preview, open_stock }
import ./helpers/set_ups { one_tiny_shipment, short_season }
import ./main { play }

with scenarios

fn cells(tab: BrowserTab, position: Int) -> List<Text> {
  tab.texts(css("dialog .cuts tbody td:nth-child({position})"))
}

fn totals(tab: BrowserTab) -> List<Text> { tab.texts(css(".market-totals li > span")) }

test "the planner previews each cut, each market's total and the chart, and proposes them"
    with test_tabs {
  play(() => {
    board = short_season()
    expect not open_stock(board, board.ann).is_visible("Share out the shortfall")
    tab = open_preview(board)
    expect tab.texts(css(".market-totals strong")) == ["Japan", "Spain"]
    expect totals(tab) == ["120 trays off", "80 trays off"]
    expect [1, 2, 3, 4, 5, 6].map(position => cells(tab, position)) == [
      ["Japan", "Spain", "Japan"],
      ["1", "2", "3"],
      ["17 Mar", "10 Apr", "31 Mar"],
      ["300", "400", "300"],
      ["60", "80", "60"],
      ["240", "320", "240"],
    ]
    stocks = [1, 2, 3, 4, 5, 6].map(it => tab.name_of(css("dialog .week-bar:nth-child({it})")))
    expect stocks.map(it => it.words().list()[4].to_int() else never) == [560, 240, 0, 0, 300, 300]

    tab.click("Propose these cuts")
    expect tab.count(css("dialog.share-out")) == 0
    expect board.asked() == [("Japan", 1, 60), ("Japan", 3, 60), ("Spain", 2, 80)]
  })
}

test "the preview follows which markets are spared, and names a week that can't be covered"
    with test_tabs {
  play(() => {
    board = short_season()
    board.ann.send(board.accepting(board.japan, board.propose()))
    tab = open_preview(board)
    expect tab.has_text(css("dialog.share-out"), "This replaces the current proposal")
    expect cells(tab, 5) == ["22", "37", "21"]
    tab.click("Spare Japan")
    expect cells(tab, 5) == ["80"] and totals(tab) == ["no trays off", "80 trays off"]
    tab.click("Spare Spain")
    expect tab.has_text(css("dialog .alert"), "too little left to cut to cover week 3 (15 Mar).")
    expect tab.is_disabled("Propose these cuts") and cells(tab, 5).is_empty()
    tab.click("Spare Japan")
    expect cells(tab, 5) == ["40", "40"]
    tab.click("Propose these cuts")
    expect board.asked() == [("Japan", 1, 40), ("Japan", 3, 40)]
  })
}

test "a preview whose figures change while it's open has to be proposed again" with test_tabs {
  has_refreshed = each(false, true)
  play(() => {
    board = short_season()
    tab = open_preview(board)
    if not has_refreshed { tab.set_network(:offline) }
    board.resize(:spain, 250)
    if has_refreshed {
      expect becomes_true(15s, () => cells(tab, 5) == ["18", "15", "17"])
    }

    tab.set_network(:ok)
    tab.click("Propose these cuts")
    expect board.proposal() is none
    expect becomes_true(15s, () => cells(tab, 5) == ["18", "15", "17"])
    tab.click("Propose these cuts")
    expect board.asked() == [("Japan", 1, 18), ("Japan", 3, 17), ("Spain", 2, 15)]
  })
}

test "a cut of every tray is previewed as a cancellation" with test_tabs {
  play(() => {
    tab = open_preview(one_tiny_shipment())
    expect cells(tab, 5) == ["1", "50", "49"] and cells(tab, 6) == ["Cancels it", "50", "51"]
  })
}

test "turning the page of a long preview proposes nothing" with test_tabs {
  play(() => {
    board = set_up()
    for _ in 0..26 { _ = board.ship_to_japan(march(17), 10) }
    board.estimate([233, 0, 0, 0, 0, 0])
    tab = open_preview(board)
    expect cells(tab, 5) == List.filled(1, Text("2")) + List.filled(24, Text("1"))
    tab.click("Next page")
    expect cells(tab, 5) == ["1"] and board.proposal() is none
  })
}

// The page and the server each multiply numbers whose product doesn't fit in 64 bits.
test "the page and the server agree on the cuts of the largest season" with test_tabs {
  set_time_limit(2m)
  (packed_before_last, expected): (Packed, List<Int>) = each(
    (100_000_000, List.filled(39, 1_666_667) + List.filled(21, 1_666_666)),
    (1, List.filled(60, 99_999_999)),
  )
  play(() => {
    board = set_up().in_new_season("Vast", 60)
    board.estimate(List.filled(60, 100_000_000))
    for week in 0..60 {
      _ = board.ship_to_japan(days_after(march(17), 7 * week), 100_000_000)
    }

    board.estimate(List.filled_by(60, week => if week < 59 { packed_before_last } else { 1 }))
    open_preview(board).click("Propose these cuts")
    expect board.asked().map(it => it.2) == expected
    board.ann.send(board.accepting(board.japan, Seen.of(board.proposal()?.id else never)))
    expect board.plan().shortfall() is none and board.plan().supply.stock[59] == 0
  })
}
