// These read back what the stock screen shows, and compare it with sums that were done by hand.
import test_tabs { BrowserTab, css }
import server/scenarios { becomes_true, wait }
import ./helpers/accounts { invited, signed_in }
import ./helpers/board { adding_market, march }
import ./helpers/screens { open_stock, table_column }
import ./helpers/set_ups { busy_board }
import ./main { play }
import ./seasons

with scenarios

test "the stock screen has each week's stock and free trays" with test_tabs {
  play(() => {
    tab = busy_board().bo.open_tab("/")
    tab.click("Gold")
    expect tab.texts(css(".stats dd")) == ["300", "1,100", "3,900", "5,000"]
    expect table_column(tab, 2) == ["1 Mar Now", "8 Mar", "15 Mar", "22 Mar", "29 Mar", "5 Apr"]
    expect table_column(tab, 3) == ["1,000", "2,000", "500", "0", "1,500", "0"]
    expect table_column(tab, 4) == ["400", "0", "800", "2,000", "0", "700"]
    expect table_column(tab, 5) == ["600", "2,600", "2,300", "300", "1,800", "1,100"]
    expect table_column(tab, 6) == ["300", "300", "300", "300", "1,100", "1,100"]
    expect tab.count(css(".shortfall")) == 0
  })
}

test "when the estimate falls, an open screen names the first week and the shipments"
    with test_tabs {
  play(() => {
    board = busy_board()
    tab = open_stock(board, board.bo)
    board.estimate([500, 400, 200, 0, 2800, 0])
    expect becomes_true(
      15s,
      () => tab.is_visible("The fruit first runs short in week 3 (15 Mar), by 100 trays."),
    )
    expect tab.has_text(css(".shortfall"), "At its worst the season is 2,100 trays short.")
    expect tab.texts(css(".shortfall strong")) == ["Japan, 800 trays", "Spain, 2,000 trays"]
    expect tab.texts(css(".shortfall small")) == ["Arrives 29 Mar · ann", "Arrives 22 Apr · bo"]
    expect tab.texts(css(".shortfall h3")) == ["Week 3, 15 Mar", "Week 4, 22 Mar"]
    expect tab.texts(css(".shortfall .deficit")) == ["100 short", "2,100 short"]
    expect tab.has_text(css(".shortfall"), "need to cut or delay")
    expect table_column(tab, 5) == ["100", "500", "-100", "-2,100", "700", "0"]
    expect table_column(tab, 6) == ["0", "0", "0", "0", "0", "0"]
    board.estimate([500, 400, 200, 0, 2799, 0])
    expect becomes_true(15s, () => tab.has_text(css(".shortfall"), "need to cut these shipments"))
  })
}

test "the free trays are this week's, until the season has ended" with test_tabs {
  play(() => {
    board = busy_board()
    wait(24h * 28)
    tab = signed_in("bo").open_tab("/seasons/{board.season}")
    expect tab.texts(css(".headline dd")) == ["1,100"]
    tab.close()
    wait(24h * 14)
    expect signed_in("ann").open_tab("/seasons/{board.season}").texts(css(".stats dd"))
      == ["1,100", "3,900", "5,000"]
  })
}

test "an empty season tells each person what's missing" with test_tabs {
  play(() => {
    (planner, (ann, ann_id)) = (signed_in("admin"), invited("ann"))
    screen = "/seasons/{planner.send(Server.seasons.add("Green", march(15), 1))}"
    expect planner.open_tab(screen).is_visible("added their markets")
    tab = ann.open_tab(screen)
    expect tab.has_text(css(".alert"), "give you a market")
      and tab.is_visible("Trays free in week 1")
    _ = planner.send(adding_market("Korea", 16, ann_id))

    tab.reload()
    expect tab.has_text(css(".alert"), "has entered an estimate")
  })
}
