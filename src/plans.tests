// These read back what the stock screen shows, and compare it with sums that were done by hand.
import test_tabs { css }
import server/scenarios { wait }
import ./helpers/accounts { invited, signed_in }
import ./helpers/board { adding_market, march }
import ./helpers/screens { table_column }
import ./helpers/set_ups { busy_board }
import ./main { play }
import ./seasons

with scenarios

test "the stock screen has each week's stock and free trays" with test_tabs {
  play(() => {
    tab = busy_board().bo.open_tab("/")
    tab.click("Gold")
    expect tab.texts(css(".stats dd")) == ["300", "1,100", "3,900", "5,000"]
    expect table_column(tab, 2) == ["1 Mar Now", "8 Mar", "15 Mar", "22 Mar", "29 Mar", "5 Apr"]
    expect table_column(tab, 3) == ["1,000", "2,000", "500", "0", "1,500", "0"]
    expect table_column(tab, 4) == ["400", "0", "800", "2,000", "0", "700"]
    expect table_column(tab, 5) == ["600", "2,600", "2,300", "300", "1,800", "1,100"]
    expect table_column(tab, 6) == ["300", "300", "300", "300", "1,100", "1,100"]
    expect tab.count(css(".shortfall")) == 0
  })
}

test "the free trays are this week's, until the season has ended" with test_tabs {
  play(() => {
    board = busy_board()
    wait(24h * 28)
    tab = signed_in("bo").open_tab("/seasons/{board.season}")
    expect tab.texts(css(".headline dd")) == ["1,100"]
    tab.close()
    wait(24h * 14)
    expect signed_in("ann").open_tab("/seasons/{board.season}").texts(css(".stats dd"))
      == ["1,100", "3,900", "5,000"]
  })
}

test "an empty season tells each person what's missing" with test_tabs {
  play(() => {
    (planner, (ann, ann_id)) = (signed_in("admin"), invited("ann"))
    screen = "/seasons/{planner.send(Server.seasons.add("Green", march(15), 1))}"
    expect planner.open_tab(screen).is_visible("added their markets")
    tab = ann.open_tab(screen)
    expect tab.has_text(css(".alert"), "give you a market")
      and tab.is_visible("Trays free in week 1")
    _ = planner.send(adding_market("Korea", 16, ann_id))

    tab.reload()
    expect tab.has_text(css(".alert"), "has entered an estimate")
  })
}
