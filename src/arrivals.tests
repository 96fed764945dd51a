// The arrival that a shipment shows once its loading week has ended.
import test_tabs { BrowserTab, css }
import server/scenarios { kill, start, wait }
import ./board { Board, march, set_up }
import ./main { play }
import ./plans { table_column }

with scenarios

// Japan's 300 trays sail on 3 March, to arrive on the 17th.
fn one_sailing() -> Board {
  board = set_up()
  _ = board.ship_to_japan(march(17), 300)
  board
}

fn retime(board: Board, days: Int) {
  board.change_japan(japan => { japan.sailing_days = days })
}

// Returns the first shipment's arrival and status in the list, and "Now arrives" in the download.
fn listed(board: Board) -> List<Text> {
  tab = board.ann.open_tab("/seasons/{board.gold}/shipments")
  tab.click("Download")
  row = copy tab.downloads().last()?.text().lines()[1] else never
  shown = [table_column(tab, 5)[0], table_column(tab, 6)[0], Text(row.cut_last(',').1 else never)]
  tab.close()
  shown
}

fn open_form(board: Board) -> BrowserTab {
  tab = board.ann.open_tab("/seasons/{board.gold}")
  tab.click("Change Japan's arrival on 17 Mar")
  tab
}

test "a shipment at sea keeps the arrival that it had as it sailed" with test_tabs {
  play(() => {
    board = one_sailing()
    retime(board, 28)
    wait(24h * 7)
    expect listed(board) == ["17 Mar Now 31 Mar", "Sailed", "2027-03-31"]
    wait(24h * 7)
    retime(board, 20)
    expect listed(board) == ["17 Mar Now 31 Mar", "Sailed", "2027-03-31"]
    kill()
    start([])
    expect listed(board) == ["17 Mar Now 31 Mar", "Sailed", "2027-03-31"]
  })
}

test "a ship that has landed gains no other arrival when its week falls short" with test_tabs {
  play(() => {
    board = one_sailing()
    wait(24h * 21)
    retime(board, 28)
    board.estimate([299, 2000, 500, 0, 1500, 0])
    expect listed(board) == ["17 Mar", "Short", ""]
    tab = open_form(board)
    expect tab.texts(css(".shortfall small")) == ["Arrives 17 Mar · ann"]
    expect tab.value("Arrival") == "2027-03-17" and not tab.screen().contains("31 Mar")
    tab.click("Make it 299")
    tab.click("Save")
    expect board.plan().loading[0] == 299 and listed(board) == ["17 Mar", "Sailed", ""]
  })
}
