// The arrival that a shipment shows once its loading week has ended.
import test_tabs { BrowserTab, css }
import server/scenarios { kill, start, wait }
import ./helpers/board { Board, march, set_up }
import ./helpers/screens { open_form, open_preview, open_shipments, table_column }
import ./main { play }

with scenarios

// Japan's 300 trays sail on 3 March, to arrive on the 17th.
fn one_sailing() -> Board {
  board = set_up()
  _ = board.ship_to_japan(march(17), 300)
  board
}

// Returns the first shipment's arrival and status in the list, and "Now arrives" in the download.
fn listed(board: Board) -> List<Text> {
  tab = open_shipments(board, board.ann)
  tab.click("Download")
  row = copy tab.downloads().last()?.text().lines()[1] else never
  shown = [table_column(tab, 5)[0], table_column(tab, 6)[0], Text(row.cut_last(',').1 else never)]
  tab.close()
  shown
}

test "a shipment at sea keeps the arrival that it had as it sailed" with test_tabs {
  play(() => {
    board = one_sailing()
    board.retime(:japan, 28)
    wait(24h * 7)
    expect listed(board) == ["17 Mar Now 31 Mar", "Sailed", "2027-03-31"]
    wait(24h * 7)
    board.retime(:japan, 20)
    expect listed(board) == ["17 Mar Now 31 Mar", "Sailed", "2027-03-31"]
    kill()
    start([])
    expect listed(board) == ["17 Mar Now 31 Mar", "Sailed", "2027-03-31"]
  })
}

test "a ship that has landed gains no other arrival when its week falls short" with test_tabs {
  play(() => {
    board = one_sailing()
    wait(24h * 21)
    board.retime(:japan, 28)
    board.estimate([299, 2000, 500, 0, 1500, 0])
    expect listed(board) == ["17 Mar", "Short", ""]
    tab = open_form(board, :japan, "17 Mar")
    expect tab.texts(css(".shortfall small")) == ["Arrives 17 Mar · ann"]
    expect tab.value("Arrival") == "2027-03-17" and not tab.screen().contains("31 Mar")
    tab.click("Make it 299")
    tab.click("Save")
    expect board.plan().loading[0] == 299 and listed(board) == ["17 Mar", "Sailed", ""]
  })
}

test "a new time reaches a shipment until its Sunday is over in New Zealand" {
  (after, due) = each((145h, 31), (146h, 17))  // It's then 11 pm on Sunday there, or midnight.
  play(() => {
    board = one_sailing()
    wait(after)
    board.retime(:japan, 28)
    wait(2h)
    expect board.plan().shipments[0].due() == march(due)
  })
}

test "the alert, the form and the cuts all give the arrival that a shipment sailed with"
    with test_tabs {
  days_today = each(14, 20, 28)
  play(() => {
    board = one_sailing()
    board.retime(:japan, 28)
    wait(24h * 7)
    board.retime(:japan, days_today)
    board.estimate([299, 2000, 500, 0, 1500, 0])
    expect open_preview(board).texts(css("dialog .cuts td:nth-child(3)")) == ["31 Mar"]
    _ = board.propose()
    tab = open_form(board, :japan, "17 Mar")
    expect tab.texts(css(".ask td:nth-child(2)")) == ["31 Mar"]
    expect tab.texts(css(".shortfall small")) == ["Arrives 17 Mar, now 31 Mar · ann"]
    expect tab.texts(css(".new-arrival"))
      == ["The sailing took 28 days when its week ended, which makes its arrival 31 Mar."]
  })
}

test "new dates use today's time, and only a new week changes how long the sailing takes"
    with test_tabs {
  (arrival, explanation, shown): (Str, List<Text>, List<Text>) = each(
    ("2027-03-30", [], ["30 Mar", "Loading", ""]),
    (
      "2027-03-24",
      ["The sailing took 28 days when its week ended, which makes its arrival 1 Apr."],
      ["24 Mar Now 1 Apr", "Short", "2027-04-01"],
    ),
  )
  play(() => {
    board = one_sailing()
    board.retime(:japan, 28)
    wait(24h * 7)
    board.retime(:japan, 20)
    board.estimate([0, 2000, 500, 0, 1500, 0])
    tab = open_form(board, :japan, "17 Mar")
    tab.type("Arrival", arrival)
    expect tab.texts(css(".new-arrival")) == explanation
    tab.click("Save")
    expect board.plan().shipments[0].booking.sailing_days == 20 and listed(board) == shown
  })
}

test "counting back again clears the mark of a short week that has ended" with test_tabs {
  play(() => {
    board = one_sailing()
    board.retime(:japan, 15)
    wait(24h * 7)
    board.estimate([299, 2000, 500, 0, 1500, 0])
    tab = open_form(board, :japan, "17 Mar")
    tab.click("Count back again")
    tab.click("Save")
    expect listed(board) == ["17 Mar", "Short", ""]
  })
}
