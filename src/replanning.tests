// Managers list, change and cancel their shipments, through the page.
import test_tabs { css }
import server/scenarios { becomes_true, wait }
import ./helpers/board { april, changing, march, set_up, to_japan }
import ./helpers/screens { open_form, open_shipments, table_column, verdict }
import ./helpers/set_ups { busy_board }
import ./main { play }

with scenarios

test "every shipment is listed, and a manager can change their own until they sail" with test_tabs {
  play(() => {
    board = busy_board()
    board.estimate([1000, 1500, 500, 0, 1500, 0])
    wait(24h * 14)
    tab = open_shipments(board, board.ann)
    expect table_column(tab, 1) == ["Japan", "Japan", "Spain", "Japan"]
    expect table_column(tab, 2) == ["400", "800", "2,000", "700"]
    expect table_column(tab, 3) == ["1", "3", "4", "6"]
    expect table_column(tab, 4) == ["1 Mar", "15 Mar", "22 Mar", "5 Apr"]
    expect table_column(tab, 5) == ["15 Mar", "29 Mar", "22 Apr", "19 Apr"]
    expect table_column(tab, 6) == ["Sailed", "Loading", "Short", "Covered"]
    expect table_column(tab, 8) == ["", "Change", "", "Change"]
    expect tab.is_visible("1 short") and tab.is_visible("3,900 trays in all")
    tab.type(css("input[type=search]"), "japan")
    expect becomes_true(5s, () => tab.is_visible("1,900 trays in all"))
    tab.click("Download")
    expect tab.downloads()[0].text().lines().size == 4
    board.retime(:japan, 15)
    expect becomes_true(15s, () => table_column(tab, 5)[..2] == ["15 Mar", "29 Mar Now 30 Mar"])
  })
}

test "a manager ends a shortfall from its alert, by cutting their shipment" with test_tabs {
  play(() => {
    board = busy_board()
    board.estimate([1000, 1500, 500, 0, 1500, 0])
    tab = open_form(board, :spain, "22 Apr")
    expect verdict(tab)[1] == "Its week is still 200 trays short."
    tab.click("Make it 1,800")
    tab.click("Save")
    expect tab.count(css(".shortfall")) == 0
    expect table_column(tab, 5) == ["600", "2,100", "1,800", "0", "1,500", "800"]
  })
}

test "a manager who would load ahead of a short week is told whom that starves" with test_tabs {
  play(() => {
    board = busy_board()
    _ = board.ship_to_japan(april(5), 300)
    board.estimate([1000, 1800, 500, 0, 1500, 0])
    tab = open_form(board, :japan, "5 Apr")
    tab.type("Arrival", "2027-04-04")
    expect verdict(tab)[1..] == [
      "This shipment can have only 100 trays in week 3 (15 Mar).",
      "Any more would starve Spain in week 4.",
    ]
  })
}

test "cancelling asks first, and then frees the trays" with test_tabs {
  play(() => {
    board = busy_board()
    tab = open_shipments(board, board.bo)
    tab.click("Change Spain's arrival on 22 Apr")
    tab.click("Cancel shipment")
    tab.click("Keep them")
    expect board.plan().free(1) == 300
    tab.click("Cancel shipment")
    tab.click("Give them up")
    expect board.plan().free(1) == 2300 and table_column(tab, 2) == ["400", "800", "700"]
  })
}

test "a note is listed and downloaded for its own market alone" with test_tabs {
  play(() => {
    board = busy_board()
    tab = open_shipments(board, board.bo)
    tab.click("Change Spain's arrival on 22 Apr")
    tab.type("Private note", "For Mercado Sol")
    tab.click("Save")
    expect table_column(tab, 7) == ["", "", "For Mercado Sol", ""]
    tab.click("Download")
    expect tab.downloads()[0]
      .text()
      .contains("Spain,2000,4,2027-03-22,2027-04-22,Covered,For Mercado Sol")
    expect not open_shipments(board, board.ann).received_text().contains("Mercado")
  })
}

test "a new sailing time is pointed out, and used only when the manager asks" with test_tabs {
  play(() => {
    board = busy_board()
    board.retime(:japan, 17)
    tab = open_shipments(board, board.ann)
    tab.click("Change Japan's arrival on 29 Mar")
    tab.type("Trays", "750")
    tab.click("Save")
    expect table_column(tab, 5)[1] == "29 Mar Now 1 Apr" and board.plan().loading[2] == 750
    tab.click("Change Japan's arrival on 29 Mar")
    tab.click("Count back again")
    tab.click("Save")
    expect table_column(tab, 5)[1] == "29 Mar" and board.plan().loading[1] == 750
  })
}

test "the download has the day on which a slower sailing now arrives" with test_tabs {
  play(() => {
    board = busy_board()
    board.retime(:japan, 17)
    tab = open_shipments(board, board.ann)
    tab.click("Download")
    expect tab.downloads()[0].text().lines()[2..4] == [
      "Japan,800,3,2027-03-15,2027-03-29,Covered,,2027-04-01",
      "Spain,2000,4,2027-03-22,2027-04-22,Covered,,",
    ]
  })
}

test "every screen that gives a shipment's old arrival gives its new one too" with test_tabs {
  (days, due) = each((13, "29 Mar"), (17, "2 Apr"))
  play(() => {
    board = set_up()
    _ = board.ship_to_japan(march(30), 10)
    board.estimate([0, 0, 0, 0, 0, 0])
    board.retime(:japan, days)
    tab = board.pat.open_tab("/seasons/{board.season}{each("", "/shipments", "/packing")}")
    if tab.is_visible(css("input[type=search]")) {
      tab.type(css("input[type=search]"), due)
      wait(5s)
    }

    mentions = tab.texts(css("td, li, p")).filter(it => it.contains("30 Mar"))
    expect not mentions.is_empty() and mentions.all(it => it.contains(due))
  })
}

test "a shipment loads in the week that's offered, though the sailing time has changed"
    with test_tabs {
  play(() => {
    board = busy_board()
    board.retime(:japan, 17)
    tab = open_shipments(board, board.ann)
    tab.click("Change Japan's arrival on 29 Mar")
    tab.type("Trays", "1500")
    tab.click("Load it all in week 5")
    expect verdict(tab)[0] == "Loads in week 5, sailing on 29 Mar for 17 days."
    tab.click("Save")
    expect board.plan().loading == [400, 0, 0, 2000, 1500, 700]
  })
}

// With 7 or 21 days, one of the weeks gives the arrival that the shipment already has.
test "each week that's picked is the one that loads, on the ship's own weekday" with test_tabs {
  (days, first, second) = (each(7, 14, 17, 21), each(1, 2, 3), each(1, 3))
  play(() => {
    board = set_up()
    _ = board.ship_to_japan(march(30), 10)  // It sails on the Tuesday of week 3.
    board.retime(:japan, days)
    tab = open_shipments(board, board.ann)
    tab.click("Change Japan's arrival on 30 Mar")
    for week in [first, second] {
      tab.click(css("dialog .week-bar:nth-child({week + 1})"))
      expect verdict(tab)[0].starts_with("Loads in week {week + 1}, sailing on {2 + 7 * week} Mar")
    }

    tab.click("Save")
    booking = board.plan().shipments[0].booking
    expect booking.sails() == march(2 + 7 * second) and booking.sailing_days == days
  })
}

test "a change from another device isn't overwritten until the manager says so" with test_tabs {
  play(() => {
    board = busy_board()
    tab = open_shipments(board, board.ann)
    tab.click("Change Japan's arrival on 29 Mar")
    tab.type("Trays", "750")
    id = board.plan().shipments[1].id
    _ = board.ann.send(changing(id, to_japan(march(29), 800), to_japan(march(29), 500)))
    tab.click("Save")
    expect board.plan().loading[2] == 500
    tab.click("Keep mine")
    tab.click("Save")
    expect board.plan().loading[2] == 750
  })
}

test "a shipment that grows too large is offered its own trays and the free ones" with test_tabs {
  play(() => {
    board = busy_board()
    tab = open_shipments(board, board.bo)
    tab.click("Change Spain's arrival on 22 Apr")
    tab.type("Trays", "2400")
    expect verdict(tab)[1..] == ["This shipment can have only 2,300 trays in week 4 (22 Mar)."]
    expect tab.is_visible("Make it 2,300")
    tab.click("Load it all in week 5")
    tab.click("Save")
    expect board.plan().loading == [400, 0, 800, 0, 2400, 700]
  })
}
