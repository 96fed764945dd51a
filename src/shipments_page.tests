// Managers plan, list, change and cancel their shipments, through the page.
import calls { Seen }
import test_tabs { css }
import server/scenarios { becomes_true, wait }
import ./helpers/accounts { id_of }
import ./helpers/board { Market, april, changing, latest_change, march, set_up, to_japan }
import ./helpers/screens { fill_in, open_form, open_shipments, open_stock, table_column, verdict }
import ./helpers/set_ups { busy_board }
import ./main { play }
import ./markets { MarketDetails }
import ./plans

with scenarios

// Planning an arrival

test "an arrival is counted back as it's typed, and then takes its trays" with test_tabs {
  play(() => {
    board = busy_board()
    tab = fill_in(board, board.bo, "2027-04-29", "")
    expect verdict(tab)
      == ["Loads in week 5, sailing on 29 Mar for 31 days.", "It can have up to 1,100 trays."]
    tab.type("Trays", "1,000")
    expect verdict(tab)[1] == "It fits, with 100 trays to spare."
    expect tab.name_of(css("dialog .week-bar[aria-current]"))
      == "Week 5, 29 Mar: 800 in stock, 100 free"
    tab.click("Promise trays")
    expect tab.is_visible("Those trays are now promised to Spain.")
    expect table_column(tab, 4) == ["400", "0", "800", "2,000", "1,000", "700"]
  })
}

test "a manager who asks for too much is offered fewer trays, or a later week" with test_tabs {
  play(() => {
    board = busy_board()
    tab = fill_in(board, board.ann, "2027-03-24", "900")
    expect verdict(tab)[1] == "This shipment can have only 300 trays in week 2 (8 Mar)."
    expect verdict(tab)[2] == "Any more would starve Spain in week 4."
    tab.click("Load it all in week 5")
    expect tab.value("Arrival") == "2027-04-14"
    tab.type("Trays", "1101")
    tab.click("Make it 1,100")
    tab.click("Promise trays")
    expect board.plan().loading[4] == 1100
  })
}

test "a mistake is explained, and nothing is saved" with test_tabs {
  play(() => {
    board = busy_board()
    tab = fill_in(board, board.ann, "2027-03-10", "0")
    tab.click("Promise trays")
    expect tab.is_visible("Enter a whole number from 1 to 100,000,000.")
    tab.type("Trays", "5")
    tab.click("Promise trays")
    expect tab.is_visible(
      "That wasn't saved. To arrive then, it would have to sail on 24 Feb 2027, which is outside the season."
    )
    tab.type("Arrival", "9999-12-31")
    tab.click("Promise trays")
    expect tab.is_visible("Choose a day in a year from 2000 to 2300.")
    expect board.plan().shipments.size == 4
  })
}

test "a manager whose request is overtaken is told what's left" with test_tabs {
  play(() => {
    board = busy_board()
    (ann, bo) = (
      fill_in(board, board.ann, "2027-03-22", "250"),
      fill_in(board, board.bo, "2027-04-22", "200"),
    )
    ann.set_network(:late_request(2s))
    ann.click("Promise trays")
    bo.click("Promise trays")
    refusal = "That wasn't saved. This shipment can have only 100 trays in week 2 (8 Mar)."
    expect becomes_true(10s, () => ann.is_visible(refusal))
    expect ann.value("Trays") == "250" and board.plan().loading == [400, 0, 800, 2200, 0, 700]
  })
}

test "trays are promised once, whatever the network does" with test_tabs {
  play(() => {
    board = busy_board()
    tab = fill_in(board, board.ann, "2027-03-22", "100")
    tab.set_network(each(:lost_request(1), :lost_reply(1), :repeat(5s)))
    tab.click("Promise trays")
    wait(45s)
    expect board.plan().loading[1] == 100 and not tab.is_visible("Promise trays")
  })
}

test "someone with two markets starts from a week on the chart, and chooses one" with test_tabs {
  play(() => {
    board = busy_board()
    bo_id = id_of(board.pat, "bo")
    board.change_japan(japan => japan.manager_ids.push(bo_id))
    expect not open_stock(board, board.pat).is_visible("Plan an arrival")
    tab = board.bo.open_tab("/seasons/{board.season}?week=5")
    tab.click("Load in week 5")
    expect verdict(tab)[0] == "Loads in week 5, sailing on 4 Apr for 14 days."
    tab.type("Market", "Spain")
    expect verdict(tab)[0] == "Loads in week 5, sailing on 4 Apr for 31 days."
    tab.type("Trays", "50")
    tab.click("Promise trays")
    expect latest_change(board.bo)
      == "bo planned Spain's 50 trays (loading in week 5, arriving 5 May)."
  })
}

test "an open form keeps its market when its manager is given another" with test_tabs {
  play(() => {
    board = busy_board()
    (tab, bo_id) = (fill_in(board, board.bo, "2027-04-22", "100"), id_of(board.pat, "bo"))
    tab.type("Private note", "For Mercado Sol")
    board.change_japan(japan => japan.manager_ids.push(bo_id))
    wait(15s)
    tab.click("Promise trays")
    expect board.ann.send(Server.plans.get(board.season)).shipments.all(it => it.note.is_empty())
    expect latest_change(board.bo)
      == "bo planned Spain's 100 trays (loading in week 4, arriving 22 Apr)."
  })
}

type Reshuffle = adds_china | renames_japan | takes_japan_away | deletes_japan

test "whatever the planner does meanwhile, a form for Japan books for Japan or says why it can't"
    with test_tabs {
  (reshuffle, has_spain_too) = (each(Reshuffle.all), each(true, false))
  play(() => {
    board = set_up()
    both = [id_of(board.pat, "ann"), id_of(board.pat, "bo")]
    japan = MarketDetails { name: "Japan", sailing_days: 14, manager_ids: both }
    board.change_japan(it => { it = japan })
    tab = fill_in(board, if has_spain_too { board.bo } else { board.ann }, "2027-04-22", "100")
    match reshuffle {
      :adds_china => {
        _ = board.pat.send(Server.markets.add(MarketDetails { ..japan, name: "China" }))
      }
      :renames_japan => board.change_japan(it => { it.name = "Tokyo" })
      :takes_japan_away => board.change_japan(it => it.manager_ids.clear())
      :deletes_japan => board.pat.send(Server.markets.delete(board.japan, Seen.of(japan)))
    }

    wait(15s)
    tab.click("Promise trays")
    booked = board.plan().shipments.map(it => it.market_id)
    if reshuffle is :adds_china | :renames_japan {
      expect booked == [board.japan]
    } else {
      why = if reshuffle is :deletes_japan { "no such market" } else { "Only Japan's managers" }
      expect booked.is_empty() and tab.has_text(css(".form-error"), why)
      expect tab.value("Trays") == "100"
    }
  })
}

test "an arrival that's too soon is offered the first week that's still open" with test_tabs {
  play(() => {
    board = busy_board()
    wait(24h * 14)
    tab = fill_in(board, board.ann, "2027-03-24", "100")
    expect verdict(tab)[1]
      == "To arrive then, it would have to sail on 10 Mar 2027, in a week that has ended."
    tab.click("Load it all in week 3")
    expect tab.value("Arrival") == "2027-03-31"
  })
}

// Listing, changing and cancelling

test "every shipment is listed, and a manager can change their own until they sail" with test_tabs {
  play(() => {
    board = busy_board()
    board.estimate([1000, 1500, 500, 0, 1500, 0])
    wait(24h * 14)
    tab = open_shipments(board, board.ann)
    expect table_column(tab, 1) == ["Japan", "Japan", "Spain", "Japan"]
    expect table_column(tab, 2) == ["400", "800", "2,000", "700"]
    expect table_column(tab, 3) == ["1", "3", "4", "6"]
    expect table_column(tab, 4) == ["1 Mar", "15 Mar", "22 Mar", "5 Apr"]
    expect table_column(tab, 5) == ["15 Mar", "29 Mar", "22 Apr", "19 Apr"]
    expect table_column(tab, 6) == ["Sailed", "Loading", "Short", "Covered"]
    expect table_column(tab, 8) == ["", "Change", "", "Change"]
    expect tab.is_visible("1 short") and tab.is_visible("3,900 trays in all")
    tab.type(css("input[type=search]"), "japan")
    expect becomes_true(5s, () => tab.is_visible("1,900 trays in all"))
    tab.click("Download")
    expect tab.downloads()[0].text().lines().size == 4
    board.retime(:japan, 15)
    expect becomes_true(15s, () => table_column(tab, 5)[..2] == ["15 Mar", "29 Mar Now 30 Mar"])
  })
}

test "a manager ends a shortfall from its alert, by cutting their shipment" with test_tabs {
  play(() => {
    board = busy_board()
    board.estimate([1000, 1500, 500, 0, 1500, 0])
    tab = open_form(board, :spain, "22 Apr")
    expect verdict(tab)[1] == "Its week is still 200 trays short."
    tab.click("Make it 1,800")
    tab.click("Save")
    expect tab.count(css(".shortfall")) == 0
    expect table_column(tab, 5) == ["600", "2,100", "1,800", "0", "1,500", "800"]
  })
}

test "a manager who would load ahead of a short week is told whom that starves" with test_tabs {
  play(() => {
    board = busy_board()
    _ = board.ship_to_japan(april(5), 300)
    board.estimate([1000, 1800, 500, 0, 1500, 0])
    tab = open_form(board, :japan, "5 Apr")
    tab.type("Arrival", "2027-04-04")
    expect verdict(tab)[1..] == [
      "This shipment can have only 100 trays in week 3 (15 Mar).",
      "Any more would starve Spain in week 4.",
    ]
  })
}

test "cancelling asks first, and then frees the trays" with test_tabs {
  play(() => {
    board = busy_board()
    tab = open_shipments(board, board.bo)
    tab.click("Change Spain's arrival on 22 Apr")
    tab.click("Cancel shipment")
    tab.click("Keep them")
    expect board.plan().free(1) == 300
    tab.click("Cancel shipment")
    tab.click("Give them up")
    expect board.plan().free(1) == 2300 and table_column(tab, 2) == ["400", "800", "700"]
  })
}

test "a note is listed and downloaded for its own market alone" with test_tabs {
  play(() => {
    board = busy_board()
    tab = open_shipments(board, board.bo)
    tab.click("Change Spain's arrival on 22 Apr")
    tab.type("Private note", "For Mercado Sol")
    tab.click("Save")
    expect table_column(tab, 7) == ["", "", "For Mercado Sol", ""]
    tab.click("Download")
    expect tab.downloads()[0]
      .text()
      .contains("Spain,2000,4,2027-03-22,2027-04-22,Covered,For Mercado Sol")
    expect not open_shipments(board, board.ann).received_text().contains("Mercado")
  })
}

test "a change from another device isn't overwritten until the manager says so" with test_tabs {
  play(() => {
    board = busy_board()
    tab = open_shipments(board, board.ann)
    tab.click("Change Japan's arrival on 29 Mar")
    tab.type("Trays", "750")
    id = board.plan().shipments[1].id
    _ = board.ann.send(changing(id, to_japan(march(29), 800), to_japan(march(29), 500)))
    tab.click("Save")
    expect board.plan().loading[2] == 500
    tab.click("Keep mine")
    tab.click("Save")
    expect board.plan().loading[2] == 750
  })
}

test "a shipment that grows too large is offered its own trays and the free ones" with test_tabs {
  play(() => {
    board = busy_board()
    tab = open_shipments(board, board.bo)
    tab.click("Change Spain's arrival on 22 Apr")
    tab.type("Trays", "2400")
    expect verdict(tab)[1..] == ["This shipment can have only 2,300 trays in week 4 (22 Mar)."]
    expect tab.is_visible("Make it 2,300")
    tab.click("Load it all in week 5")
    tab.click("Save")
    expect board.plan().loading == [400, 0, 800, 0, 2400, 700]
  })
}
